// Times the heap's calls on a recording of ten minutes, in 32-bit stereo at 48 kHz, and checks that
// every byte of it survives each kind of move.

import liveheap { Block, LiveHeap }
import random
import ./timing { summary }

const recording_size = 10 * 60 * 48_000 * 8
const one_second = 48_000 * 8
const budget = 64 * 1024

// The recording repeats a pattern. Its length is prime, so a misplaced run of bytes would show.
const pattern_size = 65_521

data Corrupted { offset: Int }
data TooSlow { micros: Int }

fn micros_since(start: Int) -> Int { Clock.monotonic_micros() - start }

// Writes the pattern from an offset to the block's end.
fn record(edit heap: LiveHeap, block: Block, pattern: [u8], offset: Int) {
  var at = offset
  while at < heap.size_of(block) {
    part = pattern[at % pattern_size..].first_items(heap.size_of(block) - at)
    heap.write(block, at, part)
    at += part.size
  }
}

// The bytes were recorded from the offset `dropped` on.
fn check(bytes: [u8], pattern: [u8], dropped: Int = 0) {
  turned = pattern[dropped % pattern_size..] + pattern[..dropped % pattern_size]
  for offset in 0..bytes.size by pattern_size {
    if not turned.starts_with(bytes[offset..].first_items(pattern_size)) {
      fail Corrupted { offset }
    }
  }
}

// Returns how long each tick took.
fn tick_as_forecast(edit heap: LiveHeap, block: Block) -> List<Int> {
  var times = List<Int>()
  for _ in 0..heap.ticks_left(block, budget) {
    tick_start = Clock.monotonic_micros()
    heap.tick(budget)
    times.push(micros_since(tick_start))
  }

  times
}

// The heap has a hole, the recording, one byte that's in use, and then the spare memory.
fn time_move(title: Str, hole_size: Size, growth: Size, spare: Size) {
  var rng = random.new(1), heap = LiveHeap.new(hole_size + recording_size + 1 + spare)
  pattern = rng.bytes(pattern_size)
  hole = heap.allocate(hole_size)
  block = heap.allocate(recording_size)
  _ = heap.allocate(1)
  heap.free(hole)
  record(edit heap, block, pattern, 0)

  start = Clock.monotonic_micros()
  heap.resize(block, recording_size + growth, deadline: 0)
  resize_time = micros_since(start)
  record(edit heap, block, pattern, recording_size)

  times = tick_as_forecast(edit heap, block)
  check(heap.view(block) else panic("the forecast is exact"), pattern)
  Console.print("{title}: resize {resize_time} us, {times.size} ticks, {summary(times)}")
}

// Drops nearly half of a block that fills its heap, a little at a time and with no ticks.
fn time_drops() {
  var rng = random.new(5), heap = LiveHeap.new(230_000_000)
  pattern = rng.bytes(pattern_size)
  block = heap.allocate(230_000_000)
  record(edit heap, block, pattern, 0)

  start = Clock.monotonic_micros()
  for _ in 0..100_000 {
    heap.drop_start(block, 1024)
    if heap.view(block) is none { panic("a block that has no room stays contiguous") }
  }

  micros = micros_since(start)
  if micros > 500_000 { fail TooSlow { micros } }
  if heap.size_of(block) != 127_600_000 { panic("each drop takes its count off the size") }
  rest = heap.allocate(102_400_000)
  record(edit heap, rest, pattern, 0)
  check(heap.view(block) else panic("it's still contiguous"), pattern, dropped: 102_400_000)
  Console.print("drop 1024 bytes of a recording: {micros / 100} ns")
}

// The recording's room fills the heap, so the drop has to begin a shift.
fn time_drop_with_room(count: Size) {
  var rng = random.new(6), heap = LiveHeap.new(recording_size + one_second)
  pattern = rng.bytes(pattern_size)
  block = heap.allocate(recording_size)
  heap.set_room(block, recording_size + one_second)
  record(edit heap, block, pattern, 0)

  start = Clock.monotonic_micros()
  heap.drop_start(block, count)
  drop_time = micros_since(start)
  times = tick_as_forecast(edit heap, block)
  check(heap.view(block) else panic("the forecast is exact"), pattern, dropped: count)
  Console.print(
    "drop {count} bytes and keep a room: {drop_time} us, {times.size} ticks, {summary(times)}"
  )
}

// What a plain realloc would do in one call.
fn time_plain_copy() {
  var memory = List.filled(2 * recording_size, u8(1))
  start = Clock.monotonic_micros()
  memory.copy_items(0, recording_size, recording_size)
  Console.print("copy {memory.last() else 0} recording at once: {micros_since(start)} us")
}

// Retargets one large block at random in a crowded heap, with too few ticks for it ever to settle.
fn time_tangled_resizes() {
  var rng = random.new(2), times = List<Int>(), refused = 0
  for _ in 0..40 {
    var heap = LiveHeap.new(1 << 24), fences = List.filled_by(200, _ => heap.allocate(1 << 10))
    block = heap.allocate((1 << 24) - 200 * (1 << 10))
    while fences.pop() is some(fence) {
      heap.free(fence)
      size = heap.size_of(block) + rng.between(900, 1 << 10)
      start = Clock.monotonic_micros()
      heap.resize(block, size, deadline: 0) catch :too_scattered { refused += 1 }
      times.push(micros_since(start))
      heap.tick(rng.below(budget))
    }
  }

  Console.print("{times.size} tangled resizes, {refused} refused: {summary(times)}")
}

fn time_turnover(block_count: Int) {
  var rng = random.new(3), heap = LiveHeap.new(block_count * 1024, max_blocks: block_count)
  var blocks = List.filled_by(block_count, _ => heap.allocate(rng.between(1, 1024)))
  start = Clock.monotonic_micros()
  for _ in 0..1_000_000 {
    at = rng.below(block_count)
    heap.free(blocks[at])
    blocks[at] = heap.allocate(rng.between(1, 1024))
  }

  Console.print("free and allocate among {block_count} blocks: {micros_since(start) / 1000} ns")
}

// Makes a heap of a few bytes, and takes one block through a move.
fn time_tiny_heaps() {
  var out = [u8(0); 8], sum = 0
  start = Clock.monotonic_micros()
  for turn in 0..1_000_000 {
    var heap = LiveHeap.new(64, max_blocks: 2)
    block = heap.allocate(6)
    _ = heap.allocate(1)
    heap.resize(block, 8, deadline: 0)
    heap.write(block, 0, "guitarra")
    while heap.tick(4) > 0 { heap.read(block, 0, edit out) }
    sum += out[turn % 8]
  }

  Console.print("the life of a tiny heap: {micros_since(start) / 1000} ns (sum {sum})")
}

// Starts a move for every block before any ends, with the deadlines in no order.
fn time_crowded_schedule(block_count: Int) {
  var rng = random.new(4), heap = LiveHeap.new(block_count * 256, max_blocks: block_count), sum = 0
  blocks = List.filled_by(block_count, _ => heap.allocate(16))
  start = Clock.monotonic_micros()
  for block in blocks { heap.resize(block, 24, deadline: rng.below(1000)) }
  for block in blocks { sum += heap.ticks_left(block, 100) }
  heap.tick(1 << 30)

  each_move = micros_since(start) * 1000 / block_count
  Console.print("start, forecast and end one of {block_count} moves: {each_move} ns (sum {sum})")
}

fn time_reads(title: Str, heap: LiveHeap, block: Block) {
  var out = [u8(0); 512], sum = 0
  start = Clock.monotonic_micros()
  for turn in 0..10_000_000 {
    heap.read(block, turn % 32 * 256, edit out)
    sum += out[turn % 512]
  }

  Console.print("read 512 bytes of a {title} block: {micros_since(start) / 10_000} ns (sum {sum})")
}

fn main() {
  time_plain_copy()
  time_move("move to a separate hole", 0, one_second, spare: recording_size + one_second)
  time_move("slide 10 s down, to grow by 1 s", 10 * one_second, one_second, spare: 0)
  time_move("slide with no byte to spare", one_second + 1, one_second + 1, spare: 0)
  time_move("slide by 4099 bytes", 4099, 4099, spare: 0)
  time_move("slide by 1 byte", 1, 1, spare: 0)
  time_drops()
  for count in [1, 4 * one_second] { time_drop_with_room(count) }
  time_tangled_resizes()
  time_turnover(1000)
  time_turnover(100_000)
  time_tiny_heaps()
  time_crowded_schedule(20_000)

  var heap = LiveHeap.new(1 << 16)
  block = heap.allocate(10_000)
  _ = heap.allocate(1)
  time_reads("contiguous", heap, block)
  heap.resize(block, 11_000, deadline: 0)
  heap.tick(4000)
  time_reads("moving", heap, block)
}
