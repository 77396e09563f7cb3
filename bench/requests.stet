// Times requests, and the ticks that serve them, in heaps that are cut up into many small holes.
//
//     requests [BLOCKS]

import liveheap { Block, LiveHeap }
import random
import ./timing { summary }

const budget = 64 * 1024

// Fills a heap, and then frees every other block.
fn cut_up(count: Int, max_size: Int, edit rng: random.Rng) -> (LiveHeap, List<Block>) {
  sizes = List.filled_by(2 * count, _ => rng.between(1, max_size))
  var heap = LiveHeap.new(sizes.sum(), max_blocks: sizes.size), kept = List<Block>()
  for at, block in sizes.map(size => heap.allocate(size)) {
    if at % 2 == 0 { kept.push(block) } else { heap.free(block) }
  }

  (heap, kept)
}

// Makes `at_once` requests, ticks until they're served, and takes them back. Each asks for up to
// `holes` typical holes' worth.
fn time_requests(count: Int, max_size: Int, holes: Int, at_once: Int) {
  var rng = random.new(1), requests = List<Int>(), ticks = List<Int>()
  for _ in 0..4 {
    var (heap, blocks) = cut_up(count, max_size, edit rng)
    for _ in 0..max(count / (holes * at_once), 1) {
      rng.shuffle(edit blocks)
      var rooms = List<Int>()
      for block in blocks[..at_once] {
        room = heap.size_of(block) + min(rng.between(1, holes * max_size / 2), heap.spare_bytes())
        start = Clock.monotonic_micros()
        heap.set_room(block, room)
        requests.push(Clock.monotonic_micros() - start)
        rooms.push(room)
      }

      for at, room in rooms {
        while heap.ready_room(blocks[at]) < room or heap.view(blocks[at]) is none {
          start = Clock.monotonic_micros()
          heap.tick(budget)
          ticks.push(Clock.monotonic_micros() - start)
        }
      }

      for block in blocks[..at_once] { heap.set_room(block, 0) }
    }
  }

  Console.print("blocks of up to {max_size} bytes, {at_once} asking for up to {holes} holes")
  Console.print("  requests: {requests.size}, {summary(requests)}")
  Console.print("  ticks: {ticks.size}, {summary(ticks)}")
}

fn main() {
  count = Env.args().first()?.to_int() else 10_000
  for max_size in [16, 2048, 32 * 1024] {
    time_requests(count, max_size, holes: 20, at_once: 1)
    time_requests(count, max_size, holes: 10, at_once: count / 10)
    time_requests(count, max_size, holes: 2 * count, at_once: 1)
  }
}
