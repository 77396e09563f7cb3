import random
import ./core/plain_bytes { held_spans, summary }

// Makes a block that holds the text.
fn LiveHeap.store(edit self, text: Str) -> Block {
  block = @allocate(text.size)
  @write(block, 0, text)
  block
}

fn LiveHeap.text(self, block: Block) -> Text {
  var bytes = List.filled(@size_of(block), u8(0))
  @read(block, 0, edit bytes)
  bytes.utf8_lossy()
}

fn LiveHeap.address(self, block: Block) -> Int { @slots[block.slot].home.start }

fn LiveHeap.piece_count(self, block: Block) -> Int { @move_of(block.slot).layout.pieces().size }

test "blocks keep their own bytes, and can fill the heap exactly" {
  var heap = LiveHeap.new(8)
  drums = heap.store("drums")
  sax = heap.store("sax")
  heap.write(drums, 2, "a")
  expect heap.text(drums) == "drams" and heap.text(sax) == "sax"
  expect heap.allocate(1) fails :no_room
  expect heap.text(heap.allocate(0)) == ""
}

test "a new block's bytes aren't cleared" {
  var heap = LiveHeap.new(4), out = [u8(0); 4]
  first = heap.allocate(4)
  heap.write(first, 0, [1, 2, 3, 4])
  heap.free(first)
  second = heap.allocate(4)
  heap.read(second, 0, edit out)
  expect out == [1, 2, 3, 4]
}

test "a view changes the block in place" {
  var heap = LiveHeap.new(8)
  block = heap.store("bass")
  if edit heap.view(block) is some(bytes) { bytes[0] = 'm' }
  expect heap.text(block) == "mass"
}

test "a freed block isn't mistaken for the one that takes its place" {
  var heap = LiveHeap.new(4, max_blocks: 1), out = [u8(0); 1]
  first = heap.store("bass")
  expect heap.allocate(0) fails :too_many_blocks
  heap.free(first)
  expect heap.free(first) fails :unknown_block

  second = heap.store("harp")
  expect heap.read(first, 0, edit out) fails :unknown_block
  expect heap.write(first, 0, "x") fails :unknown_block
  expect heap.resize(first, 1, deadline: 0) fails :unknown_block
  expect heap.text(second) == "harp"
}

test "bytes outside a block can't be reached" {
  var heap = LiveHeap.new(16), out = [u8(0); 2]
  block = heap.store("bass")
  offset = each(-1, 3, 4, Int.min_value(), Int.max_value())
  expect heap.read(block, offset, edit out) fails :out_of_range
  expect heap.write(block, offset, "xx") fails :out_of_range
  expect heap.text(block) == "bass"
}

test "the largest sizes are refused, and don't overflow" {
  var heap = LiveHeap.new(each(0, 16))
  block = heap.allocate(0)
  expect heap.allocate(1 << 56) fails :no_room
  expect heap.resize(block, 1 << 56, deadline: 0) fails :no_room
  expect heap.size_of(block) == 0
}

test "a refusal for a limit names it" {
  expect "{Refusal.too_many_blocks}".contains("max_blocks")
  expect "{Refusal.too_scattered}".contains("32 pieces")
}

test "a block grows and shrinks where it stands" {
  var heap = LiveHeap.new(10)
  _ = heap.store("..")
  block = heap.store("bass")
  heap.resize(block, 8, deadline: 0)
  heap.write(block, 4, "line")
  expect heap.address(block) == 2 and heap.text(block) == "bassline"
  expect heap.resize(block, 9, deadline: 0) fails :no_room

  heap.resize(block, 2, deadline: 0)
  expect heap.text(block) == "ba" and heap.address(heap.allocate(6)) == 4
}

test "a block that's hemmed in moves a few bytes a tick, and can be used all the while" {
  var heap = LiveHeap.new(20)
  block = heap.store("guitar")
  _ = heap.store("|")
  heap.resize(block, 8, deadline: 0)
  heap.write(block, 6, "ra")
  expect heap.text(block) == "guitarra" and heap.view(block) is none
  expect heap.ticks_left(block, 4) == 2

  expect heap.tick(4) == 4
  heap.write(block, 3, "TA")
  expect heap.text(block) == "guiTArra" and heap.ticks_left(block, 4) == 1

  expect heap.tick(4) == 2
  expect heap.view(block) is some(bytes) and bytes.utf8_lossy() == "guiTArra"
  expect heap.ticks_left(block, 4) == 0 and heap.tick(4) == 0
}

test "an urgent move overtakes one that has begun" {
  var heap = LiveHeap.new(100)
  slow = heap.allocate(10)
  urgent = heap.allocate(6)
  _ = heap.allocate(1)
  heap.resize(slow, 11, deadline: 9)
  heap.tick(4)
  heap.resize(urgent, 7, deadline: 3)
  expect heap.ticks_left(urgent, 4) == 2 and heap.ticks_left(slow, 4) == 3

  // The urgent move ends halfway through the second tick, and the other gets the rest.
  heap.tick(4)
  heap.tick(4)
  expect heap.view(urgent) is not none and heap.ticks_left(slow, 1) == 4
}

test "a neighbor can grow into the memory that a move has left so far" {
  var heap = LiveHeap.new(30)
  neighbor = heap.allocate(2)
  block = heap.store("guitar")
  _ = heap.allocate(1)
  heap.resize(block, 7, deadline: 0)
  heap.tick(3)
  heap.resize(neighbor, 5, deadline: 0)
  heap.write(neighbor, 0, "drums")
  expect heap.address(neighbor) == 0 and heap.text(block).starts_with("guitar")
}

test "freeing a block in the middle of its move frees both places" {
  var heap = LiveHeap.new(20)
  block = heap.allocate(6)
  wall = heap.allocate(1)
  heap.resize(block, 8, deadline: 0)
  heap.tick(3)
  heap.free(block)
  heap.free(wall)
  expect heap.tick(3) == 0
  expect heap.allocate(20) succeeds
}

test "a block slides into the hole before it, with not a byte to spare" {
  budget = each(1, 2, 3, 100)
  var heap = LiveHeap.new(9)
  hole = heap.allocate(3)
  block = heap.store("guitar")
  heap.free(hole)
  heap.resize(block, 9, deadline: 0)
  heap.write(block, 6, "ist")

  // Each of the six old bytes is swapped with a new one.
  expect heap.ticks_left(block, 1) == 12
  for _ in 0..heap.ticks_left(block, budget) {
    expect heap.text(block) == "guitarist" and heap.view(block) is none
    heap.tick(budget)
  }

  expect heap.memory.bytes.utf8_lossy() == "guitarist" and heap.view(block) is not none
}

test "a byte can be written while it's halfway through a swap" {
  var heap = LiveHeap.new(3)
  hole = heap.allocate(1)
  block = heap.store("ab")
  heap.free(hole)
  heap.resize(block, 3, deadline: 0)
  heap.tick(1)
  heap.write(block, 2, "c")
  expect heap.text(block) == "abc"
  heap.tick(100)
  expect heap.memory.bytes.utf8_lossy() == "abc"
}

// Takes the byte after a block's home, so that the block can't grow there.
fn LiveHeap.hem_in(edit self, block: Block) {
  @holes.reserve(Span.at(@slots[block.slot].home.end, 1))
}

test "a move goes on undisturbed if its new home can grow" {
  var heap = LiveHeap.new(40)
  block = heap.store("guitar")
  heap.hem_in(block)
  heap.resize(block, 7, deadline: 0)
  heap.tick(4)
  address = heap.address(block)
  heap.resize(block, 9, deadline: 0)
  expect heap.address(block) == address and heap.ticks_left(block, 1) == 2
}

test "a retargeted move takes each byte straight to the last home" {
  var heap = LiveHeap.new(60)
  block = heap.store("guitar")
  heap.hem_in(block)
  heap.resize(block, 7, deadline: 0)
  heap.write(block, 6, "i")
  heap.tick(2)
  heap.hem_in(block)
  heap.resize(block, 9, deadline: 0)
  heap.write(block, 7, "st")
  expect heap.text(block) == "guitarist"
  expect heap.tick(100) == 7
  expect heap.view(block) is some(bytes) and bytes.utf8_lossy() == "guitarist"
}

test "a block turns back if it can grow where it stood after all" {
  var heap = LiveHeap.new(40)
  block = heap.store("guitar")
  neighbor = heap.allocate(1)
  heap.resize(block, 7, deadline: 0)
  heap.write(block, 6, "s")
  heap.free(neighbor)
  heap.resize(block, 7, deadline: 0)
  expect heap.tick(100) == 1
  expect heap.address(block) == 0 and heap.text(block) == "guitars"
}

test "shrinking a block calls off a move that it no longer needs" {
  size = each(0, 4, 6)
  var heap = LiveHeap.new(40)
  block = heap.store("guitar")
  heap.hem_in(block)
  heap.resize(block, 7, deadline: 0)
  heap.resize(block, size, deadline: 0)
  expect heap.view(block) is some(bytes) and bytes.utf8_lossy() == "guitar".first_bytes(size)
  expect heap.tick(100) == 0
}

test "a retargeted block that's cut down to its first piece stays there, and grows there" {
  var heap = LiveHeap.new(60)
  block = heap.store("guitar")
  heap.hem_in(block)
  heap.resize(block, 7, deadline: 0)
  heap.tick(4)
  address = heap.address(block)
  heap.hem_in(block)
  heap.resize(block, 9, deadline: 0)

  heap.resize(block, 4, deadline: 0)
  heap.resize(block, 6, deadline: 0)
  expect heap.tick(100) == 0
  expect heap.address(block) == address and heap.text(block).starts_with("guit")
}

test "a block that's cut down during its last swap stays where it is, once that byte is stored" {
  var heap = LiveHeap.new(12)
  hole = heap.allocate(1)
  block = heap.store("ab")
  heap.hem_in(block)
  spare = heap.allocate(8)
  heap.free(hole)
  heap.resize(block, 3, deadline: 0)
  heap.write(block, 2, "c")
  heap.tick(3)
  heap.free(spare)
  heap.resize(block, 4, deadline: 0)
  expect heap.address(block) > 0

  heap.resize(block, 3, deadline: 0)
  expect heap.text(block) == "abc" and heap.tick(100) == 1
  expect heap.address(block) == 0 and heap.text(block) == "abc"
}

test "a block that grows on every tick of a slide stays in a few pieces" {
  budget = each(5, 31)
  var heap = LiveHeap.new(4000), rng = random.new(1), plain = rng.bytes(3000)
  hole = heap.allocate(each(37, 400, 900))
  block = heap.allocate(plain.size)
  heap.write(block, 0, plain)
  heap.free(hole)
  plain.append(rng.bytes(4000 - heap.address(block) - plain.size + 1))
  while plain.size <= 4000 {
    from = heap.size_of(block)
    heap.resize(block, plain.size, deadline: 0)
    heap.write(block, from, plain[from..])
    heap.tick(budget)
    expect heap.piece_count(block) <= 8
    plain.push(u8(rng.below(256)))
  }

  heap.tick(1 << 20)
  expect heap.view(block) is some(bytes) and bytes == plain[..4000]
}

test "a block that's retargeted too often is refused until its move catches up" {
  var heap = LiveHeap.new(100_000)
  block = heap.store("a")
  for size in 2..=max_pieces {
    heap.hem_in(block)
    heap.resize(block, size, deadline: 0)
    heap.write(block, size - 1, "b")
  }

  heap.hem_in(block)
  expect heap.resize(block, max_pieces + 1, deadline: 0) fails :too_scattered
  expect heap.text(block) == "a" + "b".repeat(max_pieces - 1)
  expect heap.resize(block, max_pieces, deadline: 0) succeeds

  heap.tick(2)
  expect heap.resize(block, max_pieces + 1, deadline: 0) succeeds
}

test "two blocks that grow in turn don't keep chasing each other out" {
  var heap = LiveHeap.new(100_000), used = 0
  blocks = [heap.allocate(1000), heap.allocate(1000)]
  heap.hem_in(blocks[1])
  for size in 1001..=1900 {
    for block in blocks { heap.resize(block, size, deadline: 0) }
    used += heap.tick(10)
  }

  expect used == 2000
}

// The rest of this file runs the heap beside a plain version, in which each block is a list.

// The turn says when the block's move got its deadline, which settles ties.
data PlainBlock { block: Block, bytes: List<u8>, deadline: Int = 0, turn: Int = 0 }

type Trial { heap: LiveHeap, plain: List<PlainBlock> = [], rng: random.Rng, turns: Int = 0 }

// Says which block holds each byte of memory, and checks that no byte is held twice or lost.
fn Trial.owners(self) -> List<Block?> {
  var owners = List<Block?>.filled(@heap.memory.bytes.size, none)
  for plain in @plain {
    for span in held_spans(@heap.move_of(plain.block.slot).layout) {
      for at in span.start..span.end {
        expect owners[at] is none
        owners[at] = plain.block
      }
    }
  }

  for at, owner in owners {
    expect (@heap.holes.hole_at(at) is not none) == (owner is none)
  }

  owners
}

fn has_run(flags: [Bool], size: Int) -> Bool {
  size == 0 or flags.split_where(flag => not flag).any(run => run.size >= size)
}

fn fits_at(flags: [Bool], start: Int, size: Int) -> Bool {
  start + size <= flags.size and not flags[start..][..size].has(false)
}

fn Trial.is_moving(self, block: Block) -> Bool { @heap.view(block) is none }

fn Trial.contents(self, block: Block, offset: Int, size: Int) -> List<u8> {
  var bytes = List.filled(size, u8(0))
  @heap.read(block, offset, edit bytes)
  bytes
}

// Each block's address, and the ticks that it has left at one byte a tick.
fn Trial.outlook(self) -> List<(Int, Int)> {
  @plain.map(plain => (@heap.address(plain.block), @heap.ticks_left(plain.block, 1)))
}

fn Trial.allocate(edit self, size: Size) {
  fits = has_run(@owners().map(owner => owner is none), size)
  block = @heap.allocate(size) catch refusal {
    expect refusal == if @plain.size == @heap.slots.size { :too_many_blocks } else { :no_room }
    expect refusal == :too_many_blocks or not fits
    return
  }

  @plain.push(PlainBlock { block, bytes: @rng.bytes(size) })
  @heap.write(block, 0, @plain[@plain.size - 1].bytes)
}

fn Trial.write(edit self, index: Int) {
  edit plain = @plain[index]
  offset = @rng.between(0, plain.bytes.size)
  bytes = @rng.bytes(@rng.between(0, plain.bytes.size - offset))
  @heap.write(plain.block, offset, bytes)
  plain.bytes[offset..][..bytes.size].copy_from(bytes)
}

fn Trial.resize(edit self, index: Int, size: Size, deadline: Int) {
  block = @plain[index].block
  was_moving = @is_moving(block)
  address = @heap.address(block)
  origin = @heap.move_of(block.slot).origin
  is_usable = @owners().map(owner => owner is none or owner == block)
  fits_in_place = fits_at(is_usable, address, size)
  kept_pieces = @heap.move_of(block.slot).layout.pieces().filter(piece => piece.offset < size)
  memory = copy @heap.memory.bytes
  outlook = @outlook()

  @heap.resize(block, size, deadline) catch refusal {
    expect refusal == if has_run(is_usable, size) { :too_scattered } else { :no_room }
    expect refusal == :no_room or @heap.piece_count(block) > max_pieces / 2
    expect @heap.memory.bytes == memory and @outlook() == outlook
    return
  }

  expect @heap.memory.bytes == memory
  if fits_in_place and not was_moving {
    expect @heap.address(block) == address and not @is_moving(block)
  }

  // A block that's left in one piece stays there if it has space. Otherwise one that has space at
  // its new home stays bound for it, unless it turns back.
  if kept_pieces is [piece] and fits_at(is_usable, piece.address, size) {
    expect @heap.address(block) == piece.address
  } else if fits_in_place {
    expect [address, origin].has(@heap.address(block))
  }

  // The new bytes may start out as anything, but from now on only a write may change them.
  kept = min(size, @plain[index].bytes.size)
  @plain[index].bytes = @plain[index].bytes[..kept] + @contents(block, kept, size - kept)
  if not was_moving or deadline < @plain[index].deadline {
    @turns += 1
    @plain[index].deadline = deadline
    @plain[index].turn = @turns
  }
}

fn Trial.tick(edit self, budget: Size) {
  before = copy self
  used = @heap.tick(budget)

  var changed = 0
  for at, byte in @heap.memory.bytes { changed += Int(byte != before.heap.memory.bytes[at]) }
  expect changed <= used <= budget
  expect used == budget or not @plain.any(plain => @is_moving(plain.block))

  for plain in @plain {
    block = plain.block
    expect @heap.address(block) == before.heap.address(block)
    if budget > 0 {
      expect @heap.ticks_left(block, budget) == max(before.heap.ticks_left(block, budget) - 1, 0)
    }

    // If this block's move has got anywhere, then every move that's more urgent is over.
    if summary(@heap.move_of(block.slot)) != summary(before.heap.move_of(block.slot)) {
      urgent = @plain.filter(other => (other.deadline, other.turn) < (plain.deadline, plain.turn))
      expect not urgent.any(other => @is_moving(other.block))
    }
  }
}

fn Trial.check(edit self) {
  _ = @owners()
  for plain in @plain {
    size = @heap.size_of(plain.block)
    expect @contents(plain.block, 0, size) == plain.bytes
    expect @is_moving(plain.block) == (@heap.ticks_left(plain.block, 1) > 0)
    if @heap.view(plain.block) is some(bytes) { expect bytes == plain.bytes }

    start = @rng.between(0, size)
    end = @rng.between(start, size)
    expect @contents(plain.block, start, end - start) == plain.bytes[start..end]
  }
}

fn Trial.take_any_step(edit self, max_budget: Int) {
  scale = @heap.memory.bytes.size / 8
  if @plain.is_empty() { return @allocate(@rng.between(0, scale)) }

  index = @rng.below(@plain.size)
  size = @plain[index].bytes.size
  match @rng.below(16) {
    0..=1 => @allocate(@rng.between(0, 2 * scale))
    2 => @heap.free(@plain.remove(index).block)
    3..=4 => @write(index)
    5 => @resize(index, @rng.between(0, size), @rng.below(4))
    6..=7 => @resize(index, size + @rng.between(0, scale), @rng.below(4))
    8..=9 => @resize(index, size + @rng.between(0, 3), @rng.below(4))
    else => @tick(@rng.between(0, max_budget))
  }
}

fn try_any_mix(seed: u32, new_heap: fn(Size) -> LiveHeap) {
  var rng = random.new(seed)
  max_budget = [1, 4, 12, 60][rng.below(4)]
  var trial = Trial { heap: new_heap(rng.between(16, 120)), rng }
  for _ in 0..250 {
    trial.take_any_step(max_budget)
    trial.check()
  }

  trial.tick(1 << 56)
  trial.check()
}

test "the heap keeps its rules through any mix of calls" (seed: u32) {
  try_any_mix(seed, capacity => LiveHeap.new(capacity, max_blocks: 6))
}

// Has the records of a very large heap, of which all but the first few bytes are in use.
fn wide_heap(capacity: Size) -> LiveHeap {
  var holes = Holes.new(1 << 40, max_holes(6))
  holes.reserve(Span { start: capacity, end: 1 << 40 })
  LiveHeap { ..LiveHeap.new(capacity, max_blocks: 6), holes, moves: Moves.new(1 << 40, 6) }
}

test "a heap with wide records keeps its rules through any mix of calls" (seed: u32) {
  try_any_mix(seed, wide_heap)
}
