// Runs the heap beside a plain one that has no shortcuts, and expects every answer to be the same.
// That includes the bytes that nobody wrote, which give away where each block has been.

import liveheap { Block, LiveHeap, Refusal }
import random
import /core/holes { Span }
import /core/memory { Memory }
import /core/move { Move }
import /core/plain_bytes { held_spans, holes_around, read_all, write_at }

// The turn says when the block's move got its deadline, which settles ties.
type PlainBlock { move: Move, deadline: Int = 0, turn: Int = 0 }

fn PlainBlock.size(self) -> Int { @move.layout.home.size() }

// It keeps no record of free memory and no schedule, but works them out from the blocks.
type PlainHeap { memory: Memory, max_blocks: Int, blocks: List<PlainBlock> = [], turns: Int = 0 }

// The free memory, counting that of the block at `own`.
fn PlainHeap.holes(self, own: Int? = none) -> List<Span> {
  var held = [Span.at(@memory.bytes.size, 1)].list(), holes = List<Span>(), start = 0
  for index, block in @blocks {
    if own == index { continue }
    held.append(held_spans(block.move.layout))
  }

  for span in held.sorted_by(span => span.start) {
    if start < span.start { holes.push(Span { start, end: span.start }) }
    start = span.end
  }

  holes
}

fn widest_fit(holes: [Span], size: Int) -> Span? {
  holes.filter(hole => hole.size() >= size).min_by(hole => -hole.size())
}

fn has_space(holes: [Span], span: Span) -> Bool {
  span.size() == 0 or holes.any(hole => hole.start <= span.start and span.end <= hole.end)
}

fn PlainHeap.allocate(edit self, size: Int) -> Refusal? {
  if @blocks.size == @max_blocks { return :too_many_blocks }
  var start = 0
  if size > 0 {
    start = @holes().first_where(hole => hole.size() >= size)?.start else return :no_room
  }

  @blocks.push(PlainBlock { move: Move.at_rest(Span.at(start, size)) })
  none
}

// The places that a block would go to without looking for a new one.
fn near_homes(move: Move, size: Int) -> List<Span> {
  onward = Span.at(move.layout.home.start, size)
  if move.work == 0 { [onward] } else { [onward, Span.at(move.origin, size)] }
}

// The place that already has all the bytes that a block keeps, if there is one.
fn standing_home(move: Move, size: Int) -> Span? {
  [kept] = move.layout.pieces().filter(piece => piece.offset < size) else return none
  Span.at(kept.address, size)
}

fn PlainHeap.new_home(self, index: Int, size: Int) -> Span? {
  hole = @holes().first_where(free => free.size() >= 2 * size)
    else widest_fit(@holes(), size)
    else return Span.at((try widest_fit(@holes(index), size)).start, size)
  gap = if hole.start == 0 { 0 } else { min(size, (hole.size() - size) / 2) }
  Span.at(hole.start + gap, size)
}

fn PlainHeap.resize(edit self, index: Int, size: Int, deadline: Int) -> Refusal? {
  before = copy @blocks[index].move
  var current = if before.work == 0 { Move.at_rest(before.layout.home) } else { copy before }
  var homes = near_homes(current, size).filter(home => has_space(@holes(index), home))
  if standing_home(current, size) is some(home) and has_space(@holes(index), home) {
    homes = [home]
    current.origin = home.start  // It has now stood here, even if a swap is half done.
  }

  if homes.is_empty() { homes.push(@new_home(index, size) else return :no_room) }

  moves = homes.filter_map(home => current.retargeted(home))
  @blocks[index].move = moves.min_by(move => move.work) else return :too_scattered
  if before.work == 0 or deadline < @blocks[index].deadline {
    @turns += 1
    @blocks[index].deadline = deadline
    @blocks[index].turn = @turns
  }

  none
}

fn PlainHeap.drop_start(edit self, index: Int, count: Int) -> Refusal? {
  edit move = @blocks[index].move
  home = move.layout.home
  if count > home.size() { return :out_of_range }
  if move.work > 0 { return :still_moving }
  start = if count == home.size() { home.start } else { home.start + count }
  move = Move.at_rest(Span.at(start, home.size() - count))
  none
}

fn PlainHeap.tick(edit self, budget: Int) -> Int {
  var used = 0
  for index in @blocks.sorted_indexes((a, b) => (a.deadline, a.turn) < (b.deadline, b.turn)) {
    allowance = min(@blocks[index].move.work, budget - used)
    if allowance > 0 {
      var unused = holes_around(@blocks[index].move, @memory)
      @blocks[index].move.advance(edit @memory, allowance, edit unused)
    }

    used += allowance
  }

  used
}

fn PlainHeap.work_through(self, index: Int) -> Int {
  own = @blocks[index]
  if own.move.work == 0 { return 0 }
  @blocks.sum(other => {
    if (other.deadline, other.turn) <= (own.deadline, own.turn) { other.move.work } else { 0 }
  })
}

// The two heaps' blocks are in the same order.
type Pair { fast: LiveHeap, plain: PlainHeap, blocks: List<Block> = [], rng: random.Rng }

fn Pair.new(capacity: Size, max_blocks: Int, seed: u32) -> Pair {
  plain = PlainHeap { memory: Memory.new(List.filled(capacity, u8(1))), max_blocks }
  Pair { fast: LiveHeap.new(capacity, max_blocks), plain, rng: random.new(seed) }
}

fn Pair.allocate(edit self, size: Size) {
  expected = @plain.allocate(size)
  block = @fast.allocate(size) catch refusal {
    expect expected == refusal
    return
  }

  expect expected is none
  @blocks.push(block)
}

fn Pair.free(edit self, index: Int) {
  @fast.free(@blocks.remove(index))
  @plain.blocks.remove(index)
}

fn Pair.resize(edit self, index: Int, size: Size, deadline: Int) {
  expected = @plain.resize(index, size, deadline)
  @fast.resize(@blocks[index], size, deadline) catch refusal {
    expect expected == refusal
    return
  }

  expect expected is none
}

fn Pair.drop_start(edit self, index: Int, count: Size) {
  expected = @plain.drop_start(index, count)
  @fast.drop_start(@blocks[index], count) catch refusal {
    expect expected == refusal
    return
  }

  expect expected is none
}

fn Pair.write(edit self, index: Int) {
  size = @plain.blocks[index].size()
  offset = @rng.between(0, size)
  bytes = @rng.bytes(@rng.between(0, size - offset))
  @fast.write(@blocks[index], offset, bytes)
  write_at(edit @plain.blocks[index].move, edit @plain.memory, offset, bytes)
}

fn Pair.tick(edit self, budget: Size) { expect @fast.tick(budget) == @plain.tick(budget) }

fn Pair.compare(self) {
  for index, block in @blocks {
    size = @plain.blocks[index].size()
    var heard = List.filled(size, u8(0))
    @fast.read(block, 0, edit heard)
    expected = read_all(@plain.blocks[index].move, @plain.memory)
    expect @fast.size_of(block) == size and heard == expected
    expect @fast.ticks_left(block, 1) == @plain.work_through(index)
  }
}

fn Pair.take_any_step(edit self, scale: Int, max_budget: Int, has_drops: Bool) {
  if @blocks.is_empty() { return @allocate(@rng.between(0, scale)) }

  index = @rng.below(@blocks.size)
  size = @plain.blocks[index].size()
  deadline = @rng.below(6)
  match @rng.below(if has_drops { 19 } else { 16 }) {
    0..=2 => @allocate(@rng.between(0, scale))
    3 => @free(index)
    4..=6 => @write(index)
    7 => @resize(index, @rng.between(0, size), deadline)
    8..=9 => @resize(index, size + @rng.between(0, scale), deadline)
    10..=12 => @resize(index, size + @rng.between(0, 3), deadline)
    16..=18 => @drop_start(index, @rng.between(0, size + 1))
    else => @tick(@rng.between(0, max_budget))
  }
}

test "the answers are the plain heap's, through any mix of calls" (seed: u32) {
  var rng = random.new(seed)
  capacity = rng.between(16, 400)
  scale = capacity / [3, 8, 16][rng.below(3)]
  max_budget = [1, 4, 12, 200][rng.below(4)]
  var pair = Pair.new(capacity, rng.between(1, 12), seed)
  has_drops = each(false, true)
  for _ in 0..250 {
    pair.take_any_step(scale, max_budget, has_drops)
    pair.compare()
  }
}

test "the answers are the plain heap's for a block that grows until it's too scattered" (
  seed: u32,
) {
  var pair = Pair.new(2000, 61, seed)
  for _ in 0..60 { pair.allocate(10) }
  pair.allocate(1400)
  while pair.blocks.size > 1 {
    pair.free(pair.blocks.size - 2)
    last = pair.blocks.size - 1
    for _ in 0..3 {
      pair.resize(last, pair.plain.blocks[last].size() + pair.rng.between(0, 6), deadline: 0)
      pair.write(last)
      pair.tick(pair.rng.below(8))
    }

    pair.compare()
  }
}

test "the answers are the plain heap's in a small live set" {
  var pair = Pair.new(30_000, 104, each(1, 2))
  for _ in 0..104 { pair.allocate(pair.rng.between(2, 64)) }
  for callback in 0..600 {
    for track in 0..4 {
      pair.resize(track, pair.plain.blocks[track].size() + 8, deadline: callback + 20)
    }

    pair.free(pair.rng.between(4, 103))
    pair.allocate(pair.rng.between(2, 64))
    clip = pair.rng.between(4, 103)
    pair.resize(clip, pair.rng.between(2, 64), deadline: callback + 20)
    pair.write(clip)
    pair.tick(128)
    if callback % 20 == 0 { pair.compare() }
  }
}

test "the answers are the plain heap's when a block turns back to a move called off in mid-swap" {
  var pair = Pair.new(40, 4, 1)
  for size in [1, 2, 1, 36] { pair.allocate(size) }
  pair.free(0)
  pair.resize(0, 3, deadline: 0)
  pair.tick(3)
  pair.resize(0, 3, deadline: 0)
  pair.free(2)
  pair.resize(0, 4, deadline: 0)
  pair.free(1)
  pair.resize(0, 5, deadline: 0)
  pair.compare()
}
