// A heap whose blocks are filled with bytes of their own, and are read back after every call. That
// would take too long in a large heap, so its test has to call `read_back` now and then.

import liveheap { Block, LiveHeap }
import random

pub data Kept { block: Block, bytes: List<u8> }

pub data Stage {
  heap: LiveHeap,
  kept: List<Kept> = [],
  urgent: List<Block> = [],  // The blocks whose moves have deadlines, going by the calls so far.
  rng: random.Rng = random.new(1),
  is_large: Bool = false,
}

// Allocates blocks of these sizes in order, and then frees those whose size is given as negative.
// A mirrored heap has them the other way up, but `blocks` still lists them in the order given.
pub fn Stage.of(sizes: [Int], capacity: Size = 1000, is_mirrored: Bool = false) -> Stage {
  heap = LiveHeap.new(capacity, max_blocks: sizes.size + 8)
  var stage = Stage { heap, is_large: capacity > 100_000 }
  laid_out = if is_mirrored { sizes.reversed() } else { sizes.list() }
  blocks = laid_out.map(size => stage.allocate(size.abs()))
  for at, size in laid_out {
    if size < 0 { stage.free(blocks[at]) }
  }

  if is_mirrored { stage.kept.reverse() }
  stage
}

// The same, in a heap that those blocks fill.
pub fn Stage.filled_by(sizes: [Int], is_mirrored: Bool = false) -> Stage {
  Stage.of(sizes, capacity: sizes.sum(size => size.abs()), is_mirrored)
}

// Draws the sizes for a stage. The first `sure_blocks` are never holes, and a hole may have just
// one byte however large the `smallest` block is.
pub fn sizes_with_holes(
  edit rng: random.Rng,
  count: Size,
  largest: Int,
  percent_holes: Int,
  smallest: Int = 1,
  sure_blocks: Int = 2,
) -> List<Int> {
  List.filled_by(count, at => {
    is_hole = at >= sure_blocks and rng.below(100) < percent_holes
    if is_hole { -rng.between(1, largest) } else { rng.between(smallest, largest) }
  })
}

pub fn Stage.allocate(edit self, size: Size) -> Block {
  block = @heap.allocate(size)
  bytes = @rng.bytes(size)
  @heap.write(block, 0, bytes)
  @kept.push(Kept { block, bytes })
  @after_a_call()
  block
}

pub fn Stage.free(edit self, block: Block) {
  @heap.free(block)
  @kept.retain(kept => kept.block != block)
  @urgent.retain(other => other != block)
  @after_a_call()
}

// Fills any new bytes too.
pub fn Stage.resize(edit self, block: Block, size: Size, deadline: Int = 0) {
  is_beyond = size > @heap.ready_room(block)
  @heap.resize(block, size, deadline)
  if is_beyond { @urgent.push_unique(block) }
  edit kept = @kept.first_where(each_kept => each_kept.block == block) else panic("it's kept")
  from = min(size, kept.bytes.size)
  kept.bytes.truncate(from)
  kept.bytes.append(@rng.bytes(size - from))
  @heap.write(block, from, kept.bytes[from..])
  @after_a_call()
}

pub fn Stage.grow(edit self, block: Block, count: Size, deadline: Int = 0) {
  @resize(block, @heap.size_of(block) + count, deadline)
}

pub fn Stage.drop_start(edit self, block: Block, count: Size) {
  @heap.drop_start(block, count)
  edit kept = @kept.first_where(each_kept => each_kept.block == block) else panic("it's kept")
  kept.bytes.remove_range(0, count)
  @after_a_call()
}

// A *rolling* block keeps only its latest bytes. Whenever it's contiguous, it records until it has
// more than that, and drops the rest. If it has a room and is hemmed in, each drop shifts it, so no
// tick ever finds it settled.
pub fn Stage.roll(edit self, block: Block, keeping: Size) {
  if @heap.view(block) is none { return }
  size = max(@heap.size_of(block), keeping + 1)
  @resize(block, size)
  @drop_start(block, size - keeping)
}

pub fn Stage.set_room(edit self, block: Block, room: Size) {
  @heap.set_room(block, room)
  @after_a_call()
}

pub fn Stage.tick(edit self, budget: Size) -> ignorable Int {
  used = @heap.tick(budget)
  expect used == budget or used < budget and @moving().is_empty()
  @after_a_call()
  used
}

// Ticks until there's nothing more to do, and returns the budget that was used.
pub fn Stage.settle(edit self, budget: Size) -> ignorable Int {
  var total = 0
  loop {
    used = @tick(budget)
    if used == 0 { return total }
    total += used
  }
}

// Expects a block to be contiguous on the tick that's forecast for it, and not before.
pub fn Stage.tick_as_forecast(edit self, block: Block, budget: Size) {
  for _ in 0..@heap.ticks_left(block, budget) {
    expect @heap.view(block) is none
    @tick(budget)
  }

  expect @heap.view(block) is not none
  @read_back()
}

// The last tick may use nothing, if all that's left is to hand the room over.
pub fn Stage.tick_until_ready(edit self, block: Block, room: Size, budget: Size) {
  while @heap.ready_room(block) < room {
    expect @tick(budget) > 0 or @heap.ready_room(block) == room
  }
}

// The blocks that haven't been freed, in the order that they were given or allocated.
pub fn Stage.blocks(self) -> List<Block> { @kept.map(kept => kept.block) }

pub fn Stage.moving(self) -> List<Block> { @blocks().filter(block => @heap.view(block) is none) }

// The moving blocks, in the order that they're forecast to be contiguous.
pub fn Stage.line(self) -> List<Block> { @moving().sorted_by(block => @heap.ticks_left(block, 1)) }

fn Stage.after_a_call(edit self) {
  @urgent = @urgent.filter(block => @heap.view(block) is none)
  if not @is_large { @read_back() }
}

pub fn Stage.read_back(self) {
  for kept in @kept {
    var bytes = List.filled(@heap.size_of(kept.block), u8(0))
    @heap.read(kept.block, 0, edit bytes)
    expect bytes == kept.bytes and @heap.ready_room(kept.block) >= bytes.size
    if @heap.view(kept.block) is some(view) { expect view == kept.bytes }
  }
}
