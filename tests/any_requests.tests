// Makes random calls, and checks each answer against the rules for rooms. The model knows each
// block's room, who is waiting and which moves have deadlines, but not where any block is.

import liveheap { Block, LiveHeap, Refusal }
import random
import ./stage { Stage, sizes_with_holes }

type Trial {
  stage: Stage,
  capacity: Size,
  rng: random.Rng,
  rooms: List<(Block, Int)> = [],
  waiting: List<Block> = [],
  // A block that's being shifted, and a waiter that asked before.
  later: List<(Block, Block)> = [],
}

// A tiny heap can stay busy for long enough that a request stops waiting for the moves to end.
fn Trial.new(seed: u32) -> Trial {
  var rng = random.new(seed)
  capacity = [20, 200][rng.below(2)]
  Trial { stage: Stage { heap: LiveHeap.new(capacity, max_blocks: 16) }, capacity, rng }
}

fn Trial.room(self, block: Block) -> Int { @rooms.last_where(set => set.0 == block)?.1 else 0 }

fn Trial.size(self, block: Block) -> Int { @stage.heap.size_of(block) }

fn Trial.share(self, block: Block) -> Int { max(@size(block), @room(block)) }

fn Trial.spare(self) -> Int { @capacity - @stage.blocks().sum(block => @share(block)) }

fn Trial.is_ready(self, block: Block) -> Bool { @stage.heap.ready_room(block) == @share(block) }

fn forecast(heap: LiveHeap, block: Block) -> Int { heap.ticks_left(block, 1) }

// Notes a shift that a drop or a room has just begun, if there is one.
fn Trial.note_shift(edit self, block: Block, before: LiveHeap) {
  if forecast(before, block) == 0 { @later.append(@waiting.map(waiter => (block, waiter))) }
}

fn Trial.is_later(self, block: Block) -> Bool {
  not @stage.urgent.has(block) and @later.any(pair => pair.0 == block)
}

fn Trial.forget_what_is_over(edit self) {
  @waiting = @waiting.filter(waiter => @stage.blocks().has(waiter) and not @is_ready(waiter))
  @later =
    @later.filter(((shifted, waiter)) => { @stage.moving().has(shifted) and @waiting.has(waiter) })
}

fn Trial.allocate(edit self, size: Size) {
  if @stage.blocks().size == 16 { return }
  if size > @spare() { expect @stage.allocate(size) fails :no_room }
  _ = @stage.allocate(size) catch :no_room { return }
}

fn Trial.resize(edit self, block: Block, size: Size) {
  before = copy @stage
  if max(size, @room(block)) - @share(block) > @spare() {
    expect @stage.resize(block, size) fails :no_room
  } else if size <= before.heap.ready_room(block) {
    expect @stage.resize(block, size, deadline: @rng.below(4)) succeeds
    expect @stage.moving().all(moving => before.moving().has(moving))

    // A shift keeps its place in line.
    line = before.line().filter(moving => @stage.moving().has(moving))
    expect before.urgent.has(block) or @stage.line() == line
  } else {
    @stage.resize(block, size, deadline: @rng.below(4)) catch :no_room { return }
  }
}

fn Trial.set_room(edit self, block: Block, room: Size) {
  size = @size(block)
  if max(size, room) - @share(block) > @spare() {
    expect @stage.set_room(block, room) fails :no_room
    return
  }

  before = copy @stage.heap
  @stage.set_room(block, room)
  @rooms.push((block, room))
  heap = @stage.heap
  expect heap.size_of(block) == size

  // Only giving room back may change a forecast, and only for the better.
  for other in @stage.blocks() {
    if room < before.ready_room(block) {
      expect forecast(heap, other) <= forecast(before, other)
    } else if other != block or forecast(before, block) > 0 {
      expect forecast(heap, other) == forecast(before, other)
    }
  }

  if room > before.ready_room(block) and forecast(before, block) == 0 {
    var resized = copy before
    refusal: Refusal? = {
      resized.resize(block, room, deadline: Int.max_value())
      none
    } catch e {
      e
    }

    expect @is_ready(block) == (refusal is none)
    expect (forecast(heap, block) > 0) == (forecast(resized, block) > 0)
  }

  @note_shift(block, before)
  if not @is_ready(block) { @waiting.push_unique(block) }
}

fn Trial.drop_start(edit self, block: Block, count: Size) {
  before = copy @stage.heap
  size = @size(block)
  if count > size {
    expect @stage.drop_start(block, count) fails :out_of_range
  } else if forecast(before, block) > 0 {
    expect @stage.drop_start(block, count) fails :still_moving
  } else {
    @stage.drop_start(block, count)
    @note_shift(block, before)
  }

  // Only a block whose room reaches into what it dropped can be set moving.
  for other in @stage.blocks() {
    if other != block or count == 0 or @room(block) <= @size(block) {
      expect forecast(@stage.heap, other) == forecast(before, other)
    }
  }
}

fn Trial.tick(edit self, budget: Size) -> ignorable Int {
  before = copy @stage.heap
  exact = @stage.moving().filter(block => not @is_later(block))
  used = @stage.tick(budget)
  for block in @stage.blocks() {
    if exact.has(block) or @waiting.is_empty() or budget == 0 {
      expect forecast(@stage.heap, block) == max(forecast(before, block) - budget, 0)
    }
  }

  // Those that have been served are the first in line, and a tick with nothing to do has served
  // all.
  served = @waiting.count(block => @is_ready(block))
  expect @waiting[..served].all(block => @is_ready(block))
  expect used > 0 or budget == 0 or served == @waiting.size
  used
}

fn Trial.take_any_step(edit self, max_budget: Int, has_drops: Bool) {
  before = copy @stage
  block = @rng.choice(before.blocks()) else return @allocate(@rng.between(0, @capacity / 6))
  match @rng.below(if has_drops { 20 } else { 16 }) {
    0..=3 => @allocate(@rng.between(0, @capacity / 6))
    4..=5 => @stage.free(block)
    6 => @resize(block, @rng.between(0, @share(block)))
    7 => @resize(block, @size(block) + @rng.between(0, 10))
    8 => @set_room(block, @rng.between(0, @share(block)))
    9..=10 => @set_room(block, @share(block) + @rng.between(@spare() / 2, @spare() + 1))
    16..=17 => @drop_start(block, @rng.between(0, @size(block) + 1))
    18..=19 => @drop_start(block, 1)
    else => @tick(@rng.between(0, max_budget))
  }

  @forget_what_is_over()
  expect @stage.line()[..@stage.urgent.size].all(moving => @stage.urgent.has(moving))
  expect @stage.heap.spare_bytes() == @spare() >= 0
  for kept in before.blocks().filter(other => @stage.blocks().has(other)) {
    expect min(before.heap.ready_room(kept), @share(kept))
      <= @stage.heap.ready_room(kept)
      <= @share(kept)
  }
}

test "rooms keep their rules through any mix of calls, and ticks then make them all ready" (
  seed: u32,
) {
  var trial = Trial.new(seed)
  max_budget = [1, 6, 40, 500][trial.rng.below(4)]
  has_drops = each(false, true)
  for _ in 0..200 { trial.take_any_step(max_budget, has_drops) }
  while trial.tick(max_budget + 6) > 0 { trial.forget_what_is_over() }
  expect trial.stage.blocks().all(block => trial.is_ready(block))
}

// Every block has at least two bytes, so that a tick of 1 can't hide its shift.
test "if nothing else changes, a request shifts no block twice, or for too much" (seed: u32) {
  var rng = random.new(seed)
  largest = [4, 12, 40][rng.below(3)]
  count = rng.between(2, 14)
  sizes = sizes_with_holes(edit rng, count, largest, percent_holes: 40, smallest: 2, sure_blocks: 1)
  var stage = Stage.filled_by(sizes), shifted = List<Block>()
  _ = stage.allocate(0)
  waiter = rng.choice(stage.blocks()) else panic("there's a block")
  room = stage.heap.size_of(waiter) + rng.between(0, stage.heap.spare_bytes())
  stage.set_room(waiter, room)

  var moving = List<Block>(), has_ticked = false
  loop {
    for block in stage.moving().filter(now => not moving.has(now)) {
      expect not shifted.has(block)
      shifted.push(block)
      expect forecast(stage.heap, block) + Int(has_ticked)
        <= 2 * if block == waiter { room } else { stage.heap.size_of(block) }
    }

    moving = stage.moving()
    if stage.tick(1) == 0 { break }
    has_ticked = true
  }

  expect stage.heap.ready_room(waiter) == room
}
