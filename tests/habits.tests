// Blocks with *habits* make the same few calls before every tick, which is how a request gets
// starved: random calls soon leave it an opening. Any habits are drawn here.

import liveheap { Block }
import random
import ./stage { Stage, sizes_with_holes }

// The last has the waiter ask for this much less than it first did, if that leaves it waiting.
type Habit = replace(Size) | resize(Size) | set_room(Size) | drop_start(Size) | ask_less(Size)

// The first block is the waiter.
type Band {
  stage: Stage,
  blocks: List<Block>,
  habits: List<(Int, Habit)>,
  room: Size = 0,
  latest_room: Size = 0,
}

fn Band.new(edit rng: random.Rng) -> Band {
  count = rng.between(3, 8)
  sizes = sizes_with_holes(edit rng, count, largest: 12, percent_holes: 40)
  stage = Stage.filled_by(sizes, is_mirrored: rng.below(2) == 0)
  var blocks = stage.blocks(), habits = List<(Int, Habit)>()
  rng.shuffle(edit blocks)
  for _ in 0..rng.between(1, 4) {
    at = rng.below(blocks.size)
    size = rng.between(1, 12)
    larger = size + rng.between(0, 8)
    drop = Habit.drop_start(rng.between(1, 3))
    calls: List<Habit> = match rng.below(if at == 0 { 2 } else { 7 }) {
      0 => [:resize(size), drop]
      1 => [drop, :resize(larger), :resize(size)]
      2 => [:set_room(size), :resize(size), drop]
      3 => [:set_room(size), drop, :resize(size + 1), :resize(size)]
      4 => [:set_room(0), :set_room(larger)]
      5 => [:replace(size), :set_room(larger)]
      else => [:replace(size), :resize(larger)]
    }

    habits.append(calls.map(habit => (at, habit)))
  }

  if rng.below(3) == 0 {
    for less in [rng.between(1, 3), 0] {
      habits.insert(rng.between(0, habits.size), (0, :ask_less(less)))
    }
  }

  if rng.below(3) == 0 { rng.shuffle(edit habits) }
  Band { stage, blocks, habits }
}

fn Band.act(edit self, at: Int, habit: Habit) {
  block = @blocks[at]
  match habit {
    :replace(size) => {
      @stage.free(block)
      @blocks[at] = @stage.allocate(size) catch :no_room { @stage.allocate(0) }
    }
    :resize(size) => @stage.resize(block, size)
    :set_room(room) => @stage.set_room(block, room)
    :drop_start(count) => @stage.drop_start(block, count)
    :ask_less(less) => {
      if @room - less <= @stage.heap.ready_room(block) { return }
      @stage.set_room(block, @room - less)
      @latest_room = @room - less
    }
  }
}

// Returns whether the moves with deadlines left some of the budget over.
fn Band.play(edit self, budget: Size) -> Bool {
  for (at, habit) in copy @habits {
    @act(at, habit) catch _ {}
  }

  has_some_over = @stage.urgent.all(block => @stage.heap.ticks_left(block, 1) < budget)
  @stage.tick(budget)
  has_some_over
}

// Alone, a request takes at most twice the capacity, even if each tick has only one byte for it.
fn play_until_served(edit rng: random.Rng) {
  var band = Band.new(edit rng)
  budget = rng.between(1, [4, 30][rng.below(2)])
  for _ in 0..rng.below(3) { _ = band.play(budget) }

  waiter = band.blocks[0]
  spare = band.stage.heap.spare_bytes()
  room = band.stage.heap.size_of(waiter) + rng.between(spare / 3, spare)
  band.stage.set_room(waiter, room)
  (band.room, band.latest_room) = (room, room)
  capacity = 8 * 12
  var chances = 0
  for _ in 0..20 * capacity {
    if band.stage.heap.ready_room(waiter) >= band.latest_room { return }
    chances += Int(band.play(budget))
    expect chances <= 10 * capacity
  }
}

test "a request is served whatever habits the blocks have, if any budget is left over" (seed: u32) {
  var rng = random.new(seed)
  for _ in 0..100 { play_until_served(edit rng) }
}

// Makes the same request twice, and has some of the blocks roll in the second run. Each may have to
// end a slide before it's shifted, which costs twice as much, and other shifts may take as long as
// the request does. The blocks of 1 don't roll, since one that dropped its start just below the
// hole would move into it with no shift, and then the two requests would have different jobs to do.
test "blocks that keep dropping add no more than a few times a request's own wait" (seed: u32) {
  var rng = random.new(seed)
  clips = List.filled_by(rng.between(1, 40), _ => rng.between(2, 20))
  sizes = [rng.between(2, 3000), 10, 30].list() + clips + [1, -20, 1, rng.between(2, 3000)]
  var stage = Stage.filled_by(sizes, is_mirrored: rng.below(2) == 0)
  stage.is_large = true
  waiter = stage.blocks()[1]
  share = rng.between(1, 5)
  rolling = stage.blocks().filter(block => {
    block != waiter and stage.heap.size_of(block) > 1 and rng.below(5) < share
  })

  for block in rolling { stage.set_room(block, stage.heap.size_of(block)) }
  stage.set_room(waiter, 30)

  budget = rng.between(1, 100)
  var alone = copy stage, wait = 0
  while alone.heap.ready_room(waiter) < 30 {
    alone.tick(budget)
    wait += 1
  }

  for _ in 0..5 * wait + 5 {
    for block in rolling {
      stage.resize(block, stage.heap.ready_room(block))
      stage.drop_start(block, 1) catch :still_moving {}
    }

    stage.tick(budget)
  }

  expect stage.heap.ready_room(waiter) == 30
  stage.read_back()
}
