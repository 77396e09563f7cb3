// Blocks with *habits* make the same few calls before every tick, which is how a request gets
// starved: random calls soon leave it an opening. This draws any habits, for starvation.tests.

import liveheap { Block }
import random
import ./stage { Stage, sizes_with_holes }

// The last has the waiter ask for this much less than it first did, if that leaves it waiting.
pub type Habit = replace(Size) | resize(Size) | set_room(Size) | drop_start(Size) | ask_less(Size)

// The first block is the waiter.
pub data Band {
  stage: Stage,
  blocks: List<Block>,
  habits: List<(Int, Habit)>,
  room: Size = 0,
  latest_room: Size = 0,
}

pub fn Band.new(edit rng: random.Rng) -> Band {
  count = rng.between(3, 8)
  sizes = sizes_with_holes(edit rng, count, largest: 12, percent_holes: 40)
  stage = Stage.filled_by(sizes, is_mirrored: rng.below(2) == 0)
  var blocks = stage.blocks(), habits = List<(Int, Habit)>()
  rng.shuffle(edit blocks)
  for _ in 0..rng.between(1, 4) {
    at = rng.below(blocks.size)
    size = rng.between(1, 12)
    larger = size + rng.between(0, 8)
    drop = Habit.drop_start(rng.between(1, 3))
    calls: List<Habit> = match rng.below(if at == 0 { 2 } else { 7 }) {
      0 => [:resize(size), drop]
      1 => [drop, :resize(larger), :resize(size)]
      2 => [:set_room(size), :resize(size), drop]
      3 => [:set_room(size), drop, :resize(size + 1), :resize(size)]
      4 => [:set_room(0), :set_room(larger)]
      5 => [:replace(size), :set_room(larger)]
      else => [:replace(size), :resize(larger)]
    }

    habits.append(calls.map(habit => (at, habit)))
  }

  if rng.below(3) == 0 {
    for less in [rng.between(1, 3), 0] {
      habits.insert(rng.between(0, habits.size), (0, :ask_less(less)))
    }
  }

  if rng.below(3) == 0 { rng.shuffle(edit habits) }
  Band { stage, blocks, habits }
}

fn Band.act(edit self, at: Int, habit: Habit) {
  block = @blocks[at]
  match habit {
    :replace(size) => {
      @stage.free(block)
      @blocks[at] = @stage.allocate(size) catch :no_room { @stage.allocate(0) }
    }
    :resize(size) => @stage.resize(block, size)
    :set_room(room) => @stage.set_room(block, room)
    :drop_start(count) => @stage.drop_start(block, count)
    :ask_less(less) => {
      if @room - less <= @stage.heap.ready_room(block) { return }
      @stage.set_room(block, @room - less)
      @latest_room = @room - less
    }
  }
}

// Returns whether the moves with deadlines left some of the budget over.
pub fn Band.play(edit self, budget: Size) -> Bool {
  for (at, habit) in copy @habits {
    @act(at, habit) catch _ {}
  }

  has_some_over = @stage.urgent.all(block => @stage.heap.ticks_left(block, 1) < budget)
  @stage.tick(budget)
  has_some_over
}
