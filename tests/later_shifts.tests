// A *later* shift is one that a drop, or a room that's ready at once, begins after a request was
// asked. However many there are, they mustn't multiply the request's wait, or wait for it for ever.

import random
import ./stage { Stage }

test "a track that keeps only its latest audio doesn't multiply a request's wait of 490 ticks" {
  clips = List.filled(2000, 16_000)
  var stage = Stage.filled_by([25_040_000, 1_000_000, 40_000].list() + clips + [-30_000])
  [a, t, ..] = stage.blocks() else panic("they're there")
  stage.set_room(a, 25_040_000)
  stage.resize(a, 23_040_000)
  stage.set_room(t, 1_030_000)
  records_while_moving = each(false, true)
  for callback in 0..2000 {
    if records_while_moving or stage.heap.view(a) is not none {
      stage.grow(a, 1024, deadline: callback + 375)
    }

    stage.roll(a, keeping: 23_040_000)
    stage.tick(65_536)
    if callback % 200 == 0 { stage.read_back() }
  }

  expect stage.heap.ready_room(t) == 1_030_000
}

// The first block waits for the second to be shifted, and the last has just dropped its start.
fn with_a_later_shift(size: Size) -> Stage {
  var stage = Stage.filled_by([40, 100, -30, 1, 50, size])
  [waiter, _, _, _, rolling] = stage.blocks() else panic("five are left")
  stage.set_room(rolling, size)
  stage.set_room(waiter, 60)
  stage.drop_start(rolling, 1)
  stage
}

test "a long later shift gives way to a request that was asked before it, and to no other" {
  var stage = with_a_later_shift(size: 400)
  [first, _, _, second, rolling] = stage.blocks() else panic("five are left")
  stage.set_room(second, 60)
  stage.tick_until_ready(first, 60, budget: 7)
  expect stage.heap.ticks_left(rolling, 1) > 700

  // Its forecast is exact from here on, though another request is waiting.
  for _ in 0..stage.heap.ticks_left(rolling, 7) {
    expect stage.moving() == [rolling] and stage.heap.ready_room(second) == 50
    stage.tick(7)
  }

  expect not stage.moving().has(rolling)
  stage.tick_until_ready(second, 60, budget: 7)
}

test "a short later shift needn't give way, and ends on the tick that was forecast" {
  var stage = with_a_later_shift(size: 40)
  [first, _, _, _, rolling] = stage.blocks() else panic("five are left")
  for _ in 0..stage.heap.ticks_left(rolling, 7) {
    expect stage.moving() == [rolling]
    stage.tick(7)
  }

  expect not stage.moving().has(rolling)
  stage.tick_until_ready(first, 60, budget: 7)
}

test "a request isn't sent far away for memory that a short shift is about to give back" {
  var stage = Stage.filled_by([-20, 1, 50, 30, 10, 800, -1])
  [_, waiter, _, visitor, _] = stage.blocks() else panic("five are left")
  stage.set_room(waiter, 60)

  // Its room takes the first hole, and its old place is then the nearest memory to the waiter.
  stage.set_room(visitor, 20)
  expect stage.settle(7) <= 10 + 2 * 30 and stage.heap.ready_room(waiter) == 60
}

// Makes the same request twice, and has some of the blocks roll in the second run. Each may have to
// end a slide before it's shifted, which costs twice as much, and other shifts may take as long as
// the request does. The blocks of 1 don't roll, since one that dropped its start just below the
// hole would move into it with no shift, and then the two requests would have different jobs to do.
test "blocks that keep dropping add no more than a few times a request's own wait" (seed: u32) {
  var rng = random.new(seed)
  clips = List.filled_by(rng.between(1, 40), _ => rng.between(2, 20))
  sizes = [rng.between(2, 3000), 10, 30].list() + clips + [1, -20, 1, rng.between(2, 3000)]
  var stage = Stage.filled_by(sizes, is_mirrored: rng.below(2) == 0)
  stage.is_large = true
  waiter = stage.blocks()[1]
  share = rng.between(1, 5)
  rolling = stage.blocks().filter(block => {
    block != waiter and stage.heap.size_of(block) > 1 and rng.below(5) < share
  })

  for block in rolling { stage.set_room(block, stage.heap.size_of(block)) }
  stage.set_room(waiter, 30)

  budget = rng.between(1, 100)
  var alone = copy stage, wait = 0
  while alone.heap.ready_room(waiter) < 30 {
    alone.tick(budget)
    wait += 1
  }

  for _ in 0..5 * wait + 5 {
    for block in rolling {
      stage.resize(block, stage.heap.ready_room(block))
      stage.drop_start(block, 1) catch :still_moving {}
    }

    stage.tick(budget)
  }

  expect stage.heap.ready_room(waiter) == 30
  stage.read_back()
}
