// A request has to be served whatever other blocks do meanwhile.

import random
import ./stage { Stage, sizes_with_holes }

test "memory that's been cleared for one block isn't room for another, and the rest is" {
  // The gap takes 40 of the last hole's bytes, and is on its way down to the first block.
  var stage = Stage.of([100, 100, 100, -50, 650])
  [a, _, c, _] = stage.blocks() else panic("four are left")
  stage.set_room(a, 140)
  stage.tick(160)
  stage.free(c)
  expect stage.heap.spare_bytes() == 110
  expect stage.allocate(111) fails :no_room
  _ = stage.allocate(110)
  expect stage.settle(7) == 160 and stage.heap.ready_room(a) == 140
}

test "asking for less gives back what had been cleared, and asking for more keeps it" {
  var stage = Stage.of([100, 100, 100, -50, 650])
  a = stage.blocks()[0]
  stage.set_room(a, 150)
  expect stage.tick(150) == 150
  stage.set_room(a, 110)
  _ = stage.allocate(30)
  stage.set_room(a, 120)
  stage.tick_until_ready(a, 120, budget: 7)
}

test "a request that's made smaller turns to a nearer hole" {
  var stage = Stage.of([100, 10, -10, 300, 300, 200, -80])
  a = stage.blocks()[0]
  stage.set_room(a, 190)
  stage.tick(1)
  begun = stage.heap.ticks_left(stage.moving()[0], 1)
  stage.set_room(a, 110)
  expect stage.settle(7) == begun + 10 and stage.heap.ready_room(a) == 110
}

test "a waiter can resize into the memory that's been cleared for it" {
  var stage = Stage.of([10, 100, 100, -50, 740])
  a = stage.blocks()[0]
  stage.set_room(a, 60)
  expect stage.tick(150) == 150
  stage.resize(a, 50)
  stage.tick_until_ready(a, 60, budget: 7)
}

test "resizing a block within its ready room leaves its shift where it is in line" {
  var stage = Stage.of([100, 100, -40, 20, 1, -30, 709])
  [a, b, e, _, _] = stage.blocks() else panic("five are left")
  stage.set_room(a, 140)
  stage.tick(1)
  expect stage.moving() == [b] and stage.heap.ticks_left(b, 1) == 159

  stage.resize(e, 21, deadline: 9)
  expect stage.heap.ticks_left(b, 1) == 179
  stage.resize(b, 100, deadline: 3)
  expect stage.heap.ticks_left(b, 1) == 179 and stage.heap.ticks_left(e, 1) == 20
  stage.resize(b, 90, deadline: 3)
  expect stage.line() == [e, b]
}

test "a block that grows and shrinks on every tick can't take the gap that it's crossing" {
  var stage = Stage.of([-30, 100, 100, 1, -5, 764], is_mirrored: each(false, true))
  a = stage.blocks()[1]
  stage.set_room(a, 130)
  for _ in 0..200 {
    stage.tick(3)
    for block in stage.moving() {
      size = stage.heap.size_of(block)
      if block != a {
        stage.resize(block, size + 5) catch :no_room {}
      }

      stage.resize(block, size)
    }
  }

  expect stage.heap.ready_room(a) == 130
}

// A new block moves into the same place before every tick, so it has always only just arrived.
test "blocks that keep arriving in the gap's way don't hold it up for ever" {
  var stage = Stage.of([-1, 9, 100, 100, 10, 5, -30, 745])
  a = stage.blocks()[1]
  var visitor = stage.blocks()[3]
  stage.set_room(a, 130)
  stage.tick(5)
  for _ in 0..5 {
    stage.free(visitor)
    visitor = stage.allocate(1)
    stage.resize(visitor, 10) catch :no_room {}
    stage.tick(1000)
  }

  expect stage.heap.ready_room(a) == 130
}

test "a request is still served if a neighbor that was to be evicted grows, or loses its hole" {
  var stage = Stage.of([-1, 9, 100, -10, 1, 699, -10, 70, -5, 45, -5, 45])
  a = stage.blocks()[1]

  // A block arrives beside the waiter in the very tick that plans to evict it.
  visitor = stage.allocate(1)
  stage.resize(visitor, 10)
  stage.set_room(a, 110)
  expect stage.tick(100) == 1
  if each(true, false) {
    stage.free(stage.blocks()[2])
    stage.resize(visitor, 11)
  } else {
    _ = stage.allocate(10)
  }

  stage.tick_until_ready(a, 110, budget: 100)
}

// Each new block's room is ready at once, and its shift takes more than a tick's budget.
test "blocks that keep being shifted for rooms of their own don't hold a request up for ever" {
  spare = each(11, 60)
  var stage = Stage.of([100, 20, -30, 20, 1, -spare, 1, -9], capacity: 181 + spare)
  a = stage.blocks()[0]
  stage.set_room(a, 130 + spare - 1)
  for _ in 0..400 {
    visitors = [8, 1].filter_map(size => stage.allocate(size) catch :no_room { none })
    if visitors.first() is some(visitor) { stage.set_room(visitor, 9) }
    stage.tick(4)
    for visitor in visitors { stage.free(visitor) }
  }

  expect stage.heap.ready_room(a) == 130 + spare - 1
}

// Without any churn, a request takes at most twice the capacity. A wide search saw under four
// times.
test "a request is served however blocks come and go, and however its amount changes" (seed: u32) {
  var rng = random.new(seed)
  sizes = sizes_with_holes(edit rng, count: 20, largest: 12, percent_holes: 33)
  capacity = sizes.sum(size => size.abs())
  var stage = Stage.of(sizes, capacity)
  waiter = if rng.below(3) == 0 {
    stage.allocate(0)
  } else {
    stage.blocks()[rng.below(stage.kept.size)]
  }

  room = stage.heap.size_of(waiter) + stage.heap.spare_bytes()
  budget = rng.between(1, 20)
  stage.set_room(waiter, room)
  for _ in 0..10 * capacity / budget {
    if stage.heap.ready_room(waiter) == room { break }
    stage.tick(budget)

    // Half the time it's the block that's being shifted that goes.
    shifted = stage.moving().filter(block => block != waiter and rng.below(2) == 0)
    others = stage.blocks().filter(block => block != waiter)
    stage.free(shifted.first() else others[rng.below(others.size)])
    _ = stage.allocate(rng.between(1, 12)) catch :no_room { stage.allocate(0) }
    stage.set_room(waiter, max(room - rng.below(3), 0))
    stage.set_room(waiter, room)
  }

  expect stage.heap.ready_room(waiter) == room
}
