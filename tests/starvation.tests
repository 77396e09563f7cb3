// Ticks make a granted room ready whatever the blocks do meanwhile. The tests have blocks that come
// and go, then blocks that keep dropping their starts, and then blocks with any habits.

import random
import ./habits { Band }
import ./stage { Stage, sizes_with_holes }

test "a block that grows and shrinks on every tick can't take the gap that it's crossing" {
  var stage = Stage.of([-30, 100, 100, 1, -5, 764], is_mirrored: each(false, true))
  a = stage.blocks()[1]
  stage.set_room(a, 130)
  for _ in 0..200 {
    stage.tick(3)
    for block in stage.moving() {
      size = stage.heap.size_of(block)
      if block != a {
        stage.resize(block, size + 5) catch :no_room {}
      }

      stage.resize(block, size)
    }
  }

  expect stage.heap.ready_room(a) == 130
}

// A new block moves into the same place before every tick, so it has always only just arrived.
test "blocks that keep arriving in the gap's way don't hold it up for ever" {
  var stage = Stage.of([-1, 9, 100, 100, 10, 5, -30, 745])
  a = stage.blocks()[1]
  var visitor = stage.blocks()[3]
  stage.set_room(a, 130)
  stage.tick(5)
  for _ in 0..5 {
    stage.free(visitor)
    visitor = stage.allocate(1)
    stage.resize(visitor, 10) catch :no_room {}
    stage.tick(1000)
  }

  expect stage.heap.ready_room(a) == 130
}

test "a request is still served if a neighbor that was to be evicted grows, or loses its hole" {
  var stage = Stage.of([-1, 9, 100, -10, 1, 699, -10, 70, -5, 45, -5, 45])
  a = stage.blocks()[1]

  // A block arrives beside the waiter in the very tick that plans to evict it.
  visitor = stage.allocate(1)
  stage.resize(visitor, 10)
  stage.set_room(a, 110)
  expect stage.tick(100) == 1
  if each(true, false) {
    stage.free(stage.blocks()[2])
    stage.resize(visitor, 11)
  } else {
    _ = stage.allocate(10)
  }

  stage.tick_until_ready(a, 110, budget: 100)
}

// Each new block's room is ready at once, and its shift takes more than a tick's budget.
test "blocks that keep being shifted for rooms of their own don't hold a request up for ever" {
  spare = each(11, 60)
  var stage = Stage.of([100, 20, -30, 20, 1, -spare, 1, -9], capacity: 181 + spare)
  a = stage.blocks()[0]
  stage.set_room(a, 130 + spare - 1)
  for _ in 0..400 {
    visitors = [8, 1].filter_map(size => stage.allocate(size) catch :no_room { none })
    if visitors.first() is some(visitor) { stage.set_room(visitor, 9) }
    stage.tick(4)
    for visitor in visitors { stage.free(visitor) }
  }

  expect stage.heap.ready_room(a) == 130 + spare - 1
}

test "new blocks' shifts don't hold a request up, even if they take just the whole of each tick" {
  var stage = Stage.of([100, 20, -10, 1, 20, 1, -60, 1, -60, 727])
  a = stage.blocks()[0]
  stage.set_room(a, 110)
  budget = each(1..=22)
  for _ in 0..500 {
    visitors = [stage.allocate(20), stage.allocate(20)]
    stage.set_room(visitors[0], 25)
    expect stage.heap.ready_room(visitors[0]) == 25
    stage.tick(budget)
    for visitor in visitors { stage.free(visitor) }
  }

  expect stage.heap.ready_room(a) == 110
}

test "new blocks' shifts don't hold a request up, even if their rooms take the last spare byte" {
  var stage = Stage.filled_by([5, -6, 7, 2, 10, -3])
  a = stage.blocks()[0]
  var d = stage.blocks()[3]
  stage.set_room(a, 13)
  budget = each(1..=5)
  for _ in 0..500 {
    stage.free(d)
    d = stage.allocate(3)
    stage.set_room(d, 11)
    stage.tick(budget)
  }

  expect stage.heap.ready_room(a) == 13
}

test "a request goes on even if moving blocks hold all the memory that it lacks" {
  // Each visitor slides down by two to grow by one, so it holds the last byte until it's done.
  var stage = Stage.filled_by([50, 13, -12])
  a = stage.blocks()[0]
  stage.set_room(a, 51)
  for _ in 0..100 {
    hole = stage.allocate(2)
    visitor = stage.allocate(9) catch :no_room { stage.allocate(0) }
    stage.free(hole)
    stage.resize(visitor, 10) catch :no_room {}

    // Its deadline would take the tick.
    if stage.moving().has(visitor) { stage.resize(visitor, 0) }
    stage.set_room(visitor, 11)
    stage.tick(1)
    stage.free(visitor)
  }

  expect stage.heap.ready_room(a) == 51
}

// Without any churn, a request takes at most twice the capacity. A wide search saw under four
// times.
test "a request is served however blocks come and go, and however its amount changes" (seed: u32) {
  var rng = random.new(seed)
  sizes = sizes_with_holes(edit rng, count: 20, largest: 12, percent_holes: 33)
  capacity = sizes.sum(size => size.abs())
  var stage = Stage.of(sizes, capacity)
  waiter = if rng.below(3) == 0 {
    stage.allocate(0)
  } else {
    stage.blocks()[rng.below(stage.kept.size)]
  }

  room = stage.heap.size_of(waiter) + stage.heap.spare_bytes()
  budget = rng.between(1, 20)
  stage.set_room(waiter, room)
  for _ in 0..10 * capacity / budget {
    if stage.heap.ready_room(waiter) == room { break }
    stage.tick(budget)

    // Half the time it's the block that's being shifted that goes.
    shifted = stage.moving().filter(block => block != waiter and rng.below(2) == 0)
    others = stage.blocks().filter(block => block != waiter)
    stage.free(shifted.first() else others[rng.below(others.size)])
    _ = stage.allocate(rng.between(1, 12)) catch :no_room { stage.allocate(0) }
    stage.set_room(waiter, max(room - rng.below(3), 0))
    stage.set_room(waiter, room)
  }

  expect stage.heap.ready_room(waiter) == room
}

test "two tracks that keep only their latest audio don't stop a room from becoming ready" {
  var stage = Stage.filled_by([1_200_000, 1_200_000, 100_000, 100_000, -50_000])
  [a, b, t, _] = stage.blocks() else panic("four are left")
  for track in [a, b] {
    stage.set_room(track, 1_200_000)
    stage.resize(track, 1_000_000)
  }

  for callback in 0..100 + 375 {
    if callback == 100 { stage.set_room(t, 150_000) }
    for track in [a, b] {
      stage.grow(track, 1024, deadline: callback + 375)
      stage.roll(track, keeping: 1_000_000)
    }

    stage.tick(65_536)
    if callback % 10 == 0 { stage.read_back() }
  }

  expect stage.heap.ready_room(t) == 150_000
}

test "a rolling block in the gap's way doesn't hold a request up for ever" {
  var stage = Stage.of([100, 20, 20, -10, 850], is_mirrored: each(false, true))
  blocks = stage.blocks()
  stage.set_room(blocks[1], 20)
  stage.set_room(blocks[0], 110)
  budget = each(7, 1000)
  for _ in 0..100 {
    stage.roll(blocks[1], keeping: 19)
    stage.tick(budget)
  }

  expect stage.heap.ready_room(blocks[0]) == 110
}

test "a rolling block's own request is served, by a gap that joins it or is its new home" {
  sizes = each([100, 20, -10, 870].list(), [100, 750, -60, 1, -60, 29].list())
  var stage = Stage.of(sizes, is_mirrored: each(false, true))
  blocks = stage.blocks()
  stage.set_room(blocks[0], 110)
  budget = each(7, 1000)
  for _ in 0..200 {
    stage.roll(blocks[0], keeping: 99)
    stage.tick(budget)
  }

  expect stage.heap.ready_room(blocks[0]) == 110
}

test "a rolling block is served even if it asks for less and then more before each drop" {
  var stage = Stage.filled_by([-5, 4, 8, -9, 4, -7, 4, 10])
  a = stage.blocks()[each(0, 3)]
  stage.set_room(a, 16)
  for _ in 0..200 {
    stage.roll(a, keeping: 3)
    if stage.heap.ready_room(a) < 15 { stage.set_room(a, 15) }
    stage.set_room(a, 16)
    stage.tick(1)
  }

  expect stage.heap.ready_room(a) == 16
}

test "a request is served even if a rolling block's shift takes just the whole of each tick" {
  var stage = Stage.of([100, 20, -10, 5, 20, 5], capacity: 160)
  [a, _, _, rolling, _] = stage.blocks() else panic("five are left")
  stage.set_room(rolling, 20)
  stage.set_room(a, 110)
  stage.roll(rolling, keeping: 19)
  budget = stage.heap.ticks_left(rolling, 1)
  for _ in 0..100 {
    stage.tick(budget)
    stage.roll(rolling, keeping: 19)
  }

  expect stage.heap.ready_room(a) == 110
}

test "a rolling neighbor that keeps losing its refuge is swept past instead" {
  var stage = Stage.of([100, 10, 879, -10, 1])
  [a, rolling, _, _] = stage.blocks() else panic("four are left")
  stage.set_room(rolling, 10)
  stage.set_room(a, 105)
  for _ in 0..20 {
    visitor = stage.allocate(1)
    stage.roll(rolling, keeping: 9)
    stage.free(visitor)
    stage.tick(1000)
  }

  expect stage.heap.ready_room(a) == 105
}

test "a waiter that keeps dropping is served, though another block keeps asking again" {
  var stage = Stage.filled_by([-9, 12, 7, -7, 11])
  [a, _, w] = stage.blocks() else panic("three are left")
  stage.set_room(w, 20)
  budget = each(1..=14)
  for _ in 0..500 {
    stage.set_room(a, 0)
    if stage.heap.view(w) is not none {
      stage.resize(w, 11)
      stage.drop_start(w, 3)
    }

    stage.set_room(a, 19)
    stage.tick(budget)
  }

  expect stage.heap.ready_room(w) == 20
}

test "requests are served however many blocks roll, come and go" (seed: u32) {
  var rng = random.new(seed)
  sizes = sizes_with_holes(edit rng, count: 12, largest: 10, percent_holes: 33, smallest: 2)
  capacity = sizes.sum(size => size.abs())
  var stage = Stage.of(sizes, capacity), blocks = stage.blocks()
  rng.shuffle(edit blocks)
  rolling = blocks.filter(_ => rng.below(2) == 0).map(block => (block, stage.heap.size_of(block)))
  for (block, size) in rolling { stage.set_room(block, size) }

  spare = stage.heap.spare_bytes()
  requests = blocks[..2].map(block => (block, stage.heap.size_of(block) + spare / 2))
  for (block, room) in requests { stage.set_room(block, room) }

  budget = rng.between(1, 40)
  var visitors = blocks[2..].filter(block => not rolling.any(pair => pair.0 == block))
  for _ in 0..100 + 100 * capacity / budget {
    if requests.all(((block, room)) => stage.heap.ready_room(block) == room) { break }
    for (block, size) in rolling { stage.roll(block, keeping: size - 1) }
    if not visitors.is_empty() and rng.below(4) == 0 {
      stage.free(visitors.swap_remove(rng.below(visitors.size)))
      visitors.push(stage.allocate(rng.between(1, 10)) catch :no_room { stage.allocate(0) })
    }

    stage.tick(budget)
  }

  expect requests.all(((block, room)) => stage.heap.ready_room(block) == room)
}

// Alone, a request takes at most twice the capacity, even if each tick has only one byte for it.
fn play_until_served(edit rng: random.Rng) {
  var band = Band.new(edit rng)
  budget = rng.between(1, [4, 30][rng.below(2)])
  for _ in 0..rng.below(3) { _ = band.play(budget) }

  waiter = band.blocks[0]
  spare = band.stage.heap.spare_bytes()
  room = band.stage.heap.size_of(waiter) + rng.between(spare / 3, spare)
  band.stage.set_room(waiter, room)
  (band.room, band.latest_room) = (room, room)
  capacity = 8 * 12
  var chances = 0
  for _ in 0..20 * capacity {
    if band.stage.heap.ready_room(waiter) >= band.latest_room { return }
    chances += Int(band.play(budget))
    expect chances <= 10 * capacity
  }
}

test "a request is served whatever habits the blocks have, if any budget is left over" (seed: u32) {
  var rng = random.new(seed)
  for _ in 0..100 { play_until_served(edit rng) }
}
