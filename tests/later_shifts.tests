// A *later* shift is one that a drop, or a room that's ready at once, begins after a request was
// asked. However many there are, they mustn't starve the request or multiply its wait.

import ./stage { Stage }

test "two tracks that keep only their latest audio don't stop a room from becoming ready" {
  var stage = Stage.filled_by([1_200_000, 1_200_000, 100_000, 100_000, -50_000])
  [a, b, t, _] = stage.blocks() else panic("four are left")
  for track in [a, b] {
    stage.set_room(track, 1_200_000)
    stage.resize(track, 1_000_000)
  }

  for callback in 0..100 + 375 {
    if callback == 100 { stage.set_room(t, 150_000) }
    for track in [a, b] {
      stage.grow(track, 1024, deadline: callback + 375)
      stage.roll(track, keeping: 1_000_000)
    }

    stage.tick(65_536)
    if callback % 10 == 0 { stage.read_back() }
  }

  expect stage.heap.ready_room(t) == 150_000
}

test "one such track doesn't multiply a wait of 490 ticks" {
  clips = List.filled(2000, 16_000)
  var stage = Stage.filled_by([25_040_000, 1_000_000, 40_000].list() + clips + [-30_000])
  [a, t, ..] = stage.blocks() else panic("they're there")
  stage.set_room(a, 25_040_000)
  stage.resize(a, 23_040_000)
  stage.set_room(t, 1_030_000)
  records_while_moving = each(false, true)
  for callback in 0..2000 {
    if records_while_moving or stage.heap.view(a) is not none {
      stage.grow(a, 1024, deadline: callback + 375)
    }

    stage.roll(a, keeping: 23_040_000)
    stage.tick(65_536)
    if callback % 200 == 0 { stage.read_back() }
  }

  expect stage.heap.ready_room(t) == 1_030_000
}

test "new blocks' shifts don't hold a request up, even if they take just the whole of each tick" {
  var stage = Stage.of([100, 20, -10, 1, 20, 1, -60, 1, -60, 727])
  a = stage.blocks()[0]
  stage.set_room(a, 110)
  budget = each(1..=22)
  for _ in 0..500 {
    visitors = [stage.allocate(20), stage.allocate(20)]
    stage.set_room(visitors[0], 25)
    expect stage.heap.ready_room(visitors[0]) == 25
    stage.tick(budget)
    for visitor in visitors { stage.free(visitor) }
  }

  expect stage.heap.ready_room(a) == 110
}

test "nor do they if the new block's room takes the last spare byte" {
  var stage = Stage.filled_by([5, -6, 7, 2, 10, -3])
  a = stage.blocks()[0]
  var d = stage.blocks()[3]
  stage.set_room(a, 13)
  budget = each(1..=5)
  for _ in 0..500 {
    stage.free(d)
    d = stage.allocate(3)
    stage.set_room(d, 11)
    stage.tick(budget)
  }

  expect stage.heap.ready_room(a) == 13
}

test "nor does a block that keeps asking again, while the waiter keeps dropping" {
  var stage = Stage.filled_by([-9, 12, 7, -7, 11])
  [a, _, w] = stage.blocks() else panic("three are left")
  stage.set_room(w, 20)
  budget = each(1..=14)
  for _ in 0..500 {
    stage.set_room(a, 0)
    if stage.heap.view(w) is not none {
      stage.resize(w, 11)
      stage.drop_start(w, 3)
    }

    stage.set_room(a, 19)
    stage.tick(budget)
  }

  expect stage.heap.ready_room(w) == 20
}

// The first block waits for the second to be shifted, and the last has just dropped its start.
fn with_a_later_shift(size: Size) -> Stage {
  var stage = Stage.filled_by([40, 100, -30, 1, 50, size])
  [waiter, _, _, _, rolling] = stage.blocks() else panic("five are left")
  stage.set_room(rolling, size)
  stage.set_room(waiter, 60)
  stage.drop_start(rolling, 1)
  stage
}

test "a long shift gives way to a request that was asked before it, and to no other" {
  var stage = with_a_later_shift(size: 400)
  [first, _, _, second, rolling] = stage.blocks() else panic("five are left")
  stage.set_room(second, 60)
  stage.tick_until_ready(first, 60, budget: 7)
  expect stage.heap.ticks_left(rolling, 1) > 700

  // Its forecast is exact from here on, though another request is waiting.
  for _ in 0..stage.heap.ticks_left(rolling, 7) {
    expect stage.moving() == [rolling] and stage.heap.ready_room(second) == 50
    stage.tick(7)
  }

  expect not stage.moving().has(rolling)
  stage.tick_until_ready(second, 60, budget: 7)
}

test "a short one needn't give way, and ends on the tick that was forecast" {
  var stage = with_a_later_shift(size: 40)
  [first, _, _, _, rolling] = stage.blocks() else panic("five are left")
  for _ in 0..stage.heap.ticks_left(rolling, 7) {
    expect stage.moving() == [rolling]
    stage.tick(7)
  }

  expect not stage.moving().has(rolling)
  stage.tick_until_ready(first, 60, budget: 7)
}

test "a request isn't sent far away for memory that a short shift is about to give back" {
  var stage = Stage.filled_by([-20, 1, 50, 30, 10, 800, -1])
  [_, waiter, _, visitor, _] = stage.blocks() else panic("five are left")
  stage.set_room(waiter, 60)

  // Its room takes the first hole, and its old place is then the nearest memory to the waiter.
  stage.set_room(visitor, 20)
  expect stage.settle(7) <= 10 + 2 * 30 and stage.heap.ready_room(waiter) == 60
}

test "a request goes on even if moving blocks hold all the memory that it lacks" {
  // Each visitor slides down by two to grow by one, so it holds the last byte until it's done.
  var stage = Stage.filled_by([50, 13, -12])
  a = stage.blocks()[0]
  stage.set_room(a, 51)
  for _ in 0..100 {
    hole = stage.allocate(2)
    visitor = stage.allocate(9) catch :no_room { stage.allocate(0) }
    stage.free(hole)
    stage.resize(visitor, 10) catch :no_room {}

    // Its deadline would take the tick.
    if stage.moving().has(visitor) { stage.resize(visitor, 0) }
    stage.set_room(visitor, 11)
    stage.tick(1)
    stage.free(visitor)
  }

  expect stage.heap.ready_room(a) == 51
}
