// Moves go in the order of their deadlines, and shifts go last, so making a room delays no move
// that has a deadline.

import ./stage { Stage }

test "a track that records within its room while it's shifted doesn't hold up another's move" {
  var stage = Stage.filled_by([1_000_000, 60_000_000, -500_000, 100_000, 1, -200_000])
  [t, a, c, _] = stage.blocks() else panic("four are left")
  stage.set_room(a, 60_000_000)
  stage.resize(a, 1_000_000)
  stage.set_room(t, 1_500_000)
  for callback in 0..10 {
    stage.grow(a, 1024, deadline: callback + 375)
    stage.tick(65_536)
  }

  stage.resize(c, 150_000, deadline: 385)
  expect stage.heap.ticks_left(c, 65_536) == 2
  for _ in 0..2 { stage.tick(65_536) }
  expect stage.moving() == [a]
  stage.read_back()
  stage.tick_until_ready(t, 1_500_000, budget: 65_536)
  stage.read_back()
}

test "only a resize beyond its ready room gives a block's shift a deadline" {
  var stage = Stage.of([100, 100, 100])
  [a, b, _] = stage.blocks() else panic("there are three")
  stage.set_room(a, 300)
  expect stage.heap.ready_room(a) == 300 and stage.heap.ticks_left(a, 50) == 2

  stage.resize(a, 110, deadline: 1)
  stage.resize(b, 150, deadline: 9)
  expect stage.heap.ticks_left(b, 50) == 2 and stage.heap.ticks_left(a, 50) == 4

  stage.resize(a, 301, deadline: 1)
  expect stage.heap.ticks_left(a, 50) == 2 and stage.heap.ticks_left(b, 50) == 4
}

test "a move that has a deadline keeps the earlier one, even within its ready room" {
  var stage = Stage.of([100, 100, 100])
  [a, b, _] = stage.blocks() else panic("there are three")
  stage.set_room(a, 120)
  stage.resize(a, 130, deadline: 9)
  stage.resize(b, 110, deadline: 5)
  stage.resize(a, 110, deadline: 99)
  expect stage.line() == [b, a]
  stage.resize(a, 115, deadline: 1)
  expect stage.line() == [a, b]
}

test "moves with the same deadline keep their order through a resize and a tick of 0" {
  var stage = Stage.of([10, 1, 20, 1], capacity: 200)
  [a, _, b, _] = stage.blocks() else panic("there are four")
  stage.resize(b, 30, deadline: 5)
  stage.resize(a, 15, deadline: 5)
  expect stage.heap.ticks_left(b, 10) == 2 and stage.heap.ticks_left(a, 10) == 3

  stage.resize(b, 31, deadline: 5)
  expect stage.tick(0) == 0
  expect stage.heap.ticks_left(b, 10) == 2 and stage.heap.ticks_left(a, 10) == 3
}

test "resizing a block within its ready room leaves its shift where it is in line" {
  var stage = Stage.of([100, 100, -40, 20, 1, -30, 709])
  [a, b, e, _, _] = stage.blocks() else panic("five are left")
  stage.set_room(a, 140)
  stage.tick(1)
  expect stage.moving() == [b] and stage.heap.ticks_left(b, 1) == 159

  stage.resize(e, 21, deadline: 9)
  expect stage.heap.ticks_left(b, 1) == 179
  stage.resize(b, 100, deadline: 3)
  expect stage.heap.ticks_left(b, 1) == 179 and stage.heap.ticks_left(e, 1) == 20
  stage.resize(b, 90, deadline: 3)
  expect stage.line() == [e, b]
}

test "a move with a deadline goes first, and ends on time even if its block is next to be shifted" {
  var stage = Stage.of([100, 100, -50, 20, 80, -50, 600])
  [a, _, e, _, _] = stage.blocks() else panic("five are left")
  stage.resize(e, 30, deadline: each(99, Int.max_value()))
  expect stage.heap.ticks_left(e, 8) == 3

  stage.set_room(a, 140)
  expect stage.heap.spare_bytes() == 50 and stage.heap.ticks_left(e, 8) == 3
  for _ in 0..2 {
    stage.tick(8)
    expect stage.moving() == [e]
  }

  stage.tick(8)
  expect not stage.moving().has(e)
  stage.settle(8)
  expect stage.heap.ready_room(a) == 140
}

test "a block that's hemmed in has its room at once, and is shifted after any move with a deadline" {
  var stage = Stage.of([100, 30, 1])
  [a, b, _] = stage.blocks() else panic("there are three")
  stage.set_room(a, 200)
  expect stage.heap.ready_room(a) == 200 and stage.moving() == [a]
  stage.resize(b, 40, deadline: Int.max_value())
  expect stage.heap.ticks_left(b, 1) == 30 and stage.heap.ticks_left(a, 1) == 130

  // Growing within the room adds no work, and gives the shift no deadline.
  stage.resize(a, 200, deadline: 5)
  expect stage.heap.ticks_left(b, 1) == 30 and stage.heap.ticks_left(a, 1) == 130
}

test "a drop's shift comes after a move with a deadline, and giving the room back calls it off" {
  var stage = Stage.of([100, 20, 1])
  [a, b, _] = stage.blocks() else panic("there are three")
  stage.set_room(a, 100)
  stage.resize(b, 30, deadline: Int.max_value())
  stage.drop_start(a, 30)
  expect stage.heap.ticks_left(b, 1) == 20 and stage.heap.ticks_left(a, 1) > 20
  stage.set_room(a, 0)
  expect stage.moving() == [b]
}
