// Asking for room, and relying on it.

import ./stage { Stage }

test "room that's free is ready at once, lasts through resizes, and can be given back" {
  var stage = Stage.of([100])
  a = stage.blocks()[0]
  stage.set_room(a, 300)
  expect stage.heap.ready_room(a) == 300 and stage.tick(16) == 0
  _ = stage.allocate(700)
  expect stage.allocate(1) fails :no_room

  stage.resize(a, 300)
  stage.resize(a, 50)
  expect stage.heap.ready_room(a) == 300 and stage.heap.spare_bytes() == 0

  stage.set_room(a, 0)
  expect stage.heap.ready_room(a) == 50 and stage.heap.spare_bytes() == 250
  _ = stage.allocate(250)

  stage.free(a)
  expect stage.set_room(a, 1) fails :unknown_block
  expect stage.heap.ready_room(a) fails :unknown_block
}

test "the bytes beyond a block's size can't be reached, even if they're ready" {
  var stage = Stage.of([4]), out = [u8(0); 1]
  a = stage.blocks()[0]
  stage.set_room(a, 10)
  expect stage.heap.read(a, 4, edit out) fails :out_of_range
  expect stage.heap.write(a, 4, "x") fails :out_of_range
  expect stage.set_room(a, 1 << 56) fails :no_room
  expect stage.heap.ready_room(a) == 10 and stage.heap.spare_bytes() == 990
}

test "a block that outgrows its room copies only its own bytes" {
  var stage = Stage.of([10])
  a = stage.blocks()[0]
  stage.set_room(a, 200)
  _ = stage.allocate(1)
  stage.resize(a, 201)
  expect stage.tick(1000) == 10

  stage.resize(a, 10)
  expect stage.heap.ready_room(a) == 200 and stage.heap.spare_bytes() == 799
}

test "taking a request back calls off a shift that has copied nothing" {
  var stage = Stage.of([100, 1])
  a = stage.blocks()[0]
  stage.set_room(a, 200)
  stage.set_room(a, 0)
  expect stage.moving().is_empty() and stage.tick(16) == 0
}
