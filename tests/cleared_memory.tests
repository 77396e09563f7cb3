// The memory that's been cleared for a waiting request is for its block alone.

import ./stage { Stage }

test "memory that's been cleared for one block isn't free for another, and the rest is" {
  // The gap takes 40 of the last hole's bytes, and is on its way down to the first block.
  var stage = Stage.of([100, 100, 100, -50, 650])
  [a, _, c, _] = stage.blocks() else panic("four are left")
  stage.set_room(a, 140)
  stage.tick(160)
  stage.free(c)
  expect stage.heap.spare_bytes() == 110
  expect stage.allocate(111) fails :no_room
  _ = stage.allocate(110)
  expect stage.settle(7) == 160 and stage.heap.ready_room(a) == 140
}

test "asking for less gives back what had been cleared, and asking for more keeps it" {
  var stage = Stage.of([100, 100, 100, -50, 650])
  a = stage.blocks()[0]
  stage.set_room(a, 150)
  expect stage.tick(150) == 150
  stage.set_room(a, 110)
  _ = stage.allocate(30)
  stage.set_room(a, 120)
  stage.tick_until_ready(a, 120, budget: 7)
}

test "a waiter can resize into the memory that's been cleared for it" {
  var stage = Stage.of([10, 100, 100, -50, 740])
  a = stage.blocks()[0]
  stage.set_room(a, 60)
  expect stage.tick(150) == 150
  stage.resize(a, 50)
  stage.tick_until_ready(a, 60, budget: 7)
}

test "a waiting block that drops its start goes into the gap that has been cleared for it" {
  var stage = Stage.filled_by([-60, 10, 100, 830])
  w = stage.blocks()[1]
  stage.set_room(w, 160)
  stage.tick(10)
  expect not stage.moving().has(w) and stage.heap.ready_room(w) == 100

  stage.drop_start(w, 1)
  expect stage.heap.ready_room(w) == 160 and stage.heap.ticks_left(w, 1) == 198
  stage.tick_as_forecast(w, budget: 1)
}
