// A block is contiguous again on the very tick that was forecast.

import sim
import tasks
import ./stage { Stage }

test "a shift that began while no request waited ends on time, whatever is asked for afterward" {
  var stage = Stage.filled_by([100, 10, 400, 50, -30, 1, -150])
  [a, _, r, t, _] = stage.blocks() else panic("five are left")
  stage.set_room(a, 150)
  expect stage.heap.ready_room(a) == 150
  stage.set_room(r, 400)
  stage.tick(10)
  expect stage.heap.ticks_left(a, 10) == 9

  stage.set_room(t, 160)
  stage.drop_start(r, 1)
  expect stage.heap.ready_room(t) < 160 and stage.heap.ticks_left(a, 10) == 9
  stage.tick_as_forecast(a, budget: 10)
  stage.tick_until_ready(t, 160, budget: 10)
}

test "the shift that completes a room goes behind a later one, and both end on time" {
  var stage = Stage.filled_by([-30, 10, 40, 50, 400])
  [_, w, _, r] = stage.blocks() else panic("four are left")
  stage.set_room(r, 400)
  stage.set_room(w, 60)
  expect stage.heap.ready_room(w) < 60
  stage.drop_start(r, 1)
  for _ in 0..2 { stage.tick(10) }
  expect stage.heap.ready_room(w) == 60 and stage.line() == [r, w]
  expect stage.heap.ticks_left(r, 10) == 79 and stage.heap.ticks_left(w, 10) == 87

  stage.tick_as_forecast(r, budget: 10)
  expect stage.heap.ticks_left(w, 10) == 87 - 79
  stage.tick_as_forecast(w, budget: 10)
}

test "giving a room back brings forward the forecasts of the shifts behind its own" {
  var stage = Stage.of([100, 1, 50, 1])
  [a, _, b, _] = stage.blocks() else panic("there are four")
  stage.set_room(a, 200)
  stage.set_room(b, 100)
  expect stage.heap.ready_room(a) == 200 and stage.heap.ready_room(b) == 100
  expect stage.heap.ticks_left(a, 10) == 10 and stage.heap.ticks_left(b, 10) == 15

  stage.set_room(a, 0)
  expect stage.moving() == [b] and stage.heap.ticks_left(b, 10) == 5
}

fn forecast_for_no_budget(is_moving: Bool) {
  var stage = Stage.of([100, 1])
  block = stage.blocks()[0]
  if is_moving { stage.grow(block, 1) }
  _ = stage.heap.ticks_left(block, 0)
}

test "a forecast for a budget of 0 is the caller's bug, and panics" {
  sim.allow_panics(1)
  is_moving = each(false, true)
  expect tasks.isolated(() => forecast_for_no_budget(is_moving)) fails tasks.StopReport { .. }
}
