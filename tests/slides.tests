// A recording that slides because it grew, and goes on growing while it slides.

import liveheap { Block }
import ./stage { Stage }

fn tick_as_forecast(edit stage: Stage, block: Block, budget: Size) {
  for _ in 0..stage.heap.ticks_left(block, budget) {
    expect stage.heap.view(block) is none
    stage.tick(budget)
  }

  expect stage.heap.view(block) is not none
  stage.read_back()
}

test "a lone recording can grow on every tick of its slide, until it fills the heap" {
  var stage = Stage.filled_by([-194, 378])
  a = stage.blocks()[0]
  for callback in 0..194 {
    expect stage.grow(a, 1, deadline: callback + 375) succeeds
    stage.tick(4)
  }

  tick_as_forecast(edit stage, a, budget: 4)
}

test "so can one of 16 MB, whether the hole was freed or dropped" {
  has_dropped = each(false, true)
  var stage = Stage.filled_by(if has_dropped { [24_236_032] } else { [-8_108_032, 16_128_000] })
  a = stage.blocks()[0]
  if has_dropped { stage.drop_start(a, 8_108_032) }
  for callback in 0..7918 {
    expect stage.grow(a, 1024, deadline: callback + 375) succeeds
    stage.tick(65_536)
    if callback % 50 == 0 and stage.heap.view(a) is none { stage.read_back() }
  }

  expect stage.heap.spare_bytes() == 0
  tick_as_forecast(edit stage, a, budget: 65_536)
}
