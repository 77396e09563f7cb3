// A recording that slides because it grew, and goes on growing while it slides.

import liveheap { Block }
import random
import ./stage { Stage }

test "a lone recording can grow on every tick of its slide, until it fills the heap" {
  var stage = Stage.filled_by([-194, 378])
  a = stage.blocks()[0]
  for callback in 0..194 {
    expect stage.grow(a, 1, deadline: callback + 375) succeeds
    stage.tick(4)
  }

  stage.tick_as_forecast(a, budget: 4)
}

test "a recording of 16 MB can grow all through its slide, whether the hole was freed or dropped" {
  has_dropped = each(false, true)
  var stage = Stage.filled_by(if has_dropped { [24_236_032] } else { [-8_108_032, 16_128_000] })
  a = stage.blocks()[0]
  if has_dropped { stage.drop_start(a, 8_108_032) }
  for callback in 0..7918 {
    expect stage.grow(a, 1024, deadline: callback + 375) succeeds
    stage.tick(65_536)
    if callback % 50 == 0 and stage.heap.view(a) is none { stage.read_back() }
  }

  expect stage.heap.spare_bytes() == 0
  stage.tick_as_forecast(a, budget: 65_536)
}

// Grows a block in each callback until the heap is full, by steady amounts or by ones that vary,
// and then lets its move end. Returns the budget that it used.
fn record_to_the_end(edit stage: Stage, block: Block, edit rng: random.Rng) -> ignorable Int {
  growth = rng.between(1, [1, 3, 30][rng.below(3)])
  budget = rng.between(0, growth * [4, 12, 60][rng.below(3)])
  is_steady = rng.below(2) == 0
  var used = 0
  while stage.heap.spare_bytes() > 0 {
    count = if is_steady { growth } else { rng.between(0, 2 * growth) }
    expect stage.grow(block, min(count, stage.heap.spare_bytes())) succeeds
    used += stage.tick(if is_steady { budget } else { rng.between(0, 2 * budget) })
  }

  used += stage.heap.ticks_left(block, 1)
  stage.tick_as_forecast(block, budget: budget + 50)
  used
}

test "a slide can always grow, and costs at most two for each byte that the block had" (seed: u32) {
  var rng = random.new(seed)
  for _ in 0..10 {
    size = rng.between(1, 1500)
    var stage = Stage.filled_by([-rng.between(1, size + 20), size])
    expect record_to_the_end(edit stage, stage.blocks()[0], edit rng) <= 2 * size
  }
}

// The block is on its way to the last hole when the wall goes, and slides once it outgrows that.
test "a slide that begins in the middle of another move can always grow" (seed: u32) {
  var rng = random.new(seed)
  for _ in 0..10 {
    size = rng.between(2, 700)
    sizes = [-rng.between(1, size), size, rng.between(1, size), -(size + rng.between(1, 20))]
    var stage = Stage.filled_by(sizes, is_mirrored: rng.below(2) == 0)
    [block, wall] = stage.blocks() else panic("two are left")
    stage.grow(block, 1)
    stage.tick(rng.below(size))
    stage.free(wall)
    record_to_the_end(edit stage, block, edit rng)
  }
}
