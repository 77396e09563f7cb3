// No tick finds a rolling block settled. Requests have to be served all the same.

import random
import ./stage { Stage, sizes_with_holes }

test "a rolling block in the gap's way doesn't hold a request up for ever" {
  var stage = Stage.of([100, 20, 20, -10, 850], is_mirrored: each(false, true))
  blocks = stage.blocks()
  stage.set_room(blocks[1], 20)
  stage.set_room(blocks[0], 110)
  budget = each(7, 1000)
  for _ in 0..100 {
    stage.roll(blocks[1], keeping: 19)
    stage.tick(budget)
  }

  expect stage.heap.ready_room(blocks[0]) == 110
}

test "a rolling block's own request is served, by a gap that joins it or is its new home" {
  sizes = each([100, 20, -10, 870].list(), [100, 750, -60, 1, -60, 29].list())
  var stage = Stage.of(sizes, is_mirrored: each(false, true))
  blocks = stage.blocks()
  stage.set_room(blocks[0], 110)
  budget = each(7, 1000)
  for _ in 0..200 {
    stage.roll(blocks[0], keeping: 99)
    stage.tick(budget)
  }

  expect stage.heap.ready_room(blocks[0]) == 110
}

test "it's served even if it asks for less and then for more again before each drop" {
  var stage = Stage.filled_by([-5, 4, 8, -9, 4, -7, 4, 10])
  a = stage.blocks()[each(0, 3)]
  stage.set_room(a, 16)
  for _ in 0..200 {
    stage.roll(a, keeping: 3)
    if stage.heap.ready_room(a) < 15 { stage.set_room(a, 15) }
    stage.set_room(a, 16)
    stage.tick(1)
  }

  expect stage.heap.ready_room(a) == 16
}

test "so is any request, if a rolling block's shift takes just the whole of each tick" {
  var stage = Stage.of([100, 20, -10, 5, 20, 5], capacity: 160)
  [a, _, _, rolling, _] = stage.blocks() else panic("five are left")
  stage.set_room(rolling, 20)
  stage.set_room(a, 110)
  stage.roll(rolling, keeping: 19)
  budget = stage.heap.ticks_left(rolling, 1)
  for _ in 0..100 {
    stage.tick(budget)
    stage.roll(rolling, keeping: 19)
  }

  expect stage.heap.ready_room(a) == 110
}

test "a rolling neighbor that keeps losing its refuge is swept past instead" {
  var stage = Stage.of([100, 10, 879, -10, 1])
  [a, rolling, _, _] = stage.blocks() else panic("four are left")
  stage.set_room(rolling, 10)
  stage.set_room(a, 105)
  for _ in 0..20 {
    visitor = stage.allocate(1)
    stage.roll(rolling, keeping: 9)
    stage.free(visitor)
    stage.tick(1000)
  }

  expect stage.heap.ready_room(a) == 105
}

test "requests are served however many blocks roll, come and go" (seed: u32) {
  var rng = random.new(seed)
  sizes = sizes_with_holes(edit rng, count: 12, largest: 10, percent_holes: 33, smallest: 2)
  capacity = sizes.sum(size => size.abs())
  var stage = Stage.of(sizes, capacity), blocks = stage.blocks()
  rng.shuffle(edit blocks)
  rolling = blocks.filter(_ => rng.below(2) == 0).map(block => (block, stage.heap.size_of(block)))
  for (block, size) in rolling { stage.set_room(block, size) }

  spare = stage.heap.spare_bytes()
  requests = blocks[..2].map(block => (block, stage.heap.size_of(block) + spare / 2))
  for (block, room) in requests { stage.set_room(block, room) }

  budget = rng.between(1, 40)
  var visitors = blocks[2..].filter(block => not rolling.any(pair => pair.0 == block))
  for _ in 0..100 + 100 * capacity / budget {
    if requests.all(((block, room)) => stage.heap.ready_room(block) == room) { break }
    for (block, size) in rolling { stage.roll(block, keeping: size - 1) }
    if not visitors.is_empty() and rng.below(4) == 0 {
      stage.free(visitors.swap_remove(rng.below(visitors.size)))
      visitors.push(stage.allocate(rng.between(1, 10)) catch :no_room { stage.allocate(0) })
    }

    stage.tick(budget)
  }

  expect requests.all(((block, room)) => stage.heap.ready_room(block) == room)
}
