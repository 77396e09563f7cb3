// A *rolling* block keeps only its latest bytes: whenever it's contiguous, it drops one and records
// another. If it has a room and is hemmed in, each drop shifts it, so no tick ever finds it
// settled. Requests have to be served all the same.

import liveheap { Block }
import random
import ./stage { Stage }

fn roll(edit stage: Stage, block: Block, size: Size) {
  if stage.moving().has(block) { return }
  stage.resize(block, size)
  stage.drop_start(block, 1)
}

fn either_way_up(sizes: [Int], is_mirrored: Bool) -> (Stage, List<Block>) {
  stage = Stage.of(if is_mirrored { sizes.reversed() } else { sizes.list() })
  (stage, if is_mirrored { stage.blocks().reversed() } else { stage.blocks() })
}

test "a rolling block in the gap's way doesn't hold a request up for ever" {
  var (stage, blocks) = either_way_up([100, 20, 20, -10, 850], is_mirrored: each(false, true))
  stage.set_room(blocks[1], 20)
  stage.set_room(blocks[0], 110)
  budget = each(7, 1000)
  for _ in 0..100 {
    roll(edit stage, blocks[1], 20)
    stage.tick(budget)
  }

  expect stage.heap.ready_room(blocks[0]) == 110
}

test "a rolling block's own request is served, by a gap that joins it or is its new home" {
  sizes = each([100, 20, -10, 870].list(), [100, 750, -60, 1, -60, 29].list())
  var (stage, blocks) = either_way_up(sizes, is_mirrored: each(false, true))
  stage.set_room(blocks[0], 110)
  budget = each(7, 1000)
  for _ in 0..200 {
    roll(edit stage, blocks[0], 100)
    stage.tick(budget)
  }

  expect stage.heap.ready_room(blocks[0]) == 110
}

test "it's served even if it asks for less and then for more again before each drop" {
  var stage = Stage.filled_by([-5, 4, 8, -9, 4, -7, 4, 10])
  a = stage.blocks()[each(0, 3)]
  stage.set_room(a, 16)
  for _ in 0..200 {
    roll(edit stage, a, 4)
    if stage.heap.ready_room(a) < 15 { stage.set_room(a, 15) }
    stage.set_room(a, 16)
    stage.tick(1)
  }

  expect stage.heap.ready_room(a) == 16
}

test "so is any request, if a rolling block's shift takes just the whole of each tick" {
  var stage = Stage.of([100, 20, -10, 5, 20, 5], capacity: 160)
  [a, _, _, rolling, _] = stage.blocks() else panic("five are left")
  stage.set_room(rolling, 20)
  stage.set_room(a, 110)
  roll(edit stage, rolling, 20)
  budget = stage.heap.ticks_left(rolling, 1)
  for _ in 0..100 {
    stage.tick(budget)
    roll(edit stage, rolling, 20)
  }

  expect stage.heap.ready_room(a) == 110
}

test "a rolling neighbor that keeps losing its refuge is swept past instead" {
  var stage = Stage.of([100, 10, 879, -10, 1])
  [a, rolling, _, _] = stage.blocks() else panic("four are left")
  stage.set_room(rolling, 10)
  stage.set_room(a, 105)
  for _ in 0..20 {
    visitor = stage.allocate(1)
    roll(edit stage, rolling, 10)
    stage.free(visitor)
    stage.tick(1000)
  }

  expect stage.heap.ready_room(a) == 105
}

test "requests are served however many blocks roll, come and go" (seed: u32) {
  var rng = random.new(seed)
  sizes =
    List.filled_by(12, at => rng.between(2, 10) * if at > 1 and rng.below(3) == 0 { -1 } else { 1 })
  capacity = sizes.sum(size => size.abs())
  var stage = Stage.of(sizes, capacity), blocks = stage.blocks()
  rng.shuffle(edit blocks)
  rolling = blocks.filter(_ => rng.below(2) == 0).map(block => (block, stage.heap.size_of(block)))
  for (block, size) in rolling { stage.set_room(block, size) }

  spare = stage.heap.spare_bytes()
  requests = blocks[..2].map(block => (block, stage.heap.size_of(block) + spare / 2))
  for (block, room) in requests { stage.set_room(block, room) }

  budget = rng.between(1, 40)
  var visitors = blocks[2..].filter(block => not rolling.any(pair => pair.0 == block))
  for _ in 0..100 + 100 * capacity / budget {
    if requests.all(((block, room)) => stage.heap.ready_room(block) == room) { break }
    for (block, size) in rolling { roll(edit stage, block, size) }
    if not visitors.is_empty() and rng.below(4) == 0 {
      stage.free(visitors.swap_remove(rng.below(visitors.size)))
      visitors.push(stage.allocate(rng.between(1, 10)) catch :no_room { stage.allocate(0) })
    }

    stage.tick(budget)
  }

  expect requests.all(((block, room)) => stage.heap.ready_room(block) == room)
}
