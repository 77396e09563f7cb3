// A *later* shift is one that a drop, or a room that's ready at once, begins after a request was
// asked. However many there are, they mustn't starve the request or multiply its wait.

import liveheap { Block }
import ./stage { Stage }

// If the block is contiguous, drops all but its latest bytes.
fn keep_latest(edit stage: Stage, block: Block, size: Size) {
  if stage.heap.view(block) is none { return }
  stage.drop_start(block, stage.heap.size_of(block) - size)
}

test "two tracks that keep only their latest audio don't stop a room from becoming ready" {
  var stage = Stage.filled_by([1_200_000, 1_200_000, 100_000, 100_000, -50_000])
  [a, b, t, _] = stage.blocks() else panic("four are left")
  for track in [a, b] {
    stage.set_room(track, 1_200_000)
    stage.resize(track, 1_000_000)
  }

  for callback in 0..100 + 375 {
    if callback == 100 { stage.set_room(t, 150_000) }
    for track in [a, b] {
      stage.grow(track, 1024, deadline: callback + 375)
      keep_latest(edit stage, track, 1_000_000)
    }

    stage.tick(65_536)
    if callback % 10 == 0 { stage.read_back() }
  }

  expect stage.heap.ready_room(t) == 150_000
}

test "one such track doesn't multiply a wait of 490 ticks" {
  clips = List.filled(2000, 16_000)
  var stage = Stage.filled_by([25_040_000, 1_000_000, 40_000].list() + clips + [-30_000])
  [a, t, ..] = stage.blocks() else panic("they're there")
  stage.set_room(a, 25_040_000)
  stage.resize(a, 23_040_000)
  stage.set_room(t, 1_030_000)
  records_while_moving = each(false, true)
  for callback in 0..2000 {
    if records_while_moving or stage.heap.view(a) is not none {
      stage.grow(a, 1024, deadline: callback + 375)
    }

    keep_latest(edit stage, a, 23_040_000)
    stage.tick(65_536)
    if callback % 200 == 0 { stage.read_back() }
  }

  expect stage.heap.ready_room(t) == 1_030_000
}

test "new blocks' shifts don't hold a request up, even if they take just the whole of each tick" {
  var stage = Stage.of([100, 20, -10, 1, 20, 1, -60, 1, -60, 727])
  a = stage.blocks()[0]
  stage.set_room(a, 110)
  budget = each(1..=22)
  for _ in 0..500 {
    visitors = [stage.allocate(20), stage.allocate(20)]
    stage.set_room(visitors[0], 25)
    stage.tick(budget)
    for visitor in visitors { stage.free(visitor) }
  }

  expect stage.heap.ready_room(a) == 110
}

test "nor do they if the new block's room takes the last spare byte" {
  var stage = Stage.filled_by([5, -6, 7, 2, 10, -3])
  a = stage.blocks()[0]
  var d = stage.blocks()[3]
  stage.set_room(a, 13)
  budget = each(1..=5)
  for _ in 0..500 {
    stage.free(d)
    d = stage.allocate(3)
    stage.set_room(d, 11)
    stage.tick(budget)
  }

  expect stage.heap.ready_room(a) == 13
}

test "nor does a block that keeps asking again, while the waiter keeps dropping" {
  var stage = Stage.filled_by([-9, 12, 7, -7, 11])
  [a, _, w] = stage.blocks() else panic("three are left")
  stage.set_room(w, 20)
  budget = each(1..=14)
  for _ in 0..500 {
    stage.set_room(a, 0)
    if stage.heap.view(w) is not none {
      stage.resize(w, 11)
      stage.drop_start(w, 3)
    }

    stage.set_room(a, 19)
    stage.tick(budget)
  }

  expect stage.heap.ready_room(w) == 20
}
