// Making room for a request that has to wait.

import liveheap { LiveHeap }
import ./stage { Stage }

test "a neighbor is shifted to make room, and the other blocks are left alone" {
  var stage = Stage.of([100, 100, -50, 100, -50, 600])
  [a, b, _, _] = stage.blocks() else panic("four are left")
  expect stage.heap.spare_bytes() == 100
  expect stage.resize(a, 140) fails :no_room

  stage.set_room(a, 140)
  expect stage.heap.spare_bytes() == 60 and stage.heap.size_of(a) == 100
  var used = 0
  expect stage.heap.ready_room(a) < 140
  while stage.heap.ready_room(a) < 140 {
    used += stage.tick(16)
    expect used <= 200 and [a, b].has(stage.moving().first() else a) and stage.moving().size <= 1
  }

  for size in 101..=140 {
    stage.resize(a, size)
    expect stage.moving().is_empty()
  }

  expect stage.heap.ready_room(a) == 140 and stage.tick(16) == 0
}

test "room is gathered from both sides, to the last byte" {
  var stage = Stage.of([-100, 200, 200, 200, -100, 200])
  [_, b, c, _] = stage.blocks() else panic("four are left")
  expect stage.set_room(b, 401) fails :no_room
  expect stage.heap.spare_bytes() == 200

  stage.set_room(b, 400)
  expect stage.heap.spare_bytes() == 0
  expect stage.allocate(1) fails :no_room
  expect stage.resize(c, 201) fails :no_room

  stage.tick_until_ready(b, 400, budget: 1)
  stage.resize(b, 400)
  stage.settle(1)
  expect stage.blocks().sum(block => stage.heap.size_of(block)) == 1000
}

test "a block records into its own room while it's shifted for another" {
  var stage = Stage.of([100, 100])
  [a, b] = stage.blocks() else panic("there are two")
  stage.set_room(b, 300)
  expect stage.heap.ready_room(b) == 300
  x = stage.allocate(100)
  _ = stage.allocate(400)
  stage.free(x)

  stage.set_room(a, 300)
  expect stage.heap.spare_bytes() == 0
  for size in 101..=300 {
    stage.tick(7)
    expect stage.heap.ready_room(b) == 300
    stage.resize(b, size)
    expect stage.heap.ready_room(b) == 300
  }

  stage.settle(7)
  expect stage.heap.ready_room(a) == 300
}

fn five_holes() -> Stage {
  Stage.of(List.filled_by(10, at => if at % 2 == 0 { 100 } else { -100 }))
}

test "requests are served in the order asked, and one that changes keeps its turn" {
  var stage = five_holes()
  expect stage.allocate(300) fails :no_room
  p = stage.allocate(0)
  q = stage.allocate(0)
  stage.set_room(p, each(300, 250))
  stage.set_room(q, 200)
  stage.set_room(p, 300)
  stage.tick_until_ready(q, 200, budget: 10)
  expect stage.heap.ready_room(p) == 300

  stage.resize(p, 300)
  stage.resize(q, 200)
  expect stage.heap.spare_bytes() == 0
}

test "once a request is withdrawn, no new shift begins for it" {
  var stage = five_holes()
  p = stage.allocate(0)
  stage.set_room(p, 500)
  stage.tick(10)
  if each(true, false) { stage.free(p) } else { stage.set_room(p, 0) }
  expect stage.heap.spare_bytes() == 500

  begun = stage.moving()
  expect begun.size == 1
  while stage.tick(10) > 0 { expect stage.moving().all(block => begun.has(block)) }
  expect stage.moving().is_empty()
}

test "neighbors go to holes that are far away, and the blocks in between stay" {
  crowd = List.filled(20, 40)
  sizes = [100, 10, 20].list() + crowd + [-10, 20, -10, 10, -20, 1, -10]
  is_mirrored = each(false, true)
  var stage = Stage.filled_by(sizes, is_mirrored)
  a = stage.blocks()[0]
  stage.set_room(a, 130)

  // With the neighbors below it, the block has to slide down too.
  expect stage.settle(7) <= if is_mirrored { 30 + 2 * 130 } else { 30 }
  expect stage.heap.ready_room(a) == 130
}

test "a request that's made smaller turns to a nearer hole" {
  var stage = Stage.of([100, 10, -10, 300, 300, 200, -80])
  a = stage.blocks()[0]
  stage.set_room(a, 190)
  stage.tick(1)
  begun = stage.heap.ticks_left(stage.moving()[0], 1)
  stage.set_room(a, 110)
  expect stage.settle(7) == begun + 10 and stage.heap.ready_room(a) == 110
}

// There are more holes than a plan looks at, and more blocks than one tick puts in the directory.
test "every spare byte of a heap with very many blocks can be gathered, by shifting each block once" {
  count = 40_000
  var heap = LiveHeap.new(count, max_blocks: count), used = 0
  blocks = List.filled_by(count, _ => heap.allocate(1))
  for at, block in blocks {
    if at % 2 == 0 { heap.write(block, 0, [u8.wrap(at / 2)]) } else { heap.free(block) }
  }

  waiter = blocks[each(0, count / 2, count - 2)]
  heap.set_room(waiter, count / 2 + 1)
  for _ in 0..400 { used += heap.tick(1 << 17) }
  expect heap.ready_room(waiter) == count / 2 + 1 and used <= count / 2 + 2
  for at in 0..count by 2 {
    expect heap.view(blocks[at]) is some(bytes) and bytes == [u8.wrap(at / 2)]
  }
}
