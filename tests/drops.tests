// Dropping bytes from the start of a block. The stage reads every block back after each call, both
// by `read` and through its view.

import sim
import tasks
import ./stage { Stage }

test "a drop keeps the rest of the block, and gives the dropped bytes back" {
  var stage = Stage.of([100, 900]), out = [u8(0); 1]
  a = stage.blocks()[0]
  kept = copy stage.kept[0].bytes[30..]
  stage.drop_start(a, 30)
  expect stage.heap.size_of(a) == 70 and stage.heap.view(a) is some(view) and view == kept
  expect stage.heap.read(a, 70, edit out) fails :out_of_range
  expect stage.tick(16) == 0 and stage.heap.spare_bytes() == 30
  expect stage.allocate(31) fails :no_room
  expect stage.allocate(30) succeeds
}

test "the dropped bytes join the hole before them at once" {
  var stage = Stage.of([-100, 400, 500])
  expect stage.allocate(150) fails :no_room
  stage.drop_start(stage.blocks()[0], 50)
  expect stage.allocate(150) succeeds
}

test "a block can drop none of its bytes or all of them, and no more" {
  var stage = Stage.of([100, 900])
  a = stage.blocks()[0]
  expect stage.drop_start(a, each(101, 1 << 56)) fails :out_of_range
  stage.drop_start(a, 0)
  expect stage.heap.size_of(a) == 100

  stage.drop_start(a, 100)
  expect stage.heap.size_of(a) == 0 and stage.heap.spare_bytes() == 100
  stage.resize(a, 100)
  expect stage.moving().is_empty()

  stage.free(a)
  expect stage.drop_start(a, each(0, 101)) fails :unknown_block
}

test "a block can grow back into the bytes that it dropped" {
  var stage = Stage.of([100, 900])
  a = stage.blocks()[0]
  stage.drop_start(a, 40)
  expect stage.resize(a, 101) fails :no_room
  stage.resize(a, 100)
  for _ in 0..stage.heap.ticks_left(a, 16) {
    expect stage.moving() == [a]
    stage.tick(16)
  }

  expect stage.moving().is_empty()
}

test "a moving block can't drop anything until its move is over, and others can" {
  var stage = Stage.of([100, 100])
  [a, b] = stage.blocks() else panic("there are two")
  stage.resize(a, 200, deadline: 9)
  expect stage.heap.ticks_left(a, 30) == 4
  stage.tick(30)
  expect stage.drop_start(a, each(10, 0)) fails :still_moving
  expect stage.drop_start(a, 201) fails :out_of_range

  stage.drop_start(b, 10)
  expect stage.heap.size_of(b) == 90 and stage.heap.ticks_left(a, 30) == 3
  for _ in 0..3 { stage.tick(30) }
  stage.drop_start(a, 10)
  expect stage.heap.size_of(a) == 190
}

fn drop_from_a_new_block(count: Int) {
  var stage = Stage.of([100])
  stage.heap.drop_start(stage.blocks()[0], count)
}

test "a count to drop that isn't a size is the caller's bug, and panics" {
  sim.allow_panics(1)
  count = each(-1, (1 << 56) + 1)
  expect tasks.isolated(() => drop_from_a_new_block(count)) fails tasks.StopReport { .. }
}

test "a drop leaves a block with a room where it is, if the memory after it is free" {
  var stage = Stage.of([100])
  a = stage.blocks()[0]
  stage.set_room(a, 300)
  stage.drop_start(a, 30)
  expect stage.heap.ready_room(a) == 300 and stage.heap.spare_bytes() == 700
  stage.resize(a, 300)
  expect stage.moving().is_empty() and stage.tick(16) == 0
  expect stage.allocate(670) succeeds
  expect stage.allocate(30) succeeds
}

// The first block has 100 bytes and its room, and the second has all the rest of the heap.
fn hemmed_in(room: Size) -> Stage {
  var stage = Stage.of([100])
  stage.set_room(stage.blocks()[0], room)
  _ = stage.allocate(stage.heap.spare_bytes())
  stage
}

test "a drop shifts a block that's hemmed in, which can record into all of its room meanwhile" {
  var stage = hemmed_in(room: 300)
  a = stage.blocks()[0]
  stage.drop_start(a, 30)
  expect stage.heap.ready_room(a) == 300 and stage.heap.spare_bytes() == 0
  expect stage.drop_start(a, 1) fails :still_moving

  // It's a slide, which costs up to two for each byte that the block had.
  work = stage.heap.ticks_left(a, 1)
  expect 70 <= work <= 200
  for size in 71..=300 {
    stage.resize(a, size)
    expect stage.heap.ticks_left(a, 1) == max(work - (size - 71), 0)
    stage.tick(1)
  }
}

test "the dropped bytes that a block's room doesn't need are free at once" {
  room = each(50, 70, 80)
  var stage = hemmed_in(room)
  a = stage.blocks()[0]
  stage.drop_start(a, 30)
  expect stage.heap.ready_room(a) == max(room, 70) and stage.moving().has(a) == (room > 70)
  expect stage.allocate(100 - max(room, 70)) succeeds
}

test "a block isn't shifted if it drops everything, or takes as much off its room first" {
  var stage = hemmed_in(room: 300)
  a = stage.blocks()[0]
  (count, room) = each((0, 300), (100, 300), (30, 270))
  stage.set_room(a, room)
  stage.drop_start(a, count)
  expect stage.moving().is_empty() and stage.heap.ready_room(a) == room
}

test "a drop leaves a waiting block its turn, and the part of its room that's ready" {
  var stage = Stage.of([100, 100, -30, 100, -30, 100, -30, 510])
  [a, _, _, _, last] = stage.blocks() else panic("five are left")
  stage.set_room(a, 140)
  stage.set_room(last, 560)
  stage.drop_start(a, 30)
  expect stage.heap.ready_room(a) == 100 and stage.heap.spare_bytes() == 0
  stage.tick_until_ready(a, 140, budget: 7)
  expect stage.heap.ready_room(last) < 560
  stage.tick_until_ready(last, 560, budget: 7)
}
