// Makes the same random calls in a small heap and at the top of two large ones, and fails if an
// answer differs. One has the largest capacity with narrow records. The other has wide records, and
// the memory that's used lies on both sides of address 2^32.

import liveheap { Block, LiveHeap, Refusal }
import random

data Differs { capacity: Int, call: Int }

const arena = 1 << 14

// Returns a number for each call, which sums up its answer and what all the blocks then hold.
fn answers(capacity: Size) -> List<u64> {
  var heap = LiveHeap.new(capacity, max_blocks: 400), rng = random.new(1), blocks = List<Block>()
  _ = heap.allocate(capacity - arena)
  sums = List.filled_by(40_000, call => {
    // The blocks are small and many at times, which gives the tree of holes more than one level.
    scale = if call / 5000 % 2 == 0 { 60 } else { 2000 }
    answer = any_call(edit heap, edit blocks, edit rng, scale) catch refusal { -1 - Int(refusal) }
    var sum = u64.wrap(answer)
    for block in blocks {
      sum = sum *% 31 +% u64(heap.ticks_left(block, 1))
      if rng.below(20) == 0 { sum = sum *% 31 +% checksum(heap, block) }
    }

    sum
  })

  sums + blocks.map(block => gather_everything(edit heap, block))
}

// Asks for all the spare bytes, and gives them back once they're ready.
fn gather_everything(edit heap: LiveHeap, block: Block) -> u64 {
  room = heap.size_of(block) + heap.spare_bytes()
  heap.set_room(block, room)
  var used = 0
  while heap.ready_room(block) < room or heap.view(block) is none { used += heap.tick(arena) }
  heap.set_room(block, 0)
  checksum(heap, block) *% 31 +% u64(used)
}

fn any_call(
  edit heap: LiveHeap,
  edit blocks: List<Block>,
  edit rng: random.Rng,
  scale: Int,
) -> Int {
  if blocks.is_empty() or rng.below(5) == 0 {
    blocks.push(heap.allocate(rng.between(1, scale)))
    return 0
  }

  at = rng.below(blocks.size)
  size = heap.size_of(blocks[at])
  match rng.below(11) {
    0..=1 => heap.free(blocks.swap_remove(at))
    2..=3 => heap.write(blocks[at], 0, rng.bytes(size))
    4 => heap.resize(blocks[at], rng.between(1, size), deadline: rng.below(9))
    5..=7 => heap.resize(blocks[at], size + rng.below(scale), deadline: rng.below(9))
    8 => heap.drop_start(blocks[at], rng.below(size))
    else => return heap.tick(rng.below(scale))
  }

  0
}

fn checksum(heap: LiveHeap, block: Block) -> u64 {
  var bytes = List.filled(heap.size_of(block), u8(0)), sum = u64(0)
  heap.read(block, 0, edit bytes)
  for byte in bytes { sum = sum *% 31 +% u64(byte) }
  sum
}

// Slides a block of over 4 GB down by a few bytes, so that a stored piece's size is wide too.
fn slide_a_huge_block() {
  size = (1 << 32) + 100
  var heap = LiveHeap.new(size + 3, max_blocks: 2), out = [u8(0); 9]
  hole = heap.allocate(3)
  block = heap.allocate(size)
  heap.free(hole)
  heap.write(block, size - 6, "guitar")
  heap.resize(block, size + 3, deadline: 0)
  heap.write(block, size, "ist")
  for call in 0..heap.ticks_left(block, 1 << 30) {
    if heap.view(block) is not none { fail Differs { capacity: size + 3, call } }
    heap.tick(1 << 30)
    heap.read(block, size - 6, edit out)
    if out[..] != "guitarist".bytes { fail Differs { capacity: size + 3, call } }
  }

  if heap.view(block) is none { panic("the forecast is exact") }
}

fn main() {
  expected = answers(arena + 1)
  for capacity in [(1 << 32) - 2, (1 << 32) + arena / 2] {
    for call, answer in answers(capacity) {
      if answer != expected[call] { fail Differs { capacity, call } }
    }
  }

  slide_a_huge_block()
}
