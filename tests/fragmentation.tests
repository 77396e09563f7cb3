// The space that a recording needs mustn't be used up by small blocks that come, go and move.

import liveheap { Block, LiveHeap }
import random

type Clips { blocks: List<Block>, max_size: Int, rng: random.Rng }

fn Clips.new(edit heap: LiveHeap, count: Int, max_size: Int, seed: u32) -> Clips {
  var rng = random.new(seed)
  blocks = List.filled_by(count, _ => heap.allocate(rng.between(1, max_size)))
  Clips { blocks, max_size, rng }
}

// Replaces one clip, resizes another, and finishes every move.
fn Clips.change(edit self, edit heap: LiveHeap) {
  replaced = @rng.below(@blocks.size)
  heap.free(@blocks[replaced])
  @blocks[replaced] = heap.allocate(@rng.between(1, @max_size))

  resized = @rng.below(@blocks.size)
  heap.resize(@blocks[resized], @rng.between(1, @max_size), deadline: 0)
  heap.tick(1 << 30)
}

test "a track can record while clips change, in a heap that's about a quarter full" {
  var heap = LiveHeap.new(20_000)
  var clips = Clips.new(edit heap, count: 400, max_size: 16, seed: 1)
  track = heap.allocate(0)
  for size in 1..=2000 {
    expect heap.resize(track, size, deadline: 0) succeeds
    clips.change(edit heap)
  }
}

// Four times what the clips could ever hold is enough for them and for the holes between them.
test "however long clips change, the rest of the heap stays in one piece" (seed: u32) {
  var rng = random.new(seed)
  count = rng.between(1, 40)
  max_size = rng.between(1, 60)
  rest = rng.between(1, 20_000)
  var heap = LiveHeap.new(4 * count * max_size + rest)
  var clips = Clips.new(edit heap, count, max_size, seed)
  for _ in 0..500 {
    clips.change(edit heap)
    heap.free(heap.allocate(rest))
  }
}
