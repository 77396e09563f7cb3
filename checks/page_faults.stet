// Uses all of a new heap's memory and records, and fails if that takes a page fault. A page that
// the heap didn't touch when it was made would stall the audio callback that first used it.

import io
import liveheap { Block, LiveHeap }

data Faulted { pages: Int }

const block_size = 1024

// The tenth field of this file counts the process's minor faults.
fn page_faults() -> Int {
  stat = io.read_text("/proc/self/stat")
  fields = stat.cut_last(')').1 else panic("the second field is a name in parentheses")
  fields.words().get(7)?.to_int() else panic("the tenth field is a number")
}

// Fills every slot, makes as many holes as it can, and has each block that's left slide into one.
fn use_everything(edit heap: LiveHeap, edit blocks: [Block]) {
  bytes = [u8(7); block_size]
  for edit block in blocks {
    block = heap.allocate(block_size)
    heap.write(block, 0, bytes)
  }

  for at in 0..blocks.size by 2 { heap.free(blocks[at]) }
  for at in 1..blocks.size by 2 { heap.resize(blocks[at], block_size + 1, deadline: -at) }
  while heap.tick(1 << 16) > 0 {}

  // Now the other slots get their turn to move.
  for at in 0..blocks.size by 2 { blocks[at] = heap.allocate(1) }
  for at in 0..blocks.size by 2 { heap.resize(blocks[at], 8, deadline: -at) }
  while heap.tick(1 << 16) > 0 {}

  // The blocks ask for all that's spare, and many have to wait.
  extra = heap.spare_bytes() / blocks.size
  heap.set_room(blocks[0], 8 + extra * 1000)
  for block in blocks[1000..] { heap.set_room(block, heap.size_of(block) + extra) }
  for _ in 0..2000 { heap.tick(1 << 16) }
}

fn faults_in_a_new_heap(block_count: Int) -> Int {
  var heap = LiveHeap.new(block_count * block_size, max_blocks: block_count)
  var blocks = List.filled(block_count, LiveHeap.new(0, max_blocks: 1).allocate(0))
  before = page_faults()
  use_everything(edit heap, edit blocks)
  page_faults() - before
}

// Writes to this many pages of the stack. Each page is read after the call below it, by an index
// that the optimizer can't know, so that it has to be there.
// allow(may-not-terminate): `pages` counts down to 0.
fn touch_the_stack(pages: Size) -> Int {
  if pages == 0 { return 0 }
  var page = [u8(1); 4096]
  page[page_faults() % page.size] = 0
  below = touch_the_stack(pages - 1)
  below + page[page_faults() % page.size]
}

fn main() {
  // The stack and the code aren't the heap's to touch. A first run brings in the code, but being
  // small, it doesn't go as deep into the stack as the second.
  _ = touch_the_stack(pages: 16)
  _ = faults_in_a_new_heap(2000)
  pages = faults_in_a_new_heap(50_000)
  if pages > 0 { fail Faulted { pages } }
}
