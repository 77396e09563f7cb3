// Rules that can't be written on one of the heap's methods. Each is claimed of a function that
// makes the calls as a user would.

import ./liveheap { Block, LiveHeap, Refusal }

// `view` lends a place, so it can't have claims of its own.
pub fn fill_through_a_view(edit heap: LiveHeap, block: Block, byte: u8) fails Refusal {
  claim never allocates
  claim never frees

  if edit heap.view(block) is some(bytes) { bytes.fill(byte) }
}
