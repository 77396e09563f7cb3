// Brings a block's bytes home in order of offset, wherever they start out.
//
// If a byte's place at home is vacant, the byte is copied there, which costs one byte of budget.
// When a block slides, another of its bytes may be in the way, with no spare memory to put it in.
// Then the two are swapped, which costs two. Either way, a byte that's home is never moved again.

import ./holes { Holes }
import ./layout { Layout, Piece }

pub type Step =
  // Copies a piece to its place at home, which is vacant.
  | fetch(Piece)
  // Swaps a piece with the one of the same size that's in its place at home.
  | swap(Piece, Piece)

pub fn Step.cost(self) -> Int {
  match self {
    :fetch(piece) => piece.size
    :swap(piece, _) => 2 * piece.size
  }
}

// The longest next step that the allowance pays for, or none if the block is contiguous. If the
// allowance is 1 and a swap comes next, the step is a swap of one byte, which costs 2.
pub fn next_step(layout: Layout, allowance: Int) -> Step? {
  require allowance > 0

  stray = try layout.first_stray()
  place = layout.home_of(stray)
  blocker = layout.piece_from(place)
    else return :fetch(stray.first_bytes(min(layout.vacancy_from(place), allowance)))

  // The stray may reach into its own place, and a swap's two sides mustn't overlap.
  distance = (stray.address - place).abs()
  size = min(min(stray.size, blocker.size), min(distance, max(allowance / 2, 1)))
  :swap(stray.first_bytes(size), blocker.first_bytes(size))
}

// Moves the step's bytes, and frees what they leave behind. The layout is the one before the step.
pub fn Step.carry_out(self, layout: Layout, edit memory: [u8], edit holes: Holes) {
  match self {
    :fetch(piece) => {
      memory.copy_items(piece.address, layout.home_of(piece), piece.size)
      holes.release(layout.outside_home(piece))
    }
    :swap(piece, blocker) => {
      low = min(piece.address, blocker.address)
      high = max(piece.address, blocker.address)
      swap_bytes(edit memory[..high][low..][..piece.size], edit memory[high..][..piece.size])
    }
  }
}

// Updates a layout to say where the step leaves the bytes.
pub fn Step.record(self, edit layout: Layout) {
  match self {
    :fetch(piece) => layout.relocate(piece, layout.home_of(piece))
    :swap(piece, blocker) => {
      layout.relocate(piece, blocker.address)
      layout.relocate(blocker, piece.address)
    }
  }
}

// How much budget it takes to make the block contiguous, found by a dry run that moves no bytes.
// The cost goes by the byte, so it's the same however the ticks cut the steps up.
pub fn work_to_finish(layout: Layout) -> Int {
  var rest = layout, work = 0
  while next_step(rest, Int.max_value()) is some(step) {
    work += step.cost()
    step.record(edit rest)
  }

  work
}

simd fn swap_bytes(edit a: [u8], edit b: [u8]) {
  require a.size == b.size

  for at in 0..a.size { (a[at], b[at]) = (b[at], a[at]) }
}
