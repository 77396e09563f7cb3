// A block on its way to a new home.

import ./holes { Holes, Span }
import ./layout { Layout }

// The work is how many bytes of budget it will take to finish.
pub type Move { pub readonly layout: Layout, pub readonly work: Int }

// A block that's at home, as the starting point for `retargeted`.
pub fn Move.at_rest(home: Span) -> Move { Move { layout: Layout.contiguous(home), work: 0 } }

// The move that would take the block from wherever its bytes are now to this home.
pub fn Move.retargeted(self, home: Span) -> Move {
  Move { layout: @layout.retargeted(home), work: @layout.home.size() }
}

pub fn Move.read(self, memory: [u8], offset: Int, edit out: [u8]) {
  @layout.read(memory, offset, edit out)
}

pub fn Move.write(edit self, edit memory: [u8], offset: Int, bytes: [u8]) {
  @layout.write(edit memory, offset, bytes)
}

// Does exactly this much of the work, and frees the memory that the block leaves behind.
pub fn Move.advance(edit self, edit memory: [u8], edit holes: Holes, allowance: Int) {
  require 0 < allowance <= @work

  stray = @layout.first_stray() else panic("a move that has work left has a stray piece")
  part = stray.first_bytes(allowance)
  memory.copy_items(part.address, @layout.home_of(part), part.size)
  @layout.relocate(part, @layout.home_of(part))
  holes.release(@layout.outside_home(part))
  @work -= allowance
}
