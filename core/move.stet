// A block on its way to a new home.

import ./holes { Holes, Span }
import ./layout { Layout, Piece }
import ./memory { Memory }
import ./step { next_step, stash_size, work_to_finish }

// When a tick's budget runs out halfway through swapping two bytes, the second is kept here until
// the next tick stores it. Without this, a budget of 1 could never finish a slide.
pub data CarriedByte { offset: Int, value: u8 }

pub data Move {
  layout: Layout,
  origin: Int,  // The address at which the block was last contiguous.
  work: Int,    // How many bytes of budget it will take to finish.
  carried: CarriedByte? = none,
}

// A block that's at home, as the starting point for `retargeted`.
pub fn Move.at_rest(home: Span) -> Move {
  Move { layout: Layout.contiguous(home), origin: home.start, work: 0 }
}

// The move that would take the block from wherever its bytes are now straight to this home. It's
// none if the block would be in too many pieces.
pub fn Move.retargeted(self, home: Span) -> Move? {
  layout = try @layout.retargeted(home)

  // New bytes that start out at home are in nobody's way, so they make no more work.
  growth = Span { start: @layout.home.end, end: home.end }
  if home.start == @layout.home.start and growth.size() >= 0 and @layout.bytes_in(growth) == 0 {
    return Move { ..self, layout }
  }

  carried = if @carried is some(byte) and byte.offset < home.size() { @carried } else { none }
  Move { layout, origin: @origin, work: work_to_finish(layout) + Int(carried is not none), carried }
}

// The one piece that isn't at home, if it's all outside the home and there's nothing else to do.
pub fn Move.direct_stray(self) -> Piece? {
  stray = try @layout.first_stray()
  if @work == stray.size and @layout.outside_home(stray).size() == stray.size {
    stray
  } else {
    none
  }
}

// Does exactly this much of the work, and releases the memory that the block leaves behind.
pub fn Move.advance(edit self, edit memory: Memory, allowance: Int, edit holes: Holes) {
  require 0 < allowance <= @work

  var left = allowance
  if @carried.take() is some(byte) {
    @layout.write(edit memory, byte.offset, [byte.value])
    left -= 1
  }

  while left > 0 {
    step = next_step(@layout, left, stash_size) else panic("there is a stray while there is work")
    if step is :swap(piece, blocker) and left == 1 {
      @begin_swap(edit memory, piece, blocker)
      left = 0
    } else {
      step.carry_out(@layout, edit memory, edit holes)
      left -= step.cost()
    }

    step.record(edit @layout)
  }

  @work -= allowance
}

// Does the first half of a swap of one byte.
fn Move.begin_swap(edit self, edit memory: Memory, piece: Piece, blocker: Piece) {
  @carried = CarriedByte { offset: blocker.offset, value: memory.bytes[blocker.address] }
  memory.move_bytes(piece.address, blocker.address, 1)
}
