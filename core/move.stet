// A block on its way to a new home.

import ./holes { Holes, Span }
import ./layout { Layout, Piece, a_layout_has_few_pieces, max_spans }
import ./memory { Memory }
import ./spread as model { Spread, byte_at }
import ./step { next_step, runs_that_move, stash_size, what_a_step_gives_up, work_to_finish }

// When a tick's budget runs out halfway through swapping two bytes, the second is kept here until
// the next tick stores it. Without this, a budget of 1 could never finish a slide.
pub data CarriedByte { offset: Int, value: u8 }

pub data Move {
  layout: Layout,
  origin: Int,  // The address at which the block was last contiguous.
  work: Int,    // How many bytes of budget it will take to finish.
  carried: CarriedByte? = none,
}

// Says where to find each of a block's bytes, whether or not it's moving. Claims are in its terms.
pub spec data Contents { spread: Spread, carried: CarriedByte? = none }

pub spec fn Contents.is_valid(self) -> Bool {
  @spread.is_distinct() and if @carried is some(byte) { 0 <= byte.offset < @spread.size() }
}

pub spec fn Contents.work(self) -> Int { @spread.work() + Int(@carried is not none) }

pub spec fn Contents.byte(self, memory: [u8], offset: Int) -> u8 {
  require 0 <= offset < @spread.size()

  if @carried is some(byte) and byte.offset == offset {
    byte.value
  } else {
    byte_at(memory, @spread.addresses[offset])
  }
}

// Whether the bytes that still fit have the values that they had.
pub spec fn Contents.has_bytes_of(
  self,
  memory: [u8],
  before: Contents,
  memory_before: [u8],
) -> Bool {
  every offset in 0..min(@spread.size(), before.spread.size()) {
    @byte(memory, offset) == before.byte(memory_before, offset)
  }
}

// Whether some of the bytes have been overwritten, and nothing else has changed.
pub spec fn Contents.is_written(
  self,
  memory: [u8],
  before: Contents,
  memory_before: [u8],
  offset: Int,
  bytes: [u8],
) -> Bool {
  identical(@spread, before.spread)
    and @work() == before.work()
    and @spread.spares_the_rest(memory, memory_before)
    and every at in 0..@spread.size() {
      @byte(memory, at)
        == if 0 <= at - offset < bytes.size {
          bytes[at - offset]
        } else {
          before.byte(memory_before, at)
        }
    }
}

// Whether this much work has been done, and nothing else has changed that anyone could see.
pub spec fn Contents.has_advanced(
  self,
  memory: Memory,
  before: Contents,
  memory_before: Memory,
  work: Int,
) -> Bool {
  @work() == before.work() - work
    and memory.copied() - memory_before.copied() <= work
    and @spread.is_within(before.spread)
    and @has_bytes_of(memory.bytes, before, memory_before.bytes)
    and before.spread.spares_the_rest(memory.bytes, memory_before.bytes)
}

pub spec fn Move.contents(self) -> Contents {
  Contents { spread: @layout.spread, carried: @carried }
}

pub spec fn Move.is_valid(self) -> Bool {
  @layout.is_valid() and @contents().is_valid() and @work == @contents().work()
}

// Whether every byte is at home but the stray's, and those are all outside it.
pub spec fn is_direct(spread: Spread, stray: Piece) -> Bool {
  stray.is_in(spread)
    and (stray.size == 0
      or stray.address + stray.size <= spread.start
      or stray.address >= spread.start + spread.size())
    and every offset, address in spread.addresses {
      stray.offset <= offset < stray.offset + stray.size or address == spread.start + offset
    }
}

pub proof fn a_direct_move_costs_its_size(spread: Spread, stray: Piece) {
  require is_direct(spread, stray)
  claim spread.is_distinct() and spread.work() == stray.size and spread.tangle() <= 3

  model.all_vacant(spread, spread.start + stray.offset, stray.size)
  model.settling(spread, stray.offset, stray.size)
  model.no_work_means_home(spread.settled(stray.offset, stray.size))
  rest = stray.offset + stray.size
  model.runs_of_a_piece(spread, 0, spread.start, stray.offset)
  model.runs_of_a_piece(spread, stray.offset, stray.address, stray.size)
  model.runs_of_a_piece(spread, rest, spread.start + rest, spread.size() - rest)
}

// A block that's at home, as the starting point for `retargeted`.
pub fn Move.at_rest(home: Span) -> Move {
  proved require home.start <= home.end
  claim result.is_valid()
    and result.work == 0
    and result.layout.home == home
    and result.origin == home.start
  claim identical(result.contents(), Contents { spread: Spread.at_home(home) })

  proof model.no_work_means_home(Spread.at_home(home))
  Move { layout: Layout.contiguous(home), origin: home.start, work: 0 }
}

// Whether the bytes that still fit are to be found just where they were.
pub spec fn Move.continues(self, before: Move) -> Bool {
  @layout.spread.continues(before.layout.spread)
    and @carried
      == if before.carried is some(byte) and byte.offset < @layout.spread.size() {
        before.carried
      } else {
        none
      }
}

// The move that would take the block from wherever its bytes are now straight to this home. It's
// none if the block would be in too many pieces.
pub fn Move.retargeted(self, home: Span) -> Move? {
  proved require @is_valid() and home.start <= home.end
  claim if result is some(move) {
    move.is_valid() and move.layout.home == home and move.continues(self)
  }

  claim if home.start == @layout.home.start and home.end <= @layout.home.end { result is not none }

  layout = try @layout.retargeted(home)

  // New bytes that start out at home are in nobody's way, so they make no more work.
  growth = Span { start: @layout.home.end, end: home.end }
  if home.start == @layout.home.start and growth.size() >= 0 and @layout.bytes_in(growth) == 0 {
    proof model.growing_at_home(@layout.spread, layout.spread)
    return Move { ..self, layout }
  }

  carried = @carried_within(home.size())
  Move { layout, origin: @origin, work: work_to_finish(layout) + Int(carried is not none), carried }
}

// Calls the move off, for a home that already has all the bytes that fit. The only work that can be
// left is to store a carried byte.
pub fn Move.called_off(self, home: Span) -> Move {
  proved require @is_valid() and @layout.spread.stands_at(home.end - home.start) == home.start
  claim result.is_valid() and result.layout.home == home and result.continues(self)
  claim identical(result.layout.spread, Spread.at_home(home))

  carried = @carried_within(home.size())
  Move { ..Move.at_rest(home), work: Int(carried is not none), carried }
}

fn Move.carried_within(self, size: Int) -> CarriedByte? {
  if @carried is some(byte) and byte.offset < size { @carried } else { none }
}

// The one piece that isn't at home, if it's all outside the home and there's nothing else to do.
pub fn Move.direct_stray(self) -> Piece? {
  proved require @is_valid()
  claim if result is some(stray) { is_direct(@layout.spread, stray) and @carried is none }

  stray = try @layout.first_stray()
  if @work == stray.size and @layout.outside_home(stray).size() == stray.size {
    proof model.settling(@layout.spread, stray.offset, stray.size)
    proof model.no_work_means_home(@layout.spread.settled(stray.offset, stray.size))
    stray
  } else {
    none
  }
}

// Does exactly this much of the work, and releases the memory that the block leaves behind.
pub fn Move.advance(edit self, edit memory: Memory, allowance: Int, edit holes: Holes) {
  require 0 < allowance <= @work
  proved require @is_valid()
    and @layout.spread.is_reserved_in(holes)
    and holes.capacity == memory.bytes.size
  proved require holes.records_left() >= 2 * max_spans
  spec before = (old self).contents()
  claim @is_valid() and @contents().has_advanced(memory, before, old memory, allowance)
  claim @layout.spread.has_traded(before.spread, holes, old holes)

  var left = allowance
  if @carried.take() is some(byte) {
    @layout.write(edit memory, byte.offset, [byte.value])
    left -= 1
  }

  while left > 0 {
    invariant @layout.is_valid()
      and @contents().is_valid()
      and left >= 0
      and (left == 0 or @carried is none)
    invariant @contents().has_advanced(memory, before, old memory, allowance - left)
    invariant @layout.spread.has_traded(before.spread, holes, old holes)

    step = next_step(@layout, left, stash_size) else panic("there is a stray while there is work")
    proof what_a_step_gives_up(step, @layout.spread)
    proof runs_that_move(step, @layout.spread)
    if step is :swap(piece, blocker) and left == 1 {
      @begin_swap(edit memory, piece, blocker)
      left = 0
    } else {
      proof a_layout_has_few_pieces(old @layout)
      proof a_layout_has_few_pieces(@layout)
      proof model.a_trade_makes_few_holes(before.spread, old holes, @layout.spread, holes)
      step.carry_out(@layout, edit memory, edit holes)
      left -= step.cost()
    }

    step.record(edit @layout)
  }

  @work -= allowance
}

// Does the first half of a swap of one byte.
fn Move.begin_swap(edit self, edit memory: Memory, piece: Piece, blocker: Piece) {
  @carried = CarriedByte { offset: blocker.offset, value: memory.bytes[blocker.address] }
  memory.move_bytes(piece.address, blocker.address, 1)
}
