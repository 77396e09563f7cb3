// Brings a block's bytes home in order of offset, wherever they start out.
//
// If a byte's place at home is vacant, the byte is copied there, which costs one byte of budget.
// When a block slides, another of its bytes may be in the way, with no spare memory to put it in.
// Then the two are swapped, which costs two. Either way, a byte that's home is never moved again.
//
// A long piece that's a short way from home would take a great many small swaps, which repeat in
// *laps* of that length. So a step can also be many laps at once, at the cost that they'd have had.

part proofs/step

import ./holes { Holes, Span }
import ./layout {
  Layout, Piece, a_layout_has_few_pieces, bytes_before, piece_occupies, pieces_cover,
}
import ./memory { Memory }
import ./spread as model { Spread, byte_at }

// Laps that are carried out at once keep one lap's bytes on the stack. Longer laps are quick enough
// one at a time.
pub const stash_size = 4096

pub type Step =
  // Copies a piece to its place at home, which is vacant.
  | fetch(Piece)
  // Swaps a piece with the one of the same size that's in its place at home.
  | swap(Piece, Piece)
  // Takes a piece down to its place. What's in the lap before it ends up in the piece's last lap.
  | roll_down(Laps)
  // Takes a piece up to its place, apart from its last lap. That trades places with the strays that
  // belong in its first.
  | roll_up(Laps)

// The piece is a whole number of laps long, and one lap away from home. There are at least two
// laps, since with fewer, going through the stash would copy more than the cost.
pub data Laps { piece: Piece, length: Int, count: Int, cost: Int }

pub fn Step.cost(self) -> Int {
  match self {
    :fetch(piece) => piece.size
    :swap(piece, _) => 2 * piece.size
    :roll_down(laps) | :roll_up(laps) => laps.cost
  }
}

// The longest next step that the allowance pays for, or none if the block is contiguous. If the
// allowance is 1 and a swap comes next, the step is a swap of one byte, which costs 2.
pub fn next_step(layout: Layout, allowance: Int, max_lap: Int) -> Step? {
  require allowance > 0
  proved require layout.is_valid()
  claim if result is some(step) { step.fits(layout.spread) } else { layout.spread.work() == 0 }

  claim if result is some(step) {
    step.cost() <= allowance or allowance == 1 and step is :swap(piece, _) and piece.size == 1
  }

  proof model.no_work_means_home(layout.spread)
  stray = try layout.first_stray()
  if laps_down(layout, stray, allowance, max_lap) is some(laps) { return :roll_down(laps) }

  place = layout.home_of(stray)
  blocker = layout.piece_from(place)
    else return :fetch(stray.first_bytes(min(layout.vacancy_from(place), allowance)))

  if laps_up(layout, blocker, allowance, max_lap) is some(laps) { return :roll_up(laps) }

  // The stray may reach into its own place, and a swap's two sides mustn't overlap.
  distance = (stray.address - place).abs()
  size = min(min(stray.size, blocker.size), min(distance, max(allowance / 2, 1)))
  :swap(stray.first_bytes(size), blocker.first_bytes(size))
}

fn laps_down(layout: Layout, stray: Piece, allowance: Int, max_lap: Int) -> Laps? {
  proved require layout.is_valid()
    and stray.is_in(layout.spread)
    and layout.spread.is_home_before(stray.offset)
  claim if result is some(laps) { laps.can_roll_down(layout.spread) and laps.cost <= allowance }

  ahead = Span { start: layout.home_of(stray), end: stray.address }
  length = ahead.size()

  // The laps stay inside the home, so they leave no memory to be freed.
  size = min(stray.size, layout.home.end - stray.address)
  if not 0 < length <= min(max_lap, size / 2) { return none }
  laps_within(stray.first_bytes(size), length, length + layout.bytes_in(ahead), allowance)
}

fn laps_up(layout: Layout, blocker: Piece, allowance: Int, max_lap: Int) -> Laps? {
  proved require layout.is_valid() and blocker.is_in(layout.spread)
  proved require layout.spread.is_home_before(blocker.address - layout.home.start)
  claim if result is some(laps) { laps.can_roll_up(layout.spread) and laps.cost <= allowance }

  length = layout.home_of(blocker) - blocker.address
  if not 0 < length <= min(max_lap, blocker.size / 2) { return none }
  laps_within(blocker, length, 2 * length, allowance)
}

// As many of a piece's laps as the allowance pays for.
fn laps_within(piece: Piece, length: Int, lap_cost: Int, allowance: Int) -> Laps? {
  require 0 < length <= lap_cost, allowance > 0
  claim if result is some(laps) {
    laps.count >= 2
      and laps.length == length
      and laps.piece.offset == piece.offset
      and laps.piece.address == piece.address
      and laps.count * length == laps.piece.size <= piece.size
      and laps.count * lap_cost == laps.cost <= allowance
  }

  count = min(piece.size / length, allowance / lap_cost)
  if count < 2 { return none }
  Laps { piece: piece.first_bytes(count * length), length, count, cost: count * lap_cost }
}

// Moves the step's bytes, and releases what they vacate. The layout is the one before the step.
pub fn Step.carry_out(self, layout: Layout, edit memory: Memory, edit holes: Holes) {
  proved require layout.is_valid() and @fits(layout.spread) and layout.spread.is_reserved_in(holes)
  proved require holes.records_left() > 0
  spec outcome = @outcome(layout.spread)
  claim outcome.has_bytes_of(memory.bytes, layout.spread, old memory.bytes)
  claim layout.spread.spares_the_rest(memory.bytes, old memory.bytes)
  claim outcome.has_traded(layout.spread, holes, old holes)
  claim memory.copied() - (old memory).copied() <= @cost()

  proof what_a_step_gives_up(self, layout.spread)
  proof runs_that_move(self, layout.spread)
  match self {
    :fetch(piece) => {
      memory.move_bytes(piece.address, layout.home_of(piece), piece.size)
      holes.release(layout.outside_home(piece))
    }
    :swap(piece, blocker) => memory.swap_bytes(piece.address, blocker.address, piece.size)
    :roll_down(laps) => roll_down(laps, layout, edit memory)
    :roll_up(laps) => roll_up(laps, layout, edit memory)
  }
}

// Updates a layout to say where the step leaves the bytes.
pub fn Step.record(self, edit layout: Layout) {
  proved require layout.is_valid() and @fits(layout.spread)
  claim layout.is_valid() and identical(layout.spread, @outcome(old layout.spread))
  claim layout.spread.follows(old layout.spread, @cost())

  proof a_step_follows_the_model(self, layout.spread)
  proof runs_that_move(self, layout.spread)
  proof a_layout_has_few_pieces(layout)
  match self {
    :fetch(piece) => layout.relocate(piece, layout.home_of(piece))
    :swap(piece, blocker) => {
      layout.relocate(piece, blocker.address)
      layout.relocate(blocker, piece.address)
    }
    :roll_down(Laps { piece, length, .. }) => {
      layout.raise(Span.at(layout.home_of(piece), length), piece.size)
      layout.relocate(piece, layout.home_of(piece))
    }
    :roll_up(Laps { piece, length, .. }) => layout.reorder(piece, piece.offset - length)
  }
}

// How much budget it takes to make the block contiguous, found by a dry run that moves no bytes.
// The cost goes by the byte, so it's the same however the ticks cut the steps up. With laps of any
// length, this goes much as Euclid's algorithm does, so the block's size hardly adds to its time.
pub fn work_to_finish(layout: Layout) -> Int {
  proved require layout.is_valid()
  claim result == layout.spread.work()

  var rest = layout, work = 0
  while next_step(rest, Int.max_value(), max_lap: Int.max_value()) is some(step) {
    invariant rest.is_valid() and work + rest.spread.work() == layout.spread.work()

    work += step.cost()
    step.record(edit rest)
  }

  work
}

fn roll_down(laps: Laps, layout: Layout, edit memory: Memory) {
  proved require layout.is_valid() and laps.can_roll_down(layout.spread)
  spec spread = layout.spread
  spec outcome = spread.rolled_down(laps.piece.offset, laps.piece.size, laps.length)
  claim outcome.has_bytes_of(memory.bytes, spread, old memory.bytes)
  claim spread.spares_the_rest(memory.bytes, old memory.bytes)
  claim memory.copied() - (old memory).copied() <= laps.cost

  var stash = [u8(0); stash_size]
  ahead = Span.at(layout.home_of(laps.piece), laps.length)
  proof model.all_vacant(spread.first(0), ahead.start, laps.length)
  proof model.same_addresses(spread.first(spread.size()), spread)
  for at, piece in layout.pieces() {
    spec done = bytes_before(layout.pieces(), at)

    invariant memory.copied()
      == (old memory).copied() + spread.first(done).occupied(ahead.start, laps.length)
    invariant has_stashed(stash, spread, done, ahead, memory.bytes, distance: 0)

    proof piece_occupies(spread, piece, ahead.start, laps.length)
    part = piece.at_addresses(ahead) else continue
    memory.stash(part.address, edit stash[part.address - ahead.start..][..part.size])
  }

  memory.move_bytes(laps.piece.address, ahead.start, laps.piece.size)
  spec rolled = memory
  for at, piece in layout.pieces() {
    spec done = bytes_before(layout.pieces(), at)

    invariant memory.bytes.size == rolled.bytes.size and every address in 0..memory.bytes.size {
      ahead.start <= address - laps.piece.size < ahead.end
        or memory.bytes[address] == rolled.bytes[address]
    }

    invariant memory.copied()
      == rolled.copied() + spread.first(done).occupied(ahead.start, laps.length)
    invariant has_stashed(stash, spread, done, ahead, memory.bytes, distance: laps.piece.size)

    proof piece_occupies(spread, piece, ahead.start, laps.length)
    part = piece.at_addresses(ahead) else continue
    memory.store(part.address + laps.piece.size, stash[part.address - ahead.start..][..part.size])
  }

  proof only_a_run_has_its_addresses(spread, laps.piece)
}

fn roll_up(laps: Laps, layout: Layout, edit memory: Memory) {
  proved require layout.is_valid() and laps.can_roll_up(layout.spread)
  spec spread = layout.spread
  spec outcome = spread.rolled_up(laps.piece.offset - laps.length, laps.piece.size, laps.length)
  claim outcome.has_bytes_of(memory.bytes, spread, old memory.bytes)
  claim spread.spares_the_rest(memory.bytes, old memory.bytes)
  claim memory.copied() - (old memory).copied() <= laps.cost

  var stash = [u8(0); stash_size]
  start = laps.piece.address
  rolled = laps.piece.size - laps.length
  memory.stash(start + rolled, edit stash[..laps.length])
  memory.move_bytes(start, start + laps.length, rolled)

  strays = Span.at(laps.piece.offset - laps.length, laps.length)
  spec before = memory
  proof only_a_run_has_its_addresses(spread, laps.piece)
  for at, piece in layout.pieces() {
    spec done = max(min(bytes_before(layout.pieces(), at), strays.end), strays.start)

    invariant memory.copied() == before.copied() + 2 * (done - strays.start)
    invariant every offset, address in spread.addresses {
      byte_at(memory.bytes, address)
        == if strays.start <= offset < done {
          stash[offset - strays.start]
        } else if strays.start <= offset - laps.length < done {
          byte_at(before.bytes, spread.addresses[offset - laps.length])
        } else {
          byte_at(before.bytes, address)
        }
    }

    part = piece.at_offsets(strays) else continue
    memory.move_bytes(part.address, layout.home_of(part), part.size)
    memory.store(part.address, stash[part.offset - strays.start..][..part.size])
  }
}
