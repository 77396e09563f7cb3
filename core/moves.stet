// Stores a move for each of the heap's slots, in as little memory as the worst case allows.
//
// Nearly every move is *direct*: one stray piece, outside the home, has to be copied into it. That
// takes a small record, and needs none of the work that a `Move` does.

part proofs/moves

import ./holes { Holes, Span }
import ./layout {
  Layout, Piece, bytes_before, describes, is_joined, max_pieces, max_spans, piece_capacity,
  pieces_are_runs,
}
import ./memory { Memory }
import ./move { CarriedByte, Contents, Move, a_direct_move_costs_its_size, is_direct }
import ./spread as model { Spread }
import ./step { only_a_run_has_its_addresses }
import ./word { Word, is_narrow }

type Route = direct(Piece) | tangled(Tangle)

// The pieces are on the slot's shelf.
data Tangle { count: u8, work: Int, carried: CarriedByte? }

data Record { origin: Int, route: Route }

// A piece's offset is the sum of the sizes before it.
type StoredPiece<W> { address: W, size: W }

type Shelf<W> = [StoredPiece<W>; piece_capacity]

type Shelves = narrow(List<Shelf<u32>>) | wide(List<Shelf<Int>>)

// A slot's move only means something while its block is moving. The heap keeps the block's home.
pub type Moves { records: List<Record>, shelves: Shelves, meanings: ProofOnly<List<Meaning>> }
  claim @meanings.size == @records.size
  claim every slot in 0..@records.size {
    is_stored(@meanings[slot], @records[slot].route, @shelves, slot)
  }

pub spec fn Moves.size(self) -> Int { @records.size }

pub spec fn Moves.contents(self, slot: Int) -> Contents {
  require 0 <= slot < @size()

  carried = if @records[slot].route is :tangled(tangle) { tangle.carried } else { none }
  Contents { spread: @meanings[slot].spread, carried }
}

pub spec fn Moves.is_moving_to(self, slot: Int, home: Span) -> Bool {
  0 <= slot < @size() and @contents(slot).spread.has_home(home) and @contents(slot).work() > 0
}

pub fn Moves.new(capacity: Size, slots: Size) -> Moves {
  claim result.size() == slots

  // The fillers aren't all zeros, so the lists' pages are touched now and not in a later call.
  filler = Record { origin: -1, route: :direct(Piece { offset: 0, address: 0, size: 0 }) }
  Moves {
    records: List.filled(slots, filler),
    shelves: if is_narrow(capacity) {
      :narrow(new_shelves(slots))
    } else {
      :wide(new_shelves(slots))
    },
    meanings: proof_only(
      range_list(0, slots).map(_ => Meaning { spread: Spread { start: 0, addresses: [] } })
    ),
  }
}

fn new_shelves<W: Word>(slots: Size) -> List<Shelf<W>> {
  List.filled(slots, [StoredPiece { address: W.beyond(), size: W.beyond() }; piece_capacity])
}

// Begins the move of a contiguous block to a home that doesn't overlap it.
pub fn Moves.begin_direct(edit self, slot: u32, from: Span, home: Span) {
  proved require slot < @size() and 0 <= from.end - from.start <= home.end - home.start
  proved require from.start == from.end or from.end <= home.start or home.end <= from.start
  spec spread = Spread.at_home(home).with_run(0, from.start, from.end - from.start)
  claim @differs_only_in(old self, slot) and identical(@contents(slot), Contents { spread })
  claim spread.work() == from.end - from.start
  claim every address: Int {
    spread.holds(address) == (home.has(address) or from.has(address))
  }

  stray = Piece { offset: 0, address: from.start, size: from.size() }
  @records[slot] = Record { origin: from.start, route: :direct(stray) }
  @meanings = proof_only(@meanings.with_item_at(slot, Meaning { spread }))
  proof a_direct_move_costs_its_size(spread, stray)
  proof only_a_run_has_its_addresses(spread, stray)
}

pub fn Moves.get(self, slot: u32, home: Span) -> Move {
  proved require @is_moving_to(slot, home)
  claim result.is_valid()
    and result.layout.home == home
    and identical(result.contents(), @contents(slot))

  var layout = Layout.without_pieces(home, proof_only(@meanings[slot].spread))
  proof contents_are_valid(self, slot)
  proof model.tangle_is_near_runs(layout.spread)  // So all of the pieces fit in a layout.
  @each_piece(slot, home, (done, piece) => {
    invariant describes(layout.pieces(), layout.spread, done)
      and is_joined(layout.pieces(), layout.spread)

    // The pieces so far are no more than all of them.
    proof model.more_bytes_more_runs(layout.spread, done, layout.spread.size())
    layout.push(piece)
  })

  Record { origin, route } = @records[slot]
  match route {
    :direct(stray) => Move { layout, origin, work: stray.size }
    :tangled(Tangle { work, carried, .. }) => Move { layout, origin, work, carried }
  }
}

pub fn Moves.put(edit self, slot: u32, move: Move) {
  proved require slot < @size() and move.is_valid()
  claim @differs_only_in(old self, slot) and identical(@contents(slot), move.contents())

  spec meaning = Meaning { spread: move.layout.spread, pieces: move.layout.pieces() }
  if move.direct_stray() is some(stray) {
    @records[slot] = Record { origin: move.origin, route: :direct(stray) }
    @meanings = proof_only(@meanings.with_item_at(slot, meaning))
    return
  }

  pieces = move.layout.pieces()
  tangle = Tangle { count: u8(pieces.size), work: move.work, carried: move.carried }
  @records[slot] = Record { origin: move.origin, route: :tangled(tangle) }
  @meanings = proof_only(@meanings.with_item_at(slot, meaning))
  match edit @shelves {
    :narrow(shelves) => shelve(edit shelves[slot], pieces)
    :wide(shelves) => shelve(edit shelves[slot], pieces)
  }
}

fn shelve<W: Word>(edit shelf: Shelf<W>, pieces: [Piece]) {
  claim has_pieces(shelf, pieces)

  for at, piece in pieces {
    shelf[at] = StoredPiece { address: W.from_int(piece.address), size: W.from_int(piece.size) }
  }
}

pub fn Moves.read(self, slot: u32, home: Span, memory: [u8], offset: Int, edit out: [u8]) {
  proved require @is_moving_to(slot, home)
  proved require 0 <= offset <= home.end - home.start - out.size
  claim every at in 0..out.size { out[at] == @contents(slot).byte(memory, offset + at) }

  spec spread = @meanings[slot].spread
  @each_piece(slot, home, (done, piece) => {
    invariant every at in 0..min(out.size, done - offset) {
      memory.get(spread.addresses[offset + at]) == out[at]
    }

    piece.read(memory, offset, edit out)
  })

  if @records[slot].route is :tangled(tangle) and tangle.carried is some(byte) {
    if offset <= byte.offset < offset + out.size { out[byte.offset - offset] = byte.value }
  }
}

pub fn Moves.write(
  edit self,
  slot: u32,
  home: Span,
  edit memory: Memory,
  offset: Int,
  bytes: [u8],
) {
  proved require @is_moving_to(slot, home)
  proved require 0 <= offset <= home.end - home.start - bytes.size
  proved require every address in @contents(slot).spread.addresses {
    0 <= address < memory.bytes.size
  }

  spec before = (old self).contents(slot)
  claim @differs_only_in(old self, slot)
    and @contents(slot).is_written(memory.bytes, before, old memory.bytes, offset, bytes)
  claim memory.copied() == (old memory).copied() + bytes.size

  @each_piece(slot, home, (done, piece) => {
    invariant before.spread.is_written(memory.bytes, old memory.bytes, offset, bytes, end: done)
    invariant memory.copied() == (old memory).copied() + max(min(done - offset, bytes.size), 0)

    piece.write(edit memory, offset, bytes)
  })

  if edit @records[slot].route is :tangled(tangle) and edit tangle.carried is some(byte) {
    if offset <= byte.offset < offset + bytes.size { byte.value = bytes[byte.offset - offset] }
  }
}

// A piece of the block that's outside its home and has some of these addresses, if there is one.
pub fn Moves.stray_in(self, slot: u32, home: Span, addresses: Span) -> Span? {
  var found: Span? = none
  @each_piece(slot, home, (_, piece) => {
    stray = piece.addresses().outside(home)
    if stray.meets(addresses) { found = stray }
  })

  found
}

// Does exactly this much of a move's work, and releases the memory that the block leaves behind.
pub fn Moves.advance(
  edit self,
  slot: u32,
  home: Span,
  edit memory: Memory,
  allowance: Int,
  edit holes: Holes,
) {
  proved require @is_moving_to(slot, home) and allowance > 0
  proved require @contents(slot).spread.is_reserved_in(holes)
    and holes.capacity == memory.bytes.size
  proved require holes.records_left() >= 2 * max_spans
  spec before = (old self).contents(slot)
  claim @differs_only_in(old self, slot)
  claim @contents(slot).has_advanced(memory, before, old memory, allowance)
  claim @contents(slot).spread.has_traded(before.spread, holes, old holes)

  if edit @records[slot].route is :direct(stray) {
    spec spread = before.spread.with_run(stray.offset, home.start + stray.offset, allowance)
    advance_directly(
      edit stray,
      proof_only(before.spread),
      home,
      edit memory,
      allowance,
      edit holes,
    )
    @meanings = proof_only(@meanings.with_item_at(slot, Meaning { spread }))
  } else {
    var move = @get(slot, home)
    move.advance(edit memory, allowance, edit holes)
    @put(slot, move)
  }
}

inline fn advance_directly(
  edit stray: Piece,
  before: ProofOnly<Spread>,
  home: Span,
  edit memory: Memory,
  allowance: Int,
  edit holes: Holes,
) {
  require 0 < allowance <= stray.size
  proved require is_direct(before, stray) and before.has_home(home)
  proved require before.is_reserved_in(holes) and holes.capacity == memory.bytes.size
  proved require holes.records_left() > 0
  spec spread = before.with_run(old stray.offset, home.start + old stray.offset, allowance)
  claim is_direct(spread, stray) and spread.has_traded(before, holes, old holes)
  claim Contents { spread }.has_advanced(memory, Contents { spread: before }, old memory, allowance)

  proof a_direct_move_costs_its_size(before, stray)
  proof only_a_run_has_its_addresses(before, stray)
  memory.move_bytes(stray.address, home.start + stray.offset, allowance)
  holes.release(Span.at(stray.address, allowance))
  stray = stray.without_first_bytes(allowance)
}

// Whether all that's stored for a slot is as it was.
pub spec fn Moves.is_unchanged(self, before: Moves, slot: Int) -> Bool {
  identical(@records.get(slot), before.records.get(slot)) and match (@shelves, before.shelves) {
    (:narrow(now), :narrow(then)) => identical(now.get(slot), then.get(slot))
    (:wide(now), :wide(then)) => identical(now.get(slot), then.get(slot))
    else => false
  }
}

pub spec fn Moves.differs_only_in(self, before: Moves, slot: Int) -> Bool {
  @size() == before.size() and every other in 0..@size() {
    other == slot
      or @is_unchanged(before, other) and identical(@contents(other), before.contents(other))
  }
}

// Visits a block's pieces in order of offset. It also passes how many bytes come before each, which
// only invariants need.
inline fn Moves.each_piece(self, slot: u32, home: Span, visit: fn(Int, Piece)) {
  match @records[slot].route {
    :direct(stray) => {
      rest = stray.offset + stray.size
      if stray.offset > 0 {
        visit(0, Piece { offset: 0, address: home.start, size: stray.offset })
      }

      visit(stray.offset, stray)
      if rest < home.size() {
        visit(rest, Piece { offset: rest, address: home.start + rest, size: home.size() - rest })
      }
    }
    :tangled(tangle) => match @shelves {
      :narrow(shelves) =>
        each_stored(shelves[slot][..tangle.count], proof_only(@meanings[slot].pieces), visit)
      :wide(shelves) =>
        each_stored(shelves[slot][..tangle.count], proof_only(@meanings[slot].pieces), visit)
    }
  }
}

inline fn each_stored<W: Word>(
  shelved: [StoredPiece<W>],
  pieces: ProofOnly<List<Piece>>,
  visit: fn(Int, Piece),
) {
  proved require shelved.size == pieces.size and every at, piece in pieces {
    piece.offset == bytes_before(pieces, at) and shelved[at].size.to_number() == piece.size
  }

  var offset = 0
  for at, stored in shelved {
    invariant offset == bytes_before(pieces, at)

    visit(offset, Piece {
      offset,
      address: stored.address.to_number(),
      size: stored.size.to_number(),
    })

    offset += stored.size.to_number()
  }
}
