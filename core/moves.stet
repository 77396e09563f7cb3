// Stores a move for each of the heap's slots, in as little memory as the worst case allows.
//
// Nearly every move is *direct*: one stray piece, outside the home, has to be copied into it. That
// takes a small record, and needs none of the work that a `Move` does.

import ./holes { Holes, Span }
import ./layout { Layout, Piece, piece_capacity }
import ./memory { Memory }
import ./move { CarriedByte, Move }
import ./spread { Spread }
import ./word { Word, is_narrow }

type Route = direct(Piece) | tangled(Tangle)

// The pieces are on the slot's shelf.
data Tangle { count: u8, work: Int, carried: CarriedByte? }

data Record { origin: Int, route: Route }

// A piece's offset is the sum of the sizes before it.
type StoredPiece<W> { address: W, size: W }

type Shelf<W> = [StoredPiece<W>; piece_capacity]

type Shelves = narrow(List<Shelf<u32>>) | wide(List<Shelf<Int>>)

// A slot's move only means something while its block is moving. The heap keeps the block's home.
pub type Moves { records: List<Record>, shelves: Shelves }

pub fn Moves.new(capacity: Size, slots: Size) -> Moves {
  // The fillers aren't all zeros, so the lists' pages are touched now and not in a later call.
  filler = Record { origin: -1, route: :direct(Piece { offset: 0, address: 0, size: 0 }) }
  Moves {
    records: List.filled(slots, filler),
    shelves: if is_narrow(capacity) {
      :narrow(new_shelves(slots))
    } else {
      :wide(new_shelves(slots))
    },
  }
}

fn new_shelves<W: Word>(slots: Size) -> List<Shelf<W>> {
  List.filled(slots, [StoredPiece { address: W.beyond(), size: W.beyond() }; piece_capacity])
}

// Begins the move of a contiguous block to a home that doesn't overlap it.
pub fn Moves.begin_direct(edit self, slot: u32, from: Span) {
  stray = Piece { offset: 0, address: from.start, size: from.size() }
  @records[slot] = Record { origin: from.start, route: :direct(stray) }
}

pub fn Moves.get(self, slot: u32, home: Span) -> Move {
  var layout = Layout.without_pieces(home, proof_only(Spread.at_home(home)))
  @each_piece(slot, home, piece => layout.push(piece))
  Record { origin, route } = @records[slot]
  match route {
    :direct(stray) => Move { layout, origin, work: stray.size }
    :tangled(Tangle { work, carried, .. }) => Move { layout, origin, work, carried }
  }
}

pub fn Moves.put(edit self, slot: u32, move: Move) {
  if move.direct_stray() is some(stray) {
    @records[slot] = Record { origin: move.origin, route: :direct(stray) }
    return
  }

  pieces = move.layout.pieces()
  tangle = Tangle { count: u8(pieces.size), work: move.work, carried: move.carried }
  @records[slot] = Record { origin: move.origin, route: :tangled(tangle) }
  match edit @shelves {
    :narrow(shelves) => shelve(edit shelves[slot], pieces)
    :wide(shelves) => shelve(edit shelves[slot], pieces)
  }
}

fn shelve<W: Word>(edit shelf: Shelf<W>, pieces: [Piece]) {
  for at, piece in pieces {
    shelf[at] = StoredPiece { address: W.from_int(piece.address), size: W.from_int(piece.size) }
  }
}

pub fn Moves.read(self, slot: u32, home: Span, memory: [u8], offset: Int, edit out: [u8]) {
  @each_piece(slot, home, piece => piece.read(memory, offset, edit out))
  if @records[slot].route is :tangled(tangle) and tangle.carried is some(byte) {
    if offset <= byte.offset < offset + out.size { out[byte.offset - offset] = byte.value }
  }
}

pub fn Moves.write(
  edit self,
  slot: u32,
  home: Span,
  edit memory: Memory,
  offset: Int,
  bytes: [u8],
) {
  @each_piece(slot, home, piece => piece.write(edit memory, offset, bytes))
  if edit @records[slot].route is :tangled(tangle) and edit tangle.carried is some(byte) {
    if offset <= byte.offset < offset + bytes.size { byte.value = bytes[byte.offset - offset] }
  }
}

// Does exactly this much of a move's work, and releases the memory that the block leaves behind.
pub fn Moves.advance(
  edit self,
  slot: u32,
  home: Span,
  edit memory: Memory,
  allowance: Int,
  edit holes: Holes,
) {
  if edit @records[slot].route is :direct(stray) {
    memory.move_bytes(stray.address, home.start + stray.offset, allowance)
    holes.release(Span.at(stray.address, allowance))
    stray = stray.without_first_bytes(allowance)
  } else {
    var move = @get(slot, home)
    move.advance(edit memory, allowance, edit holes)
    @put(slot, move)
  }
}

// Whether all that's stored for a slot is as it was.
pub spec fn Moves.is_unchanged(self, before: Moves, slot: Int) -> Bool {
  identical(@records.get(slot), before.records.get(slot)) and match (@shelves, before.shelves) {
    (:narrow(now), :narrow(then)) => identical(now.get(slot), then.get(slot))
    (:wide(now), :wide(then)) => identical(now.get(slot), then.get(slot))
    else => false
  }
}

// Visits a block's pieces in order of offset.
inline fn Moves.each_piece(self, slot: u32, home: Span, visit: fn(Piece)) {
  match @records[slot].route {
    :direct(stray) => {
      rest = stray.offset + stray.size
      if stray.offset > 0 {
        visit(Piece { offset: 0, address: home.start, size: stray.offset })
      }

      visit(stray)
      if rest < home.size() {
        visit(Piece { offset: rest, address: home.start + rest, size: home.size() - rest })
      }
    }
    :tangled(tangle) => match @shelves {
      :narrow(shelves) => each_stored(shelves[slot][..tangle.count], visit)
      :wide(shelves) => each_stored(shelves[slot][..tangle.count], visit)
    }
  }
}

inline fn each_stored<W: Word>(pieces: [StoredPiece<W>], visit: fn(Piece)) {
  var offset = 0
  for stored in pieces {
    visit(Piece { offset, address: stored.address.to_number(), size: stored.size.to_number() })
    offset += stored.size.to_number()
  }
}
