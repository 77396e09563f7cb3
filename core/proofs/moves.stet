// What a slot's record and shelf stand for.

part of moves

// Only a tangled move has a use for the pieces.
spec data Meaning { spread: Spread, pieces: List<Piece> = [] }

spec fn is_stored(meaning: Meaning, route: Route, shelves: Shelves, slot: Int) -> Bool {
  match route {
    :direct(stray) => is_direct(meaning.spread, stray)
    :tangled(Tangle { count, work, carried }) => {
      contents = Contents { spread: meaning.spread, carried }
      contents.is_valid()
        and work == contents.work()
        and meaning.spread.tangle() <= max_pieces
        and count == meaning.pieces.size
        and describes(meaning.pieces, meaning.spread, meaning.spread.size())
        and is_joined(meaning.pieces, meaning.spread)
        and match shelves {
          :narrow(list) => list.get(slot) is some(shelf) and has_pieces(shelf, meaning.pieces)
          :wide(list) => list.get(slot) is some(shelf) and has_pieces(shelf, meaning.pieces)
        }
    }
  }
}

spec fn has_pieces<W: Word>(shelf: Shelf<W>, pieces: [Piece]) -> Bool {
  pieces.size <= piece_capacity and every at, piece in pieces {
    shelf[at].address.to_number() == piece.address and shelf[at].size.to_number() == piece.size
  }
}

pub proof fn contents_are_valid(moves: Moves, slot: Int) {
  require 0 <= slot < moves.size()
  claim moves.contents(slot).is_valid() and moves.contents(slot).spread.tangle() <= max_pieces
  claim if moves.records[slot].route is :direct(stray) { moves.contents(slot).work() == stray.size }

  if moves.records[slot].route is :direct(stray) {
    a_direct_move_costs_its_size(moves.meanings[slot].spread, stray)
  }
}
