// What a slot's record and shelf stand for.

part of moves

// Only a tangled move has a use for the pieces.
spec data Plan { spread: Spread, pieces: List<Piece> = [] }

spec fn is_stored(plan: Plan, route: Route, shelves: Shelves, slot: Int) -> Bool {
  match route {
    :direct(stray) => is_direct(plan.spread, stray)
    :tangled(Tangle { count, work, carried }) => {
      contents = Contents { spread: plan.spread, carried }
      contents.is_valid()
        and work == contents.work()
        and plan.spread.tangle() <= max_pieces
        and count == plan.pieces.size
        and describes(plan.pieces, plan.spread, plan.spread.size())
        and is_joined(plan.pieces, plan.spread)
        and match shelves {
          :narrow(list) => list.get(slot) is some(shelf) and has_pieces(shelf, plan.pieces)
          :wide(list) => list.get(slot) is some(shelf) and has_pieces(shelf, plan.pieces)
        }
    }
  }
}

spec fn has_pieces<W: Word>(shelf: Shelf<W>, pieces: [Piece]) -> Bool {
  pieces.size <= piece_capacity and every at, piece in pieces {
    shelf[at].address.to_number() == piece.address and shelf[at].size.to_number() == piece.size
  }
}

pub proof fn contents_are_valid(moves: Moves, slot: Int) {
  require 0 <= slot < moves.size()
  claim moves.contents(slot).is_valid() and moves.contents(slot).spread.tangle() <= max_pieces
  claim if moves.records[slot].route is :direct(stray) { moves.contents(slot).work() == stray.size }

  if moves.records[slot].route is :direct(stray) {
    a_direct_move_costs_its_size(moves.plans[slot].spread, stray)
  }
}
