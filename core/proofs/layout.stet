// How a layout's pieces stand for an address for each byte.

part of layout

// The pieces are in order, and say where each of the first `end` bytes is.
pub spec fn describes(pieces: [Piece], spread: Spread, end: Int) -> Bool {
  (if pieces.last() is some(last) { last.offset + last.size } else { 0 }) == end
    and (every piece in pieces {
      piece.size > 0 and piece.is_in(spread) and piece.offset + piece.size <= end
    })
    and (every at in 0..pieces.size {
      pieces[at].offset == if at == 0 { 0 } else { pieces[at - 1].offset + pieces[at - 1].size }
    })
    and every at in 0..pieces.size {
      every before in 0..at {
        pieces[before].offset + pieces[before].size <= pieces[at].offset
      }
    }
}

// No piece starts where the one before it ends.
pub spec fn is_joined(pieces: [Piece], spread: Spread) -> Bool {
  every piece in pieces { spread.starts_a_run(piece.offset) }
}

// How many of the block's bytes are in the first few pieces.
pub spec fn bytes_before(pieces: [Piece], at: Int) -> Int {
  if 0 < at <= pieces.size { pieces[at - 1].offset + pieces[at - 1].size } else { 0 }
}

pub spec fn Layout.is_described(self) -> Bool { describes(@pieces(), @spread, @spread.size()) }

pub spec fn Layout.is_tidy(self) -> Bool { @is_described() and is_joined(@pieces(), @spread) }

spec fn Layout.has_cut(self, offset: Int) -> Bool {
  any piece in @pieces() { piece.offset == offset }
}

// Every byte is in some piece.
pub proof fn pieces_cover(pieces: [Piece], spread: Spread, end: Int) {
  require describes(pieces, spread, end)
  decreases pieces.size
  claim every offset in 0..end {
    any piece in pieces { piece.offset <= offset < piece.offset + piece.size }
  }

  claim if end == spread.size() {
    every address: Int {
      spread.has(address) == any piece in pieces { piece.has(address) }
    }
  }

  if pieces.last() is some(last) { pieces_cover(pieces[..pieces.size - 1], spread, last.offset) }
  prove every piece in pieces {
    every address in piece.address..piece.address + piece.size { spread.has(address) }
  } by {
    prove spread.addresses[piece.offset + address - piece.address] == address
  }
}

// One more piece adds just its own addresses, which no earlier piece has.
proof fn piece_adds(spread: Spread, piece: Piece) {
  require spread.is_distinct(), piece.is_in(spread)

  spec before = spread.first(piece.offset)
  spec after = spread.first(piece.offset + piece.size)
  claim every address: Int {
    after.has(address) == (before.has(address) or piece.has(address))
  }

  claim every address in piece.address..piece.address + piece.size {
    spread.has(address) and not before.has(address)
  }

  prove every address in piece.address..piece.address + piece.size {
    after.has(address) and spread.has(address) and not before.has(address)
  } by {
    prove after.addresses[piece.offset + address - piece.address] == address
  }
}

// What one more piece adds to the count of occupied addresses.
pub proof fn piece_occupies(spread: Spread, piece: Piece, address: Int, size: Int) {
  require spread.is_distinct(), piece.is_in(spread)
  decreases size
  claim spread.first(piece.offset + piece.size).occupied(address, size)
    == spread.first(piece.offset).occupied(address, size)
      + max(min(piece.address + piece.size, address + size) - max(piece.address, address), 0)

  if size > 0 {
    last = address + size - 1
    piece_occupies(spread, piece, address, size - 1)
    if piece.has(last) {
      prove spread.first(piece.offset + piece.size).addresses[piece.offset + last - piece.address]
        == last
    }
  }
}

pub proof fn pieces_are_runs(pieces: [Piece], spread: Spread, end: Int) {
  require describes(pieces, spread, end), is_joined(pieces, spread)
  decreases pieces.size
  claim pieces.size == spread.runs_before(end)

  if pieces.last() is some(last) {
    pieces_are_runs(pieces[..pieces.size - 1], spread, last.offset)
  }
}

// Between steps, a block is in at most three pieces more than the limit.
pub proof fn a_layout_has_few_pieces(layout: Layout) {
  require layout.is_valid()
  claim layout.pieces().size == layout.spread.runs() <= max_pieces + 3

  pieces_are_runs(layout.pieces(), layout.spread, layout.spread.size())
  model.tangle_is_near_runs(layout.spread)
}
