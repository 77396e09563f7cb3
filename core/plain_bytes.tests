// The plain way to reach a moving block's bytes, which tests compare the heap's way with.

import ./holes { Holes, Span }
import ./layout { Layout, Piece, max_spans }
import ./memory { Memory }
import ./move { CarriedByte, Move }

pub fn read_all(move: Move, memory: Memory) -> List<u8> {
  var bytes = List<u8>()
  for piece in move.layout.pieces() { bytes.extend(memory.bytes[piece.address..][..piece.size]) }
  if move.carried is some(byte) { bytes[byte.offset] = byte.value }
  bytes
}

pub fn write_at(edit move: Move, edit memory: Memory, offset: Int, bytes: [u8]) {
  for piece in move.layout.pieces() {
    part = piece.at_offsets(Span.at(offset, bytes.size)) else continue
    memory.store(part.address, bytes[part.offset - offset..][..part.size])
  }

  if edit move.carried is some(byte) and offset <= byte.offset < offset + bytes.size {
    byte.value = bytes[byte.offset - offset]
  }
}

// The holes of a memory that has only this block.
pub fn holes_around(move: Move, memory: Memory) -> Holes {
  var holes = Holes.new(memory.bytes.size, max_spans + 1)
  move.layout.reserve_in(edit holes)
  holes
}

// All of a move that tests can compare.
pub fn summary(move: Move) -> (List<Piece>, Span, Int, Int, CarriedByte?) {
  (move.layout.pieces().list(), move.layout.home, move.origin, move.work, move.carried)
}

// All the memory that a block holds.
pub fn held_spans(layout: Layout) -> List<Span> {
  spans = [layout.home].list() + layout.pieces().map(piece => layout.outside_home(piece))
  spans.filter(span => span.size() > 0)
}
