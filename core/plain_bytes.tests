// The plain way to reach a moving block's bytes, which tests compare the heap's way with.

import ./holes { Span }
import ./move { Move }

pub fn read_all(move: Move, memory: [u8]) -> List<u8> {
  var bytes = List<u8>()
  for piece in move.layout.pieces() { bytes.extend(memory[piece.address..][..piece.size]) }
  if move.carried is some(byte) { bytes[byte.offset] = byte.value }
  bytes
}

pub fn write_at(edit move: Move, edit memory: [u8], offset: Int, bytes: [u8]) {
  for piece in move.layout.pieces() {
    part = piece.at_offsets(Span.at(offset, bytes.size)) else continue
    memory[part.address..][..part.size].copy_from(bytes[part.offset - offset..][..part.size])
  }

  if edit move.carried is some(byte) and offset <= byte.offset < offset + bytes.size {
    byte.value = bytes[byte.offset - offset]
  }
}
