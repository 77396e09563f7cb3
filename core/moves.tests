import random
import ./plain_bytes { holes_around, read_all, summary, write_at }

test "a move comes back as it was stored, in words of either width" (seed: u32) {
  var rng = random.new(seed)
  capacity = [100, (1 << 32) - 2, (1 << 32) - 1, 1 << 56][rng.below(4)]
  var moves = Moves.new(capacity, 2), move = Move.at_rest(Span.at(capacity - 9, 9))
  for _ in 0..40 {
    size = rng.between(1, capacity)
    home = Span.at(rng.between(0, capacity - size), size)
    move = move.retargeted(home) else continue
    moves.put(1, move)
    expect summary(moves.get(1, home)) == summary(move)
  }
}

test "a stored move does to memory just what the move itself would" (seed: u32) {
  var rng = random.new(seed), moves = Moves.new([60, 1 << 40][rng.below(2)], 1)
  var memory = Memory.new(rng.bytes(60)), move = Move.at_rest(Span.at(0, 10))
  var plain_memory = copy memory
  for _ in 0..40 {
    home = Span.at(rng.below(40), rng.between(1, 20))
    move = move.retargeted(home) else continue
    moves.put(0, move)
    while move.work > 0 and rng.below(8) > 0 {
      offset = rng.below(home.size())
      bytes = rng.bytes(rng.between(0, home.size() - offset))
      moves.write(0, home, edit memory, offset, bytes)
      write_at(edit move, edit plain_memory, offset, bytes)

      var out = List.filled(home.size(), u8(0))
      moves.read(0, home, memory.bytes, 0, edit out)
      expect out == read_all(move, plain_memory)

      allowance = rng.between(1, move.work)
      var holes = holes_around(move, memory), plain_holes = holes_around(move, memory)
      moves.advance(0, home, edit memory, allowance, edit holes)
      move.advance(edit plain_memory, allowance, edit plain_holes)
      expect memory.bytes == plain_memory.bytes
      expect every at in 0..60 { holes.hole_at(at) == plain_holes.hole_at(at) }
      if move.work > 0 { expect summary(moves.get(0, home)) == summary(move) }
    }
  }
}
