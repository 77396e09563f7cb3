import random
import ./layout { max_pieces, max_spans }
import ./plain_bytes { read_all, write_at }

// The plain version has an address for each byte, and brings them home one at a time.
fn plain_work(layout: Layout) -> Int {
  var addresses = List<Int>(), offset_at = Map<Int, Int>(), work = 0
  for piece in layout.pieces() {
    for address in piece.address..piece.address + piece.size {
      offset_at[address] = addresses.size
      addresses.push(address)
    }
  }

  for offset in 0..addresses.size {
    address = addresses[offset]
    place = layout.home.start + offset
    if address == place { continue }
    if offset_at.get(place) is some(blocker) {
      addresses[blocker] = address
      offset_at[address] = blocker
      work += 2
    } else {
      _ = offset_at.swap_remove(address)
      work += 1
    }
  }

  work
}

// Sends one block all over a memory of its own, mostly by short hops, which take the most laps.
// Returns the most pieces that it was in.
fn tangle(seed: u32, capacity: Int, rounds: Int, max_allowance: Int) -> ignorable Int {
  var rng = random.new(seed), memory = Memory.new(rng.bytes(capacity))
  var holes = Holes.new(capacity, max_spans + 1), move = Move.at_rest(Span.at(0, capacity / 2))
  var plain = copy memory.bytes[..capacity / 2], most_pieces = 0
  holes.reserve(move.layout.home)
  for _ in 0..rounds {
    reach = [2, 9, capacity / 8, capacity / 2][rng.below(4)]
    size = (plain.size + rng.between(-reach, reach)).clamp(capacity / 4, capacity)
    start = (move.layout.home.start + rng.between(-reach, reach)).clamp(0, capacity - size)
    if move.retargeted(Span.at(start, size)) is some(next) {
      move.layout.release_from(edit holes)
      move = copy next
      move.layout.reserve_in(edit holes)

      plain.truncate(size)
      kept = plain.size
      plain.append(rng.bytes(size - kept))
      write_at(edit move, edit memory, kept, plain[kept..])
    }

    pieces = move.layout.pieces().size
    most_pieces = max(most_pieces, pieces)
    for _ in 0..rng.below(4) {
      if move.work == 0 { break }
      allowance = rng.between(1, min(move.work, [3, 40, max_allowance][rng.below(3)]))
      before = copy memory.bytes
      move.advance(edit memory, allowance, edit holes)

      var changed = 0
      for at, byte in memory.bytes { changed += Int(byte != before[at]) }
      expect changed <= allowance
      expect move.layout.pieces().size <= min(pieces, max_pieces + 1) + 3
    }

    expect read_all(move, memory) == plain
    expect move.work == plain_work(move.layout) + Int(move.carried is not none)
    if move.work == 0 {
      expect memory.bytes[move.layout.home.start..move.layout.home.end] == plain
    }
  }

  while move.work > 0 {
    move.advance(edit memory, min(move.work, capacity / 7), edit holes)
  }

  expect memory.bytes[move.layout.home.start..move.layout.home.end] == plain
  most_pieces
}

test "a tangled move keeps its bytes, and costs what it would byte by byte" (seed: u32) {
  tangle(seed, capacity: 300, rounds: 80, max_allowance: 600)
}

test "a tangled move keeps its bytes and its cost when its laps are too long for the stash" {
  tangle(each(1, 2, 3), capacity: 16 * stash_size, rounds: 16, max_allowance: 32 * stash_size)
}

test "a tangled move keeps its bytes and its cost when it reaches the limit on pieces" {
  expect tangle(u32(each(0..12)), capacity: 1000, rounds: 300, max_allowance: 3) >= max_pieces
}

test "the work of a slide is found at once, however large the block" {
  size = 1 << 50
  (hole, growth) = each((1, 1), (3, 3), (1 << 20, 1), (1 << 49, 1 << 49))
  move = try Move.at_rest(Span.at(hole, size)).retargeted(Span.at(0, size + growth))
  expect size < move.work <= 2 * (size + growth)
}
