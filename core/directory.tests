import random

test "every home is found by either edge, however it changes while that's filled in" (seed: u32) {
  var rng = random.new(seed), homes = List.filled(8, nowhere), directory = Directory.new(8)
  for _ in 0..100 {
    // Each slot keeps to its own ten addresses.
    slot = rng.below(8)
    homes[slot] = Span.at(10 * slot + rng.below(5), rng.below(6))
    directory.note(u32(slot), homes[slot])
    directory.catch_up(rng.below(2), at => homes[at])
    if not directory.is_complete() { continue }
    for address in 0..=80 {
      for edge in Edge.all {
        expect directory.find(edge, address).map(found => Int(found.slot))
          == homes.find_where(home => home.size() > 0 and edge.of(home) == address)
      }
    }
  }
}

test "slots that have never been used take no filling in" {
  var directory = Directory.new(1000)
  directory.catch_up(3, slot => if slot < 2 { Span.at(slot, 1) } else { none })
  expect directory.is_complete()

  directory.note(2, Span.at(2, 5))
  expect directory.find(:end, 7) == Resident { slot: 2, home: Span.at(2, 5) }
}
