// Why steps of many bytes cost just what they would one byte at a time.

part of spread

pub proof fn same_addresses(a: Spread, b: Spread) {
  require a.start == b.start, a.size() == b.size()
  require every offset in 0..a.size() { a.addresses[offset] == b.addresses[offset] }
  claim identical(a, b)
}

proof fn work_starts_at(spread: Spread, first: Int) {
  require spread.is_home_before(first)
  decreases first
  claim spread.work() == spread.work_from(first)

  if first > 0 { work_starts_at(spread, first - 1) }
}

pub proof fn no_work_means_home(spread: Spread) {
  claim (spread.work() == 0) == spread.is_home_before(spread.size())

  first = spread.first_stray()
  work_starts_at(spread, first)
}

proof fn settling_a_byte(spread: Spread, first: Int) {
  require spread.is_distinct(), spread.is_home_before(first), first < spread.size()
  require spread.addresses[first] != spread.start + first
  claim spread.settled(first, 1).follows(spread, 1 + Int(spread.has(spread.start + first)))

  work_starts_at(spread, first)
  settling_a_byte_untangles(spread, first)
}

// The strays may be anywhere but in their own places.
pub proof fn settling(spread: Spread, first: Int, size: Int) {
  require spread.is_distinct(), spread.is_home_before(first), 0 <= size <= spread.size() - first
  require every offset in first..first + size {
    not first <= spread.addresses[offset] - spread.start < first + size
  }

  decreases size
  claim spread.settled(first, size)
    .follows(spread, size + spread.occupied(spread.start + first, size))

  if size > 0 {
    last = first + size - 1
    almost = spread.settled(first, size - 1)
    settling(spread, first, size - 1)
    settling_a_byte(almost, last)
    prove almost.has(spread.start + last) == spread.has(spread.start + last)
    same_addresses(almost.settled(last, 1), spread.settled(first, size))
  }
}

pub proof fn all_vacant(spread: Spread, address: Int, size: Int) {
  require every at in address..address + size { not spread.has(at) }
  decreases size
  claim spread.occupied(address, size) == 0

  if size > 0 { all_vacant(spread, address, size - 1) }
}

pub proof fn none_occupied(spread: Spread, address: Int, size: Int) {
  require spread.occupied(address, size) == 0
  decreases size
  claim every at in address..address + size { not spread.has(at) }

  if size > 0 { none_occupied(spread, address, size - 1) }
}

pub proof fn all_occupied(spread: Spread, first: Int, address: Int, size: Int) {
  require spread.has_run(first, address, size)
  decreases size
  claim spread.occupied(address, size) == size

  if size > 0 { all_occupied(spread, first, address, size - 1) }
}

proof fn equally_occupied(a: Spread, a_start: Int, b: Spread, b_start: Int, size: Int) {
  require every at in a_start..a_start + size { a.has(at) == b.has(at - a_start + b_start) }
  decreases size
  claim a.occupied(a_start, size) == b.occupied(b_start, size)

  if size > 0 { equally_occupied(a, a_start, b, b_start, size - 1) }
}

pub proof fn rolling_down(spread: Spread, first: Int, lap: Int, laps: Int) {
  require spread.is_distinct(), spread.is_home_before(first), lap > 0, laps > 0
  require spread.has_run(first, spread.start + first + lap, laps * lap)
  decreases laps
  claim spread.rolled_down(first, laps * lap, lap)
    .follows(spread, laps * (lap + spread.occupied(spread.start + first, lap)))

  place = spread.start + first
  next = spread.settled(first, lap)
  settling(spread, first, lap)
  if laps > 1 {
    rest = (laps - 1) * lap
    prove every offset in 0..spread.size() {
      address = spread.addresses[offset]
      if place + lap <= address < place + 2 * lap { offset == address - lap - spread.start }
    } by {
      prove spread.addresses[spread.addresses[offset] - lap - spread.start]
        == spread.addresses[offset]
    }

    equally_occupied(spread, place, next, place + lap, lap)
    rolling_down(next, first + lap, lap, laps - 1)
    same_addresses(
      next.rolled_down(first + lap, rest, lap),
      spread.rolled_down(first, laps * lap, lap),
    )
  }
}

pub proof fn rolling_up(spread: Spread, first: Int, lap: Int, laps: Int) {
  require spread.is_distinct(), spread.is_home_before(first), lap > 0, laps > 0
  require spread.has_run(first + lap, spread.start + first, laps * lap)
  decreases laps
  claim spread.rolled_up(first, laps * lap, lap).follows(spread, laps * 2 * lap)

  next = spread.settled(first, lap)
  rest = (laps - 1) * lap
  prove every offset in 0..spread.size() {
    place = spread.addresses[offset] - spread.start
    if first <= place < first + lap { offset == place + lap }
  } by {
    prove spread.addresses[spread.addresses[offset] - spread.start + lap]
      == spread.addresses[offset]
  }

  settling(spread, first, lap)
  all_occupied(spread, first + lap, spread.start + first, lap)
  if laps > 1 {
    rolling_up(next, first + lap, lap, laps - 1)
    same_addresses(next.rolled_up(first + lap, rest, lap), spread.rolled_up(first, laps * lap, lap))
  }
}

// New bytes that start out at home, where no other byte is, make no more work.
pub proof fn growing_at_home(spread: Spread, grown: Spread) {
  require grown.start == spread.start, grown.size() >= spread.size()
  require every offset in 0..spread.size() { grown.addresses[offset] == spread.addresses[offset] }

  require grown.has_run(spread.size(), spread.start + spread.size(), grown.size() - spread.size())
  claim grown.work() == spread.work()

  growing_from(spread, grown, 0)
}

proof fn growing_from(spread: Spread, grown: Spread, first: Int) {
  require grown.start == spread.start, grown.size() >= spread.size(), first >= 0
  require every offset in 0..spread.size() { grown.addresses[offset] == spread.addresses[offset] }
  require grown.has_run(spread.size(), spread.start + spread.size(), grown.size() - spread.size())
  decreases grown.size() - first
  claim grown.work_from(first) == spread.work_from(first)

  if first < grown.size() {
    if grown.addresses[first] == grown.start + first {
      growing_from(spread, grown, first + 1)
    } else {
      growing_from(spread.settled(first, 1), grown.settled(first, 1), first + 1)
    }
  }
}
