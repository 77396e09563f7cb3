// Why carrying a move out leaves the block in at most three more pieces than it began in.
//
// The number of runs goes up and down as bytes are swapped, but the `tangle` never goes up. That
// counts the cuts between the strays as they'll be once the next byte has come home. A swap may
// make a new one just after the byte that it displaces, but only if it leaves one behind.

part of spread

spec fn Spread.first_stray(self) -> Int {
  opaque

  claim @is_home_before(result) and (result == @size() or @addresses[result] != @start + result)

  range_list(0, @size()).find_where(at => @addresses[at] != @start + at) else @size()
}

// The offset of the byte that's in another's place, or else the block's size.
spec fn Spread.blocker_of(self, offset: Int) -> Int {
  opaque

  claim 0 <= result <= @size()
  claim if @is_distinct() {
    every at, address in @addresses { (address == @start + offset) == (at == result) }
  }

  @addresses.find(@start + offset) else @size()
}

// How many cuts there are between `first` and `end`, if the byte that's in the way of `first` is
// taken to start where it will once they're swapped.
spec fn Spread.cuts(self, first: Int, end: Int) -> Int {
  require first >= 0, end <= @size()
  decreases end
  claim result >= 0

  last = end - 1
  if last <= first { return 0 }
  address = @addresses[if @addresses[last] == @start + first { first } else { last }]
  @cuts(first, last) + Int(address != @addresses[last - 1] + 1)
}

proof fn a_swap_adds_no_cut(spread: Spread, first: Int, end: Int) {
  require spread.is_distinct(), first >= 0, first + 2 <= end <= spread.size()
  decreases end

  spec left_behind = spread.cuts(first, first + 2)
  spec is_displaced = first < spread.blocker_of(first) < end - 1
  claim spread.settled(first, 1).cuts(first + 1, end)
    <= spread.cuts(first, end) - if is_displaced { 0 } else { left_behind }

  if end > first + 2 { a_swap_adds_no_cut(spread, first, end - 1) }
}

proof fn later_has_fewer_cuts(spread: Spread, first: Int, later: Int) {
  require spread.is_distinct(), 0 <= first <= later, spread.is_home_before(later)
  decreases later - first
  claim spread.cuts(later, spread.size()) <= spread.cuts(first, spread.size())

  // Passing over a byte that's at home is a swap with itself.
  if first < later {
    later_has_fewer_cuts(spread, first + 1, later)
    if first + 2 <= spread.size() { a_swap_adds_no_cut(spread, first, spread.size()) }
  }
}

proof fn cuts_are_near_runs(spread: Spread, first: Int, end: Int) {
  require spread.is_distinct(), spread.is_home_before(first), 0 <= end <= spread.size()
  decreases end

  spec slack = Int(spread.blocker_of(first) < end)
  claim spread.runs_before(end) <= Int(end > 0) + Int(end > first) + spread.cuts(first, end) + slack
  claim spread.cuts(first, end) <= spread.runs_before(end) - Int(end > 0) + slack

  if end > 0 { cuts_are_near_runs(spread, first, end - 1) }
}

pub proof fn tangle_is_near_runs(spread: Spread) {
  require spread.is_distinct()
  claim spread.tangle() <= spread.runs() <= spread.tangle() + 3

  cuts_are_near_runs(spread, spread.first_stray(), spread.size())
}

proof fn settling_a_byte_untangles(spread: Spread, first: Int) {
  require spread.is_distinct(), spread.is_home_before(first), first < spread.size()
  require spread.addresses[first] != spread.start + first, spread.settled(first, 1).is_distinct()
  claim spread.settled(first, 1).tangle() <= spread.tangle()

  next = spread.settled(first, 1)
  cuts_are_near_runs(spread, first, spread.size())
  later_has_fewer_cuts(next, first + 1, next.first_stray())
  if first + 2 <= spread.size() { a_swap_adds_no_cut(spread, first, spread.size()) }
}

// The shorter block has the longer one's first bytes.
proof fn counts_of_a_longer_block(short: Spread, long: Spread, first: Int, end: Int) {
  require short.is_start_of(long),
    long.is_distinct(),
    long.is_home_before(first),
    0 <= end <= long.size()
  decreases end

  spec shared = min(end, short.size())
  claim short.runs_before(shared) <= long.runs_before(end)
  claim short.cuts(first, shared) <= long.cuts(first, end)
  claim if end == shared { short.runs_before(end) == long.runs_before(end) }
  claim if first > 0 and short.runs_before(shared) == long.runs_before(end) {
    short.cuts(first, shared) == long.cuts(first, end)
  }

  if end > 0 { counts_of_a_longer_block(short, long, first, end - 1) }
}

spec fn Spread.is_start_of(self, long: Spread) -> Bool {
  @start == long.start
    and @size() <= long.size()
    and every offset in 0..@size() { @addresses[offset] == long.addresses[offset] }
}

// A block whose home stays put may keep more runs than the limit, as long as it gains none.
pub proof fn resizing_keeps_the_limit(before: Spread, after: Spread, limit: Int) {
  require before.is_distinct(), after.is_distinct(), after.continues(before), limit >= 3
  require before.tangle() <= limit
  require after.runs()
    <= if after.start == before.start { max(limit, before.runs()) } else { limit }
  claim after.tangle() <= limit

  tangle_is_near_runs(after)
  if after.start == before.start {
    if after.size() <= before.size() {} else if before.first_stray() < before.size() {
      counts_of_a_longer_block(before, after, after.first_stray(), after.size())
    }
  }
}

// Bytes that lie side by side are one run.
pub proof fn runs_of_a_piece(spread: Spread, first: Int, address: Int, size: Int) {
  require spread.has_run(first, address, size)
  decreases size
  claim spread.runs_before(first + size)
    == spread.runs_before(first) + Int(size > 0 and spread.starts_a_run(first))

  if size > 0 { runs_of_a_piece(spread, first, address, size - 1) }
}

pub proof fn more_bytes_more_runs(spread: Spread, end: Int, later: Int) {
  require end <= later
  decreases later - end
  claim spread.runs_before(end) <= spread.runs_before(later)

  if end < later { more_bytes_more_runs(spread, end, later - 1) }
}

// Where each of the first few bytes' runs starts.
spec fn Spread.starts_before(self, end: Int) -> List<Int> {
  require 0 <= end <= @size()
  decreases end
  claim result.size == @runs_before(end)
  claim every offset in 0..end {
    if @starts_a_run(offset) { result.has(@addresses[offset]) }
  }

  if end == 0 { return [] }
  @starts_before(end - 1) + if @starts_a_run(end - 1) { [@addresses[end - 1]] } else { [] }
}

// Where each of those runs ends, apart from the last.
spec fn Spread.ends_before(self, end: Int) -> List<Int> {
  require 0 <= end <= @size()
  decreases end
  claim result.size == @runs_before(end) - Int(end > 0)
  claim every offset in 1..end {
    if @starts_a_run(offset) { result.has(@addresses[offset - 1] + 1) }
  }

  if end <= 1 { return [] }
  @ends_before(end - 1) + if @starts_a_run(end - 1) { [@addresses[end - 2] + 1] } else { [] }
}

// Every address at which a stretch of the block's memory starts, and perhaps a few others.
pub spec fn Spread.starts(self) -> List<Int> {
  opaque

  claim result.size == @runs() + 1
  claim every address: Int {
    if @holds(address) and not @holds(address - 1) { result.has(address) }
  }

  @starts_before(@size()) + [@start]
}

spec fn Spread.ends(self) -> List<Int> {
  opaque

  claim result.size == @runs() + 1
  claim every address: Int {
    if @holds(address - 1) and not @holds(address) { result.has(address) }
  }

  last = if @addresses.last() is some(address) { [address + 1] } else { [] }
  @ends_before(@size()) + last + [@start + @size()]
}

// A hole can only have come to end where the block's memory now starts, or where it used to end.
pub proof fn a_trade_makes_few_holes(
  before: Spread,
  holes_before: Holes,
  after: Spread,
  holes: Holes,
) {
  require after.has_traded(before, holes, holes_before), before.is_reserved_in(holes_before)
  claim holes.has_spent(holes_before, before.runs() + after.runs() + 2)

  count_by_ends(holes, holes_before.ends() + before.ends() + after.starts())
}
