// The plain model of a move, for claims. It has an address for each of a block's bytes, and brings
// them home one at a time, in order of offset. The real steps are proved to do just the same.

part proofs/spread, proofs/tangle

import ./holes { Holes, Span, count_by_ends }

// The block's home starts at `start`. A byte that isn't at its place there is a *stray*.
pub spec data Spread { start: Int, addresses: List<Int> }

pub spec fn Spread.at_home(home: Span) -> Spread {
  Spread { start: home.start, addresses: range_list(home.start, home.end) }
}

pub spec fn Spread.size(self) -> Int { @addresses.size }

pub spec fn Spread.has_home(self, home: Span) -> Bool {
  @start == home.start and @size() == home.end - home.start
}

// Whether one of the block's bytes is at this address.
pub spec fn Spread.has(self, address: Int) -> Bool { @addresses.has(address) }

// Whether an address is the block's, either for a byte or as a part of its home.
pub spec fn Spread.holds(self, address: Int) -> Bool {
  @start <= address < @start + @size() or @has(address)
}

// No two bytes have the same address.
pub spec fn Spread.is_distinct(self) -> Bool {
  every first in 0..@size() {
    every second in 0..first { @addresses[first] != @addresses[second] }
  }
}

pub spec fn Spread.is_home_before(self, end: Int) -> Bool {
  0 <= end <= @size() and every offset in 0..end { @addresses[offset] == @start + offset }
}

// Whether `size` bytes from `first` on lie side by side, from `address` on.
pub spec fn Spread.has_run(self, first: Int, address: Int, size: Int) -> Bool {
  0 <= first <= first + size <= @size()
    and every offset in first..first + size { @addresses[offset] == address + offset - first }
}

// Where the bytes that would be kept at this size start, if there are any and they lie in a row.
pub spec fn Spread.stands_at(self, size: Int) -> Int? {
  kept = min(size, @size())
  if kept > 0 and @has_run(0, @addresses[0], kept) { @addresses[0] } else { none }
}

// Whether a byte is the first, or isn't just after the one before it.
pub spec fn Spread.starts_a_run(self, offset: Int) -> Bool {
  not 0 < offset < @size() or @addresses[offset] != @addresses[offset - 1] + 1
}

pub spec fn Spread.runs_before(self, end: Int) -> Int {
  decreases end
  claim result >= 0

  if end <= 0 { 0 } else { @runs_before(end - 1) + Int(@starts_a_run(end - 1)) }
}

// How many pieces the block is in.
pub spec fn Spread.runs(self) -> Int { @runs_before(@size()) }

// This is at most three less than `runs`, and no step makes it larger.
pub spec fn Spread.tangle(self) -> Int {
  opaque

  if @first_stray() == 0 { @runs() } else { @cuts(@first_stray(), @size()) }
}

// Just the first few bytes.
pub spec fn Spread.first(self, size: Int) -> Spread {
  Spread { ..self, addresses: @addresses[..max(min(size, @size()), 0)] }
}

// The same, but with a run of bytes at other addresses.
pub spec fn Spread.with_run(self, first: Int, address: Int, size: Int) -> Spread {
  opaque

  claim result.start == @start and result.size() == @size()
  claim every offset in 0..@size() {
    result.addresses[offset]
      == if first <= offset < first + size { address + offset - first } else { @addresses[offset] }
  }

  addresses = range_list(0, @size()).map(offset => {
    if first <= offset < first + size { address + offset - first } else { @addresses[offset] }
  })

  Spread { ..self, addresses }
}

// The same, but with the bytes at some addresses further up.
pub spec fn Spread.raised(self, span: Span, distance: Int) -> Spread {
  Spread { ..self, addresses: @addresses.map(at => if span.has(at) { at + distance } else { at }) }
}

// How many of `size` addresses in a row have one of the block's bytes.
pub spec fn Spread.occupied(self, address: Int, size: Int) -> Int {
  decreases size
  claim 0 <= result <= max(size, 0)

  if size <= 0 { 0 } else { @occupied(address, size - 1) + Int(@has(address + size - 1)) }
}

// Brings some bytes home. Any that's in the way goes to where the byte that displaces it was.
pub spec fn Spread.settled(self, first: Int, size: Int) -> Spread {
  opaque

  require 0 <= first <= first + size <= @size()
  claim result.start == @start and result.size() == @size()
  claim every offset in 0..@size() {
    place = @addresses[offset] - @start
    result.addresses[offset]
      == if first <= offset < first + size {
        @start + offset
      } else if first <= place < first + size {
        @addresses[place]
      } else {
        @addresses[offset]
      }
  }

  addresses = range_list(0, @size()).map(offset => {
    place = @addresses[offset] - @start
    if first <= offset < first + size {
      @start + offset
    } else {
      @addresses[if first <= place < first + size { place } else { offset }]
    }
  })

  Spread { ..self, addresses }
}

// The budget that it takes to bring every byte home: one for each that's copied to a vacant place,
// and two for each that's swapped.
pub spec fn Spread.work(self) -> Int {
  opaque

  claim result >= 0

  @work_from(0)
}

spec fn Spread.work_from(self, first: Int) -> Int {
  opaque

  require first >= 0
  decreases @size() - first
  claim result >= 0

  if first >= @size() { return 0 }
  if @addresses[first] == @start + first { return @work_from(first + 1) }
  1 + Int(@has(@start + first)) + @settled(first, 1).work_from(first + 1)
}

// The bytes from `first` on, which lie one lap above their places, have come down. Whatever was in
// their way has gone up past them.
pub spec fn Spread.rolled_down(self, first: Int, size: Int, lap: Int) -> Spread {
  opaque

  claim result.start == @start and result.size() == @size()
  claim every offset in 0..@size() {
    address = @addresses[offset]
    result.addresses[offset]
      == if first <= offset < first + size {
        @start + offset
      } else if @start + first <= address < @start + first + lap {
        address + size
      } else {
        address
      }
  }

  addresses = range_list(0, @size()).map(offset => {
    address = @addresses[offset]
    if first <= offset < first + size {
      @start + offset
    } else {
      address + if @start + first <= address < @start + first + lap { size } else { 0 }
    }
  })

  Spread { ..self, addresses }
}

// The lap of bytes from `first` on has traded addresses with the `size` bytes that follow it.
pub spec fn Spread.rolled_up(self, first: Int, size: Int, lap: Int) -> Spread {
  opaque

  require 0 <= first, 0 <= size, 0 <= lap, first + size + lap <= @size()
  claim result.start == @start and result.size() == @size()
  claim every offset in 0..@size() {
    result.addresses[offset]
      == if first <= offset < first + size {
        @addresses[offset + lap]
      } else if first + size <= offset < first + size + lap {
        @addresses[offset - size]
      } else {
        @addresses[offset]
      }
  }

  end = first + size + lap
  rolled = @addresses[first + lap..end] + @addresses[first..first + lap]
  Spread { ..self, addresses: @addresses[..first] + rolled + @addresses[end..] }
}

// Whether this is where the plain model would have the bytes once it had spent `cost`.
pub spec fn Spread.follows(self, before: Spread, cost: Int) -> Bool {
  @start == before.start
    and @size() == before.size()
    and @is_distinct()
    and @work() == before.work() - cost
    and @tangle() <= before.tangle()
}

// Whether the memory differs only in that those of `bytes` which come before `end` are in place.
pub spec fn Spread.is_written(
  self,
  memory: [u8],
  before: [u8],
  offset: Int,
  bytes: [u8],
  end: Int,
) -> Bool {
  memory.size == before.size
    and (every at, address in @addresses {
      if 0 <= address < memory.size {
        memory[address]
          == if offset <= at < min(offset + bytes.size, end) {
            bytes[at - offset]
          } else {
            before[address]
          }
      }
    })
    and every address in 0..memory.size { @has(address) or memory[address] == before[address] }
}

// Whether the bytes that still fit are where they were, and any new ones are somewhere in the home.
pub spec fn Spread.continues(self, before: Spread) -> Bool {
  every offset, address in @addresses {
    if offset < before.size() {
      address == before.addresses[offset]
    } else {
      @start <= address < @start + @size()
    }
  }
}

// The byte at an address. Claims only ask for one that's inside the memory.
pub spec fn byte_at(memory: [u8], address: Int) -> u8 { memory.get(address) else 0 }

// All that the block holds is inside the memory, and isn't recorded as free.
pub spec fn Spread.is_reserved_in(self, holes: Holes) -> Bool {
  (@size() == 0 or 0 <= @start <= holes.capacity - @size())
    and (every address in @addresses { 0 <= address < holes.capacity })
    and every address in 0..holes.capacity { not (@holds(address) and holes.has(address)) }
}

// The block's *space* is the memory that's free or that it holds itself.
pub spec fn Spread.has_space(self, holes: Holes, start: Int, end: Int) -> Bool {
  every address in start..end { holes.has(address) or @holds(address) }
}

// Whether the holes have gained just what the block has given up, and lost just what it has taken.
pub spec fn Spread.has_traded(self, before: Spread, holes: Holes, holes_before: Holes) -> Bool {
  holes.capacity == holes_before.capacity
    and holes.max_holes == holes_before.max_holes
    and @is_reserved_in(holes)
    and every address in 0..holes.capacity {
      (holes.has(address) or @holds(address))
        == (holes_before.has(address) or before.holds(address))
    }
}

// Whether the block holds nothing that it didn't before.
pub spec fn Spread.is_within(self, before: Spread) -> Bool {
  @start == before.start
    and @size() == before.size()
    and every address in @addresses { before.holds(address) }
}

// Whether memory that the block doesn't hold is as it was.
pub spec fn Spread.spares_the_rest(self, memory: [u8], before: [u8]) -> Bool {
  memory.size == before.size
    and every address in 0..memory.size { @holds(address) or memory[address] == before[address] }
}

// Whether each byte has kept its value, now that it's here.
pub spec fn Spread.has_bytes_of(self, memory: [u8], before: Spread, memory_before: [u8]) -> Bool {
  @size() == before.size() and every offset in 0..@size() {
    byte_at(memory, @addresses[offset]) == byte_at(memory_before, before.addresses[offset])
  }
}
