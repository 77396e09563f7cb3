// Finds the block whose home starts or ends at an address, in constant time on average.
//
// Only shifts need that, so a heap that never makes room never fills its directory in. Once it
// has to, it does so a part at a time, and keeps up to date the slots that it has reached.

import ./holes { Span, nowhere }

type Edge = start | end

const nil = u32.max_value()

// There's a hash table for each edge, with a chain of slots for each bucket. It has as many buckets
// as there are slots, so each entry also has the `first` slot in the bucket with its number.
type Entry { home: Span = nowhere, next: [u32; 2] = [nil; 2], first: [u32; 2] = [nil; 2] }

pub type Directory { entries: List<Entry>, reached: Size = 0 }

pub fn Directory.new(slots: Size) -> Directory {
  Directory { entries: List.filled(slots, Entry {}) }
}

pub fn Directory.is_complete(self) -> Bool { @reached == @entries.size }

// A directory that fits in the cache is quick enough to be filled in by one tick, as a rule.
pub fn Directory.blocks_for_a_tick(self) -> Size {
  if @entries.size <= 1 << 15 { 13_000 } else { 2000 }
}

// A slot with an empty home takes this many times less to fill in.
const effort_for_a_home = 4

// Fills in the slots of about `count` more blocks. `home_of` is none for a slot if neither it nor a
// later one is in use.
pub fn Directory.catch_up(edit self, count: Size, home_of: fn(Int) -> Span?) {
  var effort = 0
  while @reached < @entries.size and effort < count * effort_for_a_home {
    slot = @reached
    home = home_of(slot) else {
      @reached = @entries.size
      return
    }

    @reached += 1
    @note(u32(slot), home)
    effort += if home.size() > 0 { effort_for_a_home } else { 1 }
  }
}

// Records a slot's home. An empty one is in nobody's way, so it can't be found.
pub fn Directory.note(edit self, slot: u32, home: Span) {
  if slot >= @reached or @entries[slot].home == home { return }
  for edge in [Edge.start, Edge.end] {
    if @entries[slot].home.size() > 0 { @unlink(slot, edge) }
    if home.size() > 0 {
      edit first = @entries[@bucket(edge.of(home))].first[Int(edge)]
      next = replace(edit first, slot)
      @entries[slot].next[Int(edge)] = next
    }
  }

  @entries[slot].home = home
}

pub data Resident { slot: u32, home: Span }

// The block whose home touches a span, on one side.
pub fn Directory.beside(self, span: Span, is_above: Bool) -> Resident? {
  if is_above { @find(:start, span.end) } else { @find(:end, span.start) }
}

fn Directory.find(self, edge: Edge, address: Int) -> Resident? {
  var slot = @entries[@bucket(address)].first[Int(edge)]
  while slot != nil {
    home = @entries[slot].home
    if edge.of(home) == address { return Resident { slot, home } }
    slot = @entries[slot].next[Int(edge)]
  }

  none
}

fn Edge.of(self, home: Span) -> Int {
  if self == :start { home.start } else { home.end }
}

fn Directory.unlink(edit self, slot: u32, edge: Edge) {
  side = Int(edge)
  next = @entries[slot].next[side]
  bucket = @bucket(edge.of(@entries[slot].home))
  var before = @entries[bucket].first[side]
  if before == slot {
    @entries[bucket].first[side] = next
    return
  }

  while @entries[before].next[side] != slot { before = @entries[before].next[side] }
  @entries[before].next[side] = next
}

// It mixes twice, since once would leave evenly spaced addresses in a few buckets at some spacings.
fn Directory.bucket(self, address: Int) -> Int {
  golden: u64 = 0x9e37_79b9_7f4a_7c15
  once = u64.wrap(address) *% golden
  twice = (once ^ (once >> 32)) *% golden
  (Int(twice >> 32) * @entries.size) >> 32
}
