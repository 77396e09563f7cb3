// Chooses which holes to gather for a request.
//
// Holes are gathered by a *sweep*: a gap sets off from the farthest of them toward the block that
// waits. Each block in its way is shifted across it, once, and it takes in each hole that it meets.

import ./directory { Directory }
import ./eviction { Refuges, eviction }
import ./holes { Holes, Span }

// The block whose request is being served. Its home is shorter than its room.
pub data Waiter { home: Span, size: Int, room: Int }

// An empty home is in no particular place. It counts as being at the top of the heap, because
// blocks are then shifted down, which costs half as much as up.
pub fn Waiter.new(home: Span, size: Int, room: Int, capacity: Int) -> Waiter {
  require room > home.size()

  Waiter { home: if home.size() > 0 { home } else { Span.at(capacity, 0) }, size, room }
}

pub fn Waiter.shortfall(self) -> Int { @room - @home.size() }

pub type Goal =
  // The gap goes all the way to the waiter, and has all that it lacks.
  | join
  // The same from above, but another sweep will have to bring the rest from below.
  | join_in_part
  // The gap stops once it has the whole room, and the waiter moves into it.
  | new_home

// The most that a gap needs to gather. It leaves any more behind.
pub fn Goal.limit(self, home: Span, room: Int) -> Int {
  if self == :new_home { room } else { room - home.size() }
}

// The cost is roughly the budget that it will take. With refuges, the blocks in the way go there.
pub data Plan { start: Int, goal: Goal, cost: Int, refuges: Refuges? = none }

// The cost can be far too high, as for a sweep from the end of the heap. This errs the other way.
pub fn Plan.least_cost(self, waiter: Waiter) -> Int {
  min(@cost, max(waiter.home.start - @start, @start - waiter.home.end) + waiter.size)
}

fn cheaper(first: Plan?, second: Plan?) -> Plan? {
  if first is some(a) and second is some(b) and b.cost < a.cost {
    second
  } else {
    first else second
  }
}

// How many holes on each side of an address are looked at first, and how many at most. The limit
// keeps a tick from pausing in a heap of any size.
const nearby = 128
const in_sight = 4096

// It only has somewhere to list the holes.
pub type Planner { spans: List<Span>, count: Int = 0 }

pub fn Planner.new(max_blocks: Size) -> Planner {
  // The filler isn't all zeros, so the list's pages are touched now and not in a later call.
  Planner { spans: List.filled(2 * min(max_blocks + 1, in_sight), Span.at(1, 0)) }
}

// The cheapest plan among the holes around the waiter or the largest hole. If those have too few
// bytes, it's to sweep from the end of the heap. It's none if there are no holes.
pub fn Planner.choose(edit self, holes: Holes, waiter: Waiter) -> Plan? {
  largest = try holes.ample_fit(1, wanted: Int.max_value())
  for reach in [nearby, in_sight] {
    @list_around(holes, largest.start, reach)
    by_largest = to_new_home(@listed(), waiter)
    @list_around(holes, waiter.home.start, reach)
    if cheaper(among(@listed(), waiter), by_largest) is some(plan) { return plan }
  }

  @list_around(holes, holes.capacity, 1)
  last = @spans[0]
  if last.start >= waiter.home.end {
    Plan { start: last.start, goal: :join_in_part, cost: 2 * holes.capacity }
  } else {
    Plan { start: (try holes.ample_fit(1, wanted: 1)).end, goal: :join, cost: holes.capacity }
  }
}

// The plan that follows one to `join_in_part`. It leaves alone the blocks that have been shifted.
pub fn Planner.choose_from_below(edit self, holes: Holes, waiter: Waiter) -> Plan? {
  for reach in [nearby, in_sight] {
    @list_around(holes, waiter.home.start, reach)
    if to_join(below(@listed(), waiter), waiter) is some(plan) { return plan }
  }

  none
}

// A plan that evicts the waiter's neighbors, if that's cheaper than the given one.
pub fn or_eviction(plan: Plan?, holes: Holes, directory: Directory, waiter: Waiter) -> Plan? {
  if waiter.home.size() == 0 { return plan }
  var best = plan
  for is_above in [true, false] {
    max_bytes = best?.cost else Int.max_value()
    found = eviction(holes, directory, waiter.home, waiter.room, is_above, max_bytes) else continue
    stays = found.cleared.end - waiter.home.start >= waiter.room
    best = cheaper(best, Plan {
      start: if is_above { found.cleared.end } else { found.cleared.start },
      goal: :join,
      cost: found.bytes + if stays { 0 } else { 2 * waiter.size },
      refuges: Refuges { cleared: found.cleared },
    })
  }

  best
}

// With no holes, all that the waiter lacks is held by blocks that are moving out of it. New blocks
// could take that again before every tick, so the sweep has to set off before there's a gap.
pub fn from_stray(stray: Span, waiter: Waiter, capacity: Int) -> Plan {
  start = if stray.end <= waiter.home.start { stray.start } else { stray.end }
  Plan { start, goal: :join, cost: 2 * capacity }
}

fn Planner.list_around(edit self, holes: Holes, address: Int, reach: Int) {
  most = min(2 * reach, @spans.size)
  @count = holes.list_around(address, edit @spans[..most])
}

fn Planner.listed(self) -> [Span] { @spans[..@count] }

fn below(holes: [Span], waiter: Waiter) -> [Span] {
  holes[..holes.partition_point(hole => hole.end <= waiter.home.start)]
}

fn among(holes: [Span], waiter: Waiter) -> Plan? {
  cheaper(to_new_home(holes, waiter), to_join(holes, waiter))
}

// A byte costs one to shift down. It costs two to shift up, or to slide as its block grows.
fn to_join(holes: [Span], waiter: Waiter) -> Plan? {
  used_below = waiter.home.start - below(holes, waiter).sum(hole => hole.size())
  cheapest_run(holes, waiter.shortfall(), run => {
    from_below = used_below - run.used_below_first + 2 * waiter.size
    from_above = 2 * (run.used_below_last - used_below - waiter.home.size())
    if run.last.end <= waiter.home.start {
      Plan { start: run.first.end, goal: :join, cost: from_below }
    } else if run.first.start >= waiter.home.end {
      Plan { start: run.last.start, goal: :join, cost: from_above }
    } else {
      Plan { start: run.last.start, goal: :join_in_part, cost: from_below + from_above }
    }
  })
}

fn to_new_home(holes: [Span], waiter: Waiter) -> Plan? {
  cheapest_run(holes, waiter.room, run => {
    between = run.used_below_last - run.used_below_first
    if run.last.end <= waiter.home.start {
      Plan { start: run.first.end, goal: :new_home, cost: between + waiter.size }
    } else if run.first.start >= waiter.home.end {
      Plan { start: run.last.start, goal: :new_home, cost: 2 * between + waiter.size }
    } else {
      none
    }
  })
}

// Some holes in a row, and how many bytes are in use below the first and the last. Holes that
// aren't listed count as being in use.
data Run { first: Span, last: Span, used_below_first: Int, used_below_last: Int }

// Tries the shortest run that has `wanted` bytes and ends at each hole.
inline fn cheapest_run(holes: [Span], wanted: Int, plan_for: fn(Run) -> Plan?) -> Plan? {
  require wanted > 0

  var best: Plan? = none, first = 0, free_below = 0, free = 0
  for last in holes {
    free += last.size()
    while free - holes[first].size() >= wanted {
      free -= holes[first].size()
      free_below += holes[first].size()
      first += 1
    }

    if free < wanted { continue }
    best = cheaper(best, plan_for(Run {
      first: holes[first],
      last,
      used_below_first: holes[first].start - free_below,
      used_below_last: last.end - free_below - free,
    }))
  }

  best
}
