// Serves the waiting requests in turn, by sweeping a gap toward the first of them.
//
// It only proposes each step. The heap checks that there's room for it, and carries it out as a
// move like any other, so a mistake here can't lose a byte.

import ./directory { Directory }
import ./holes { Holes, Span }
import ./placement { stretch_around }
import ./plan { Goal, Planner, Waiter }
import ./queue { Queue }

pub type Step =
  // Shifts another block to a home of the same size.
  | shift(u32, Span)
  // Gives the waiter a larger home, which has a part of what it lacks.
  | grow(Span)

// The gap is where the free bytes will be once the latest shift is over.
type Sweep { gap: Span, goal: Goal }

// A budget counts only bytes, and a step takes time however few it copies. So a tick that has
// copied anything also stops at a number of steps, which goes by its budget.
const steps_in_any_tick = 24
const budget_for_a_step = 2048
const steps_for_a_plan = 8

const slots_filled_in_by_a_tick = 12_000

pub type Shifter {
  queue: Queue,
  directory: Directory,
  planner: Planner,
  is_in_use: Bool = false,  // Whether any request has ever had to wait.
  sweep: Sweep? = none,
  is_next_from_below: Bool = false,
  steps_left: Int = 0,
}

pub fn Shifter.new(slots: Size) -> Shifter {
  Shifter { queue: Queue.new(slots), directory: Directory.new(slots), planner: Planner.new(slots) }
}

// The slot whose request is being served.
pub fn Shifter.first(self) -> u32? {
  if @is_in_use { @queue.first() } else { none }
}

pub fn Shifter.has_time(self) -> Bool { @steps_left > 0 }

// This has to be told of each change to a slot's home or its room.
pub inline fn Shifter.note(edit self, slot: u32, home: Span, room: Int) {
  if @is_in_use or room > home.size() { @keep_up(slot, home, room) }
}

fn Shifter.keep_up(edit self, slot: u32, home: Span, room: Int) {
  @is_in_use = true
  @directory.note(slot, home)
  if room > home.size() { return @queue.join(slot) }
  if @first() == slot {
    @sweep = none
    @is_next_from_below = false
  }

  @queue.leave(slot)
}

// `home_of` is none for a slot that has never been used.
pub fn Shifter.begin_tick(edit self, budget: Size, home_of: fn(Int) -> Span?) {
  @steps_left = steps_in_any_tick + budget / budget_for_a_step
  @directory.catch_up(slots_filled_in_by_a_tick, home_of)
}

// The next step for a waiter that no resize could give its room, or none if it has to wait for
// another tick. Only a block that `is_settled` is shifted.
pub fn Shifter.next_step(
  edit self,
  holes: Holes,
  waiter: Waiter,
  is_settled: fn(u32) -> Bool,
) -> Step? {
  if not @directory.is_complete() { return none }
  @steps_left -= 1
  if not (@sweep is some(begun) and is_free(holes, begun.gap)) {
    @sweep = @new_sweep(holes, waiter)
  }

  edit sweep = try @sweep

  is_rising = sweep.gap.end <= waiter.home.start
  gap = leading_part(stretch_around(holes, sweep.gap), sweep.goal.limit(waiter), is_rising)
  sweep.gap = gap
  if gap.end == waiter.home.start or gap.start == waiter.home.end {
    @is_next_from_below = sweep.goal == :join_in_part
    @sweep = none
    return :grow(hull(gap, waiter.home))
  }

  next = try if is_rising {
    @directory.find(:start, gap.end)
  } else {
    @directory.find(:end, gap.start)
  }

  if not is_settled(next.slot) { return none }

  // The block and the gap trade places.
  both = hull(gap, next.home)
  sweep.gap = leading_part(both, gap.size(), is_rising)
  :shift(next.slot, leading_part(both, next.home.size(), not is_rising))
}

fn Shifter.new_sweep(edit self, holes: Holes, waiter: Waiter) -> Sweep? {
  @steps_left -= steps_for_a_plan
  from_below = if @is_next_from_below { @planner.choose_from_below(holes, waiter) } else { none }
  plan = try (from_below else @planner.choose(holes, waiter))
  Sweep { gap: Span.at(plan.start, 0), goal: plan.goal }
}

fn is_free(holes: Holes, span: Span) -> Bool {
  span.size() == 0 or holes.hole_at(span.start) is some(hole) and span.end <= hole.end
}

// At most `size` bytes from the end of a span that's nearer the waiter.
fn leading_part(span: Span, size: Int, is_rising: Bool) -> Span {
  kept = min(size, span.size())
  Span.at(if is_rising { span.end - kept } else { span.start }, kept)
}

fn hull(a: Span, b: Span) -> Span {
  Span { start: min(a.start, b.start), end: max(a.end, b.end) }
}
