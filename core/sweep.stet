// Takes a gap toward a waiter, past one block at a time. core/plan.stet chooses where it sets off.

import ./eviction { Refuges }
import ./holes { Holes, Span }
import ./placement { stretch_around }
import ./plan { Goal, Plan, Waiter }

pub type Sweep {
  pub readonly gap: Span,  // Where the free bytes will be once the latest shift is over.
  pub readonly goal: Goal,
  refuges: Refuges?,
  pub readonly is_rising: Bool,
  pub shortfall: Int,         // The waiter's, as of the latest action.
  held_up_at: Span? = none,   // The next byte, if its block couldn't be shifted yet.
  had_arrived: Bool = false,  // As of the latest action, even if the room has changed since.
}

pub fn Sweep.new(plan: Plan, waiter: Waiter) -> Sweep {
  Sweep {
    gap: Span.at(plan.start, 0),
    goal: plan.goal,
    refuges: plan.refuges,
    is_rising: plan.start <= waiter.home.start,
    shortfall: waiter.shortfall(),
  }
}

// The fence has the byte that holds the sweep up too. Otherwise a new block could take that place
// before every tick, and hold it up for ever.
pub fn Sweep.fence(self) -> Span { @gap.hull(@held_up_at else @gap) }

// It isn't while the block that it last passed is still moving out of it.
pub fn Sweep.is_free(self, holes: Holes) -> Bool {
  @gap.size() == 0 or holes.hole_at(@gap.start) is some(hole) and @gap.end <= hole.end
}

pub fn Sweep.distance_to(self, home: Span) -> Int {
  max(home.start - @gap.end, @gap.start - home.end)
}

// Leaves behind any of the gap that a waiter with this home and room doesn't need.
pub fn Sweep.trim(edit self, home: Span, room: Int) {
  @gap = leading_part(@gap, @goal.limit(home, room), @is_rising)
}

// Takes in the holes beside the gap, as far as the waiter needs them.
pub fn Sweep.gather(edit self, holes: Holes, waiter: Waiter) {
  @is_rising = @gap.end <= waiter.home.start
  @gap = stretch_around(holes, @gap)
  @trim(waiter.home, waiter.room)
  @held_up_at = none
  @had_arrived = @has_arrived(waiter)
}

// The byte that the gap comes to next.
pub fn Sweep.ahead(self) -> Span {
  Span.at(if @is_rising { @gap.end } else { @gap.start - 1 }, 1)
}

// Notes that the block ahead can't be shifted yet.
pub fn Sweep.hold_up(edit self) { @held_up_at = @ahead() }

pub fn Sweep.is_held_up_by(self, block: Span) -> Bool {
  @held_up_at is some(byte) and block.meets(byte)
}

// Takes the gap past the block ahead, and returns the block's new home. It's none if the block has
// nowhere to go. That can only be at the start of an eviction, which has no gap yet.
pub fn Sweep.pass(edit self, holes: Holes, block: Span, waiter: Waiter) -> Span? {
  @held_up_at = none
  both = @gap.hull(block)
  if edit @refuges is some(refuges)
      and refuges.place_for(holes, block.size()) is some(home)
      and not home.meets(@gap) {
    @gap = both
    @trim(waiter.home, waiter.room)
    return home
  }

  // The block and the gap trade places.
  if @gap.size() == 0 { return none }
  @gap = leading_part(both, @gap.size(), @is_rising)
  leading_part(both, block.size(), not @is_rising)
}

pub fn Sweep.has_arrived(self, waiter: Waiter) -> Bool {
  @touches(waiter.home) or @gap.size() >= waiter.room
}

// Whether a waiter that has to move now should go into the gap. Its room could change before every
// drop, so a gap that had all of the last room will do, if it's larger than the waiter's home.
pub fn Sweep.is_worth_entering(self, waiter: Waiter) -> Bool {
  @has_arrived(waiter) or @had_arrived and @gap.size() > waiter.home.size()
}

// The waiter's new home, once the gap has arrived.
pub fn Sweep.home_for(self, waiter: Waiter) -> Span {
  stretch = if @touches(waiter.home) { @gap.hull(waiter.home) } else { @gap }
  leading_part(stretch, waiter.room, @is_rising)
}

fn Sweep.touches(self, home: Span) -> Bool { @gap.end == home.start or @gap.start == home.end }

// At most `size` bytes from the end of a span that's nearer the waiter.
fn leading_part(span: Span, size: Int, is_rising: Bool) -> Span {
  kept = min(size, span.size())
  Span.at(if is_rising { span.end - kept } else { span.start }, kept)
}
