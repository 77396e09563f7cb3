// Serves the waiting requests in turn, by sweeping a gap toward the first of them.
//
// It only proposes each action. The heap checks that there's room for it, and carries it out as a
// move like any other, so a mistake here can't lose a byte.
//
// A *later* shift is one that a drop, or a room that's ready at once, began after the request was
// asked. There may always be some, so the request can't wait for a time when no block is moving.

import ./directory { Directory, Resident }
import ./eviction { Refuges }
import ./holes { Holes, Span, nowhere }
import ./placement { stretch_around }
import ./plan { Goal, Plan, Planner, Waiter, from_stray, or_eviction }
import ./queue { Queue }

pub type Action =
  // Shifts another block to a home of the same size.
  | shift(u32, Span)
  // Gives the waiter a larger home, which has a part of what it lacks.
  | grow(Span)
  // Nothing yet, since this block is moving, or its move has only just ended.
  | wait_for(u32)
  // Nothing yet, since the plan has come to nothing and the next action will make another.
  | start_over

type Sweep {
  gap: Span,  // Where the free bytes will be once the latest shift is over.
  goal: Goal,
  refuges: Refuges?,
  is_rising: Bool,
  shortfall: Int,             // The waiter's, when this was planned.
  held_up_at: Span? = none,   // The next byte, if its block couldn't be shifted yet.
  had_arrived: Bool = false,  // As of the latest action, even if the room has changed since.
}

// The fence has the byte that holds the sweep up too. Otherwise a new block could take that place
// before every tick, and hold it up for ever.
fn Sweep.fence(self) -> Span { @gap.hull(@held_up_at else @gap) }

fn Sweep.touches(self, home: Span) -> Bool { @gap.end == home.start or @gap.start == home.end }

fn Sweep.has_arrived(self, waiter: Waiter) -> Bool {
  @touches(waiter.home) or @gap.size() >= waiter.room
}

fn Sweep.distance_to(self, home: Span) -> Int { max(home.start - @gap.end, @gap.start - home.end) }

// A budget counts only bytes, and an action takes time however few it copies. So a tick also stops
// at a number of actions, which goes by its budget. It gets more while it has copied nothing, since
// those are quick, and a caller is likely to take a tick that uses nothing for the last.
const actions_in_any_tick = 24
const budget_for_an_action = 2048
const actions_for_a_plan = 16
const extra_actions_before_copying = 1000

// An action also takes time for each later shift that it overtakes.
const shifts_for_an_action = 4096

pub type Shifter {
  queue: Queue,
  directory: Directory,
  planner: Planner,
  is_in_use: Bool = false,  // Whether any request has ever had to wait.
  sweep: Sweep? = none,
  is_next_from_below: Bool = false,
  has_started_over: Bool = false,
  actions_left: Int = 0,
  patience: Int? = none,  // How much more budget later shifts may have ahead of the first request.

  // Whether a drop has begun a shift while the first request has been first. Drops can do that
  // before every tick, so the request can no longer count on a tick in which all is settled.
  pub readonly is_jostled: Bool = false,
}

pub fn Shifter.new(slots: Size) -> Shifter {
  Shifter { queue: Queue.new(slots), directory: Directory.new(slots), planner: Planner.new(slots) }
}

// The slot whose request is being served.
pub fn Shifter.first(self) -> u32? {
  if @is_in_use { @queue.first() } else { none }
}

// The schedule's turn when that request was asked.
pub fn Shifter.turn(self) -> Int? { @queue.turn_of(try @first()) }

// Has a request wait, after `note` has been told of its room.
pub fn Shifter.ask(edit self, slot: u32, turn: Int) { @queue.join(slot, turn) }

// Whether no request has ever had to wait.
pub spec fn Shifter.is_unused(self) -> Bool { not @is_in_use and @sweep is none }

// Counts an action, and says whether this tick has time for it.
pub fn Shifter.take_action(edit self, has_copied: Bool, later_shifts: Size) -> Bool {
  has_time = @actions_left + (if has_copied { 0 } else { extra_actions_before_copying }) > 0
  @actions_left -= 1 + later_shifts / shifts_for_an_action
  has_time
}

// The memory that's been cleared for the first waiter, or soon will be. No other block may take it.
// It stays in the record of holes, so that it needn't be reserved bit by bit as a shift vacates it.
pub fn Shifter.fence(self) -> Span {
  if @sweep is some(sweep) { sweep.fence() } else { nowhere }
}

pub fn Shifter.fence_for(self, slot: u32) -> Span {
  if @first() == slot { nowhere } else { @fence() }
}

// This has to be told of each change to a slot's home or its room.
pub inline fn Shifter.note(edit self, slot: u32, home: Span, room: Int) {
  claim if (old self).is_unused() and room <= home.end - home.start { @is_unused() }

  if @is_in_use or room > home.size() { @keep_up(slot, home, room) }
}

fn Shifter.keep_up(edit self, slot: u32, home: Span, room: Int) {
  @is_in_use = true
  @directory.note(slot, home)
  is_first = @first() == slot
  if room > home.size() {
    if is_first { @adjust_sweep(home, room) }
  } else {
    @queue.leave(slot)
    if is_first {
      (@sweep, @patience) = (none, none)
      (@is_next_from_below, @has_started_over, @is_jostled) = (false, false, false)
    }
  }
}

// The waiter may have resized into the gap, or may now need less of it.
fn Shifter.adjust_sweep(edit self, home: Span, room: Int) {
  edit sweep = @sweep else return
  sweep.gap = leading_part(sweep.gap, sweep.goal.limit(home, room), sweep.is_rising)
  if home.meets(sweep.fence()) { @sweep = none }
}

// `home_of` is none for a slot that has never been used.
pub fn Shifter.begin_tick(edit self, budget: Size, home_of: fn(Int) -> Span?) {
  @actions_left = actions_in_any_tick + budget / budget_for_an_action
  @directory.catch_up(@directory.blocks_for_a_tick(), home_of)
}

// Whether a later shift may go before the first request, which keeps its forecast true. In all,
// they may take about as long as the request would alone. If it may, this counts the `allowance`
// that it's about to have.
pub fn Shifter.lets_go_first(
  edit self,
  holes: Holes,
  waiter: Waiter,
  work: Int,
  allowance: Int,
  stray_in: fn(Span) -> Resident?,
) -> Bool {
  if @patience is none { _ = @plan(holes, waiter, stray_in) }
  edit patience = @patience else return false
  if work > patience { return false }
  patience -= allowance
  true
}

// The next action for the first waiter, or none if it has to wait for another tick. Only a block
// that `is_settled` is shifted. If the waiter is settled, no resize may be able to give it its
// room. `stray_in` finds some memory in a span that a moving block holds outside its home.
pub fn Shifter.next_action(
  edit self,
  holes: Holes,
  waiter: Waiter,
  is_settled: fn(u32) -> Bool,
  stray_in: fn(Span) -> Resident?,
) -> Action? {
  if not @directory.is_complete() { return none }
  if @sweep is some(begun) and not is_free(holes, begun.gap) {
    return :wait_for((try stray_in(begun.gap)).slot)
  }

  first = try @first()
  @replan(holes, waiter, stray_in)
  edit sweep = try @sweep

  is_rising = sweep.gap.end <= waiter.home.start
  limit = sweep.goal.limit(waiter.home, waiter.room)
  gap = leading_part(stretch_around(holes, sweep.gap), limit, is_rising)
  sweep = Sweep { ..sweep, gap, is_rising, held_up_at: none }
  sweep.had_arrived = sweep.has_arrived(waiter)
  if sweep.had_arrived and not is_settled(first) { return :wait_for(first) }
  if sweep.touches(waiter.home) {
    @is_next_from_below = sweep.goal == :join_in_part
    @sweep = none
    return :grow(gap.hull(waiter.home))
  }

  ahead = Span.at(if is_rising { gap.end } else { gap.start - 1 }, 1)
  if (@directory.beside(gap, is_above: is_rising) else stray_in(ahead)) is some(block) {
    if not is_settled(block.slot) {
      sweep.held_up_at = ahead
      return :wait_for(block.slot)
    }

    if sweep.pass(holes, block.home, limit) is some(home) { return :shift(block.slot, home) }
  }

  // An eviction starts with no gap. Since then, its first block has grown or has lost its refuge.
  // That could happen to every eviction, so there's only one more try.
  @sweep = none
  @is_next_from_below = replace(edit @has_started_over, true)
  :start_over
}

// A drop is about to shift a block to `home`, which the block holds already. If it did that before
// every tick, no tick could shift it. So if the sweep is waiting for that block, this takes the
// action now, and returns the home that the block should go to instead.
pub fn Shifter.redirect(edit self, holes: Holes, waiter: Waiter, home: Span) -> Span? {
  @is_jostled = true
  edit sweep = try @sweep
  if not is_free(holes, sweep.gap) { return none }

  // The room could change before each drop too. Then a part of it is better than none.
  is_larger = sweep.had_arrived and sweep.gap.size() > home.size()
  if home == waiter.home and (sweep.has_arrived(waiter) or is_larger) {
    stretch = if sweep.touches(home) { sweep.gap.hull(home) } else { sweep.gap }
    grown = leading_part(stretch, waiter.room, sweep.is_rising)
    (@sweep, @is_next_from_below) = (none, sweep.goal == :join_in_part)
    return grown
  }

  if not home.meets(try sweep.held_up_at) { return none }
  sweep.held_up_at = none
  passed = sweep.pass(holes, home, sweep.goal.limit(waiter.home, waiter.room))

  // The block has lost its refuge, and could before each drop. A plan from below evicts nobody.
  if passed is none { (@sweep, @is_next_from_below) = (none, true) }
  passed
}

// Takes the gap past a block, and returns the block's new home.
fn Sweep.pass(edit self, holes: Holes, block: Span, limit: Int) -> Span? {
  both = @gap.hull(block)
  if edit @refuges is some(refuges)
      and refuges.place_for(holes, block.size()) is some(home)
      and not home.meets(@gap) {
    @gap = leading_part(both, limit, @is_rising)
    return home
  }

  // The block and the gap trade places.
  if @gap.size() == 0 { return none }
  @gap = leading_part(both, @gap.size(), @is_rising)
  leading_part(both, block.size(), not @is_rising)
}

// A waiter that has come to need less may find it nearer. A sweep only gives way to one that's
// nearer, so that it gets there however often the amount changes.
fn Shifter.replan(edit self, holes: Holes, waiter: Waiter, stray_in: fn(Span) -> Resident?) {
  if edit @sweep is some(sweep)
      and replace(edit sweep.shortfall, waiter.shortfall()) <= waiter.shortfall() {
    return
  }

  plan = @plan(holes, waiter, stray_in) else return
  fresh = Sweep {
    gap: Span.at(plan.start, 0),
    goal: plan.goal,
    refuges: plan.refuges,
    is_rising: plan.start <= waiter.home.start,
    shortfall: waiter.shortfall(),
  }

  if @sweep is some(begun) and begun.distance_to(waiter.home) <= fresh.distance_to(waiter.home) {
    return
  }

  @sweep = fresh
}

// Each plan also limits how long the request will wait for later shifts.
fn Shifter.plan(edit self, holes: Holes, waiter: Waiter, stray_in: fn(Span) -> Resident?) -> Plan? {
  @actions_left -= actions_for_a_plan
  among_holes = if @is_next_from_below {
    @planner.choose_from_below(holes, waiter) else @planner.choose(holes, waiter)
  } else {
    or_eviction(@planner.choose(holes, waiter), holes, @directory, waiter)
  }

  plan = among_holes
    else from_stray((try stray_in(Span.at(0, holes.capacity))).home, waiter, holes.capacity)
  @patience = min(@patience else Int.max_value(), plan.least_cost(waiter))
  plan
}

fn is_free(holes: Holes, span: Span) -> Bool {
  span.size() == 0 or holes.hole_at(span.start) is some(hole) and span.end <= hole.end
}

// At most `size` bytes from the end of a span that's nearer the waiter.
fn leading_part(span: Span, size: Int, is_rising: Bool) -> Span {
  kept = min(size, span.size())
  Span.at(if is_rising { span.end - kept } else { span.start }, kept)
}
