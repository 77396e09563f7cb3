// Serves the waiting requests in turn, by sweeping a gap toward the first of them, the *waiter*.
//
// It only proposes each action. core/heap/serving.stet checks that there's space for it, and
// carries it out as a move like any other, so a mistake here can't lose a byte.
//
// A request goes through these stages:
// 1. It waits for the requests that were asked before it, for the moves that have deadlines, and
//    for the shifts that had begun when it was asked.
// 2. It lets *later* shifts go first while its patience lasts. Those are the shifts that a drop, or
//    a room that's ready at once, began after it was asked.
// 3. It's given a plan, which says where a gap sets off.
// 4. The gap passes one block at a time, by shifting it, and gathers the holes that it meets.
// 5. The gap arrives, and the waiter is shifted into it. If it still lacks some, it's back at
//    stage 3.
//
// It's served as soon as the waiter is settled and a plain resize would give it its room.
//
// The caller can make the same calls before every tick, so no stage may count on a quiet one. This
// is why none lasts for ever, given that the moves with deadlines leave some budget over:
// - No new request or shift joins those that stage 1 waits for.
// - Patience is about what the request would cost alone, and it's never topped up.
// - The gap is fenced off, so no other block takes what has been gathered. If there are no holes
//   yet, it sets off from memory that a moving block is leaving.
// - A later shift that's in the way is finished ahead of the others, and its block can be shifted
//   in the same tick. The fence keeps a new block from taking its place.
// - A block that keeps dropping is never settled, so its drop takes the sweep's action: see
//   `redirect`.
// - A change of amount only replaces a sweep by one that's nearer.
// - Once evictions have come to nothing twice, or once for a drop, the next plan evicts nobody.
// tests/starvation.tests tries these.

import ./directory { Directory, Resident }
import ./holes { Holes, Span, nowhere }
import ./plan { Plan, Planner, Waiter, from_stray, or_eviction }
import ./queue { Queue, has_moved_on }
import ./sweep { Sweep }

// Only a settled block may be shifted. One that's pinned has just ended a move, and has to be
// contiguous when this tick returns, as was forecast.
pub type Status = settled | moving | pinned

pub type Action =
  // Shifts a block. That's to a home of the same size, or for the waiter, to a larger one.
  | shift(u32, Span)
  // Works on this block's later shift, which holds the request up.
  | finish(u32)
  // Nothing yet, since the plan has come to nothing and the next action will make another.
  | start_over

// How the next plan is chosen. One from below evicts nobody, and leaves alone the blocks above.
type NextPlan = cheapest | from_below

// How far the first request has got. Each request starts with a new one.
type Progress {
  sweep: Sweep? = none,
  next_plan: NextPlan = :cheapest,
  has_started_over: Bool = false,
  patience: Int? = none,     // How much more budget later shifts may have. The first plan sets it.
  is_jostled: Bool = false,  // Whether a drop has begun a shift.
}

fn Progress.end_sweep(edit self, next_plan: NextPlan) { (@sweep, @next_plan) = (none, next_plan) }

// A waiter that's pinned will be settled in the next tick, when a plain resize may serve it. That's
// worth waiting for until a drop has begun a shift, which could then happen before every tick.
fn Progress.waits_for_next_tick(self, waiter: Status) -> Bool {
  waiter == :pinned and not @is_jostled
}

// Ends the sweep, and returns the home that it has made for the waiter.
fn Progress.arrive(edit self, waiter: Waiter) -> Span {
  sweep = @sweep else panic("only a sweep can arrive")
  home = sweep.home_for(waiter)
  @end_sweep(if sweep.goal == :join_in_part { :from_below } else { :cheapest })
  home
}

// An eviction's first block has grown since it was planned, or has lost its refuge. That could
// happen to every eviction, so there's only one more try.
fn Progress.start_over(edit self) {
  @end_sweep(if @has_started_over { :from_below } else { :cheapest })
  @has_started_over = true
}

// The waiter may have resized into the gap, or may now need less of it.
fn Progress.follow_waiter(edit self, home: Span, room: Int) {
  edit sweep = @sweep else return
  sweep.trim(home, room)
  if home.meets(sweep.fence()) { @sweep = none }
}

// A budget counts only bytes, and an action takes time however few it copies. So a tick also stops
// at a number of actions, which goes by its budget. It gets more while it has copied nothing, since
// those are quick, and a caller is likely to take a tick that uses nothing for the last.
const actions_in_any_tick = 24
const budget_for_an_action = 2048
const actions_for_a_plan = 16
const extra_actions_before_copying = 1000

// An action also takes time for each later shift that it overtakes.
const shifts_for_an_action = 4096

pub type Shifter {
  queue: Queue,
  directory: Directory,
  planner: Planner,
  is_in_use: Bool = false,  // Whether any request has ever had to wait.
  progress: Progress = Progress {},
  actions_left: Int = 0,  // In this tick.
}
  claim @is_in_use or every slot: Int { not @queue.has(slot) }

pub fn Shifter.new(slots: Size) -> Shifter {
  Shifter { queue: Queue.new(slots), directory: Directory.new(slots), planner: Planner.new(slots) }
}

// The slot whose request is being served.
pub fn Shifter.first(self) -> u32? {
  if @is_in_use { @queue.first() } else { none }
}

// The schedule's turn when that request was asked.
pub fn Shifter.turn(self) -> Int? {
  if @is_in_use { @queue.first_turn() } else { none }
}

pub spec fn Shifter.is_waiting(self, slot: Int) -> Bool { @queue.has(slot) }

// No request has been asked in a later turn than this.
pub spec fn Shifter.latest_turn(self) -> Int { @queue.latest_turn }

// Has a request wait, after `note` has been told of its room.
pub fn Shifter.ask(edit self, slot: u32, turn: Int) {
  require @is_in_use
  proved require turn >= @latest_turn()

  @queue.join(slot, turn)
}

// Whether no request has ever had to wait.
pub spec fn Shifter.is_unused(self) -> Bool { not @is_in_use and @progress.sweep is none }

pub fn Shifter.has_time_to_act(self, has_copied: Bool) -> Bool {
  @actions_left + (if has_copied { 0 } else { extra_actions_before_copying }) > 0
}

pub fn Shifter.count_action(edit self, later_shifts: Size) {
  @actions_left -= 1 + later_shifts / shifts_for_an_action
}

// The memory that's been cleared for the first waiter, or soon will be. No other block may take it.
// It stays in the record of holes, so that it needn't be reserved bit by bit as a shift vacates it.
pub fn Shifter.fence(self) -> Span {
  if @progress.sweep is some(sweep) { sweep.fence() } else { nowhere }
}

pub fn Shifter.fence_for(self, slot: u32) -> Span {
  if @first() == slot { nowhere } else { @fence() }
}

// This has to be told of each change to a slot's home or its room.
pub inline fn Shifter.note(edit self, slot: u32, home: Span, room: Int) {
  claim if (old self).is_unused() and room <= home.end - home.start { @is_unused() }
  claim has_moved_on((old self).turn(), @turn()) and @latest_turn() == (old self).latest_turn()
  claim every other: Int {
    if @is_waiting(other) {
      (old self).is_waiting(other) and (other != slot or room > home.end - home.start)
    }
  }

  if @is_in_use or room > home.size() { @keep_up(slot, home, room) }
}

fn Shifter.keep_up(edit self, slot: u32, home: Span, room: Int) {
  @is_in_use = true
  @directory.note(slot, home)
  is_first = @first() == slot
  if room > home.size() {
    if is_first { @progress.follow_waiter(home, room) }
  } else {
    @queue.leave(slot)
    if is_first { @progress = Progress {} }
  }
}

// `home_of` is none for a slot that has never been used.
pub fn Shifter.begin_tick(edit self, budget: Size, home_of: fn(Int) -> Span?) {
  @actions_left = actions_in_any_tick + budget / budget_for_an_action
  @directory.catch_up(@directory.blocks_for_a_tick(), home_of)
}

// Gives the first request its patience, if no plan has yet, by making one just for its cost.
pub fn Shifter.measure_patience(
  edit self,
  holes: Holes,
  waiter: Waiter,
  stray_in: fn(Span) -> Resident?,
) {
  if @progress.patience is none { _ = @make_plan(holes, waiter, stray_in) }
}

// Whether a later shift with this much work left may go before the first request, which keeps its
// forecast true.
pub fn Shifter.has_patience_for(self, work: Int) -> Bool {
  @progress.patience is some(patience) and work <= patience
}

pub fn Shifter.spend_patience(edit self, work: Int) {
  if edit @progress.patience is some(patience) { patience -= work }
}

// The next action for the first request, or none if it has to wait for another tick. If the waiter
// is settled, a plain resize has to have been tried. `stray_in` finds some memory in a span that a
// moving block holds outside its home.
pub fn Shifter.next_action(
  edit self,
  holes: Holes,
  waiter: Waiter,
  status_of: fn(u32) -> Status,
  stray_in: fn(Span) -> Resident?,
) -> Action? {
  first = try @first()
  if not @directory.is_complete() or @progress.waits_for_next_tick(status_of(first)) { return none }
  if @progress.sweep is some(begun) and not begun.is_free(holes) {
    return :finish((try stray_in(begun.gap)).slot)
  }

  @replan(holes, waiter, stray_in)
  edit sweep = try @progress.sweep
  sweep.gather(holes, waiter)
  if sweep.has_arrived(waiter) {
    status = status_of(first)
    if status != :settled { return wait_for(first, status) }
    return :shift(first, @progress.arrive(waiter))
  }

  ahead = @directory.beside(sweep.gap, is_above: sweep.is_rising) else stray_in(sweep.ahead())
  if ahead is some(block) {
    status = status_of(block.slot)
    if status != :settled {
      sweep.hold_up()
      return wait_for(block.slot, status)
    }

    if sweep.pass(holes, block.home, waiter) is some(home) { return :shift(block.slot, home) }
  }

  @progress.start_over()
  :start_over
}

// A block that's moving can be hurried, but only the next tick settles one that's pinned.
fn wait_for(slot: u32, status: Status) -> Action? {
  if status == :moving { :finish(slot) } else { none }
}

// A drop is about to shift a block to `home`, which the block holds already. If it did that before
// every tick, no tick could shift it. So if the sweep is waiting for that block, this takes the
// action now, and returns the home that the block should go to instead.
pub fn Shifter.redirect(edit self, holes: Holes, waiter: Waiter, home: Span) -> Span? {
  @progress.is_jostled = true
  edit sweep = try @progress.sweep
  if not sweep.is_free(holes) { return none }
  if home == waiter.home and sweep.is_worth_entering(waiter) { return @progress.arrive(waiter) }
  if not sweep.is_held_up_by(home) { return none }
  if sweep.pass(holes, home, waiter) is some(passed) { return passed }

  // The block has lost its refuge, and could before each drop, so there's no second try.
  @progress.end_sweep(:from_below)
  none
}

// Plans a sweep if there's none, or if the waiter has come to need less and so may find it nearer.
// A sweep only gives way to one that's nearer, so that it gets there however often the amount
// changes.
fn Shifter.replan(edit self, holes: Holes, waiter: Waiter, stray_in: fn(Span) -> Resident?) {
  if edit @progress.sweep is some(sweep) {
    needs_less = waiter.shortfall() < sweep.shortfall
    sweep.shortfall = waiter.shortfall()
    if not needs_less { return }
  }

  plan = @make_plan(holes, waiter, stray_in) else return
  fresh = Sweep.new(plan, waiter)
  distance = @progress.sweep?.distance_to(waiter.home) else Int.max_value()
  if fresh.distance_to(waiter.home) < distance { @progress.sweep = fresh }
}

// Each plan also limits how long the request will wait for later shifts.
fn Shifter.make_plan(
  edit self,
  holes: Holes,
  waiter: Waiter,
  stray_in: fn(Span) -> Resident?,
) -> Plan? {
  @actions_left -= actions_for_a_plan
  among_holes = match @progress.next_plan {
    :cheapest => or_eviction(@planner.choose(holes, waiter), holes, @directory, waiter)
    :from_below => @planner.choose_from_below(holes, waiter) else @planner.choose(holes, waiter)
  }

  plan = among_holes
    else from_stray((try stray_in(Span.at(0, holes.capacity))).home, waiter, holes.capacity)
  @progress.patience = min(@progress.patience else Int.max_value(), plan.least_cost(waiter))
  plan
}
