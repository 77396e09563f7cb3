// Serves the waiting requests, by carrying out what core/shifter.stet proposes. The top of that
// file tells the stages of a request, and why it can't starve.

part of liveheap

// Spends a tick's budget while a request that was asked in this turn is the first that waits.
inline fn LiveHeap.tick_with_requests(edit self, turn: Int, budget: Size) -> Int {
  @shifter.begin_tick(budget, slot => home_if_used(@slots[slot]))
  used = @carry_on(min(budget, @schedule.work_until(turn)))
  if used == budget { return used }

  // So all the moves that aren't later have ended in this tick.
  prove every slot in 0..@slots.size {
    if (old @slots)[slot].is_moving and not (old @schedule).is_later(slot, turn) {
      (old @schedule).wait_of(slot) <= budget and @slots[slot].status(@ticks) == :pinned
    }
  }

  @serve_requests(budget, used)
}

// Shifts blocks with what's left of a tick's budget, once the moves that began before the first
// request was asked are over. Returns how much has been used in all.
fn LiveHeap.serve_requests(edit self, budget: Size, used_before: Int) -> Int {
  proved require 0 <= used_before <= budget
  claim used_before <= result <= budget and (result == budget or @schedule.size == 0)
  claim @memory.copied() - (old @memory).copied() <= result - used_before
  claim @has_only_served(old self)

  var used = used_before
  while used < budget and @shifter.turn() is some(turn) {
    // Each pass pays for what it copies, and leaves the exact forecasts true.
    invariant used_before <= used <= budget
    invariant @memory.copied() - (old @memory).copied() <= used - used_before
    invariant @has_only_served(old self)

    if @work_ahead_of_request(turn, budget - used) is some(work) {
      used += work
    } else {
      if not @shifter.has_time_to_act(has_copied: used > 0) { break }
      @shifter.count_action(later_shifts: @schedule.size)
      used += @make_room(budget - used) else break
    }
  }

  used + @carry_on(budget - used)
}

// Works on the next move, unless it's a later shift that the first request has no patience for.
// Returns how much of the budget that took, or none if it's for the request to act.
fn LiveHeap.work_ahead_of_request(edit self, turn: Int, budget: Size) -> Int? {
  claim 0 <= (result else 0) <= budget
  claim @memory.copied() - (old @memory).copied() <= (result else 0)
  claim @has_only_served(old self)

  job = try @schedule.most_urgent()
  allowance = min(job.work, budget)
  if job.is_later(turn) {
    waiter = @waiter(@shifter.first() else panic("a request is waiting"))
    @shifter.measure_patience(
      @holes,
      waiter,
      span => stray_in(span, @schedule.pending(), @slots, @moves),
    )
    if not @shifter.has_patience_for(job.work) { return none }
    @shifter.spend_patience(allowance)
  }

  @carry_on(allowance)
}

// Takes one action for the first waiting request. Returns how much of the budget that took, or none
// if there's no action to take in this tick.
fn LiveHeap.make_room(edit self, budget: Size) -> Int? {
  proved require budget > 0
  claim 0 <= (result else 0) <= budget
  claim @memory.copied() - (old @memory).copied() <= (result else 0)
  claim @has_only_served(old self)

  slot = try @shifter.first()
  entry = @slots[slot]
  if entry.room <= entry.ready() { panic("only a block that lacks room is waiting") }
  if entry.status(@ticks) == :settled and @reshape_at_rest(slot, entry.room, deadline: none) {
    @tell_shifter(slot)
    @bring_forward(slot)
    return 0
  }

  action = try @shifter.next_action(
    @holes,
    @waiter(slot),
    other => @slots[other].status(@ticks),
    span => stray_in(span, @schedule.pending(), @slots, @moves),
  )
  match action {
    :shift(other, home) => @shift(other, home)
    :finish(other) => return @finish_early(other, budget)
    :start_over => {}
  }

  0
}

// Begins a shift that the shifter has proposed. Nothing is proved of that, so it's checked here.
fn LiveHeap.shift(edit self, slot: u32, home: Span) {
  require slot < @slots.size, @slots[slot].status(@ticks) == :settled
  require 0 < home.size(), @slots[slot].ready() <= home.size() <= @slots[slot].share()
  claim identical(@memory, old @memory) and @has_only_served(old self)

  if home.size() > @slots[slot].ready() { @drop_unused_room(slot) }
  @start_move(slot, home, deadline: none)
  @tell_shifter(slot)
  @bring_forward(slot)
}

// Puts a shift ahead of any that began after the first waiting request was asked. No request will
// then overtake it.
fn LiveHeap.bring_forward(edit self, slot: u32) {
  require slot < @slots.size
  claim @spares_others(old self, slot) and @keeps_all(old self) and @slots == old @slots

  if @shifter.turn() is some(turn) { @schedule.bring_forward(slot, Due.in_turn(turn)) }
}

// Works on a later shift that holds the request up, and returns how much of the budget that took.
// No exact forecast has been given for it, so its block isn't pinned when it ends.
fn LiveHeap.finish_early(edit self, slot: u32, budget: Size) -> Int {
  require slot < @slots.size
  proved require budget > 0
  claim 0 <= result <= budget
  claim @memory.copied() - (old @memory).copied() <= result
  claim @has_only_served(old self)

  // A request only acts when every move is a later shift, so this puts the block's first in line.
  @bring_forward(slot)
  job = @schedule.most_urgent() else panic("the block is moving")
  allowance = min(job.work, budget)
  @work_on(job, allowance)
  allowance
}

// Some memory in a span that a moving block holds outside its home, if there is any.
fn stray_in(span: Span, jobs: [Job], slots: [Slot], moves: Moves) -> Resident? {
  for job in reverse jobs {
    stray = moves.stray_in(job.slot, slots[job.slot].home, span) else continue
    return Resident { slot: job.slot, home: stray }
  }

  none
}

fn LiveHeap.waiter(self, slot: u32) -> Waiter {
  entry = @slots[slot]
  Waiter.new(entry.home, entry.size, entry.room, @holes.capacity)
}

// Slots are first used in order, so those after one that has never been used haven't been either.
fn home_if_used(entry: Slot) -> Span? {
  if entry.generation > 0 { entry.home } else { none }
}
