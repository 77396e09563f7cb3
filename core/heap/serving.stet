// Serves the waiting requests, by carrying out what core/shifter.stet proposes.

part of liveheap

// Shifts blocks with what's left of a tick's budget, once the moves that began before the first
// request was asked are over. Returns how much has been used in all.
fn LiveHeap.serve_requests(edit self, budget: Size, used_before: Int) -> Int {
  proved require 0 <= used_before <= budget
  claim used_before <= result <= budget and (result == budget or @schedule.size == 0)
  claim @memory.copied() - (old @memory).copied() <= result - used_before
  claim @keeps_all(old self) and @spares_the_finished(old self)

  var used = used_before
  while used < budget and @shifter.turn() is some(turn) {
    invariant used_before <= used <= budget
    invariant @memory.copied() - (old @memory).copied() <= used - used_before
    invariant @keeps_all(old self) and @spares_the_finished(old self)

    if @schedule.most_urgent() is some(job) {
      allowance = min(job.work, budget - used)
      if not job.is_later(turn) or @lets_go_first(job, allowance) {
        used += @carry_on(allowance)
        continue
      }
    }

    if not @shifter.take_action(has_copied: used > 0, later_shifts: @schedule.size) { break }
    used += @make_room(budget - used) else break
  }

  used + @carry_on(budget - used)
}

fn LiveHeap.lets_go_first(edit self, job: Job, allowance: Int) -> Bool {
  claim identical(self, LiveHeap { ..old self, shifter: @shifter })

  waiter = @waiter(@shifter.first() else panic("a request is waiting"))
  @shifter.lets_go_first(@holes, waiter, job.work, allowance, span => {
    stray_in(span, @schedule.pending(), @slots, @moves)
  })
}

// Slots are first used in order, so those after one that has never been used haven't been either.
fn home_if_used(entry: Slot) -> Span? {
  if entry.generation > 0 { entry.home } else { none }
}

// Takes one action for the first waiting request. Returns how much of the budget that took, or none
// if there's no action to take in this tick.
fn LiveHeap.make_room(edit self, budget: Size) -> Int? {
  claim 0 <= (result else 0) <= budget
  claim @memory.copied() - (old @memory).copied() <= (result else 0)
  claim @keeps_all(old self) and @spares_the_finished(old self)

  slot = try @shifter.first()
  entry = @slots[slot]
  if entry.room <= entry.ready() { panic("only a block that lacks room is waiting") }
  if not is_settled(entry, @ticks) {
    if not entry.is_moving and not @shifter.is_jostled() { return none }
  } else if @reshape_at_rest(slot, entry.room, deadline: none) {
    @tell_shifter(slot)
    @bring_forward(slot)
    return 0
  }

  action = try @shifter.next_action(
    @holes,
    @waiter(slot),
    other => is_settled(@slots[other], @ticks),
    span => stray_in(span, @schedule.pending(), @slots, @moves),
  )
  match action {
    :shift(other, home) => @shift(other, home)
    :wait_for(other) => return @finish_early(other, budget)
    :start_over => {}
  }

  0
}

// Puts a shift ahead of any that began after the first waiting request was asked. No request will
// then overtake it.
fn LiveHeap.bring_forward(edit self, slot: u32) {
  require slot < @slots.size
  claim @spares_others(old self, slot) and @keeps_all(old self) and @slots == old @slots

  if @shifter.turn() is some(turn) { @schedule.bring_forward(slot, Due.in_turn(turn)) }
}

// Works on a later shift that holds the request up, ahead of the others. Returns how much of the
// budget that took, or none if the block's move is over already.
fn LiveHeap.finish_early(edit self, slot: u32, budget: Size) -> Int? {
  require slot < @slots.size
  claim 0 <= (result else 0) <= budget
  claim @memory.copied() - (old @memory).copied() <= (result else 0)
  claim @keeps_all(old self) and @spares_the_finished(old self)

  if not @slots[slot].is_moving { return none }
  @bring_forward(slot)
  used = @carry_on(min(@schedule.work_through(slot), budget))

  // No exact forecast has been given for it, so it can be shifted in this very tick.
  @slots[slot].last_worked_on = 0
  used
}

// Some memory in a span that a moving block holds outside its home, if there is any.
fn stray_in(span: Span, jobs: [Job], slots: [Slot], moves: Moves) -> Resident? {
  for job in reverse jobs {
    stray = moves.stray_in(job.slot, slots[job.slot].home, span) else continue
    return Resident { slot: job.slot, home: stray }
  }

  none
}

fn LiveHeap.waiter(self, slot: u32) -> Waiter {
  entry = @slots[slot]
  Waiter.new(entry.home, entry.size, entry.room, @holes.capacity)
}

// Carries out an action that the shifter has proposed. Nothing is proved of that, so it's checked
// here.
fn LiveHeap.shift(edit self, slot: u32, home: Span) {
  require slot < @slots.size, is_settled(@slots[slot], @ticks)
  require 0 < home.size(), @slots[slot].ready() <= home.size() <= @slots[slot].share()
  claim identical(@memory, old @memory) and @keeps_all(old self)
  claim @spares_the_finished(old self)

  if home.size() > @slots[slot].ready() { @drop_unused_room(slot) }
  @start_move(slot, home, deadline: none)
  @tell_shifter(slot)
  @bring_forward(slot)
}

// A block whose move has ended in this tick has to be contiguous when it returns, as was forecast.
fn is_settled(entry: Slot, tick: Int) -> Bool {
  not entry.is_moving and entry.last_worked_on != tick
}
