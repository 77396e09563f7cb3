// Spends a tick's budget on the moves that have begun.

part of liveheap

// Works on the moves that have begun, and returns how much of the budget that took.
fn LiveHeap.carry_on(edit self, budget: Size) -> Int {
  claim 0 <= result <= budget
  claim result == budget or @schedule.size == 0
  claim is_served_in_order(old self, self) and @keeps_all(old self) and @has_only_worked(old self)
  claim @memory.copied() - (old @memory).copied() <= result
  claim every slot in 0..@slots.size {
    @schedule.wait_of(slot) == max((old @schedule).wait_of(slot) - budget, 0)
  }

  var used = 0
  while used < budget {
    // The jobs are worked on in order, and nothing else changes.
    invariant @slots.size == old @slots.size and is_served_in_order(old self, self)
    invariant @keeps_all(old self) and @has_only_worked(old self)

    // Each byte of budget pays for one byte's copying, and brings every job one byte nearer its
    // end.
    invariant @memory.copied() - (old @memory).copied() <= used and every slot in 0..@slots.size {
      @schedule.wait_of(slot) == max((old @schedule).wait_of(slot) - used, 0)
    }

    job = @schedule.most_urgent() else break
    allowance = min(job.work, budget - used)
    @work_on(job, allowance)
    if allowance == job.work { @pin(job.slot) }
    used += allowance
  }

  used
}

// Keeps a block from being shifted in the rest of this tick, in which its move was forecast to end.
fn LiveHeap.pin(edit self, slot: u32) {
  proved require slot < @slots.size
  claim identical(self, LiveHeap { ..old self, slots: @slots }) and @keeps_all(old self)
  claim @slots == (old @slots).with_item_at(slot, Slot { ..(old @slots)[slot], pinned_in: @ticks })

  @slots[slot].pinned_in = @ticks
}

// Does some or all of the most urgent job.
fn LiveHeap.work_on(edit self, job: Job, allowance: Int) {
  proved require @schedule.most_urgent() == job and 0 < allowance <= job.work
  claim @memory.copied() - (old @memory).copied() <= allowance
  claim @keeps_all(old self) and @ticks == old @ticks and identical(@shifter, old @shifter)
  claim @slots == (old @slots).with_item_at(job.slot, Slot {
    ..(old @slots)[job.slot],
    is_moving: allowance < job.work,
  })

  claim @moves.differs_only_in(old @moves, job.slot)
  claim @schedule.has_worked(old @schedule, allowance)

  proof what_a_block_holds(self, job.slot)
  @moves.advance(job.slot, @slots[job.slot].home, edit @memory, allowance, edit @holes)
  @schedule.record_work(allowance)
  @slots[job.slot].is_moving = allowance < job.work
  proof at_rest_when_done(@moves.contents(job.slot), @slots[job.slot].home)
  proof one_block_trades((old self).spreads(), old @holes, @spreads(), @holes, job.slot)
  proof others_keep_their_bytes(old self, self, job.slot)
}

const slots_warmed_by_a_tick = 64

// The audio that streams through the cache pushes the slots out of it, and then a call on a block
// has to wait for memory before it can even begin. So each tick touches the next few, in turn.
fn LiveHeap.warm_slots(edit self) {
  end = min(@next_to_warm + slots_warmed_by_a_tick, @slots.size)
  for slot in @next_to_warm..end { @slots.prefetch(slot) }
  @next_to_warm = if end == @slots.size { 0 } else { end }
}
