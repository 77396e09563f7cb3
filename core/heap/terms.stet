// The terms that the heap's claims use. The first are those of the public calls.

part of liveheap

// Whether a block has been allocated, and not yet freed.
pub spec fn LiveHeap.holds(self, block: Block) -> Bool { @has(block) }

// Whether a block has been allocated, and then freed.
pub spec fn LiveHeap.has_freed(self, block: Block) -> Bool {
  @slots.get(block.slot) is some(entry) and entry.generation > block.generation
}

// How much budget the ticks have to use before a block is contiguous.
pub spec fn LiveHeap.wait_of(self, block: Block) -> Int { @schedule.wait_of(block.slot) }

pub spec fn LiveHeap.has_every_room_ready(self) -> Bool {
  every entry in @slots { entry.room <= entry.length() }
}

// Whether a block is on a shift that began after the first waiting request was asked.
pub spec fn LiveHeap.is_later(self, block: Block) -> Bool {
  @schedule.is_later(block.slot, @shifter.turn())
}

pub spec fn LiveHeap.ready_of(self, block: Block) -> Int {
  if @has(block) { @slots[block.slot].ready() } else { 0 }
}

pub spec fn LiveHeap.room_of(self, block: Block) -> Int {
  if @has(block) { @slots[block.slot].room } else { 0 }
}

// A block's bytes, wherever they are. The claims on `read` and `write` tie this to what a user
// sees.
pub spec fn LiveHeap.bytes_of(self, block: Block) -> List<u8> {
  if @has(block) { @bytes_in(block.slot) } else { [] }
}

pub spec fn LiveHeap.has_range(self, block: Block, offset: Int, size: Int) -> Bool {
  @has(block) and 0 <= offset <= @bytes_of(block).size - size
}

// Whether a block is still there, with the same bytes and the same room, and no less of it ready.
pub spec fn LiveHeap.keeps(self, before: LiveHeap, block: Block) -> Bool {
  @has(block)
    and @bytes_of(block) == before.bytes_of(block)
    and @slots[block.slot].room == before.slots.get(block.slot)?.room
    and @ready_of(block) >= before.ready_of(block)
}

pub spec fn LiveHeap.keeps_others(self, before: LiveHeap, block: Block) -> Bool {
  every other: Block {
    if other != block and before.has(other) { @keeps(before, other) }
  }
}

// Whether each later shift was one before, unless its block was contiguous while a request waited.
pub spec fn LiveHeap.makes_none_later(self, before: LiveHeap) -> Bool {
  every slot in 0..before.slots.size {
    if @schedule.is_later(slot, @shifter.turn()) {
      before.schedule.is_later(slot, before.shifter.turn())
        or not before.slots[slot].is_moving and before.shifter.turn() is not none
    }
  }
}

// Whether the other blocks' moves have the deadlines and the work that they had.
spec fn LiveHeap.keeps_other_jobs(self, before: LiveHeap, block: Block) -> Bool {
  every slot, job in before.schedule.by_slot {
    slot == block.slot or @schedule.by_slot.get(slot) == some(job)
  }
}

spec fn LiveHeap.due_of(self, block: Block) -> Due? {
  if @schedule.by_slot.get(block.slot) is some(some(job)) { job.due() } else { none }
}

spec fn LiveHeap.is_full(self) -> Bool {
  every slot in 0..@slots.size { @is_live(slot) }
}

// Whether this many bytes in a row are unused, or else held by the block `own`, and haven't been
// cleared for another block.
spec fn LiveHeap.has_space(self, size: Int, own: Block?) -> Bool {
  any start in 0..@memory.bytes.size { @has_space_at(start, size, own) }
}

spec fn LiveHeap.has_space_at(self, start: Int, size: Int, own: Block?) -> Bool {
  is_clear(start, size, @fence_for(own)) and every address in start..start + size {
    @is_unused(address) or own is some(block) and @spread_of(block.slot).holds(address)
  }
}

// It's empty unless another block's request is waiting.
spec fn LiveHeap.fence_for(self, own: Block?) -> Span {
  if own is some(block) { @shifter.fence_for(block.slot) } else { @shifter.fence() }
}

// Whether an address is inside the memory, and no block holds it.
spec fn LiveHeap.is_unused(self, address: Int) -> Bool {
  0 <= address < @memory.bytes.size and not @is_held(address)
}

// Only the most urgent jobs have ended, and a slot or its move has only changed if it's one of
// those or the next in line. So no move has got anywhere while one with an earlier deadline still
// waits.
spec fn is_served_in_order(before: LiveHeap, after: LiveHeap) -> Bool {
  jobs = before.schedule.pending()
  waiting = after.schedule.pending()
  waiting.size <= jobs.size
    and (every at, job in waiting { job.slot == jobs[at].slot and job.due() == jobs[at].due() })
    and every slot in 0..before.slots.size {
      after.slots.get(slot) == before.slots[slot] and after.moves.is_unchanged(before.moves, slot)
        or any job in jobs {
          job.slot == slot and every other in waiting { job.due() <= other.due() }
        }
    }
}

// No block holds more than its share. That's only untrue partway through a call.
pub spec fn LiveHeap.is_trim(self) -> Bool {
  every entry in @slots { entry.length() <= max(entry.size, entry.room) }
}

// Only a block that lacks room has a request waiting. That too is only untrue partway through a
// call.
pub spec fn LiveHeap.has_no_stale_request(self) -> Bool {
  every slot: Int {
    if @shifter.is_waiting(slot) {
      @slots.get(slot) is some(entry) and entry.room > entry.length()
    }
  }
}

// Whether no block has a room, and no request has ever had to wait.
pub spec fn LiveHeap.has_no_promises(self) -> Bool {
  @shifter.is_unused() and every entry in @slots { entry.room == 0 }
}

spec fn LiveHeap.is_live(self, slot: Int) -> Bool {
  @slots.get(slot) is some(entry) and entry.generation % 2 == 1
}

spec fn LiveHeap.contents_of(self, slot: Int) -> Contents {
  entry = @slots.get(slot) else return Contents { spread: Spread.at_home(nowhere) }
  if entry.is_moving and slot < @moves.size() { return @moves.contents(slot) }
  Contents { spread: Spread.at_home(entry.home) }
}

spec fn LiveHeap.spread_of(self, slot: Int) -> Spread { @contents_of(slot).spread }

spec fn LiveHeap.bytes_in(self, slot: Int) -> List<u8> {
  contents = @contents_of(slot)
  size = min(@slots.get(slot)?.size else 0, contents.spread.size())
  range_list(0, size).map(offset => contents.byte(@memory.bytes, offset))
}

spec fn LiveHeap.is_held(self, address: Int) -> Bool {
  any slot in 0..@slots.size { @spread_of(slot).holds(address) }
}

spec fn Slot.length(self) -> Int { @home.end - @home.start }

// The next terms say what's true of the heap between calls.

spec fn LiveHeap.has_shape(self) -> Bool {
  @holes.capacity == @memory.bytes.size
    and @holes.max_holes == (@slots.size + 2) * max_spans + 1
    and @moves.size() == @slots.size
    and @schedule.by_slot.size == @slots.size
    and @slots.size < 1 << 32
}

spec fn shares(slots: [Slot]) -> Int { slots.sum(entry => max(entry.size, entry.room)) }

spec fn LiveHeap.is_scheduled(self, slot: Int) -> Bool {
  require 0 <= slot < @slots.size

  entry = @slots[slot]
  work = @schedule.work_of(slot)
  @spread_of(slot).has_home(entry.home)
    and entry.generation >= 0
    and entry.size <= entry.length()
    and (@is_live(slot)
      or entry.home.start == entry.home.end and entry.room == 0 and not entry.is_moving)
    and if entry.is_moving {
      0 < work == @contents_of(slot).work()
    } else {
      @schedule.by_slot.get(slot) == some(none)
    }
}

spec fn LiveHeap.spreads(self) -> List<Spread> {
  range_list(0, @slots.size).map(slot => @spread_of(slot))
}

spec fn is_shared_out(spreads: [Spread], holes: Holes) -> Bool {
  opaque

  (every spread in spreads { spread.is_reserved_in(holes) })
    and (every address in 0..holes.capacity {
      holes.has(address) or any spread in spreads { spread.holds(address) }
    })
    and every first, a in spreads {
      every second, b in spreads {
        every address in 0..holes.capacity {
          first == second or not (a.holds(address) and b.holds(address))
        }
      }
    }
}

// The vacant slots are all on one chain, from `first_vacant` on.
spec fn LiveHeap.has_vacancies(self) -> Bool {
  @first_vacant == (@vacant.last() else @slots.size)
    and (every slot in 0..@slots.size { @is_live(slot) or @vacant.has(u32.wrap(slot)) })
    and (every at, slot in @vacant {
      slot < @slots.size
        and not @is_live(slot)
        and @slots[slot].next_vacant == if at == 0 { @slots.size } else { @vacant[at - 1] }
    })
    and every at in 0..@vacant.size {
      every before in 0..at { @vacant[before] != @vacant[at] }
    }
}

// The rest are for the claims of private functions and of lemmas.

// Whether a slot has the same block, with the same bytes and room, and no less of it ready.
spec fn LiveHeap.keeps_slot(self, before: LiveHeap, slot: Int) -> Bool {
  @slots.get(slot) is some(now)
    and before.slots.get(slot) is some(was)
    and now.generation == was.generation
    and now.room == was.room
    and now.size == was.size
    and was.length() <= now.length() <= max(was.length(), now.room)
    and @bytes_in(slot) == before.bytes_in(slot)
}

spec fn LiveHeap.keeps_all(self, before: LiveHeap) -> Bool {
  @slots.size == before.slots.size and every slot in 0..@slots.size { @keeps_slot(before, slot) }
}

// Whether the other slots have their blocks and their jobs as they were.
spec fn LiveHeap.spares_others(self, before: LiveHeap, slot: Int) -> Bool {
  identical(@memory, before.memory)
    and @ticks == before.ticks
    and @slots.size == before.slots.size
    and every other in 0..@slots.size {
      other == slot
        or @slots[other] == before.slots[other]
          and @bytes_in(other) == before.bytes_in(other)
          and @schedule.by_slot.get(other) == before.schedule.by_slot.get(other)
    }
}

// All that giving a block a home of this size has to do, whichever way it takes.
spec fn LiveHeap.is_reshaped(self, before: LiveHeap, slot: u32, size: Int, deadline: Int?) -> Bool {
  require slot < before.slots.size, before.has_shape()

  was = before.slots[slot]
  job = before.schedule.by_slot[slot]
  due = before.schedule.due_for(deadline)
  @spares_others(before, slot)
    and @has_shape()
    and identical(@shifter, before.shifter)
    and @slots[slot] == Slot { ..was, home: @slots[slot].home, is_moving: @slots[slot].is_moving }
    and @slots[slot].length() == size
    and @bytes_in(slot) == before.bytes_in(slot)
    and (if @schedule.by_slot[slot] is some(now) { now.due() == min(job?.due() else due, due) })
    and (was.is_moving or deadline is not none or @schedule.keeps_waits(before.schedule, slot))
    and if deadline is none and before.schedule.is_shift(slot) {
      @schedule.keeps_urgent_waits(before.schedule)
    }
}

// Whether a block has lost its first bytes, and nothing else but its place.
spec fn LiveHeap.has_dropped(self, before: LiveHeap, slot: u32, count: Int) -> Bool {
  require slot < before.slots.size, 0 <= count <= before.bytes_in(slot).size

  was = before.slots[slot]
  @spares_others(before, slot)
    and @slots[slot].generation == was.generation
    and @slots[slot].room == was.room
    and @slots[slot].size == was.size - count
    and @bytes_in(slot) == before.bytes_in(slot)[count..]
}

// Whether the blocks that were pinned in this tick are just as they were.
spec fn LiveHeap.leaves_the_pinned(self, before: LiveHeap) -> Bool {
  @ticks == before.ticks and @slots.size == before.slots.size and every slot in 0..@slots.size {
    before.slots[slot].status(@ticks) != :pinned or @slots[slot] == before.slots[slot]
  }
}

// Whether each later shift was one before, so that no shift which has begun since is one.
spec fn LiveHeap.has_no_new_later_shift(self, before: LiveHeap) -> Bool {
  every slot in 0..@slots.size {
    not @schedule.is_later(slot, @shifter.turn())
      or before.schedule.is_later(slot, before.shifter.turn())
  }
}

// All that each part of serving a request has to keep to.
spec fn LiveHeap.has_only_served(self, before: LiveHeap) -> Bool {
  @keeps_all(before)
    and @leaves_the_pinned(before)
    and @has_no_new_later_shift(before)
    and if before.has_no_stale_request() { @has_no_stale_request() }
}

// Whether the moves have only been carried on, so that no block has become settled.
spec fn LiveHeap.has_only_worked(self, before: LiveHeap) -> Bool {
  @ticks == before.ticks
    and identical(@shifter, before.shifter)
    and @slots.size == before.slots.size
    and every slot in 0..@slots.size {
      @slots[slot].home == before.slots[slot].home
        and (before.slots[slot].status(@ticks) == :settled
          or @slots[slot].status(@ticks) != :settled)
        and if @schedule.by_slot.get(slot) is some(some(job)) {
          before.schedule.by_slot.get(slot) is some(some(was)) and job.due() == was.due()
        }
    }
}

// These three say what `has_space` and the like do, but in terms of the holes.
spec fn LiveHeap.fits(self, slot: u32, size: Int) -> Bool {
  fits_anywhere(@spread_of(slot), @holes, size, @shifter.fence_for(slot))
}

spec fn LiveHeap.fits_at(self, slot: u32, start: Int, size: Int) -> Bool {
  @spread_of(slot).has_space(@holes, start, start + size)
    and is_clear(start, size, @shifter.fence_for(slot))
}

spec fn LiveHeap.is_open_after(self, slot: u32, size: Int) -> Bool {
  require slot < @slots.size

  home = @slots[slot].home
  growth = home.start + size - home.end
  @holes.has_run(home.end, growth) and is_clear(home.end, growth, @shifter.fence_for(slot))
}

spec fn LiveHeap.has_stayed(self, before: LiveHeap, slot: u32) -> Bool {
  identical(@schedule, before.schedule)
    and @slots.get(slot) is some(now)
    and now.home.start == before.slots.get(slot)?.home.start
    and not now.is_moving
}

// Whether only one slot has changed, and only the memory that its block held.
spec fn LiveHeap.differs_only_in(self, before: LiveHeap, slot: Int) -> Bool {
  @slots.size == before.slots.size
    and before.spread_of(slot).spares_the_rest(@memory.bytes, before.memory.bytes)
    and every other in 0..@slots.size {
      other == slot
        or @slots[other] == before.slots[other]
          and identical(@contents_of(other), before.contents_of(other))
    }
}

pub spec fn LiveHeap.is_lent_by(self, before: LiveHeap, block: Block) -> Bool {
  @differs_only_in(before, block.slot)
}

// Where the spans of the first few blocks start.
spec fn starts_of(spreads: [Spread], count: Int) -> List<Int> {
  require 0 <= count <= spreads.size
  decreases count
  claim if every spread in spreads { spread.runs() < max_spans } {
    result.size <= count * max_spans
  }

  claim every slot in 0..count {
    every address in spreads[slot].starts() { result.has(address) }
  }

  if count == 0 { [] } else { starts_of(spreads, count - 1) + spreads[count - 1].starts() }
}
