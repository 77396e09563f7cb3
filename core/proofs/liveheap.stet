// What the heap's parts have to agree on, and why a call on one block leaves the others alone.

part of liveheap

spec fn LiveHeap.has_shape(self) -> Bool {
  @holes.capacity == @memory.bytes.size
    and @holes.max_holes == (@slots.size + 2) * max_spans + 1
    and @moves.size() == @slots.size
    and @schedule.by_slot.size == @slots.size
    and @slots.size < 1 << 32
}

spec fn Slot.length(self) -> Int { @home.end - @home.start }

spec fn LiveHeap.is_live(self, slot: Int) -> Bool {
  @slots.get(slot) is some(entry) and entry.generation % 2 == 1
}

spec fn LiveHeap.contents_of(self, slot: Int) -> Contents {
  entry = @slots.get(slot) else return Contents { spread: Spread.at_home(nowhere) }
  if entry.is_moving and slot < @moves.size() { return @moves.contents(slot) }
  Contents { spread: Spread.at_home(entry.home) }
}

spec fn LiveHeap.spread_of(self, slot: Int) -> Spread { @contents_of(slot).spread }

spec fn LiveHeap.bytes_in(self, slot: Int) -> List<u8> {
  contents = @contents_of(slot)
  size = min(@slots.get(slot)?.size else 0, contents.spread.size())
  range_list(0, size).map(offset => contents.byte(@memory.bytes, offset))
}

spec fn shares(slots: [Slot]) -> Int { slots.sum(entry => max(entry.size, entry.room)) }

spec fn LiveHeap.is_held(self, address: Int) -> Bool {
  any slot in 0..@slots.size { @spread_of(slot).holds(address) }
}

spec fn LiveHeap.is_scheduled(self, slot: Int) -> Bool {
  require 0 <= slot < @slots.size

  entry = @slots[slot]
  work = @schedule.work_of(slot)
  @spread_of(slot).has_home(entry.home)
    and entry.generation >= 0
    and entry.size <= entry.length()
    and (@is_live(slot)
      or entry.home.start == entry.home.end and entry.room == 0 and not entry.is_moving)
    and if entry.is_moving {
      0 < work == @contents_of(slot).work()
    } else {
      @schedule.by_slot.get(slot) == some(none)
    }
}

spec fn LiveHeap.spreads(self) -> List<Spread> {
  range_list(0, @slots.size).map(slot => @spread_of(slot))
}

spec fn is_shared_out(spreads: [Spread], holes: Holes) -> Bool {
  opaque

  (every spread in spreads { spread.is_reserved_in(holes) })
    and (every address in 0..holes.capacity {
      holes.has(address) or any spread in spreads { spread.holds(address) }
    })
    and every first, a in spreads {
      every second, b in spreads {
        every address in 0..holes.capacity {
          first == second or not (a.holds(address) and b.holds(address))
        }
      }
    }
}

// The vacant slots are all on one chain, from `first_vacant` on.
spec fn LiveHeap.has_vacancies(self) -> Bool {
  @first_vacant == (@vacant.last() else @slots.size)
    and (every slot in 0..@slots.size { @is_live(slot) or @vacant.has(u32.wrap(slot)) })
    and (every at, slot in @vacant {
      slot < @slots.size
        and not @is_live(slot)
        and @slots[slot].next_vacant == if at == 0 { @slots.size } else { @vacant[at - 1] }
    })
    and every at in 0..@vacant.size {
      every before in 0..at { @vacant[before] != @vacant[at] }
    }
}

// Whether a slot has the same block, with the same bytes and room, and no less of it ready.
spec fn LiveHeap.keeps_slot(self, before: LiveHeap, slot: Int) -> Bool {
  @slots.get(slot) is some(now)
    and before.slots.get(slot) is some(was)
    and now.generation == was.generation
    and now.room == was.room
    and now.size == was.size
    and was.length() <= now.length() <= max(was.length(), now.room)
    and @bytes_in(slot) == before.bytes_in(slot)
}

spec fn LiveHeap.keeps_all(self, before: LiveHeap) -> Bool {
  @slots.size == before.slots.size and every slot in 0..@slots.size { @keeps_slot(before, slot) }
}

// Whether the other slots have their blocks and their jobs as they were.
spec fn LiveHeap.spares_others(self, before: LiveHeap, slot: Int) -> Bool {
  identical(@memory, before.memory)
    and @ticks == before.ticks
    and @slots.size == before.slots.size
    and every other in 0..@slots.size {
      other == slot
        or @slots[other] == before.slots[other]
          and @bytes_in(other) == before.bytes_in(other)
          and @schedule.by_slot.get(other) == before.schedule.by_slot.get(other)
    }
}

// All that giving a block a home of this size has to do, whichever way it takes.
spec fn LiveHeap.is_reshaped(self, before: LiveHeap, slot: u32, size: Int, deadline: Int?) -> Bool {
  require slot < before.slots.size, before.has_shape()

  was = before.slots[slot]
  job = before.schedule.by_slot[slot]
  due = before.schedule.due_for(deadline)
  @spares_others(before, slot)
    and @has_shape()
    and identical(@shifter, before.shifter)
    and @slots[slot] == Slot { ..was, home: @slots[slot].home, is_moving: @slots[slot].is_moving }
    and @slots[slot].length() == size
    and @bytes_in(slot) == before.bytes_in(slot)
    and (if @schedule.by_slot[slot] is some(now) { now.due() == min(job?.due() else due, due) })
    and (was.is_moving or deadline is not none or @schedule.keeps_waits(before.schedule, slot))
    and if deadline is none and before.schedule.is_shift(slot) {
      @schedule.keeps_urgent_waits(before.schedule)
    }
}

// Whether a block has lost its first bytes, and nothing else but its place.
spec fn LiveHeap.has_dropped(self, before: LiveHeap, slot: u32, count: Int) -> Bool {
  require slot < before.slots.size, 0 <= count <= before.bytes_in(slot).size

  was = before.slots[slot]
  @spares_others(before, slot)
    and @slots[slot].generation == was.generation
    and @slots[slot].room == was.room
    and @slots[slot].size == was.size - count
    and @bytes_in(slot) == before.bytes_in(slot)[count..]
}

// Whether the blocks whose moves had ended in this tick are still contiguous.
spec fn LiveHeap.spares_the_finished(self, before: LiveHeap) -> Bool {
  @ticks == before.ticks and @slots.size == before.slots.size and every slot in 0..@slots.size {
    was = before.slots[slot]
    was.is_moving or was.last_worked_on != @ticks or @slots[slot] == was
  }
}

// Whether the moves have only been carried on, so that no block has become settled.
spec fn LiveHeap.has_only_worked(self, before: LiveHeap) -> Bool {
  @ticks == before.ticks
    and identical(@shifter, before.shifter)
    and @slots.size == before.slots.size
    and every slot in 0..@slots.size {
      (is_settled(before.slots[slot], @ticks) or not is_settled(@slots[slot], @ticks))
        and if @schedule.by_slot.get(slot) is some(some(job)) {
          before.schedule.by_slot.get(slot) is some(some(was)) and job.is_shift == was.is_shift
        }
    }
}

// No block holds more than its share. That's only untrue partway through a call.
pub spec fn LiveHeap.is_trim(self) -> Bool {
  every entry in @slots { entry.length() <= max(entry.size, entry.room) }
}

// Whether no block has a room, and no request has ever had to wait.
pub spec fn LiveHeap.has_no_promises(self) -> Bool {
  @shifter.is_unused() and every entry in @slots { entry.room == 0 }
}

// These three say what `has_space` and the like do, but in terms of the holes.
spec fn LiveHeap.fits(self, slot: u32, size: Int) -> Bool {
  fits_anywhere(@spread_of(slot), @holes, size, @shifter.fence_for(slot))
}

spec fn LiveHeap.fits_at(self, slot: u32, start: Int, size: Int) -> Bool {
  @spread_of(slot).has_space(@holes, start, start + size)
    and is_clear(start, size, @shifter.fence_for(slot))
}

spec fn LiveHeap.is_open_after(self, slot: u32, size: Int) -> Bool {
  require slot < @slots.size

  home = @slots[slot].home
  growth = home.start + size - home.end
  @holes.has_run(home.end, growth) and is_clear(home.end, growth, @shifter.fence_for(slot))
}

proof fn space_is_as_the_holes_say(heap: LiveHeap, block: Block, size: Int) {
  require heap.has(block)

  spec home = heap.slots[block.slot].home
  spec fence = heap.fence_for(block)
  claim every start: Int {
    heap.has_space_at(start, size, own: block) == heap.fits_at(block.slot, start, size)
  }

  claim if heap.has_space(size, own: block) or heap.has_space(size, own: none) {
    heap.fits(block.slot, size)
  }

  claim if every address in home.end..home.start + size {
    heap.is_unused(address) and not fence.has(address)
  } {
    heap.is_open_after(block.slot, size)
  }

  free_means_unused(heap)
  prove fence.has(max(home.end, fence.start))
    or is_clear(home.end, home.start + size - home.end, fence)
}

proof fn free_space_is_in_the_holes(heap: LiveHeap, size: Int) {
  claim if heap.has_space(size, own: none) {
    heap.holes.has_space_outside(size, heap.shifter.fence())
  }
}

spec fn LiveHeap.has_stayed(self, before: LiveHeap, slot: u32) -> Bool {
  identical(@schedule, before.schedule)
    and @slots.get(slot) is some(now)
    and now.home.start == before.slots.get(slot)?.home.start
    and not now.is_moving
}

proof fn at_rest_when_done(contents: Contents, home: Span) {
  require contents.spread.has_home(home)
  claim if contents.work() == 0 {
    identical(contents, Contents { spread: Spread.at_home(home) })
  }

  model.no_work_means_home(contents.spread)
}

// What a call needs to know before it changes a block.
proof fn what_a_block_holds(heap: LiveHeap, slot: Int) {
  require 0 <= slot < heap.slots.size
  claim heap.spread_of(slot).is_reserved_in(heap.holes) and heap.is_scheduled(slot)
  claim heap.holes.records_left() >= 2 * max_spans

  the_holes_fit(heap)
  prove heap.spreads()[slot].is_reserved_in(heap.holes)
}

// The record of free memory is right.
proof fn free_means_unused(heap: LiveHeap) {
  claim every address: Int { heap.holes.has(address) == heap.is_unused(address) }
}

proof fn one_block_trades(
  before: [Spread],
  holes_before: Holes,
  after: [Spread],
  holes: Holes,
  slot: Int,
) {
  require is_shared_out(before, holes_before), 0 <= slot < before.size == after.size
  require every other in 0..after.size { other == slot or identical(after[other], before[other]) }
  require after[slot].has_traded(before[slot], holes, holes_before)
  claim is_shared_out(after, holes)
}

// Whether only one slot has changed, and only the memory that its block held.
spec fn LiveHeap.differs_only_in(self, before: LiveHeap, slot: Int) -> Bool {
  @slots.size == before.slots.size
    and before.spread_of(slot).spares_the_rest(@memory.bytes, before.memory.bytes)
    and every other in 0..@slots.size {
      other == slot
        or @slots[other] == before.slots[other]
          and identical(@contents_of(other), before.contents_of(other))
    }
}

proof fn others_keep_their_bytes(before: LiveHeap, after: LiveHeap, slot: Int) {
  require 0 <= slot < before.slots.size, after.differs_only_in(before, slot)
  claim every other in 0..before.slots.size {
    other == slot or after.bytes_in(other) == before.bytes_in(other)
  } by {
    spread = before.spread_of(other)
    prove identical(before.spreads()[other], spread)
      and identical(before.spreads()[slot], before.spread_of(slot))
    prove every address in spread.addresses {
      spread.holds(address)
        and 0 <= address < before.holes.capacity
        and not before.spread_of(slot).holds(address)
    }
  }
}

// What's written through a view is in no other block.
pub proof fn lending_spares_others(before: LiveHeap, after: LiveHeap, block: Block) {
  require before.holds(block), after.is_lent_by(before, block)
  claim after.keeps_others(before, block)

  others_keep_their_bytes(before, after, block.slot)
}

pub spec fn LiveHeap.is_lent_by(self, before: LiveHeap, block: Block) -> Bool {
  @differs_only_in(before, block.slot)
}

// Where the spans of the first few blocks start.
spec fn starts_of(spreads: [Spread], count: Int) -> List<Int> {
  require 0 <= count <= spreads.size
  decreases count
  claim if every spread in spreads { spread.runs() < max_spans } {
    result.size <= count * max_spans
  }

  claim every slot in 0..count {
    every address in spreads[slot].starts() { result.has(address) }
  }

  if count == 0 { [] } else { starts_of(spreads, count - 1) + spreads[count - 1].starts() }
}

proof fn is_in_few_pieces(heap: LiveHeap, slot: Int) {
  require 0 <= slot < heap.slots.size
  claim heap.spread_of(slot).runs() < max_spans

  spread = heap.spread_of(slot)
  if heap.slots[slot].is_moving {
    contents_are_valid(heap.moves, slot)
    model.tangle_is_near_runs(spread)
  } else {
    model.runs_of_a_piece(spread, 0, spread.start, spread.size())
  }
}

proof fn the_holes_fit(heap: LiveHeap) {
  claim heap.holes.records_left() >= 2 * max_spans

  spreads = heap.spreads()
  prove every slot, spread in spreads { spread.runs() < max_spans } by {
    is_in_few_pieces(heap, slot)
  }

  unfold is_shared_out(spreads, heap.holes)
  count_by_ends(heap.holes, starts_of(spreads, spreads.size) + [heap.holes.capacity])
}
