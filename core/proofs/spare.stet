// Why counting the spare bytes refuses nothing to a program that never asks for room.

part of liveheap

// Wherever such a program has space for a size, enough bytes are spare and none is fenced off. So
// the claims on `allocate` and `resize` say as much as they would if there were no rooms.
pub proof fn only_promises_refuse_space(heap: LiveHeap, start: Int, size: Size, own: Block?) {
  require heap.has_no_promises(), if own is some(block) { heap.has(block) }

  spec slot = slot_or_none(own)
  claim heap.fence_for(own) == nowhere
  claim if heap.has_space_at(start, size, own) {
    size - (heap.slots.get(slot)?.size else 0) <= heap.spare
  }

  if size > 0 and heap.has_space_at(start, size, own) {
    others_are_not_in_space(heap, start, size, own)
    space_is_left_over(heap, slot, start, size, heap.holes.capacity)
    homes_have_the_shares(heap, slot, heap.slots.size)
  }
}

spec fn slot_or_none(own: Block?) -> Int {
  if own is some(block) { block.slot } else { -1 }
}

// How many addresses before `end` are in the homes of the first few slots, apart from `own`.
spec fn in_homes(slots: [Slot], count: Int, own: Int, end: Int) -> Int {
  require count <= slots.size
  decreases count

  if count <= 0 { return 0 }
  home = slots[count - 1].home
  in_homes(slots, count - 1, own, end)
    + if count - 1 == own { 0 } else { max(min(home.end, end) - max(home.start, 0), 0) }
}

spec fn is_in_a_home(slots: [Slot], count: Int, own: Int, address: Int) -> Bool {
  any slot in 0..min(count, slots.size) { slot != own and slots[slot].home.has(address) }
}

proof fn homes_are_apart(heap: LiveHeap, slot: Int, address: Int) {
  require 0 <= slot < heap.slots.size, heap.spread_of(slot).holds(address)
  claim 0 <= address < heap.holes.capacity
    and not is_in_a_home(heap.slots, heap.slots.size, slot, address)

  what_a_block_holds(heap, slot)
  prove every other in 0..heap.slots.size {
    other == slot or not heap.slots[other].home.has(address)
  } by {
    prove identical(heap.spreads()[other], heap.spread_of(other))
      and identical(heap.spreads()[slot], heap.spread_of(slot))
    unfold is_shared_out(heap.spreads(), heap.holes)
  }
}

proof fn others_are_not_in_space(heap: LiveHeap, start: Int, size: Int, own: Block?) {
  require heap.has_space_at(start, size, own), if own is some(block) { heap.has(block) }

  spec slot = slot_or_none(own)
  claim every address in start..start + size {
    0 <= address < heap.holes.capacity
      and not is_in_a_home(heap.slots, heap.slots.size, slot, address)
  }
}

proof fn an_address_counts_once(heap: LiveHeap, count: Int, own: Int, address: Int) {
  require 0 <= count <= heap.slots.size, address >= 0
  decreases count
  claim in_homes(heap.slots, count, own, 0) == 0
  claim in_homes(heap.slots, count, own, address + 1)
    <= in_homes(heap.slots, count, own, address)
      + Int(is_in_a_home(heap.slots, count, own, address))

  if count > 0 {
    an_address_counts_once(heap, count - 1, own, address)
    if heap.slots[count - 1].home.has(address) { homes_are_apart(heap, count - 1, address) }
  }
}

proof fn space_is_left_over(heap: LiveHeap, own: Int, start: Int, size: Int, end: Int) {
  require start >= 0, end >= 0
  require every address in start..start + size {
    not is_in_a_home(heap.slots, heap.slots.size, own, address)
  }

  decreases end
  claim in_homes(heap.slots, heap.slots.size, own, end) + max(min(start + size, end) - start, 0)
    <= end

  an_address_counts_once(heap, heap.slots.size, own, max(end - 1, 0))
  if end > 0 { space_is_left_over(heap, own, start, size, end - 1) }
}

proof fn homes_have_the_shares(heap: LiveHeap, own: Int, count: Int) {
  require heap.has_no_promises(), 0 <= count <= heap.slots.size
  decreases count
  claim shares(heap.slots[..count]) - (if 0 <= own < count { heap.slots[own].size } else { 0 })
    <= in_homes(heap.slots, count, own, heap.holes.capacity)

  if count > 0 {
    homes_have_the_shares(heap, own, count - 1)
    what_a_block_holds(heap, count - 1)
  }
}
