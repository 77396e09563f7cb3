// The heap's lemmas, which mostly say why a call on one block leaves the others alone.

part of liveheap

proof fn space_is_as_the_holes_say(heap: LiveHeap, block: Block, size: Int) {
  require heap.has(block)

  spec home = heap.slots[block.slot].home
  spec fence = heap.fence_for(block)
  claim every start: Int {
    heap.has_space_at(start, size, own: block) == heap.fits_at(block.slot, start, size)
  }

  claim if heap.has_space(size, own: block) or heap.has_space(size, own: none) {
    heap.fits(block.slot, size)
  }

  claim if every address in home.end..home.start + size {
    heap.is_unused(address) and not fence.has(address)
  } {
    heap.is_open_after(block.slot, size)
  }

  free_means_unused(heap)
  prove fence.has(max(home.end, fence.start))
    or is_clear(home.end, home.start + size - home.end, fence)
}

proof fn at_rest_when_done(contents: Contents, home: Span) {
  require contents.spread.has_home(home)
  claim if contents.work() == 0 {
    identical(contents, Contents { spread: Spread.at_home(home) })
  }

  model.no_work_means_home(contents.spread)
}

// What a call needs to know before it changes a block.
proof fn what_a_block_holds(heap: LiveHeap, slot: Int) {
  require 0 <= slot < heap.slots.size
  claim heap.spread_of(slot).is_reserved_in(heap.holes) and heap.is_scheduled(slot)
  claim heap.holes.records_left() >= 2 * max_spans

  the_holes_fit(heap)
  prove heap.spreads()[slot].is_reserved_in(heap.holes)
}

// The record of free memory is right.
proof fn free_means_unused(heap: LiveHeap) {
  claim every address: Int { heap.holes.has(address) == heap.is_unused(address) }
}

proof fn one_block_trades(
  before: [Spread],
  holes_before: Holes,
  after: [Spread],
  holes: Holes,
  slot: Int,
) {
  require is_shared_out(before, holes_before), 0 <= slot < before.size == after.size
  require every other in 0..after.size { other == slot or identical(after[other], before[other]) }
  require after[slot].has_traded(before[slot], holes, holes_before)
  claim is_shared_out(after, holes)
}

proof fn others_keep_their_bytes(before: LiveHeap, after: LiveHeap, slot: Int) {
  require 0 <= slot < before.slots.size, after.differs_only_in(before, slot)
  claim every other in 0..before.slots.size {
    other == slot or after.bytes_in(other) == before.bytes_in(other)
  } by {
    spread = before.spread_of(other)
    prove identical(before.spreads()[other], spread)
      and identical(before.spreads()[slot], before.spread_of(slot))
    prove every address in spread.addresses {
      spread.holds(address)
        and 0 <= address < before.holes.capacity
        and not before.spread_of(slot).holds(address)
    }
  }
}

// What's written through a view is in no other block.
pub proof fn lending_spares_others(before: LiveHeap, after: LiveHeap, block: Block) {
  require before.holds(block), after.is_lent_by(before, block)
  claim after.keeps_others(before, block)

  others_keep_their_bytes(before, after, block.slot)
}

proof fn is_in_few_pieces(heap: LiveHeap, slot: Int) {
  require 0 <= slot < heap.slots.size
  claim heap.spread_of(slot).runs() < max_spans

  spread = heap.spread_of(slot)
  if heap.slots[slot].is_moving {
    contents_are_valid(heap.moves, slot)
    model.tangle_is_near_runs(spread)
  } else {
    model.runs_of_a_piece(spread, 0, spread.start, spread.size())
  }
}

proof fn the_holes_fit(heap: LiveHeap) {
  claim heap.holes.records_left() >= 2 * max_spans

  spreads = heap.spreads()
  prove every slot, spread in spreads { spread.runs() < max_spans } by {
    is_in_few_pieces(heap, slot)
  }

  unfold is_shared_out(spreads, heap.holes)
  count_by_ends(heap.holes, starts_of(spreads, spreads.size) + [heap.holes.capacity])
}
