// A heap that moves a growing block a few bytes at a time, while it stays readable and writable.
//
// This file has the public calls and their claims. core/heap/terms.stet defines the terms that the
// claims use, and the other files there do the work.

pub module

part core/heap/state, core/heap/placing, core/heap/copying, core/heap/serving
part core/heap/terms, core/proofs/liveheap, core/proofs/spare

import ./core/directory { Resident }
import ./core/holes { Holes, Span, count_by_ends, is_clear, nowhere }
import ./core/layout { Layout, max_pieces, max_spans }
import ./core/memory { Memory, skip_the_count }
import ./core/move { Contents, Move }
import ./core/moves { Moves, contents_are_valid }
import ./core/placement {
  fits_anywhere, has_space, space_around, separate_place, sliding_place, standing_place,
}
import ./core/plan { Waiter }
import ./core/schedule { Due, Job, Schedule }
import ./core/shifter { Shifter, Status }
import ./core/spread as model { Spread }
import ./core/stream

// The upper limit lets the heap number its records in 32 bits.
pub type BlockCount = Int where 1 <= it <= 1 << 26

// Names a block, wherever its bytes are, until it's freed. Use it only with the heap that made it.
pub type Block { slot: u32, generation: Int }
  claim @generation % 2 == 1  // A vacant slot's is even.

// A call that's refused has changed nothing.
pub type Refusal =
  | no_room
  | too_many_blocks
  | unknown_block
  | out_of_range
  | too_scattered
  | still_moving

pub Refusal is Shown {
  fn text(self) -> Text {
    match self {
      :no_room =>
        "the heap has too few spare bytes, or no stretch of free memory that's large enough"
      :too_many_blocks => "the heap already has max_blocks blocks"
      :unknown_block => "the block has been freed, or isn't from this heap"
      :out_of_range => "the bytes aren't all inside the block"
      :too_scattered =>
        "the block would be in over {max_pieces} pieces, so its move has to go first"
      :still_moving => "the block is still moving, so its move has to end first"
    }
  }
}

// Makes a heap with `capacity` bytes for its blocks. This is the only call that allocates.
pub fn LiveHeap.new(capacity: Size, max_blocks: BlockCount = 1024) -> LiveHeap {
  claim result.memory.bytes.size == capacity and result.slots.size == max_blocks
  claim every slot in 0..max_blocks { not result.is_live(slot) }
  claim result.is_trim() and result.has_no_stale_request() and result.has_no_promises()

  spec vacant = range_list(0, max_blocks).map(at => u32.wrap(max_blocks - 1 - at))
  prove every slot in 0..max_blocks { vacant[max_blocks - 1 - slot] == slot }
  LiveHeap {
    memory: Memory.new(List.filled(capacity, unwritten)),
    holes: Holes.new(capacity, max_holes(max_blocks)),
    slots: List.filled_by(max_blocks, slot => Slot { next_vacant: u32(slot + 1) }),
    first_vacant: 0,
    moves: Moves.new(capacity, max_blocks),
    schedule: Schedule.new(max_blocks),
    shifter: Shifter.new(max_blocks),
    spare: capacity,
    vacant: proof_only(vacant),
  }
}

// Makes a block in the first hole that's large enough. Its bytes aren't cleared.
pub fn LiveHeap.allocate(edit self, size: Size) -> Block fails Refusal {
  claim never allocates
  claim never frees
  claim identical(@memory, old @memory)
  claim if fails { identical(self, old self) }
  claim if (old self).is_full() {
    fails :too_many_blocks
  } else if size > old @spare or size > 0 and not (old self).has_space(size, own: none) {
    fails :no_room
  } else {
    succeeds
  }

  claim if succeeds {
    @has(result) and not (old self).has(result) and @bytes_of(result).size == size
  }

  claim if succeeds {
    @keeps_others(old self, result) and identical(@schedule, old @schedule)
  }

  if @first_vacant == @slots.size { fail :too_many_blocks }
  if size > @spare { fail :no_room }
  @add_block(size)
}

// Gives a block's memory and its room back, and drops its move if it has one.
pub fn LiveHeap.free(edit self, block: Block) fails Refusal {
  claim never allocates
  claim never frees
  claim identical(@memory, old @memory)
  claim if fails { identical(self, old self) }
  claim succeeds == (old self).has(block)
  claim if succeeds { @has_freed(block) }
  claim not @has(block) and @keeps_others(old self, block) and @keeps_other_jobs(old self, block)

  @remove_block(@slot_of(block))
}

pub fn LiveHeap.size_of(self, block: Block) -> Int fails Refusal {
  claim never allocates
  claim never frees
  claim succeeds == @has(block) and if succeeds { result == @bytes_of(block).size }

  @slots[@slot_of(block)].size
}

// Fills `out` with the block's bytes from `offset` on.
pub fn LiveHeap.read(self, block: Block, offset: Int, edit out: [u8]) fails Refusal {
  claim never allocates
  claim never frees
  claim succeeds == @has_range(block, offset, out.size)
  claim if succeeds { out == @bytes_of(block)[offset..offset + out.size] }

  entry = @slots[@slot_of(block)]
  if not 0 <= offset <= entry.size - out.size { fail :out_of_range }
  if entry.is_moving {
    @moves.read(block.slot, entry.home, @memory.bytes, offset, edit out)
  } else {
    stream.read_ahead(
      @memory.bytes[entry.home.start..entry.home.start + entry.size],
      offset,
      edit out,
    )
  }
}

// Overwrites the block's bytes from `offset` on.
pub fn LiveHeap.write(edit self, block: Block, offset: Int, bytes: [u8]) fails Refusal {
  claim never allocates
  claim never frees
  claim if fails { identical(self, old self) }
  claim succeeds == (old self).has_range(block, offset, bytes.size)
  claim if succeeds {
    was = (old self).bytes_of(block)
    @has(block) and @bytes_of(block) == was[..offset] + bytes + was[offset + bytes.size..]
  }

  claim @keeps_others(old self, block) and identical(@schedule, old @schedule)

  // It copies the bytes that it's given, and no others.
  claim @memory.copied() - (old @memory).copied() <= bytes.size
  claim skip_the_count never called

  entry = @slots[@slot_of(block)]
  if not 0 <= offset <= entry.size - bytes.size { fail :out_of_range }
  proof what_a_block_holds(self, block.slot)
  if entry.is_moving {
    @moves.write(block.slot, entry.home, edit @memory, offset, bytes)
  } else {
    @memory.store(entry.home.start + offset, bytes)
  }

  proof one_block_trades((old self).spreads(), old @holes, @spreads(), @holes, block.slot)
  proof others_keep_their_bytes(old self, self, block.slot)
}

// Lends all of a block's bytes, to read or change in place. It's none while the block is moving.
pub fn LiveHeap.view(self, block: Block) -> edit [u8]? fails Refusal {
  entry = @slots[@slot_of(block)]
  if entry.is_moving { none } else { @memory.lend(Span.at(entry.home.start, entry.size)) }
}

// Changes a block's size, and keeps the bytes that still fit. New bytes aren't cleared.
//
// The block has its new size at once, and this call copies nothing. If the block can't grow where
// it stands, later ticks move it, ahead of any move with a later deadline. The deadline can be on
// any clock, such as a count of ticks or of samples, as long as all the heap's are on the same one.
// A move that already has a deadline keeps the earlier of the two. A size within the block's
// ready room is never refused, starts no move, and gives no deadline to a shift.
pub fn LiveHeap.resize(edit self, block: Block, size: Size, deadline: Int) fails Refusal {
  claim never allocates
  claim never frees
  claim identical(@memory, old @memory)
  claim if fails { identical(self, old self) }
  claim @keeps_others(old self, block) and @keeps_other_jobs(old self, block)

  spec before = old @slots[block.slot]
  spec adds_up = max(size, before.room) - before.share() <= old @spare
  claim (fails :unknown_block) == not (old self).has(block)
  claim if fails :no_room { not adds_up or not (old self).has_space(size, own: block) }
  claim if succeeds { @slots[block.slot].room == before.room }

  // A block can always shrink, be given an earlier deadline at the size that it has, or grow within
  // its ready room. None of those starts a move.
  claim if (old self).has(block)
      and (size <= before.size or size <= before.ready() and (old self).is_trim()) {
    succeeds and (before.is_moving or not @slots[block.slot].is_moving)
  }

  // It gives up none of its room.
  claim if succeeds {
    @slots[block.slot].ready() == max(size, min(before.room, before.ready()))
  }

  // A contiguous block is never refused if there's that much free memory in a row.
  claim if (old self).has(block) and (old self).wait_of(block) == 0 and adds_up {
    succeeds or not (old self).has_space(size, own: none)
  }

  // The block keeps the bytes that still fit.
  claim if succeeds {
    was = (old self).bytes_of(block)
    @has(block)
      and @bytes_of(block).size == size
      and @bytes_of(block)[..min(size, was.size)] == was[..min(size, was.size)]
  }

  // Its move has this deadline, unless it already had an earlier one, or it's a shift and the size
  // is within the ready room.
  spec stays_a_shift = (old @schedule).is_shift(block.slot) and size <= before.ready()
  claim if succeeds and @due_of(block) is some(due) {
    was = (old self).due_of(block) else Due.by(deadline)
    due == if stays_a_shift { was } else { min(was, Due.by(deadline)) }
  }

  // So recording into a room that's still being made delays no move that has a deadline.
  claim if stays_a_shift { @schedule.keeps_urgent_waits(old @schedule) }

  // A contiguous block that shrinks, or that no other block is in the way of, stays where it
  // stands.
  claim if (old self).has(block) and not before.is_moving and adds_up {
    if every address in before.home.end..before.home.start + size {
      (old self).is_unused(address) and not (old self).fence_for(block).has(address)
    } {
      succeeds
        and @slots[block.slot].home.start == before.home.start
        and not @slots[block.slot].is_moving
        and identical(@schedule, old @schedule)
    }
  }

  // So does any block whose bytes that still fit lie in a row, whatever move it was on, unless
  // that move is what gives it its room.
  claim if (old self).has(block)
      and adds_up
      and size > min(before.room, before.ready())
      and (old self).spread_of(block.slot).stands_at(size) is some(start) {
    if (old self).has_space_at(start, size, own: block) {
      succeeds and identical(@spread_of(block.slot), Spread.at_home(Span.at(start, size)))
    }
  }

  slot = @slot_of(block)
  proof what_a_block_holds(self, slot)
  proof space_is_as_the_holes_say(self, block, size)
  entry = @slots[slot]
  if max(size, entry.room) - entry.share() > @spare { fail :no_room }
  if size > entry.ready() {
    @reshape(slot, size, deadline)
    @set_share(slot, size, entry.room)
  } else {
    @set_share(slot, size, entry.room)
    if entry.ready() > entry.room { @reshape(slot, max(size, entry.room), deadline: none) }
    if entry.is_moving { @schedule.bring_forward(slot, Due.by(deadline)) }
  }

  @tell_shifter(slot)
}

// Drops a contiguous block's first `count` bytes, so that the byte after them is at offset 0. This
// call copies nothing, and takes no longer for a large block.
//
// As with a shrink, the block keeps its room and what's ready of it. If the memory after it isn't
// free for that, ticks shift it, and it's moving until they have.
pub fn LiveHeap.drop_start(edit self, block: Block, count: Size) fails Refusal {
  claim never allocates
  claim never frees
  claim identical(@memory, old @memory)
  claim if fails or count == 0 { identical(self, old self) }
  claim @keeps_others(old self, block) and @keeps_other_jobs(old self, block)
  claim @schedule.keeps_waits(old @schedule, block.slot)
  claim if not (old self).has(block) {
    fails :unknown_block
  } else if count > (old self).bytes_of(block).size {
    fails :out_of_range
  } else if (old self).wait_of(block) > 0 {
    fails :still_moving
  } else {
    succeeds
  }

  claim if succeeds {
    @has(block) and @bytes_of(block) == (old self).bytes_of(block)[count..]
  }

  // It gives up none of its room.
  spec before = old @slots[block.slot]
  spec kept_room = min(before.room, before.ready())
  claim if succeeds {
    @room_of(block) == before.room and @ready_of(block) >= kept_room
  }

  // It stays contiguous, unless its room needs memory that another block holds or has had cleared.
  claim if succeeds and every address in before.home.end..before.home.start + count + kept_room {
    (old self).is_unused(address) and not (old self).fence_for(block).has(address)
  } {
    @wait_of(block) == 0
  }

  // If its room doesn't need them, the dropped bytes are free at once.
  claim if succeeds and kept_room <= before.size - count {
    every address in before.home.start..before.home.start + count { @is_unused(address) }
  }

  slot = @slot_of(block)
  proof what_a_block_holds(self, slot)
  if count > @slots[slot].size { fail :out_of_range }
  if @slots[slot].is_moving { fail :still_moving }
  if count == 0 { return }
  @drop_first_bytes(block, count)
  @tell_shifter(slot)
}

// Promises that a block may grow to this size, until another room is set or the block is freed.
// It's only refused if too few bytes are spare. This call copies nothing, and leaves the block's
// size alone.
//
// The room is ready at once if the block is contiguous and a resize would succeed. Otherwise the
// request waits its turn, and ticks shift blocks until `ready_room` has reached it.
pub fn LiveHeap.set_room(edit self, block: Block, room: Size) fails Refusal {
  claim never allocates
  claim never frees
  claim identical(@memory, old @memory)
  claim if fails { identical(self, old self) }
  claim @keeps_others(old self, block) and @keeps_other_jobs(old self, block)

  // Room is granted whenever the bytes add up.
  spec before = old @slots[block.slot]
  claim if not (old self).has(block) {
    fails :unknown_block
  } else if max(before.size, room) - before.share() > old @spare {
    fails :no_room
  } else {
    succeeds
  }

  claim if succeeds {
    now = @slots[block.slot]
    @has(block)
      and @bytes_of(block) == (old self).bytes_of(block)
      and now.room == room
      and min(before.ready(), now.share()) <= now.ready() <= now.share()
  }

  // It's ready at once if the block is contiguous, and there's space for it anywhere.
  claim if succeeds and not before.is_moving and (old self).has_space(room, own: block) {
    @ready_of(block) >= room
  }

  // Asking for more changes no forecast.
  claim if succeeds and max(before.size, room) >= before.ready() {
    every slot in 0..@slots.size {
      if (old @slots)[slot].is_moving { @schedule.wait_of(slot) == (old @schedule).wait_of(slot) }
    }
  }

  slot = @slot_of(block)
  proof what_a_block_holds(self, slot)
  proof space_is_as_the_holes_say(self, block, room)
  entry = @slots[slot]
  share = max(entry.size, room)
  if share - entry.share() > @spare { fail :no_room }
  @set_share(slot, entry.size, room)
  if share < entry.ready() {
    @reshape(slot, share, deadline: none)
  } else if not entry.is_moving {
    _ = @reshape_at_rest(slot, share, deadline: none)
  }

  @tell_shifter(slot)
  if room > @slots[slot].ready() { @shifter.ask(slot, @schedule.take_turn()) }
}

// The size that a block can surely reach now, which is never less than its size.
pub fn LiveHeap.ready_room(self, block: Block) -> Int fails Refusal {
  claim never allocates
  claim never frees
  claim succeeds == @has(block)
  claim if succeeds {
    result == @ready_of(block) and result >= @bytes_of(block).size
  }

  @slots[@slot_of(block)].ready()
}

// The capacity less, for each block, the larger of its size and its room.
pub fn LiveHeap.spare_bytes(self) -> Int {
  claim never allocates
  claim never frees
  claim 0 <= result == @memory.bytes.size - @slots.sum(entry => max(entry.size, entry.room))

  @spare
}

// Carries the moves on, the most urgent first, and shifts blocks for the waiting requests. It
// copies at most `budget` bytes. Returns how much of the budget it used, which is all of it unless
// every block is now contiguous.
pub fn LiveHeap.tick(edit self, budget: Size) -> ignorable Int {
  claim never allocates
  claim never frees
  claim 0 <= result <= budget
  claim result == budget or @schedule.size == 0

  // Nothing is shifted while a move that has a deadline is unfinished.
  claim if (old @shifter).first() is none or (old @schedule).is_urgent_after(budget) {
    is_served_in_order(old self, self)
  }

  // It copies no more than it reports, counting a byte each time that it's copied.
  claim @memory.copied() - (old @memory).copied() <= result
  claim skip_the_count never called
  claim every block: Block {
    if (old self).has(block) { @keeps(old self, block) }
  }

  // A shift that a tick begins isn't a later one.
  claim @has_no_new_later_shift(old self)

  // Every forecast comes down by just this budget, unless it's for a shift that began after the
  // first waiting request was asked. Only a request can set a contiguous block moving.
  spec turn_asked = (old @shifter).turn()
  claim every slot in 0..@slots.size {
    if (old @slots)[slot].is_moving and not (old @schedule).is_later(slot, turn_asked)
        or (old @shifter).first() is none {
      @schedule.wait_of(slot) == max((old @schedule).wait_of(slot) - budget, 0)
        and not @schedule.is_later(slot, @shifter.turn())
    }
  }

  @warm_slots()
  @ticks += 1
  turn = @shifter.turn() else return @carry_on(budget)
  @tick_with_requests(turn, budget)
}

// Returns how many more ticks with this budget will make a block contiguous, or 0 if it is now.
// That's exact, until a resize, a free or a smaller room changes the block's move or those ahead.
// But a shift that a drop or a room began while a request was waiting may have to give way to that
// request, so its forecast is only an estimate until the request is served or withdrawn.
pub fn LiveHeap.ticks_left(self, block: Block, budget: Size) -> Int fails Refusal {
  require budget > 0
  claim never allocates
  claim never frees
  claim succeeds == @has(block)
  claim if succeeds { result == @wait_of(block).ceil_div(budget) }

  slot = @slot_of(block)
  if @slots[slot].is_moving { @schedule.work_through(slot).ceil_div(budget) } else { 0 }
}
