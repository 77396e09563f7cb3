// A heap that moves a growing block a few bytes at a time, while it stays readable and writable.

pub module

part core/proofs/liveheap, core/proofs/spare

import ./core/directory { Resident }
import ./core/holes { Holes, Span, count_by_ends, is_clear, nowhere }
import ./core/layout { Layout, max_pieces, max_spans }
import ./core/memory { Memory, skip_the_count }
import ./core/move { Contents, Move }
import ./core/moves { Moves, contents_are_valid }
import ./core/placement {
  fits_anywhere, has_space, space_around, separate_place, sliding_place, standing_place,
}
import ./core/plan { Waiter }
import ./core/schedule { Due, Job, Schedule }
import ./core/shifter { Shifter }
import ./core/spread as model { Spread }
import ./core/stream

// The upper limit lets the heap number its records in 32 bits.
pub type BlockCount = Int where 1 <= it <= 1 << 26

// Names a block, wherever its bytes are, until it's freed. Use it only with the heap that made it.
pub type Block { slot: u32, generation: Int }
  claim @generation % 2 == 1  // A vacant slot's is even.

// A call that's refused has changed nothing.
pub type Refusal =
  | no_room
  | too_many_blocks
  | unknown_block
  | out_of_range
  | too_scattered
  | still_moving

pub Refusal is Shown {
  fn text(self) -> Text {
    match self {
      :no_room =>
        "the heap has too few spare bytes, or no stretch of free memory that's large enough"
      :too_many_blocks => "the heap already has max_blocks blocks"
      :unknown_block => "the block has been freed, or isn't from this heap"
      :out_of_range => "the bytes aren't all inside the block"
      :too_scattered =>
        "the block would be in over {max_pieces} pieces, so its move has to go first"
      :still_moving => "the block is still moving, so its move has to end first"
    }
  }
}

// The generation goes up when a slot is taken and again when it's freed, so no handle matches a
// vacant slot.
//
// A block's home is as long as its ready room, and only the first `size` bytes of it are in use. A
// move doesn't know that, and takes them all along.
type Slot {
  generation: Int = 0,
  home: Span = nowhere,
  size: Size = 0,
  room: Size = 0,
  is_moving: Bool = false,
  last_worked_on: Int = 0,  // The number of the tick.
  next_vacant: u32,
}

fn Slot.ready(self) -> Int { @home.size() }

// What a block takes from the spare bytes.
fn Slot.share(self) -> Int { max(@size, @room) }

const slots_warmed_by_a_tick = 64

pub type LiveHeap {
  memory: Memory,
  holes: Holes,
  slots: List<Slot>,
  first_vacant: u32,  // This is slots.size if there's no vacant slot.
  moves: Moves,
  schedule: Schedule,
  shifter: Shifter,
  spare: Size,
  ticks: Int = 0,
  next_to_warm: Size = 0,
  vacant: ProofOnly<List<u32>>,  // The vacant slots, with `first_vacant` last.
}
  claim @has_shape()

  // A moving block is in the schedule, with just the work that its move has left. No other is.
  claim every slot in 0..@slots.size { @is_scheduled(slot) }

  // Each byte of memory is either recorded as free, or is held by exactly one block.
  claim is_shared_out(@spreads(), @holes)

  claim @has_vacancies()

  // No byte is promised twice.
  claim @spare == @memory.bytes.size - shares(@slots)

  // No call brings a freed block's handle back into use.
  claim every pub method except [view] {
    every block: Block {
      if (old self).has_freed(block) { @has_freed(block) }
    }
  }

  claim every pub method except [view] {
    if (old self).is_trim() { @is_trim() }
  }
  claim every pub method except [view, set_room] {
    if (old self).has_no_promises() { @has_no_promises() }
  }

// The system hands out zeros lazily, so a tick that first touched a page would stall for as long as
// milliseconds. Filling the memory with anything else takes those page faults up front. Samples
// that are made of this byte are all but silent, as floats or as signed integers.
const unwritten: u8 = 1

// Each hole but the last ends where a block's span starts. The rest is for the holes that come
// and go while one block gives up its spans and takes others.
fn max_holes(max_blocks: Int) -> Int { (max_blocks + 2) * max_spans + 1 }

// Makes a heap with `capacity` bytes for its blocks. This is the only call that allocates.
pub fn LiveHeap.new(capacity: Size, max_blocks: BlockCount = 1024) -> LiveHeap {
  claim result.memory.bytes.size == capacity and result.slots.size == max_blocks
  claim every slot in 0..max_blocks { not result.is_live(slot) }
  claim result.is_trim() and result.has_no_promises()

  spec vacant = range_list(0, max_blocks).map(at => u32.wrap(max_blocks - 1 - at))
  prove every slot in 0..max_blocks { vacant[max_blocks - 1 - slot] == slot }
  LiveHeap {
    memory: Memory.new(List.filled(capacity, unwritten)),
    holes: Holes.new(capacity, max_holes(max_blocks)),
    slots: List.filled_by(max_blocks, slot => Slot { next_vacant: u32(slot + 1) }),
    first_vacant: 0,
    moves: Moves.new(capacity, max_blocks),
    schedule: Schedule.new(max_blocks),
    shifter: Shifter.new(max_blocks),
    spare: capacity,
    vacant: proof_only(vacant),
  }
}

// Makes a block in the first hole that's large enough. Its bytes aren't cleared.
pub fn LiveHeap.allocate(edit self, size: Size) -> Block fails Refusal {
  claim never allocates
  claim never frees
  claim identical(@memory, old @memory)
  claim if fails { identical(self, old self) }
  claim if (old self).is_full() {
    fails :too_many_blocks
  } else if size > old @spare or size > 0 and not (old self).has_space(size, own: none) {
    fails :no_room
  } else {
    succeeds
  }

  claim if succeeds {
    @has(result) and not (old self).has(result) and @bytes_of(result).size == size
  }

  claim if succeeds {
    @keeps_others(old self, result) and identical(@schedule, old @schedule)
  }

  slot = @first_vacant
  if slot == @slots.size { fail :too_many_blocks }
  if size > @spare { fail :no_room }
  proof what_a_block_holds(self, slot)
  proof free_means_unused(self)
  proof free_space_is_in_the_holes(self, size)
  home = if size == 0 {
    nowhere
  } else {
    reserve_outside(edit @holes, size, @shifter.fence()) else fail :no_room
  }

  prove if size > 0 {
    (old @holes).has(home.start) and (old @holes).has(home.end - 1)
  }

  prove if size > 0 { (old self).has_space_at(home.start, size, own: none) }

  edit entry = @slots[slot]
  entry.generation += 1
  entry.home = home
  entry.size = size
  @spare -= size
  @first_vacant = entry.next_vacant
  @vacant = proof_only(@vacant[..@vacant.size - 1])
  @shifter.note(slot, home, room: 0)
  proof one_block_trades((old self).spreads(), old @holes, @spreads(), @holes, slot)
  proof others_keep_their_bytes(old self, self, slot)
  Block { slot, generation: entry.generation }
}

inline fn reserve_outside(edit holes: Holes, size: Int, fence: Span) -> Span? {
  require size > 0
  proved require holes.records_left() > 0
  claim holes.has_spent(old holes, 1)
  claim if result is some(home) {
    home.end - home.start == size
      and is_clear(home.start, size, fence)
      and (old holes).has_all(home)
      and holes.is_without(old holes, home)
  } else {
    identical(holes, old holes) and not holes.has_space_outside(size, fence)
  }

  if fence.size() == 0 { return holes.reserve_first_fit(size) }
  home = Span.at((try holes.fit_outside(size, fence)).start, size)
  holes.reserve(home)
  home
}

// Gives a block's memory and its room back, and drops its move if it has one.
pub fn LiveHeap.free(edit self, block: Block) fails Refusal {
  claim never allocates
  claim never frees
  claim identical(@memory, old @memory)
  claim if fails { identical(self, old self) }
  claim succeeds == (old self).has(block)
  claim if succeeds { @has_freed(block) }
  claim not @has(block) and @keeps_others(old self, block) and @keeps_other_jobs(old self, block)

  slot = @slot_of(block)
  proof what_a_block_holds(self, slot)
  if @slots[slot].is_moving {
    @move_of(slot).layout.release_from(edit @holes)
    @schedule.remove(slot)
  } else {
    @holes.release(@slots[slot].home)
  }

  @spare += @slots[slot].share()
  @slots[slot] = Slot { generation: block.generation + 1, next_vacant: @first_vacant }
  @first_vacant = slot
  @vacant = proof_only(@vacant + [slot])
  @shifter.note(slot, nowhere, room: 0)
  proof one_block_trades((old self).spreads(), old @holes, @spreads(), @holes, slot)
  proof others_keep_their_bytes(old self, self, slot)  // Only this slot has changed.
}

pub fn LiveHeap.size_of(self, block: Block) -> Int fails Refusal {
  claim never allocates
  claim never frees
  claim succeeds == @has(block) and if succeeds { result == @bytes_of(block).size }

  @slots[@slot_of(block)].size
}

// Fills `out` with the block's bytes from `offset` on.
pub fn LiveHeap.read(self, block: Block, offset: Int, edit out: [u8]) fails Refusal {
  claim never allocates
  claim never frees
  claim succeeds == @has_range(block, offset, out.size)
  claim if succeeds { out == @bytes_of(block)[offset..offset + out.size] }

  entry = @slots[@slot_of(block)]
  if not 0 <= offset <= entry.size - out.size { fail :out_of_range }
  if entry.is_moving {
    @moves.read(block.slot, entry.home, @memory.bytes, offset, edit out)
  } else {
    stream.read_ahead(
      @memory.bytes[entry.home.start..entry.home.start + entry.size],
      offset,
      edit out,
    )
  }
}

// Overwrites the block's bytes from `offset` on.
pub fn LiveHeap.write(edit self, block: Block, offset: Int, bytes: [u8]) fails Refusal {
  claim never allocates
  claim never frees
  claim if fails { identical(self, old self) }
  claim succeeds == (old self).has_range(block, offset, bytes.size)
  claim if succeeds {
    was = (old self).bytes_of(block)
    @has(block) and @bytes_of(block) == was[..offset] + bytes + was[offset + bytes.size..]
  }

  claim @keeps_others(old self, block) and identical(@schedule, old @schedule)

  // It copies the bytes that it's given, and no others.
  claim @memory.copied() - (old @memory).copied() <= bytes.size
  claim skip_the_count never called

  entry = @slots[@slot_of(block)]
  if not 0 <= offset <= entry.size - bytes.size { fail :out_of_range }
  proof what_a_block_holds(self, block.slot)
  if entry.is_moving {
    @moves.write(block.slot, entry.home, edit @memory, offset, bytes)
  } else {
    @memory.store(entry.home.start + offset, bytes)
  }

  proof one_block_trades((old self).spreads(), old @holes, @spreads(), @holes, block.slot)
  proof others_keep_their_bytes(old self, self, block.slot)
}

// Lends all of a block's bytes, to read or change in place. It's none while the block is moving.
pub fn LiveHeap.view(self, block: Block) -> edit [u8]? fails Refusal {
  entry = @slots[@slot_of(block)]
  if entry.is_moving { none } else { @memory.lend(Span.at(entry.home.start, entry.size)) }
}

// Changes a block's size, and keeps the bytes that still fit. New bytes aren't cleared.
//
// The block has its new size at once, and this call copies nothing. If the block can't grow where
// it stands, later ticks move it, ahead of any move with a later deadline. The deadline can be on
// any clock, such as a count of ticks or of samples, as long as all the heap's are on the same one.
// A move that already has a deadline keeps the earlier of the two. A size within the block's
// ready room is never refused, starts no move, and gives no deadline to a shift.
pub fn LiveHeap.resize(edit self, block: Block, size: Size, deadline: Int) fails Refusal {
  claim never allocates
  claim never frees
  claim identical(@memory, old @memory)
  claim if fails { identical(self, old self) }
  claim @keeps_others(old self, block) and @keeps_other_jobs(old self, block)

  spec before = old @slots[block.slot]
  spec adds_up = max(size, before.room) - before.share() <= old @spare
  claim (fails :unknown_block) == not (old self).has(block)
  claim if fails :no_room { not adds_up or not (old self).has_space(size, own: block) }
  claim if succeeds { @slots[block.slot].room == before.room }

  // A block can always shrink, be given an earlier deadline at the size that it has, or grow within
  // its ready room. None of those starts a move.
  claim if (old self).has(block)
      and (size <= before.size or size <= before.ready() and (old self).is_trim()) {
    succeeds and (before.is_moving or not @slots[block.slot].is_moving)
  }

  // It gives up none of its room.
  claim if succeeds {
    @slots[block.slot].ready() == max(size, min(before.room, before.ready()))
  }

  // A contiguous block is never refused if there's that much free memory in a row.
  claim if (old self).has(block) and (old self).wait_of(block) == 0 and adds_up {
    succeeds or not (old self).has_space(size, own: none)
  }

  // The block keeps the bytes that still fit.
  claim if succeeds {
    was = (old self).bytes_of(block)
    @has(block)
      and @bytes_of(block).size == size
      and @bytes_of(block)[..min(size, was.size)] == was[..min(size, was.size)]
  }

  // Its move has this deadline, unless it already had an earlier one, or it's a shift and the size
  // is within the ready room.
  spec stays_a_shift = (old @schedule).is_shift(block.slot) and size <= before.ready()
  claim if succeeds and @due_of(block) is some(due) {
    was = (old self).due_of(block) else Due.by(deadline)
    due == if stays_a_shift { was } else { min(was, Due.by(deadline)) }
  }

  // So recording into a room that's still being made delays no move that has a deadline.
  claim if stays_a_shift { @schedule.keeps_urgent_waits(old @schedule) }

  // A contiguous block that shrinks, or that no other block is in the way of, stays where it
  // stands.
  claim if (old self).has(block) and not before.is_moving and adds_up {
    if every address in before.home.end..before.home.start + size {
      (old self).is_unused(address) and not (old self).fence_for(block).has(address)
    } {
      succeeds
        and @slots[block.slot].home.start == before.home.start
        and not @slots[block.slot].is_moving
        and identical(@schedule, old @schedule)
    }
  }

  // So does any block whose bytes that still fit lie in a row, whatever move it was on, unless
  // that move is what gives it its room.
  claim if (old self).has(block)
      and adds_up
      and size > min(before.room, before.ready())
      and (old self).spread_of(block.slot).stands_at(size) is some(start) {
    if (old self).has_space_at(start, size, own: block) {
      succeeds and identical(@spread_of(block.slot), Spread.at_home(Span.at(start, size)))
    }
  }

  slot = @slot_of(block)
  proof what_a_block_holds(self, slot)
  proof space_is_as_the_holes_say(self, block, size)
  entry = @slots[slot]
  if max(size, entry.room) - entry.share() > @spare { fail :no_room }
  if size > entry.ready() {
    @reshape(slot, size, deadline)
    @set_share(slot, size, entry.room)
  } else {
    @set_share(slot, size, entry.room)
    if entry.ready() > entry.room { @reshape(slot, max(size, entry.room), deadline: none) }
    if entry.is_moving { @schedule.bring_forward(slot, Due.by(deadline)) }
  }

  @tell_shifter(slot)
}

// Drops a contiguous block's first `count` bytes, so that the byte after them is at offset 0. This
// call copies nothing, and takes no longer for a large block.
//
// As with a shrink, the block keeps its room and what's ready of it. If the memory after it isn't
// free for that, ticks shift it, and it's moving until they have.
pub fn LiveHeap.drop_start(edit self, block: Block, count: Size) fails Refusal {
  claim never allocates
  claim never frees
  claim identical(@memory, old @memory)
  claim if fails or count == 0 { identical(self, old self) }
  claim @keeps_others(old self, block) and @keeps_other_jobs(old self, block)
  claim @schedule.keeps_waits(old @schedule, block.slot)
  claim if not (old self).has(block) {
    fails :unknown_block
  } else if count > (old self).bytes_of(block).size {
    fails :out_of_range
  } else if (old self).wait_of(block) > 0 {
    fails :still_moving
  } else {
    succeeds
  }

  claim if succeeds {
    @has(block) and @bytes_of(block) == (old self).bytes_of(block)[count..]
  }

  // It gives up none of its room.
  spec before = old @slots[block.slot]
  spec kept_room = min(before.room, before.ready())
  claim if succeeds {
    @room_of(block) == before.room and @ready_of(block) >= kept_room
  }

  // It stays contiguous, unless its room needs memory that another block holds or has had cleared.
  claim if succeeds and every address in before.home.end..before.home.start + count + kept_room {
    (old self).is_unused(address) and not (old self).fence_for(block).has(address)
  } {
    @wait_of(block) == 0
  }

  // If its room doesn't need them, the dropped bytes are free at once.
  claim if succeeds and kept_room <= before.size - count {
    every address in before.home.start..before.home.start + count { @is_unused(address) }
  }

  slot = @slot_of(block)
  proof what_a_block_holds(self, slot)
  entry = @slots[slot]
  if count > entry.size { fail :out_of_range }
  if entry.is_moving { fail :still_moving }
  if count == 0 { return }

  ready = max(entry.size - count, min(entry.room, entry.ready()))
  if count == entry.size {
    // With no bytes to keep, it's a shrink, and the home can start where it did.
    @set_share(slot, 0, entry.room)
    _ = @resize_in_place(slot, ready)
  } else {
    // The ready room counts from the block's new start, so it may have to end further up.
    growth = Span { start: entry.home.end, end: entry.home.start + count + ready }
    proof space_is_as_the_holes_say(self, block, count + ready)
    stays = not growth.meets(@shifter.fence_for(slot)) and @resize_in_place(slot, count + ready)
    if stays { @cut_start(slot, count) } else { @cut_and_shift(slot, count, ready) }
  }

  @tell_shifter(slot)
}

// Promises that a block may grow to this size, until another room is set or the block is freed.
// It's only refused if too few bytes are spare. This call copies nothing, and leaves the block's
// size alone.
//
// The room is ready at once if the block is contiguous and a resize would succeed. Otherwise the
// request waits its turn, and ticks shift blocks until `ready_room` has reached it.
pub fn LiveHeap.set_room(edit self, block: Block, room: Size) fails Refusal {
  claim never allocates
  claim never frees
  claim identical(@memory, old @memory)
  claim if fails { identical(self, old self) }
  claim @keeps_others(old self, block) and @keeps_other_jobs(old self, block)

  // Room is granted whenever the bytes add up.
  spec before = old @slots[block.slot]
  claim if not (old self).has(block) {
    fails :unknown_block
  } else if max(before.size, room) - before.share() > old @spare {
    fails :no_room
  } else {
    succeeds
  }

  claim if succeeds {
    now = @slots[block.slot]
    @has(block)
      and @bytes_of(block) == (old self).bytes_of(block)
      and now.room == room
      and min(before.ready(), now.share()) <= now.ready() <= now.share()
  }

  // It's ready at once if the block is contiguous, and there's space for it anywhere.
  claim if succeeds and not before.is_moving and (old self).has_space(room, own: block) {
    @ready_of(block) >= room
  }

  // Asking for more changes no forecast.
  claim if succeeds and max(before.size, room) >= before.ready() {
    every slot in 0..@slots.size {
      if (old @slots)[slot].is_moving { @schedule.wait_of(slot) == (old @schedule).wait_of(slot) }
    }
  }

  slot = @slot_of(block)
  proof what_a_block_holds(self, slot)
  proof space_is_as_the_holes_say(self, block, room)
  entry = @slots[slot]
  share = max(entry.size, room)
  if share - entry.share() > @spare { fail :no_room }
  @set_share(slot, entry.size, room)
  if share < entry.ready() {
    @reshape(slot, share, deadline: none)
  } else if not entry.is_moving {
    _ = @reshape_at_rest(slot, share, deadline: none)
  }

  @tell_shifter(slot)
  if room > @slots[slot].ready() { @shifter.ask(slot, @schedule.take_turn()) }
}

// The size that a block can surely reach now, which is never less than its size.
pub fn LiveHeap.ready_room(self, block: Block) -> Int fails Refusal {
  claim never allocates
  claim never frees
  claim succeeds == @has(block)
  claim if succeeds {
    result == @ready_of(block) and result >= @bytes_of(block).size
  }

  @slots[@slot_of(block)].ready()
}

// The capacity less, for each block, the larger of its size and its room.
pub fn LiveHeap.spare_bytes(self) -> Int {
  claim never allocates
  claim never frees
  claim 0 <= result == @memory.bytes.size - @slots.sum(entry => max(entry.size, entry.room))

  @spare
}

// Carries the moves on, the most urgent first, and shifts blocks for the waiting requests. It
// copies at most `budget` bytes. Returns how much of the budget it used, which is all of it unless
// every block is now contiguous.
pub fn LiveHeap.tick(edit self, budget: Size) -> ignorable Int {
  claim never allocates
  claim never frees
  claim 0 <= result <= budget
  claim result == budget or @schedule.size == 0

  // Nothing is shifted while a move that has a deadline is unfinished.
  claim if (old @shifter).first() is none or (old @schedule).is_urgent_after(budget) {
    is_served_in_order(old self, self)
  }

  // It copies no more than it reports, counting a byte each time that it's copied.
  claim @memory.copied() - (old @memory).copied() <= result
  claim skip_the_count never called
  claim every block: Block {
    if (old self).has(block) { @keeps(old self, block) }
  }

  // Every forecast comes down by just this budget, unless it's for a shift that began after the
  // first waiting request was asked. Only a request can set a contiguous block moving.
  spec turn_asked = (old @shifter).turn()
  claim every slot in 0..@slots.size {
    if (old @slots)[slot].is_moving and not (old @schedule).is_later(slot, turn_asked)
        or (old @shifter).first() is none {
      @schedule.wait_of(slot) == max((old @schedule).wait_of(slot) - budget, 0)
        and not @schedule.is_later(slot, @shifter.turn())
    }
  }

  @warm_slots()
  @ticks += 1
  turn = @shifter.turn() else return @carry_on(budget)
  @shifter.begin_tick(budget, slot => home_if_used(@slots[slot]))
  used = @carry_on(min(budget, @schedule.work_until(turn)))
  if used == budget { return used }

  // So all the moves that aren't later have ended in this tick.
  prove every slot in 0..@slots.size {
    if (old @slots)[slot].is_moving and not (old @schedule).is_later(slot, turn_asked) {
      (old @schedule).wait_of(slot) <= budget
        and not @slots[slot].is_moving
        and @slots[slot].last_worked_on == @ticks
    }
  }

  @serve_requests(budget, used)
}

// Returns how many more ticks with this budget will make a block contiguous, or 0 if it is now.
// That's exact, until a resize, a free or a smaller room changes the block's move or those ahead.
// But a shift that a drop or a room began while a request was waiting may have to give way to that
// request, so its forecast is only an estimate until the request is served or withdrawn.
pub fn LiveHeap.ticks_left(self, block: Block, budget: Size) -> Int fails Refusal {
  require budget > 0
  claim never allocates
  claim never frees
  claim succeeds == @has(block)
  claim if succeeds { result == @wait_of(block).ceil_div(budget) }

  slot = @slot_of(block)
  if @slots[slot].is_moving { @schedule.work_through(slot).ceil_div(budget) } else { 0 }
}

// Works on the moves that have begun, and returns how much of the budget that took.
fn LiveHeap.carry_on(edit self, budget: Size) -> Int {
  claim 0 <= result <= budget
  claim result == budget or @schedule.size == 0
  claim is_served_in_order(old self, self) and @keeps_all(old self) and @has_only_worked(old self)
  claim @memory.copied() - (old @memory).copied() <= result
  claim every slot in 0..@slots.size {
    @schedule.wait_of(slot) == max((old @schedule).wait_of(slot) - budget, 0)
  }

  var used = 0
  while used < budget {
    // The jobs are worked on in order, and nothing else changes.
    invariant @slots.size == old @slots.size and is_served_in_order(old self, self)
    invariant @keeps_all(old self) and @has_only_worked(old self)

    // Each byte of budget pays for one byte's copying, and brings every job one byte nearer its
    // end.
    invariant @memory.copied() - (old @memory).copied() <= used and every slot in 0..@slots.size {
      @schedule.wait_of(slot) == max((old @schedule).wait_of(slot) - used, 0)
    }

    job = @schedule.most_urgent() else break
    allowance = min(job.work, budget - used)
    @work_on(job, allowance)
    used += allowance
  }

  used
}

// Shifts blocks with what's left of a tick's budget, once the moves that began before the first
// request was asked are over. Returns how much has been used in all.
fn LiveHeap.serve_requests(edit self, budget: Size, used_before: Int) -> Int {
  proved require 0 <= used_before <= budget
  claim used_before <= result <= budget and (result == budget or @schedule.size == 0)
  claim @memory.copied() - (old @memory).copied() <= result - used_before
  claim @keeps_all(old self) and @spares_the_finished(old self)

  var used = used_before
  while used < budget and @shifter.turn() is some(turn) {
    invariant used_before <= used <= budget
    invariant @memory.copied() - (old @memory).copied() <= used - used_before
    invariant @keeps_all(old self) and @spares_the_finished(old self)

    if @schedule.most_urgent() is some(job) {
      allowance = min(job.work, budget - used)
      if not job.is_later(turn) or @lets_go_first(job, allowance) {
        used += @carry_on(allowance)
        continue
      }
    }

    if not @shifter.take_action(has_copied: used > 0, later_shifts: @schedule.size) { break }
    used += @make_room(budget - used) else break
  }

  used + @carry_on(budget - used)
}

fn LiveHeap.lets_go_first(edit self, job: Job, allowance: Int) -> Bool {
  claim identical(self, LiveHeap { ..old self, shifter: @shifter })

  waiter = @waiter(@shifter.first() else panic("a request is waiting"))
  @shifter.lets_go_first(@holes, waiter, job.work, allowance, span => {
    stray_in(span, @schedule.pending(), @slots, @moves)
  })
}

// Slots are first used in order, so those after one that has never been used haven't been either.
fn home_if_used(entry: Slot) -> Span? {
  if entry.generation > 0 { entry.home } else { none }
}

// Takes one action for the first waiting request. Returns how much of the budget that took, or none
// if there's no action to take in this tick.
fn LiveHeap.make_room(edit self, budget: Size) -> Int? {
  claim 0 <= (result else 0) <= budget
  claim @memory.copied() - (old @memory).copied() <= (result else 0)
  claim @keeps_all(old self) and @spares_the_finished(old self)

  slot = try @shifter.first()
  entry = @slots[slot]
  if entry.room <= entry.ready() { panic("only a block that lacks room is waiting") }
  if not is_settled(entry, @ticks) {
    if not entry.is_moving and not @shifter.is_jostled { return none }
  } else if @reshape_at_rest(slot, entry.room, deadline: none) {
    @tell_shifter(slot)
    @bring_forward(slot)
    return 0
  }

  action = try @shifter.next_action(
    @holes,
    @waiter(slot),
    other => is_settled(@slots[other], @ticks),
    span => stray_in(span, @schedule.pending(), @slots, @moves),
  )
  match action {
    :shift(other, home) => @shift(other, home)
    :grow(home) => @shift(slot, home)
    :wait_for(other) => return @finish_early(other, budget)
    :start_over => {}
  }

  0
}

// Puts a shift ahead of any that began after the first waiting request was asked. No request will
// then overtake it.
fn LiveHeap.bring_forward(edit self, slot: u32) {
  require slot < @slots.size
  claim @spares_others(old self, slot) and @keeps_all(old self) and @slots == old @slots

  if @shifter.turn() is some(turn) { @schedule.bring_forward(slot, Due.in_turn(turn)) }
}

// Works on a later shift that holds the request up, ahead of the others. Returns how much of the
// budget that took, or none if the block's move is over already.
fn LiveHeap.finish_early(edit self, slot: u32, budget: Size) -> Int? {
  require slot < @slots.size
  claim 0 <= (result else 0) <= budget
  claim @memory.copied() - (old @memory).copied() <= (result else 0)
  claim @keeps_all(old self) and @spares_the_finished(old self)

  if not @slots[slot].is_moving { return none }
  @bring_forward(slot)
  used = @carry_on(min(@schedule.work_through(slot), budget))

  // No exact forecast has been given for it, so it can be shifted in this very tick.
  @slots[slot].last_worked_on = 0
  used
}

// Some memory in a span that a moving block holds outside its home, if there is any.
fn stray_in(span: Span, jobs: [Job], slots: [Slot], moves: Moves) -> Resident? {
  for job in reverse jobs {
    stray = moves.stray_in(job.slot, slots[job.slot].home, span) else continue
    return Resident { slot: job.slot, home: stray }
  }

  none
}

fn LiveHeap.waiter(self, slot: u32) -> Waiter {
  entry = @slots[slot]
  Waiter.new(entry.home, entry.size, entry.room, @holes.capacity)
}

// Carries out an action that the shifter has proposed. Nothing is proved of that, so it's checked
// here.
fn LiveHeap.shift(edit self, slot: u32, home: Span) {
  require slot < @slots.size, is_settled(@slots[slot], @ticks)
  require 0 < home.size(), @slots[slot].ready() <= home.size() <= @slots[slot].share()
  claim identical(@memory, old @memory) and @keeps_all(old self)
  claim @spares_the_finished(old self)

  if home.size() > @slots[slot].ready() { @drop_unused_room(slot) }
  @start_move(slot, home, deadline: none)
  @tell_shifter(slot)
  @bring_forward(slot)
}

// A block whose move has ended in this tick has to be contiguous when it returns, as was forecast.
fn is_settled(entry: Slot, tick: Int) -> Bool {
  not entry.is_moving and entry.last_worked_on != tick
}

inline fn LiveHeap.tell_shifter(edit self, slot: u32) {
  @shifter.note(slot, @slots[slot].home, @slots[slot].room)
}

// Does some or all of the most urgent job.
fn LiveHeap.work_on(edit self, job: Job, allowance: Int) {
  proved require @schedule.most_urgent() == job and 0 < allowance <= job.work
  claim @memory.copied() - (old @memory).copied() <= allowance
  claim @keeps_all(old self) and @ticks == old @ticks and identical(@shifter, old @shifter)
  claim @slots == (old @slots).with_item_at(job.slot, Slot {
    ..(old @slots)[job.slot],
    is_moving: allowance < job.work,
    last_worked_on: @ticks,
  })

  claim @moves.differs_only_in(old @moves, job.slot)
  claim @schedule.has_worked(old @schedule, allowance)

  proof what_a_block_holds(self, job.slot)
  @moves.advance(job.slot, @slots[job.slot].home, edit @memory, allowance, edit @holes)
  @schedule.record_work(allowance)
  @slots[job.slot].is_moving = allowance < job.work
  @slots[job.slot].last_worked_on = @ticks
  proof at_rest_when_done(@moves.contents(job.slot), @slots[job.slot].home)
  proof one_block_trades((old self).spreads(), old @holes, @spreads(), @holes, job.slot)
  proof others_keep_their_bytes(old self, self, job.slot)
}

// The audio that streams through the cache pushes the slots out of it, and then a call on a block
// has to wait for memory before it can even begin. So each tick touches the next few, in turn.
fn LiveHeap.warm_slots(edit self) {
  end = min(@next_to_warm + slots_warmed_by_a_tick, @slots.size)
  for slot in @next_to_warm..end { @slots.prefetch(slot) }
  @next_to_warm = if end == @slots.size { 0 } else { end }
}

fn LiveHeap.set_share(edit self, slot: u32, size: Size, room: Size) {
  proved require @is_live(slot) and size <= @slots[slot].ready()
  proved require max(size, room) - @slots[slot].share() <= @spare
  claim identical(self, LiveHeap { ..old self, slots: @slots, spare: @spare })
  claim @slots == (old @slots).with_item_at(slot, Slot { ..(old @slots)[slot], size, room })
  claim @spares_others(old self, slot)
    and identical(@contents_of(slot), (old self).contents_of(slot))
  spec kept = min(size, (old @slots)[slot].size)
  claim @bytes_in(slot).size == size
    and @bytes_in(slot)[..kept] == (old self).bytes_in(slot)[..kept]

  @spare -= max(size, room) - @slots[slot].share()
  @slots[slot].size = size
  @slots[slot].room = room
}

// Gives a block a home of this size, which is no less than the block's.
fn LiveHeap.reshape(edit self, slot: u32, size: Size, deadline: Int?) fails Refusal {
  proved require @is_live(slot) and size >= @slots[slot].size
  spec was = (old @slots)[slot]
  claim if succeeds {
    @is_reshaped(old self, slot, size, deadline)
  } else {
    identical(self, old self)
  }

  claim if fails {
    size > was.ready() and (fails :no_room or fails :too_scattered and was.is_moving)
  }

  claim if fails :no_room { not (old self).fits(slot, size) }
  claim if not was.is_moving and (old self).is_open_after(slot, size) {
    succeeds and @has_stayed(old self, slot)
  }

  claim if (old self).spread_of(slot).stands_at(size) is some(start)
      and (old self).fits_at(slot, start, size) {
    succeeds and identical(@spread_of(slot), Spread.at_home(Span.at(start, size)))
  }

  proof what_a_block_holds(self, slot)
  if @slots[slot].is_moving {
    current = @move_of(slot)
    @retarget(slot, current, @choose_move(current, size, @shifter.fence_for(slot)), deadline)
  } else if not @reshape_at_rest(slot, size, deadline) {
    fail :no_room
  }
}

// The same for a contiguous block. Returns false, and changes nothing, if there's no space.
fn LiveHeap.reshape_at_rest(edit self, slot: u32, size: Size, deadline: Int?) -> Bool {
  proved require @is_live(slot) and not @slots[slot].is_moving and size >= @slots[slot].size
  claim if result {
    @is_reshaped(old self, slot, size, deadline)
  } else {
    identical(self, old self)
  }

  claim result or not (old self).fits(slot, size)
  claim if (old self).is_open_after(slot, size) { result and @has_stayed(old self, slot) }

  proof free_means_unused(self)
  fence = @shifter.fence_for(slot)
  stood = @slots[slot].home
  growth = Span { start: stood.end, end: stood.start + size }
  if not growth.meets(fence) and @resize_in_place(slot, size) { return true }
  if separate_place(@holes, size, fence) is some(home) {
    @drop_unused_room(slot)
    @start_direct_move(slot, home, deadline)
    return true
  }

  if space_around(@holes, stood) < size { return false }
  home = sliding_place(@holes, Layout.contiguous(stood), size, fence) else return false
  @drop_unused_room(slot)
  @start_move(slot, home, deadline)
  true
}

// A block that's about to be sent to a larger home needn't copy the bytes beyond its size.
fn LiveHeap.drop_unused_room(edit self, slot: u32) {
  proved require @is_live(slot) and not @slots[slot].is_moving
  claim @is_reshaped(old self, slot, @slots[slot].size, deadline: none)
    and @has_stayed(old self, slot)
  claim every address: Int { @holes.has(address) or not (old @holes).has(address) }

  size = @slots[slot].size
  if size < @slots[slot].ready() { _ = @resize_in_place(slot, size) }
}

// Sends a contiguous block to a home that may overlap it.
fn LiveHeap.start_move(edit self, slot: u32, home: Span, deadline: Int?) {
  proved require @is_live(slot) and home.end - home.start >= @slots[slot].size
  claim @is_reshaped(old self, slot, home.end - home.start, deadline)

  current = @move_of(slot)
  if not has_space(@holes, current.layout, home) {
    panic("a block is only sent where it has space")
  }

  move = current.retargeted(home) else panic("a block's first move has only a few pieces")
  @retarget(slot, current, move, deadline)
}

fn LiveHeap.choose_move(self, current: Move, size: Size, fence: Span) -> Move fails Refusal {
  proved require current.is_valid() and current.layout.spread.is_reserved_in(@holes)
  claim if fails :no_room {
    size > 0 and not fits_anywhere(current.layout.spread, @holes, size, fence)
  }

  claim if fails { fails :no_room or fails :too_scattered }
  claim if size <= current.layout.spread.size() { succeeds }
  claim if succeeds {
    home = result.layout.home
    result.is_valid()
      and result.continues(current)
      and home.end - home.start == size
      and current.layout.spread.has_space(@holes, home.start, home.end)
  }

  claim if current.layout.spread.stands_at(size) is some(start)
      and current.layout.spread.has_space(@holes, start, start + size)
      and is_clear(start, size, fence) {
    succeeds and identical(result.layout.spread, Spread.at_home(Span.at(start, size)))
  }

  layout = current.layout
  if standing_place(@holes, layout, size, fence) is some(home) { return current.called_off(home) }

  // A block that's moving carries on or turns back, if there's space, whichever is less work.
  onward = Span.at(layout.home.start, size)
  back = Span.at(current.origin, size)
  growth = Span { start: layout.home.end, end: onward.end }
  can_go_on = not growth.meets(fence) and has_space(@holes, layout, onward)
  can_turn_back = back != onward and not back.meets(fence) and has_space(@holes, layout, back)
  move = match (can_go_on, can_turn_back) {
    (true, true) => lesser(current.retargeted(onward), current.retargeted(back))
    (true, false) => current.retargeted(onward)
    (false, true) => current.retargeted(back)
    (false, false) => {
      // A hole that's separate from the block is better than a slide, which has to swap bytes.
      home = separate_place(@holes, size, fence)
        else sliding_place(@holes, layout, size, fence)
        else fail :no_room
      current.retargeted(home)
    }
  }

  move else fail :too_scattered
}

// Replaces the move that a block is on, which is one with no work if the block is contiguous.
fn LiveHeap.retarget(edit self, slot: u32, current: Move, move: Move, deadline: Int?) {
  proved require @is_live(slot)
    and current.is_valid()
    and identical(current.contents(), @contents_of(slot))
  proved require move.is_valid() and move.continues(current)
  proved require move.layout.spread.size() >= @slots[slot].size
  proved require current.layout.spread.has_space(
    @holes, move.layout.home.start, move.layout.home.end,
  )
  claim @is_reshaped(old self, slot, move.layout.spread.size(), deadline)
  claim identical(@spread_of(slot), move.layout.spread)

  proof what_a_block_holds(self, slot)
  trade_memory(edit @holes, current.layout, move.layout)
  @moves.put(slot, move)
  job = Job.new(slot, @schedule.due_for(deadline), move.work)
  send(edit @slots[slot], move.layout.home, edit @schedule, job)
  proof at_rest_when_done(move.contents(), move.layout.home)
  proof one_block_trades((old self).spreads(), old @holes, @spreads(), @holes, slot)
  proof others_keep_their_bytes(old self, self, slot)
}

// Gives up the memory that a block held, and takes what it holds now.
fn trade_memory(edit holes: Holes, before: Layout, after: Layout) {
  proved require before.is_valid() and before.spread.is_reserved_in(holes)
  proved require after.is_valid() and after.spread.continues(before.spread)
  proved require before.spread.has_space(holes, after.home.start, after.home.end)
  proved require holes.records_left() >= 2 * max_spans
  claim after.spread.has_traded(before.spread, holes, old holes)

  // If its home has only grown, and into free memory, then it still holds all the rest.
  growth = Span { start: before.home.end, end: after.home.end }
  has_grown = after.home.start == before.home.start and growth.size() >= 0
  if has_grown and holes.reserve_if_free(growth) { return }

  before.release_from(edit holes)
  after.reserve_in(edit holes)
}

fn lesser(first: Move?, second: Move?) -> Move? {
  if first is some(a) and second is some(b) and b.work < a.work {
    second
  } else {
    first else second
  }
}

// Sends a contiguous block to a larger home that's all free.
fn LiveHeap.start_direct_move(edit self, slot: u32, home: Span, deadline: Int?) {
  proved require @is_live(slot) and not @slots[slot].is_moving and @holes.has_all(home)
  proved require home.end - home.start > @slots[slot].home.end - @slots[slot].home.start
  claim @is_reshaped(old self, slot, home.end - home.start, deadline)

  proof what_a_block_holds(self, slot)
  from = @slots[slot].home
  prove from.start == from.end
    or not from.has(max(from.start, home.start))
    or not home.has(max(from.start, home.start))
  @holes.reserve(home)
  @moves.begin_direct(slot, from, home)
  job = Job.new(slot, @schedule.due_for(deadline), from.size())
  send(edit @slots[slot], home, edit @schedule, job)
  proof at_rest_when_done(@moves.contents(slot), home)
  prove @is_scheduled(slot)  // Without this step, the proof takes a long search.
  proof one_block_trades((old self).spreads(), old @holes, @spreads(), @holes, slot)
  proof others_keep_their_bytes(old self, self, slot)
}

// The move has to be stored, and its memory reserved. A move with no work is over at once.
fn send(edit entry: Slot, home: Span, edit schedule: Schedule, job: Job) {
  entry.home = home
  entry.is_moving = job.work > 0
  if entry.is_moving { schedule.put(job) } else { schedule.remove(job.slot) }
}

fn LiveHeap.move_of(self, slot: u32) -> Move {
  require slot < @slots.size
  claim result.is_valid() and identical(result.contents(), @contents_of(slot))
  claim result.layout.home == @slots[slot].home

  entry = @slots[slot]
  if entry.is_moving { @moves.get(slot, entry.home) } else { Move.at_rest(entry.home) }
}

// Returns false, and changes nothing, if the block would run into memory that isn't free.
fn LiveHeap.resize_in_place(edit self, slot: u32, size: Size) -> Bool {
  proved require @is_live(slot) and not @slots[slot].is_moving and size >= @slots[slot].size
  spec before = (old @slots)[slot].home
  claim result == every address in before.end..before.start + size { (old self).is_unused(address) }
  claim if result {
    @is_reshaped(old self, slot, size, deadline: none) and @has_stayed(old self, slot)
  } else {
    identical(self, old self)
  }

  claim if before.start + size <= before.end {
    every address: Int { @holes.has(address) or not (old @holes).has(address) }
  }

  claim every address in before.start + size..before.end { @is_unused(address) }

  proof what_a_block_holds(self, slot)
  proof free_means_unused(self)
  home = @slots[slot].home
  end = home.start + size
  if end <= home.end {
    @holes.release(Span { start: end, end: home.end })
  } else if not @holes.reserve_if_free(Span { start: home.end, end }) {
    return false
  }

  @slots[slot].home.end = end

  // The block holds just its home, before and after, and that's inside the memory.
  prove every address: Int {
    (old self).spread_of(slot).holds(address) == home.has(address)
      and @spread_of(slot).holds(address) == (home.start <= address < end)
  }

  // Its first and last bytes show that.
  prove end <= home.end or (old @holes).has(home.end) and (old @holes).has(end - 1)
  proof one_block_trades((old self).spreads(), old @holes, @spreads(), @holes, slot)
  proof others_keep_their_bytes(old self, self, slot)  // Only this slot has changed.
  proof free_means_unused(self)
  true
}

// Takes its first bytes off a contiguous block and its home, and gives that memory back.
fn LiveHeap.cut_start(edit self, slot: u32, count: Size) {
  spec was = (old @slots)[slot]
  proved require @is_live(slot) and not @slots[slot].is_moving and count <= @slots[slot].size
  claim @has_dropped(old self, slot, count) and identical(@schedule, old @schedule)
  claim identical(@shifter, old @shifter) and not @slots[slot].is_moving
  claim @slots[slot].home == Span { ..was.home, start: was.home.start + count }
  claim every address in was.home.start..was.home.start + count { @is_unused(address) }

  entry = @slots[slot]
  @set_share(slot, entry.size - count, entry.room)
  proof what_a_block_holds(self, slot)
  @holes.release(Span.at(entry.home.start, count))
  @slots[slot].home.start += count
  proof one_block_trades((old self).spreads(), old @holes, @spreads(), @holes, slot)
  proof others_keep_their_bytes(old self, self, slot)  // Only this slot has changed.
  proof free_means_unused(self)
}

// The same, but it also sends the block to a home of at least `ready` bytes. The end of its old
// home will do, unless the first waiting request has a use for the shift.
fn LiveHeap.cut_and_shift(edit self, slot: u32, count: Size, ready: Size) {
  proved require @is_live(slot) and not @slots[slot].is_moving and count <= @slots[slot].size
  proved require ready >= @slots[slot].size - count
  claim @has_dropped(old self, slot, count) and @schedule.keeps_waits(old @schedule, slot)
  claim ready <= @slots[slot].ready() <= @slots[slot].room

  var home = Span.at(@slots[slot].home.end - ready, ready)
  if @shifter.first() is some(first) {
    home = @shifter.redirect(@holes, @waiter(first), home) else home
  }

  if not ready <= home.size() <= @slots[slot].room {
    panic("a shift keeps within the block's room")
  }

  @cut_start(slot, count)
  @drop_unused_room(slot)
  @start_move(slot, home, deadline: none)
}

fn LiveHeap.slot_of(self, block: Block) -> u32 fails Refusal {
  if not @has(block) { fail :unknown_block }
  block.slot
}

fn LiveHeap.has(self, block: Block) -> Bool {
  @slots.get(block.slot)?.generation == block.generation
}

// Whether a block has been allocated, and not yet freed.
pub spec fn LiveHeap.holds(self, block: Block) -> Bool { @has(block) }

// Whether a block has been allocated, and then freed.
pub spec fn LiveHeap.has_freed(self, block: Block) -> Bool {
  @slots.get(block.slot) is some(entry) and entry.generation > block.generation
}

// How much budget the ticks have to use before a block is contiguous.
pub spec fn LiveHeap.wait_of(self, block: Block) -> Int { @schedule.wait_of(block.slot) }

// Whether a block is on a shift that began after the first waiting request was asked.
pub spec fn LiveHeap.is_later(self, block: Block) -> Bool {
  @schedule.is_later(block.slot, @shifter.turn())
}

pub spec fn LiveHeap.ready_of(self, block: Block) -> Int {
  if @has(block) { @slots[block.slot].ready() } else { 0 }
}

pub spec fn LiveHeap.room_of(self, block: Block) -> Int {
  if @has(block) { @slots[block.slot].room } else { 0 }
}

// A block's bytes, wherever they are. The claims on `read` and `write` tie this to what a user
// sees.
pub spec fn LiveHeap.bytes_of(self, block: Block) -> List<u8> {
  if @has(block) { @bytes_in(block.slot) } else { [] }
}

pub spec fn LiveHeap.has_range(self, block: Block, offset: Int, size: Int) -> Bool {
  @has(block) and 0 <= offset <= @bytes_of(block).size - size
}

// Whether a block is still there, with the same bytes and the same room, and no less of it ready.
pub spec fn LiveHeap.keeps(self, before: LiveHeap, block: Block) -> Bool {
  @has(block)
    and @bytes_of(block) == before.bytes_of(block)
    and @slots[block.slot].room == before.slots.get(block.slot)?.room
    and @ready_of(block) >= before.ready_of(block)
}

pub spec fn LiveHeap.keeps_others(self, before: LiveHeap, block: Block) -> Bool {
  every other: Block {
    if other != block and before.has(other) { @keeps(before, other) }
  }
}

// Whether the other blocks' moves have the deadlines and the work that they had.
spec fn LiveHeap.keeps_other_jobs(self, before: LiveHeap, block: Block) -> Bool {
  every slot, job in before.schedule.by_slot {
    slot == block.slot or @schedule.by_slot.get(slot) == some(job)
  }
}

spec fn LiveHeap.due_of(self, block: Block) -> Due? {
  if @schedule.by_slot.get(block.slot) is some(some(job)) { job.due() } else { none }
}

spec fn LiveHeap.is_full(self) -> Bool {
  every slot in 0..@slots.size { @is_live(slot) }
}

// Whether this many bytes in a row are unused, or else held by the block `own`, and haven't been
// cleared for another block.
spec fn LiveHeap.has_space(self, size: Int, own: Block?) -> Bool {
  any start in 0..@memory.bytes.size { @has_space_at(start, size, own) }
}

spec fn LiveHeap.has_space_at(self, start: Int, size: Int, own: Block?) -> Bool {
  is_clear(start, size, @fence_for(own)) and every address in start..start + size {
    @is_unused(address) or own is some(block) and @spread_of(block.slot).holds(address)
  }
}

// It's empty unless another block's request is waiting.
spec fn LiveHeap.fence_for(self, own: Block?) -> Span {
  if own is some(block) { @shifter.fence_for(block.slot) } else { @shifter.fence() }
}

// Whether an address is inside the memory, and no block holds it.
spec fn LiveHeap.is_unused(self, address: Int) -> Bool {
  0 <= address < @memory.bytes.size and not @is_held(address)
}

// Only the most urgent jobs have ended, and a slot or its move has only changed if it's one of
// those or the next in line. So no move has got anywhere while one with an earlier deadline still
// waits.
spec fn is_served_in_order(before: LiveHeap, after: LiveHeap) -> Bool {
  jobs = before.schedule.pending()
  waiting = after.schedule.pending()
  waiting.size <= jobs.size
    and (every at, job in waiting { job.slot == jobs[at].slot and job.due() == jobs[at].due() })
    and every slot in 0..before.slots.size {
      after.slots.get(slot) == before.slots[slot] and after.moves.is_unchanged(before.moves, slot)
        or any job in jobs {
          job.slot == slot and every other in waiting { job.due() <= other.due() }
        }
    }
}
