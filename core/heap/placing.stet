// Gives blocks their homes, and begins the moves that take them there. Nothing here copies a byte.

part of liveheap

// Makes a block in the first vacant slot.
inline fn LiveHeap.add_block(edit self, size: Size) -> Block fails Refusal {
  proved require @first_vacant < @slots.size and size <= @spare

  slot = @first_vacant
  proof what_a_block_holds(self, slot)
  proof free_means_unused(self)
  home = if size == 0 {
    nowhere
  } else {
    reserve_outside(edit @holes, size, @shifter.fence()) else fail :no_room
  }

  prove if size > 0 {
    (old @holes).has(home.start) and (old @holes).has(home.end - 1)
  }

  prove if size > 0 { (old self).has_space_at(home.start, size, own: none) }

  edit entry = @slots[slot]
  entry.generation += 1
  entry.home = home
  entry.size = size
  @spare -= size
  @first_vacant = entry.next_vacant
  @vacant = proof_only(@vacant[..@vacant.size - 1])
  @shifter.note(slot, home, room: 0)
  proof one_block_trades((old self).spreads(), old @holes, @spreads(), @holes, slot)
  proof others_keep_their_bytes(old self, self, slot)  // Only this slot has changed.
  Block { slot, generation: entry.generation }
}

inline fn LiveHeap.remove_block(edit self, slot: u32) {
  proved require @is_live(slot)

  proof what_a_block_holds(self, slot)
  if @slots[slot].is_moving {
    @move_of(slot).layout.release_from(edit @holes)
    @schedule.remove(slot)
  } else {
    @holes.release(@slots[slot].home)
  }

  @spare += @slots[slot].share()
  @slots[slot] = Slot { generation: @slots[slot].generation + 1, next_vacant: @first_vacant }
  @first_vacant = slot
  @vacant = proof_only(@vacant + [slot])
  @shifter.note(slot, nowhere, room: 0)
  proof one_block_trades((old self).spreads(), old @holes, @spreads(), @holes, slot)
  proof others_keep_their_bytes(old self, self, slot)  // Only this slot has changed.
}

inline fn reserve_outside(edit holes: Holes, size: Int, fence: Span) -> Span? {
  require size > 0
  proved require holes.records_left() > 0
  claim holes.has_spent(old holes, 1)
  claim if result is some(home) {
    home.end - home.start == size
      and is_clear(home.start, size, fence)
      and (old holes).has_all(home)
      and holes.is_without(old holes, home)
  } else {
    identical(holes, old holes) and not holes.has_space_outside(size, fence)
  }

  if fence.size() == 0 { return holes.reserve_first_fit(size) }
  home = Span.at((try holes.fit_outside(size, fence)).start, size)
  holes.reserve(home)
  home
}

// Gives a block a home of this size, which is no less than the block's.
fn LiveHeap.reshape(edit self, slot: u32, size: Size, deadline: Int?) fails Refusal {
  proved require @is_live(slot) and size >= @slots[slot].size
  spec was = (old @slots)[slot]
  claim if succeeds {
    @is_reshaped(old self, slot, size, deadline)
  } else {
    identical(self, old self)
  }

  claim if fails {
    size > was.ready() and (fails :no_room or fails :too_scattered and was.is_moving)
  }

  claim if fails :no_room { not (old self).fits(slot, size) }
  claim if not was.is_moving and (old self).is_open_after(slot, size) {
    succeeds and @has_stayed(old self, slot)
  }

  claim if (old self).spread_of(slot).stands_at(size) is some(start)
      and (old self).fits_at(slot, start, size) {
    succeeds and identical(@spread_of(slot), Spread.at_home(Span.at(start, size)))
  }

  proof what_a_block_holds(self, slot)
  if @slots[slot].is_moving {
    current = @move_of(slot)
    @retarget(slot, current, @choose_move(current, size, @shifter.fence_for(slot)), deadline)
  } else if not @reshape_at_rest(slot, size, deadline) {
    fail :no_room
  }
}

// The same for a contiguous block. Returns false, and changes nothing, if there's no space.
fn LiveHeap.reshape_at_rest(edit self, slot: u32, size: Size, deadline: Int?) -> Bool {
  proved require @is_live(slot) and not @slots[slot].is_moving and size >= @slots[slot].size
  claim if result {
    @is_reshaped(old self, slot, size, deadline)
  } else {
    identical(self, old self)
  }

  claim result or not (old self).fits(slot, size)
  claim if (old self).is_open_after(slot, size) { result and @has_stayed(old self, slot) }

  proof free_means_unused(self)
  fence = @shifter.fence_for(slot)
  stood = @slots[slot].home
  growth = Span { start: stood.end, end: stood.start + size }
  if not growth.meets(fence) and @resize_in_place(slot, size) { return true }
  if separate_place(@holes, size, fence) is some(home) {
    @drop_unused_room(slot)
    @start_direct_move(slot, home, deadline)
    return true
  }

  if space_around(@holes, stood) < size { return false }
  home = sliding_place(@holes, Layout.contiguous(stood), size, fence) else return false
  @drop_unused_room(slot)
  @start_move(slot, home, deadline)
  true
}

// A block that's about to be sent to a larger home needn't copy the bytes beyond its size.
fn LiveHeap.drop_unused_room(edit self, slot: u32) {
  proved require @is_live(slot) and not @slots[slot].is_moving
  claim @is_reshaped(old self, slot, @slots[slot].size, deadline: none)
    and @has_stayed(old self, slot)
  claim every address: Int { @holes.has(address) or not (old @holes).has(address) }

  size = @slots[slot].size
  if size < @slots[slot].ready() { _ = @resize_in_place(slot, size) }
}

// Sends a contiguous block to a home that may overlap it.
fn LiveHeap.start_move(edit self, slot: u32, home: Span, deadline: Int?) {
  proved require @is_live(slot) and home.end - home.start >= @slots[slot].size
  claim @is_reshaped(old self, slot, home.end - home.start, deadline)

  current = @move_of(slot)
  if not has_space(@holes, current.layout, home) {
    panic("a block is only sent where it has space")
  }

  move = current.retargeted(home) else panic("a block's first move has only a few pieces")
  @retarget(slot, current, move, deadline)
}

fn LiveHeap.choose_move(self, current: Move, size: Size, fence: Span) -> Move fails Refusal {
  proved require current.is_valid() and current.layout.spread.is_reserved_in(@holes)
  claim if fails :no_room {
    size > 0 and not fits_anywhere(current.layout.spread, @holes, size, fence)
  }

  claim if fails { fails :no_room or fails :too_scattered }
  claim if size <= current.layout.spread.size() { succeeds }
  claim if succeeds {
    home = result.layout.home
    result.is_valid()
      and result.continues(current)
      and home.end - home.start == size
      and current.layout.spread.has_space(@holes, home.start, home.end)
  }

  claim if current.layout.spread.stands_at(size) is some(start)
      and current.layout.spread.has_space(@holes, start, start + size)
      and is_clear(start, size, fence) {
    succeeds and identical(result.layout.spread, Spread.at_home(Span.at(start, size)))
  }

  layout = current.layout
  if standing_place(@holes, layout, size, fence) is some(home) { return current.called_off(home) }

  // A block that's moving carries on or turns back, if there's space, whichever is less work.
  onward = Span.at(layout.home.start, size)
  back = Span.at(current.origin, size)
  growth = Span { start: layout.home.end, end: onward.end }
  can_go_on = not growth.meets(fence) and has_space(@holes, layout, onward)
  can_turn_back = back != onward and not back.meets(fence) and has_space(@holes, layout, back)
  move = match (can_go_on, can_turn_back) {
    (true, true) => lesser(current.retargeted(onward), current.retargeted(back))
    (true, false) => current.retargeted(onward)
    (false, true) => current.retargeted(back)
    (false, false) => {
      // A hole that's separate from the block is better than a slide, which has to swap bytes.
      home = separate_place(@holes, size, fence)
        else sliding_place(@holes, layout, size, fence)
        else fail :no_room
      current.retargeted(home)
    }
  }

  move else fail :too_scattered
}

// Replaces the move that a block is on, which is one with no work if the block is contiguous.
fn LiveHeap.retarget(edit self, slot: u32, current: Move, move: Move, deadline: Int?) {
  proved require @is_live(slot)
    and current.is_valid()
    and identical(current.contents(), @contents_of(slot))
  proved require move.is_valid() and move.continues(current)
  proved require move.layout.spread.size() >= @slots[slot].size
  proved require current.layout.spread.has_space(
    @holes, move.layout.home.start, move.layout.home.end,
  )
  claim @is_reshaped(old self, slot, move.layout.spread.size(), deadline)
  claim identical(@spread_of(slot), move.layout.spread)

  proof what_a_block_holds(self, slot)
  trade_memory(edit @holes, current.layout, move.layout)
  @moves.put(slot, move)
  job = Job.new(slot, @schedule.due_for(deadline), move.work)
  send(edit @slots[slot], move.layout.home, edit @schedule, job)
  proof at_rest_when_done(move.contents(), move.layout.home)
  proof one_block_trades((old self).spreads(), old @holes, @spreads(), @holes, slot)
  proof others_keep_their_bytes(old self, self, slot)
}

// Gives up the memory that a block held, and takes what it holds now.
fn trade_memory(edit holes: Holes, before: Layout, after: Layout) {
  proved require before.is_valid() and before.spread.is_reserved_in(holes)
  proved require after.is_valid() and after.spread.continues(before.spread)
  proved require before.spread.has_space(holes, after.home.start, after.home.end)
  proved require holes.records_left() >= 2 * max_spans
  claim after.spread.has_traded(before.spread, holes, old holes)

  // If its home has only grown, and into free memory, then it still holds all the rest.
  growth = Span { start: before.home.end, end: after.home.end }
  has_grown = after.home.start == before.home.start and growth.size() >= 0
  if has_grown and holes.reserve_if_free(growth) { return }

  before.release_from(edit holes)
  after.reserve_in(edit holes)
}

fn lesser(first: Move?, second: Move?) -> Move? {
  if first is some(a) and second is some(b) and b.work < a.work {
    second
  } else {
    first else second
  }
}

// Sends a contiguous block to a larger home that's all free.
fn LiveHeap.start_direct_move(edit self, slot: u32, home: Span, deadline: Int?) {
  proved require @is_live(slot) and not @slots[slot].is_moving and @holes.has_all(home)
  proved require home.end - home.start > @slots[slot].home.end - @slots[slot].home.start
  claim @is_reshaped(old self, slot, home.end - home.start, deadline)

  proof what_a_block_holds(self, slot)
  from = @slots[slot].home
  @holes.reserve(home)
  @moves.begin_direct(slot, from, home)
  job = Job.new(slot, @schedule.due_for(deadline), from.size())
  send(edit @slots[slot], home, edit @schedule, job)
  proof at_rest_when_done(@moves.contents(slot), home)
  prove @is_scheduled(slot)  // Without this step, the proof takes a long search.
  proof one_block_trades((old self).spreads(), old @holes, @spreads(), @holes, slot)
  proof others_keep_their_bytes(old self, self, slot)  // Only this slot has changed.
}

// The move has to be stored, and its memory reserved. A move with no work is over at once.
fn send(edit entry: Slot, home: Span, edit schedule: Schedule, job: Job) {
  entry.home = home
  entry.is_moving = job.work > 0
  if entry.is_moving { schedule.put(job) } else { schedule.remove(job.slot) }
}

// Returns false, and changes nothing, if the block would run into memory that isn't free.
fn LiveHeap.resize_in_place(edit self, slot: u32, size: Size) -> Bool {
  proved require @is_live(slot) and not @slots[slot].is_moving and size >= @slots[slot].size
  spec before = (old @slots)[slot].home
  claim result == every address in before.end..before.start + size { (old self).is_unused(address) }
  claim if result {
    @is_reshaped(old self, slot, size, deadline: none) and @has_stayed(old self, slot)
  } else {
    identical(self, old self)
  }

  claim if before.start + size <= before.end {
    every address: Int { @holes.has(address) or not (old @holes).has(address) }
  }

  claim every address in before.start + size..before.end { @is_unused(address) }

  proof what_a_block_holds(self, slot)
  proof free_means_unused(self)
  home = @slots[slot].home
  end = home.start + size
  if end <= home.end {
    @holes.release(Span { start: end, end: home.end })
  } else if not @holes.reserve_if_free(Span { start: home.end, end }) {
    return false
  }

  @slots[slot].home.end = end

  // The block holds just its home, before and after, and that's inside the memory.
  prove every address: Int {
    (old self).spread_of(slot).holds(address) == home.has(address)
      and @spread_of(slot).holds(address) == (home.start <= address < end)
  }

  // Its first and last bytes show that.
  prove end <= home.end or (old @holes).has(home.end) and (old @holes).has(end - 1)
  proof one_block_trades((old self).spreads(), old @holes, @spreads(), @holes, slot)
  proof others_keep_their_bytes(old self, self, slot)  // Only this slot has changed.
  proof free_means_unused(self)
  true
}

// Drops some of a contiguous block's bytes, and keeps its ready room.
inline fn LiveHeap.drop_first_bytes(edit self, block: Block, count: Size) {
  proved require @has(block)
    and not @slots[block.slot].is_moving
    and count <= @slots[block.slot].size
  claim @has_dropped(old self, block.slot, count)

  slot = block.slot
  entry = @slots[slot]
  ready = max(entry.size - count, min(entry.room, entry.ready()))
  if count == entry.size {
    // With no bytes to keep, it's a shrink, and the home can start where it did.
    @set_share(slot, 0, entry.room)
    _ = @resize_in_place(slot, ready)
  } else {
    // The ready room counts from the block's new start, so it may have to end further up.
    growth = Span { start: entry.home.end, end: entry.home.start + count + ready }
    proof space_is_as_the_holes_say(self, block, count + ready)
    stays = not growth.meets(@shifter.fence_for(slot)) and @resize_in_place(slot, count + ready)
    if stays { @cut_start(slot, count) } else { @cut_and_shift(slot, count, ready) }
  }
}

// Takes its first bytes off a contiguous block and its home, and gives that memory back.
fn LiveHeap.cut_start(edit self, slot: u32, count: Size) {
  spec was = (old @slots)[slot]
  proved require @is_live(slot) and not @slots[slot].is_moving and count <= @slots[slot].size
  claim @has_dropped(old self, slot, count) and identical(@schedule, old @schedule)
  claim identical(@shifter, old @shifter) and not @slots[slot].is_moving
  claim @slots[slot].home == Span { ..was.home, start: was.home.start + count }
  claim every address in was.home.start..was.home.start + count { @is_unused(address) }

  entry = @slots[slot]
  @set_share(slot, entry.size - count, entry.room)
  proof what_a_block_holds(self, slot)
  @holes.release(Span.at(entry.home.start, count))
  @slots[slot].home.start += count
  proof one_block_trades((old self).spreads(), old @holes, @spreads(), @holes, slot)
  proof others_keep_their_bytes(old self, self, slot)  // Only this slot has changed.
  proof free_means_unused(self)
}

// The same, but it also sends the block to a home of at least `ready` bytes. The end of its old
// home will do, unless the first waiting request has a use for the shift.
fn LiveHeap.cut_and_shift(edit self, slot: u32, count: Size, ready: Size) {
  proved require @is_live(slot) and not @slots[slot].is_moving and count <= @slots[slot].size
  proved require ready >= @slots[slot].size - count
  claim @has_dropped(old self, slot, count) and @schedule.keeps_waits(old @schedule, slot)
  claim ready <= @slots[slot].ready() <= @slots[slot].room

  var home = Span.at(@slots[slot].home.end - ready, ready)
  if @shifter.first() is some(first) {
    home = @shifter.redirect(@holes, @waiter(first), home) else home
  }

  if not ready <= home.size() <= @slots[slot].room {
    panic("a shift keeps within the block's room")
  }

  @cut_start(slot, count)
  @drop_unused_room(slot)
  @start_move(slot, home, deadline: none)
}
