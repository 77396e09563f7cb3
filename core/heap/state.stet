// What the heap keeps, and what's true of it between calls.

part of liveheap

// The generation goes up when a slot is taken and again when it's freed, so no handle matches a
// vacant slot.
//
// A block's home is as long as its ready room, and only the first `size` bytes of it are in use. A
// move doesn't know that, and takes them all along.
type Slot {
  generation: Int = 0,
  home: Span = nowhere,
  size: Size = 0,
  room: Size = 0,
  is_moving: Bool = false,
  pinned_in: Int = 0,  // The number of the last tick that ended its move on time.
  next_vacant: u32,
}

fn Slot.ready(self) -> Int { @home.size() }

fn Slot.status(self, tick: Int) -> Status {
  if @is_moving { :moving } else if @pinned_in == tick { :pinned } else { :settled }
}

// What a block takes from the spare bytes.
fn Slot.share(self) -> Int { max(@size, @room) }

pub type LiveHeap {
  memory: Memory,
  holes: Holes,
  slots: List<Slot>,
  first_vacant: u32,  // This is slots.size if there's no vacant slot.
  moves: Moves,
  schedule: Schedule,
  shifter: Shifter,
  spare: Size,
  ticks: Int = 0,
  next_to_warm: Size = 0,
  vacant: ProofOnly<List<u32>>,  // The vacant slots, with `first_vacant` last.
}
  claim @has_shape()

  // A moving block is in the schedule, with just the work that its move has left. No other is.
  claim every slot in 0..@slots.size { @is_scheduled(slot) }

  // Each byte of memory is either recorded as free, or is held by exactly one block.
  claim is_shared_out(@spreads(), @holes)

  claim @has_vacancies()

  // No byte is promised twice.
  claim @spare == @memory.bytes.size - shares(@slots)

  // A request that's asked now goes behind all those that wait.
  claim @shifter.latest_turn() <= @schedule.turn

  // No call makes a later shift of a move that wasn't one, or of one that it begins while no
  // request waits.
  claim every pub method except [view] { @makes_none_later(old self) }

  // No call brings a freed block's handle back into use.
  claim every pub method except [view] {
    every block: Block {
      if (old self).has_freed(block) { @has_freed(block) }
    }
  }

  claim every pub method except [view] {
    if (old self).is_trim() { @is_trim() }
  }
  claim every pub method except [view] {
    if (old self).has_no_stale_request() { @has_no_stale_request() }
  }
  claim every pub method except [view, set_room] {
    if (old self).has_no_promises() { @has_no_promises() }
  }

// The system hands out zeros lazily, so a tick that first touched a page would stall for as long as
// milliseconds. Filling the memory with anything else takes those page faults up front. Samples
// that are made of this byte are all but silent, as floats or as signed integers.
const unwritten: u8 = 1

// Each hole but the last ends where a block's span starts. The rest is for the holes that come
// and go while one block gives up its spans and takes others.
fn max_holes(max_blocks: Int) -> Int { (max_blocks + 2) * max_spans + 1 }

fn LiveHeap.slot_of(self, block: Block) -> u32 fails Refusal {
  if not @has(block) { fail :unknown_block }
  block.slot
}

fn LiveHeap.has(self, block: Block) -> Bool {
  @slots.get(block.slot)?.generation == block.generation
}

fn LiveHeap.move_of(self, slot: u32) -> Move {
  require slot < @slots.size
  claim result.is_valid() and identical(result.contents(), @contents_of(slot))
  claim result.layout.home == @slots[slot].home

  entry = @slots[slot]
  if entry.is_moving { @moves.get(slot, entry.home) } else { Move.at_rest(entry.home) }
}

fn LiveHeap.set_share(edit self, slot: u32, size: Size, room: Size) {
  proved require @is_live(slot) and size <= @slots[slot].ready()
  proved require max(size, room) - @slots[slot].share() <= @spare
  claim identical(self, LiveHeap { ..old self, slots: @slots, spare: @spare })
  claim @slots == (old @slots).with_item_at(slot, Slot { ..(old @slots)[slot], size, room })
  claim @spares_others(old self, slot)
    and identical(@contents_of(slot), (old self).contents_of(slot))
  spec kept = min(size, (old @slots)[slot].size)
  claim @bytes_in(slot).size == size
    and @bytes_in(slot)[..kept] == (old self).bytes_in(slot)[..kept]

  @spare -= max(size, room) - @slots[slot].share()
  @slots[slot].size = size
  @slots[slot].room = room
}

inline fn LiveHeap.tell_shifter(edit self, slot: u32) {
  @shifter.note(slot, @slots[slot].home, @slots[slot].room)
}
