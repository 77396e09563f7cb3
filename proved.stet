// Rules that take several calls, or that are about `view`, which lends a place and so can't have
// claims of its own. Each is claimed of a function that makes the calls as a user would.

import ./liveheap { Block, LiveHeap, Refusal }

pub type Call =
  | allocate(Size)
  | free(Block)
  | write(Block, Int, List<u8>)
  | resize(Block, Size, Int)
  | drop_start(Block, Size)
  | set_room(Block, Size)
  | tick(Size)

fn Call.make(self, edit heap: LiveHeap) fails Refusal {
  match self {
    :allocate(size) => _ = heap.allocate(size)
    :free(block) => heap.free(block)
    :write(block, offset, bytes) => heap.write(block, offset, bytes)
    :resize(block, size, deadline) => heap.resize(block, size, deadline)
    :drop_start(block, count) => heap.drop_start(block, count)
    :set_room(block, room) => heap.set_room(block, room)
    :tick(budget) => heap.tick(budget)
  }
}

// Whether a call frees this byte, overwrites it, cuts it off or gives it another offset.
spec fn Call.discards(self, block: Block, offset: Int) -> Bool {
  match self {
    :free(freed) => freed == block
    :write(written, from, bytes) => written == block and from <= offset < from + bytes.size
    :resize(resized, size, _) => resized == block and size <= offset
    :drop_start(cut, count) => cut == block and count > 0
    else => false
  }
}

// A byte that I wrote is there to read after any calls, unless one of them was meant to discard it.
pub fn write_and_read_later(
  edit heap: LiveHeap,
  block: Block,
  offset: Int,
  byte: u8,
  calls: [Call],
) -> u8 fails Refusal {
  spec is_kept = every call in calls { not call.discards(block, offset) }
  claim if is_kept and (old heap).has_range(block, offset, 1) { succeeds and result == byte }

  heap.write(block, offset, [byte])
  for call in calls {
    invariant if is_kept { heap.bytes_of(block).get(offset) == byte }

    call.make(edit heap) catch _ {}
  }

  var out = [u8(0)]
  heap.read(block, offset, edit out)
  out[0]
}

// After a drop, each byte that I kept is there to read, that much nearer the start, after any
// calls.
pub fn drop_and_read_later(
  edit heap: LiveHeap,
  block: Block,
  count: Size,
  offset: Size,
  calls: [Call],
) -> u8 fails Refusal {
  spec was = (old heap).bytes_of(block)
  spec is_kept = (old heap).has_range(block, count + offset, 1)
    and (old heap).wait_of(block) == 0
    and every call in calls { not call.discards(block, offset) }
  claim if is_kept { succeeds and result == was[count + offset] }

  heap.drop_start(block, count)
  for call in calls {
    invariant if is_kept { heap.bytes_of(block).get(offset) == was[count + offset] }

    call.make(edit heap) catch _ {}
  }

  var out = [u8(0)]
  heap.read(block, offset, edit out)
  out[0]
}

// Once I've freed a block, its handle never reaches another, whatever calls come in between.
pub fn free_and_carry_on(edit heap: LiveHeap, block: Block, calls: [Call]) fails Refusal {
  claim if (old heap).holds(block) { not heap.holds(block) }

  heap.free(block)
  for call in calls {
    invariant heap.has_freed(block)

    call.make(edit heap) catch _ {}
  }
}

// Whether a call frees this block, or sets another room for it.
spec fn Call.gives_up_room(self, block: Block) -> Bool {
  match self {
    :free(other) | :set_room(other, _) => other == block
    else => false
  }
}

// Every heap that a user can have is trim.
spec fn can_rely(heap: LiveHeap, block: Block, size: Int) -> Bool {
  heap.is_trim() and heap.holds(block) and size <= min(heap.room_of(block), heap.ready_of(block))
}

// Once room is ready, growing within it is never refused, whatever calls come in between.
pub fn rely_on_room(edit heap: LiveHeap, block: Block, size: Size, calls: [Call]) fails Refusal {
  spec is_kept = can_rely(old heap, block, size)
    and every call in calls { not call.gives_up_room(block) }
  claim if is_kept { succeeds and heap.bytes_of(block).size == size }

  for call in calls {
    invariant if is_kept { can_rely(heap, block, size) }

    call.make(edit heap) catch _ {}
  }

  heap.resize(block, size, deadline: 0)
}

// Whether a call is one of those that may change a forecast, which are a resize, a free and giving
// room back.
fn Call.may_change_forecasts(self, heap: LiveHeap) -> Bool fails Refusal {
  match self {
    :resize(_, _, _) | :free(_) => true
    :set_room(block, room) => max(heap.size_of(block), room) < heap.ready_room(block)
    else => false
  }
}

// Makes the calls that aren't ticks, and that leave a moving block's forecast alone.
fn make_between_ticks(edit heap: LiveHeap, block: Block, calls: [Call]) {
  spec is_exact =
    (old heap).holds(block) and (old heap).wait_of(block) > 0 and not (old heap).is_later(block)
  claim if is_exact { has_same_forecast(heap, old heap, block) }

  for call in calls {
    invariant if is_exact { has_same_forecast(heap, old heap, block) }

    is_left_out = call is :tick(_) or (call.may_change_forecasts(heap) catch _ { true })
    if not is_left_out {
      call.make(edit heap) catch _ {}
    }
  }
}

spec fn has_same_forecast(heap: LiveHeap, before: LiveHeap, block: Block) -> Bool {
  heap.holds(block) and not heap.is_later(block) and heap.wait_of(block) == before.wait_of(block)
}

// A block is contiguous again on the very tick that I was told, and not before, unless it's on a
// later shift. That's so whatever is allocated, written, dropped or asked for before each tick.
pub fn tick_until_contiguous(
  edit heap: LiveHeap,
  block: Block,
  budget: Size,
  rounds: [List<Call>],
) -> Int fails Refusal {
  require budget > 0
  spec is_exact = (old heap).holds(block) and not (old heap).is_later(block)
  claim if is_exact { succeeds and result == (old heap).ticks_left(block, budget) }

  spec told = heap.wait_of(block).ceil_div(budget)
  var ticks = 0
  while heap.view(block) is none {
    invariant if is_exact {
      heap.holds(block)
        and not heap.is_later(block)
        and ticks + heap.wait_of(block).ceil_div(budget) == told
    }

    if rounds.get(ticks) is some(calls) { make_between_ticks(edit heap, block, calls) }
    proof one_tick_fewer(heap.wait_of(block), budget)
    heap.tick(budget)
    ticks += 1
  }

  ticks
}

// No heap that a user can have has a stale request.
spec fn has_no_waiter(heap: LiveHeap) -> Bool {
  heap.has_no_stale_request() and heap.has_every_room_ready()
}

// A shift that began while no request waited, or that a tick began, ends on the tick that I was
// told, whatever is asked for afterward. Returns that forecast, and the ticks that it really took.
pub fn begin_and_end_a_shift(
  edit heap: LiveHeap,
  beginning: Call,
  block: Block,
  budget: Size,
  rounds: [List<Call>],
) -> (Int, Int) fails Refusal {
  require budget > 0
  spec is_exact =
    has_no_waiter(old heap) or beginning is :tick(_) and not (old heap).is_later(block)
  claim if is_exact and (old heap).holds(block) and beginning != :free(block) {
    succeeds and result.0 == result.1
  }

  beginning.make(edit heap) catch _ {}
  told = heap.ticks_left(block, budget)
  (told, tick_until_contiguous(edit heap, block, budget, rounds))
}

proof fn one_tick_fewer(wait: Int, budget: Int) {
  require 0 <= wait <= Int.max_value(), 0 < budget <= Int.max_value()
  claim wait == 0 or max(wait - budget, 0).ceil_div(budget) == wait.ceil_div(budget) - 1
}

// A view has the bytes that a read would return.
pub fn copy_a_view(heap: LiveHeap, block: Block) -> List<u8>? fails Refusal {
  claim succeeds == heap.holds(block)
  claim if succeeds { (result is none) == (heap.wait_of(block) > 0) }
  claim if succeeds and result is some(bytes) { bytes == heap.bytes_of(block) }

  copy try heap.view(block)
}

// What's written through a view is read back, and no other block's bytes change.
pub fn write_through_a_view(edit heap: LiveHeap, block: Block, bytes: [u8]) -> Bool fails Refusal {
  claim never allocates
  claim never frees
  claim if (old heap).holds(block) { succeeds and result == ((old heap).wait_of(block) == 0) }
  claim if succeeds and result { heap.bytes_of(block) == bytes }
  claim heap.keeps_others(old heap, block)

  spec before = heap
  edit view = heap.view(block) else return false
  view.copy_from(bytes)
  proof liveheap.lending_spares_others(before, heap, block)
  true
}
