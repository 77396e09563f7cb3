// Finds where a block could go. Its *room* is the memory that's free or that it holds itself.

import ./holes { Holes, Span }
import ./layout { Layout, pieces_cover }

pub fn has_room(holes: Holes, layout: Layout, home: Span) -> Bool {
  proved require layout.is_valid()
  claim result == layout.spread.has_room(holes, home.start, home.end)

  room_from(holes, layout, home.start, home.size()) >= home.size()
}

// How much room a contiguous block has, counting the holes on both sides of it.
pub fn room_around(holes: Holes, home: Span) -> Int {
  start = holes.hole_at(home.start - 1)?.start else home.start
  end = holes.hole_at(home.end)?.end else home.end
  end - start
}

// A place in the largest hole, if that's large enough.
//
// A block that has grown is likely to grow again, and so is the one before the hole, which may have
// just moved there. If they were side by side, two tracks that record at once would drive each
// other out on every tick. So this leaves a gap, but keeps at least as much room after the block.
pub fn separate_place(holes: Holes, size: Size) -> Span? {
  claim if result is some(home) { home.end - home.start == size and holes.has_all(home) }
  claim if result is none and size > 0 { not holes.has_room_for(size) }

  hole = try holes.widest_fit(size)
  gap = if hole.start == 0 { 0 } else { min(size, (hole.size() - size) / 2) }
  Span.at(hole.start + gap, size)
}

// The start of the largest stretch of room that has some of the block, if that's large enough.
pub fn sliding_place(holes: Holes, layout: Layout, size: Size) -> Span? {
  proved require layout.is_valid()
  claim if result is some(home) {
    home.end - home.start == size and layout.spread.has_room(holes, home.start, home.end)
  }

  proof pieces_cover(layout.pieces(), layout.spread, layout.spread.size())
  var best = Span.at(0, 0)
  layout.each_span(held => {
    invariant layout.spread.has_room(holes, best.start, best.end)

    if held.size() == 0 { return }
    start = holes.hole_at(held.start - 1)?.start else held.start

    // Each stretch is measured once, from the first span that the block holds in it.
    if layout.held_until(start - 1) is not none { return }
    room = held.end - start + room_from(holes, layout, held.end, Int.max_value())
    if (room, -start) > (best.size(), -best.start) { best = Span.at(start, room) }
  })

  if best.size() >= size { Span.at(best.start, size) } else { none }
}

// How much room there is in a row from an address on. It stops counting once there's enough.
fn room_from(holes: Holes, layout: Layout, start: Int, enough: Int) -> Int {
  proved require layout.is_valid()
  claim result >= 0 and layout.spread.has_room(holes, start, start + result)
  claim result >= enough
    or not holes.has(start + result) and not layout.spread.holds(start + result)

  var end = start
  while end - start < enough {
    end = layout.held_until(end) else holes.hole_at(end)?.end else break
  }

  end - start
}
