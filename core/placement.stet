// Finds where a block could go. Its *space* is the memory that's free or that it holds itself.
//
// The *fence* is memory that's kept for another block. A new home mustn't meet it.

part proofs/placement

import ./holes { Holes, Span, is_clear }
import ./layout { Layout, pieces_cover }
import ./spread { Spread }

// Whether the block has this much space in a row, anywhere outside the fence.
pub spec fn fits_anywhere(spread: Spread, holes: Holes, size: Int, fence: Span) -> Bool {
  any start in 0..holes.capacity {
    spread.has_space(holes, start, start + size) and is_clear(start, size, fence)
  }
}

pub fn has_space(holes: Holes, layout: Layout, home: Span) -> Bool {
  proved require layout.is_valid()
  claim result == layout.spread.has_space(holes, home.start, home.end)

  space_from(holes, layout, home.start, home.size()) >= home.size()
}

// How much space a contiguous block has, counting the holes on both sides of it.
pub fn space_around(holes: Holes, home: Span) -> Int {
  claim every from: Int {
    every size: Size {
      if size > result and Spread.at_home(home).has_space(holes, from, from + size) {
        holes.has_run(from, size)
      }
    }
  }

  stretch_around(holes, home).size()
}

// A span, with the holes on both sides of it.
pub fn stretch_around(holes: Holes, span: Span) -> Span {
  start = holes.hole_at(span.start - 1)?.start else span.start
  end = holes.hole_at(span.end)?.end else span.end
  Span { start, end }
}

// Where the block stands, if the bytes that it keeps are all in one piece and it has space there.
pub fn standing_place(holes: Holes, layout: Layout, size: Size, fence: Span) -> Span? {
  proved require layout.is_valid()
  claim (result is not none)
    == (layout.spread.stands_at(size) is some(start)
      and layout.spread.has_space(holes, start, start + size)
      and is_clear(start, size, fence))
  claim if result is some(home) {
    layout.spread.stands_at(size) == home.start and home.end - home.start == size
  }

  first = try layout.pieces().first()
  home = Span.at(first.address, size)
  if 0 < min(size, layout.home.size()) <= first.size
      and not home.meets(fence)
      and has_space(holes, layout, home) {
    home
  } else {
    none
  }
}

// A place in the first hole that's twice the size, or else in the largest, if that's large enough.
// If small blocks went to the largest hole, they'd soon leave none that a large block could use.
//
// A block that has grown is likely to grow again, and so is the one before the hole, which may have
// just moved there. If they were side by side, two tracks that record at once would drive each
// other out on every tick. So this leaves a gap, but keeps at least as much space after the block.
pub fn separate_place(holes: Holes, size: Size, fence: Span) -> Span? {
  claim if result is some(home) { home.end - home.start == size and holes.has_all(home) }
  claim if result is none and size > 0 { not holes.has_space_outside(size, fence) }

  var hole = try holes.ample_fit(size, wanted: 2 * size)
  if size > 0 and hole.meets(fence) {
    hole = try (holes.fit_outside(2 * size, fence) else holes.fit_outside(size, fence))
  }

  gap = if hole.start == 0 { 0 } else { min(size, (hole.size() - size) / 2) }
  Span.at(hole.start + gap, size)
}

// The start of the largest stretch of space that has some of the block, if that's large enough.
pub fn sliding_place(holes: Holes, layout: Layout, size: Size, fence: Span) -> Span? {
  proved require layout.is_valid() and layout.spread.is_reserved_in(holes)
  claim if result is some(home) {
    home.end - home.start == size and layout.spread.has_space(holes, home.start, home.end)
  }

  claim if result is none and not holes.has_space_outside(size, fence) {
    not fits_anywhere(layout.spread, holes, size, fence)
  }

  proof pieces_cover(layout.pieces(), layout.spread, layout.spread.size())
  var best = stretch_from(holes, layout, layout.home, fence)
  for at, piece in layout.pieces() {
    // The best is all space, and no shorter than any stretch that has been measured.
    invariant layout.spread.has_space(holes, best.start, best.end)
      and is_measured(layout.spread, holes, layout.home, best.end - best.start, fence)
    invariant every earlier in layout.pieces()[..at] {
      is_measured(layout.spread, holes, layout.outside_home(earlier), best.end - best.start, fence)
    }

    stretch = stretch_from(holes, layout, layout.outside_home(piece), fence)
    if (stretch.size(), -stretch.start) > (best.size(), -best.start) { best = stretch }
  }

  if best.size() >= size { return Span.at(best.start, size) }
  prove every start in 0..holes.capacity {
    holes.has_space_outside(size, fence)
      or not is_clear(start, size, fence)
      or not layout.spread.has_space(holes, start, start + size)
  } by {
    no_stretch_is_missed(layout, holes, best.end - best.start, fence, start, start, size)
  }

  none
}

// Each stretch is measured once, from the first span that the block holds in it. From any other,
// this is empty. Only its larger part outside the fence counts.
fn stretch_from(holes: Holes, layout: Layout, held: Span, fence: Span) -> Span {
  proved require layout.is_valid()
    and layout.spread.is_reserved_in(holes)
    and held.start <= held.end
  proved require every address in held.start..held.end { layout.spread.holds(address) }
  claim result.start <= result.end and layout.spread.has_space(holes, result.start, result.end)
  claim is_measured(layout.spread, holes, held, result.end - result.start, fence)

  if held.size() == 0 { return Span.at(0, 0) }
  start = holes.hole_at(held.start - 1)?.start else held.start
  if layout.held_until(start - 1) is not none { return Span.at(0, 0) }
  Span { start, end: held.end + space_from(holes, layout, held.end, Int.max_value()) }.outside(
    fence
  )
}

// How much space there is in a row from an address on. It stops counting once there's enough.
fn space_from(holes: Holes, layout: Layout, start: Int, enough: Int) -> Int {
  proved require layout.is_valid()
  claim result >= 0 and layout.spread.has_space(holes, start, start + result)
  claim result >= enough
    or not holes.has(start + result) and not layout.spread.holds(start + result)

  var end = start
  while end - start < enough {
    end = layout.held_until(end) else holes.hole_at(end)?.end else break
  }

  end - start
}
