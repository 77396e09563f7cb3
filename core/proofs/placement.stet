// Why a slide is found if there's space for one.

part of placement

spec fn is_space(spread: Spread, holes: Holes, address: Int) -> Bool {
  holes.has(address) or spread.holds(address)
}

// No stretch of space in which the block's first span is this one has more than `longest` bytes in
// a row outside the fence.
spec fn is_measured(spread: Spread, holes: Holes, held: Span, longest: Int, fence: Span) -> Bool {
  held.start == held.end or every start in 0..held.start + 1 {
    if holes.has_run(start, held.start - start) and not is_space(spread, holes, start - 1) {
      every from in start..holes.capacity {
        not is_clear(from, longest + 1, fence)
          or not spread.has_space(holes, start, max(from + longest, held.start) + 1)
      }
    }
  }
}

spec fn first_in_use(holes: Holes, start: Int, end: Int) -> Int {
  decreases end - start
  claim start <= result and holes.has_run(start, result - start)
  claim result >= end or not holes.has(result)

  if start < end and holes.has(start) { first_in_use(holes, start + 1, end) } else { start }
}

proof fn no_stretch_is_missed(
  layout: Layout,
  holes: Holes,
  longest: Int,
  fence: Span,
  from: Int,
  start: Int,
  size: Int,
) {
  require layout.is_valid(), layout.spread.is_reserved_in(holes), 0 <= longest
  require start <= from, from + longest < start + size, is_clear(from, longest + 1, fence)
  require is_measured(layout.spread, holes, layout.home, longest, fence)
  require every piece in layout.pieces() {
    is_measured(layout.spread, holes, layout.outside_home(piece), longest, fence)
  }

  require start >= 0, layout.spread.has_space(holes, start, start + size)
  decreases start
  claim holes.has_run(start, size)

  if is_space(layout.spread, holes, start - 1) {
    no_stretch_is_missed(layout, holes, longest, fence, from, start - 1, size + 1)
  } else if first_in_use(holes, start, start + size) < start + size {
    first = first_in_use(holes, start, start + size)
    prove is_space(layout.spread, holes, from) and from < holes.capacity
    prove layout.spread.holds(first) and not layout.spread.holds(first - 1)
    pieces_cover(layout.pieces(), layout.spread, layout.spread.size())
    if not layout.home.has(first)
        and layout.pieces().first_where(piece => piece.has(first)) is some(piece) {
      prove layout.outside_home(piece).start == first
    }
  }
}
