// Sends the blocks beside a waiter to holes elsewhere. If those are far away, that saves shifting
// all the blocks in between.

import ./directory { Directory }
import ./holes { Holes, Span }
import ./placement { stretch_around }

// Hands out places in the holes from `next` on, apart from those in the span that's being cleared.
// It never goes back, so a dry run gives the same places without reserving them.
pub data Refuges { cleared: Span, next: Int = 0 }

pub fn Refuges.place_for(edit self, holes: Holes, size: Int) -> Span? {
  var hole = try holes.fit_outside(size, Span { start: 0, end: @next })
  if hole.meets(@cleared) {
    hole = try holes.fit_outside(size, Span { start: 0, end: @cleared.end })
  }

  @next = hole.start + size
  Span.at(hole.start, size)
}

// The span has the waiter's home, and `bytes` of other blocks on one side of it.
pub data Eviction { cleared: Span, bytes: Int }

// This bounds the time that the search takes. More blocks than this are shifted by a plain sweep.
const max_neighbors = 256

// The fewest neighbors on one side whose leaving would make the room, if they all have somewhere to
// go and have under `max_bytes` in all.
pub fn eviction(
  holes: Holes,
  directory: Directory,
  home: Span,
  room: Int,
  is_above: Bool,
  max_bytes: Int,
) -> Eviction? {
  var cleared = stretch_around(holes, home), sizes = [0; max_neighbors], count = 0, bytes = 0
  while cleared.size() < room {
    next = try directory.beside(cleared, is_above)
    bytes += next.home.size()
    if count == max_neighbors or bytes >= max_bytes { return none }
    sizes[count] = next.home.size()
    count += 1
    cleared = stretch_around(holes, cleared.hull(next.home))
  }

  // The sweep meets the farthest first.
  var refuges = Refuges { cleared }
  for size in reverse sizes[..count] { _ = try refuges.place_for(holes, size) }
  Eviction { cleared, bytes }
}
