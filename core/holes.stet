// The free parts of the heap's memory. Every call takes logarithmic time, even at its worst.

import ./hole_tree { Position, Tree, is_in_order, largest_is_right }
import ./word { Word, is_narrow }

// The addresses from start up to, but not including, end.
pub data Span { start: Int, end: Int }

pub fn Span.at(start: Int, size: Int) -> Span { Span { start, end: start + size } }

pub fn Span.size(self) -> Int { @end - @start }

pub spec fn Span.has(self, address: Int) -> Bool { @start <= address < @end }

pub const nowhere = Span { start: 0, end: 0 }

// Whether two spans have an address in common.
pub fn Span.meets(self, other: Span) -> Bool { max(@start, other.start) < min(@end, other.end) }

// The shortest span that has both.
pub fn Span.hull(self, other: Span) -> Span {
  Span { start: min(@start, other.start), end: max(@end, other.end) }
}

// Whether this many addresses in a row are all outside the fence.
pub spec fn is_clear(start: Int, size: Int, fence: Span) -> Bool {
  max(start, fence.start) >= min(start + size, fence.end)
}

// The larger of the parts that are left when the fence is cut out.
pub fn Span.outside(self, fence: Span) -> Span {
  claim if @start <= @end { @start <= result.start <= result.end <= @end }
  claim every from in @start..@end {
    every to in from..@end + 1 {
      to - from <= result.end - result.start or not is_clear(from, to - from, fence)
    }
  }

  if not @meets(fence) { return self }
  below = Span { ..self, end: max(fence.start, @start) }
  above = Span { ..self, start: min(fence.end, @end) }
  if above.size() > below.size() { above } else { below }
}

type AnyTree = narrow(Tree<u32>) | wide(Tree<Int>)

spec fn AnyTree.spans(self) -> [Span] {
  match self {
    :narrow(tree) => tree.holes
    :wide(tree) => tree.holes
  }
}

spec fn AnyTree.max_holes(self) -> Int {
  match self {
    :narrow(tree) => tree.max_holes
    :wide(tree) => tree.max_holes
  }
}

// No two holes touch.
pub type Holes {
  tree: AnyTree,
  pub readonly capacity: Size,
  pub readonly max_holes: ProofOnly<Int>,
}
  claim match @tree {
    :narrow(tree) => is_sound(tree) and @capacity < u32.max_value()
    :wide(tree) => is_sound(tree)
  }

  claim every address: Int {
    if covers(@tree.spans(), address) { 0 <= address < @capacity }
  }

  claim @tree.max_holes() == min(@max_holes, @capacity / 2 + 2)

spec fn is_sound<W: Word>(tree: Tree<W>) -> Bool { tree.is_valid() and is_in_order(tree.holes) }

spec fn covers(holes: [Span], address: Int) -> Bool {
  any hole in holes { hole.has(address) }
}

// Whether an address is recorded as free. Every call is proved to keep to this record.
pub spec fn Holes.has(self, address: Int) -> Bool {
  opaque

  claim if result { 0 <= address < @capacity }

  covers(@tree.spans(), address)
}

pub spec fn Holes.has_all(self, span: Span) -> Bool {
  every address in span.start..span.end { @has(address) }
}

pub spec fn Holes.has_run(self, start: Int, size: Int) -> Bool {
  every address in start..start + size { @has(address) }
}

// Whether this many free bytes lie in a row anywhere.
pub spec fn Holes.has_space_for(self, size: Int) -> Bool {
  opaque

  any start in 0..@capacity { @has_run(start, size) }
}

pub spec fn Holes.has_space_outside(self, size: Int, fence: Span) -> Bool {
  opaque

  claim if result { @has_space_for(size) }

  any start in 0..@capacity { @has_run(start, size) and is_clear(start, size, fence) }
}

pub spec fn Holes.is_without(self, before: Holes, span: Span) -> Bool {
  @capacity == before.capacity and every address: Int {
    @has(address) == (before.has(address) and not span.has(address))
  }
}

// How many more holes can be recorded. A call that changes the holes needs one record to be left.
pub spec fn Holes.records_left(self) -> Int {
  opaque

  @max_holes - @tree.spans().size
}

// Whether the holes have used up this many more records at most.
pub spec fn Holes.has_spent(self, before: Holes, count: Int) -> Bool {
  @max_holes == before.max_holes and @records_left() >= before.records_left() - count
}

// Starts with all the memory free.
pub fn Holes.new(capacity: Size, max_holes: Size) -> Holes {
  require max_holes >= 1
  claim result.max_holes == max_holes
  claim result.capacity == capacity and result.has_all(Span { start: 0, end: capacity })

  // There's a byte in use between each hole and the next.
  most = min(max_holes, capacity / 2 + 2)
  tree: AnyTree = if is_narrow(capacity) { :narrow(Tree.new(most)) } else { :wide(Tree.new(most)) }
  var holes = Holes { tree, capacity, max_holes: proof_only(max_holes) }
  holes.release(Span { start: 0, end: capacity })
  holes
}

// The hole that has this address, which is none if it's in use or outside the memory.
pub fn Holes.hole_at(self, address: Int) -> Span? {
  claim (result is not none) == @has(address)
  claim if result is some(hole) {
    hole.has(address) and @has_all(hole) and not @has(hole.start - 1) and not @has(hole.end)
  }

  if not 0 <= address < @capacity { return none }
  match @tree {
    :narrow(tree) => hole_at(tree, address)
    :wide(tree) => hole_at(tree, address)
  }
}

// The first hole that has `wanted` bytes, or else the first of the largest, if that has `size`.
pub fn Holes.ample_fit(self, size: Int, wanted: Int) -> Span? {
  proved require wanted >= size
  claim if result is none and size > 0 { not @has_space_for(size) }
  claim if result is some(hole) { hole.end - hole.start >= max(size, 1) and @has_all(hole) }

  proof space_is_in_one_hole(self, size)
  match @tree {
    :narrow(tree) => ample_fit(tree, size, wanted)
    :wide(tree) => ample_fit(tree, size, wanted)
  }
}

// The first hole that has `size` bytes once the fence is cut out of the holes.
pub fn Holes.fit_outside(self, size: Int, fence: Span) -> Span? {
  require size > 0
  claim if result is some(hole) {
    hole.end - hole.start >= size
      and @has_all(hole)
      and is_clear(hole.start, hole.end - hole.start, fence)
  } else {
    not @has_space_outside(size, fence)
  }

  proof space_outside_is_in_one_hole(self, size, fence)
  match @tree {
    :narrow(tree) => fit_outside(tree, size, fence, @capacity)
    :wide(tree) => fit_outside(tree, size, fence, @capacity)
  }
}

// Fills `out` with holes in order, up to half of them from before an address. Returns how many.
pub fn Holes.list_around(self, address: Int, edit out: [Span]) -> Int {
  require 0 <= address <= @capacity

  match @tree {
    :narrow(tree) => list_around(tree, address, edit out)
    :wide(tree) => list_around(tree, address, edit out)
  }
}

// Reserves the start of the first hole that has at least `size` bytes, if there is one.
pub fn Holes.reserve_first_fit(edit self, size: Int) -> Span? {
  require size > 0
  proved require @records_left() > 0
  claim @has_spent(old self, 1)
  claim if result is none { not (old self).has_space_for(size) }

  claim if result is some(span) {
    span.end - span.start == size and (old self).has_all(span) and @is_without(old self, span)
  } else {
    identical(self, old self)
  }

  proof space_is_in_one_hole(self, size)
  proof the_tree_is_not_full(self)
  match edit @tree {
    :narrow(tree) => reserve_first_fit(edit tree, size)
    :wide(tree) => reserve_first_fit(edit tree, size)
  }
}

// Marks a span as used if all of it is free, and says whether it was.
pub fn Holes.reserve_if_free(edit self, span: Span) -> Bool {
  proved require span.start <= span.end
  proved require @records_left() > 0
  claim @has_spent(old self, 1)
  claim result == (old self).has_all(span)
  claim if result { @is_without(old self, span) } else { identical(self, old self) }

  if span.size() == 0 { return true }
  proof the_tree_is_not_full(self)
  span.start < @capacity and match edit @tree {
    :narrow(tree) => reserve_if_free(edit tree, span)
    :wide(tree) => reserve_if_free(edit tree, span)
  }
}

// Marks a span as used. All of it has to be free.
pub fn Holes.reserve(edit self, span: Span) {
  proved require span.start <= span.end and @has_all(span)
  proved require @records_left() > 0
  claim @has_spent(old self, 1)
  claim @is_without(old self, span)

  if not @reserve_if_free(span) { panic("only free memory is reserved") }
}

// Marks a span as free, and joins it to the holes that it touches. All of it has to be in use.
pub fn Holes.release(edit self, span: Span) {
  proved require span.start == span.end or 0 <= span.start < span.end <= @capacity
  proved require every address in span.start..span.end { not @has(address) }
  proved require @records_left() > 0
  claim @has_spent(old self, 1)
  claim @capacity == old @capacity
  claim every address: Int {
    @has(address) == ((old self).has(address) or span.has(address))
  }

  if span.size() == 0 { return }
  proof the_tree_is_not_full(self)
  match edit @tree {
    :narrow(tree) => release(edit tree, span)
    :wide(tree) => release(edit tree, span)
  }
}

fn hole_at<W: Word>(tree: Tree<W>, address: Int) -> Span? {
  proved require is_sound(tree) and address < W.beyond().to_number()
  claim if result is some(hole) {
    hole.has(address) and tree.holes.has(hole)
  } else {
    not covers(tree.holes, address)
  }

  hole = tree.locate(address)
  if hole.at < 0 or tree.end(hole) <= address { return none }
  span_of(tree, hole)
}

fn ample_fit<W: Word>(tree: Tree<W>, size: Int, wanted: Int) -> Span? {
  claim if result is none {
    every hole in tree.holes { hole.end - hole.start < max(size, 1) }
  }

  proved require tree.is_valid() and wanted >= size
  claim if result is some(hole) {
    tree.holes.has(hole) and hole.end - hole.start >= max(size, 1)
  }

  proof largest_is_right(tree)
  if tree.largest < max(size, 1) { return none }
  hole = tree.first_fit(wanted.clamp(1, tree.largest))
  span_of(tree, hole)
}

fn fit_outside<W: Word>(tree: Tree<W>, size: Int, fence: Span, capacity: Int) -> Span? {
  proved require is_sound(tree) and size > 0 and capacity < W.beyond().to_number()
  proved require every hole in tree.holes { hole.start <= capacity }
  claim if result is some(part) {
    part.end - part.start >= size
      and is_clear(part.start, part.end - part.start, fence)
      and any hole in tree.holes { hole.start <= part.start and part.end <= hole.end }
  } else {
    every hole in tree.holes { not fits_outside(hole, size, fence) }
  }

  proof largest_is_right(tree)
  if tree.largest < size { return none }
  first = span_of(tree, tree.first_fit(size))
  if not first.meets(fence) { return first }
  if fence.start - first.start >= size { return Span { ..first, end: fence.start } }

  // Any other is after the fence, and may start inside it.
  last = tree.locate(min(fence.end, capacity))
  if tree.end(last) - fence.end >= size { return Span { start: fence.end, end: tree.end(last) } }
  span_of(tree, try tree.next_fit(last, size))
}

fn list_around<W: Word>(tree: Tree<W>, address: Int, edit out: [Span]) -> Int {
  proved require is_sound(tree) and address < W.beyond().to_number()

  var first = tree.locate(address)
  for _ in 1..out.size / 2 {
    if first.at < 0 or tree.start(first) == 0 { break }
    first = if first.at > 0 {
      Position { ..first, at: first.at - 1 }
    } else {
      tree.locate(tree.start(first) - 1)
    }
  }

  tree.list_from(first, edit out)
}

inline fn span_of<W: Word>(tree: Tree<W>, hole: Position) -> Span {
  proved require tree.is_valid() and tree.has_position(hole) and hole.at >= 0
  claim tree.holes.get(tree.index_of(hole)) == result

  Span { start: tree.start(hole), end: tree.end(hole) }
}

fn reserve_first_fit<W: Word>(edit tree: Tree<W>, size: Int) -> Span? {
  proved require tree.holes.size < tree.max_holes
  claim has_grown_by_one_at_most(tree, old tree)
  claim if result is none {
    every hole in tree.holes { hole.end - hole.start < size }
  }

  proved require is_sound(tree) and size > 0
  claim if result is some(span) {
    span.end - span.start == size and is_carved(tree, old tree, span)
  } else {
    identical(tree, old tree)
  }

  proof largest_is_right(tree)
  if tree.largest < size { return none }
  hole = tree.first_fit(size)
  span = Span.at(tree.start(hole), size)
  carve(edit tree, hole, span)
  span
}

fn reserve_if_free<W: Word>(edit tree: Tree<W>, span: Span) -> Bool {
  proved require is_sound(tree) and span.start < span.end and span.start < W.beyond().to_number()
  proved require tree.holes.size < tree.max_holes
  claim has_grown_by_one_at_most(tree, old tree)
  claim if result {
    is_carved(tree, old tree, span)
  } else {
    identical(tree, old tree)
      and any address in span.start..span.end { not covers(tree.holes, address) }
  }

  hole = tree.locate(span.start)
  if hole.at < 0 or tree.end(hole) < span.end { return false }
  carve(edit tree, hole, span)
  true
}

// Takes a span out of a hole.
fn carve<W: Word>(edit tree: Tree<W>, hole: Position, span: Span) {
  proved require is_sound(tree) and tree.has_position(hole) and hole.at >= 0
  proved require tree.holes.get(tree.index_of(hole)) is some(it)
    and it.start <= span.start < span.end <= it.end
  proved require tree.holes.size < tree.max_holes
  claim has_grown_by_one_at_most(tree, old tree)
  claim is_carved(tree, old tree, span)

  start = tree.start(hole)
  end = tree.end(hole)
  if start < span.start {
    tree.reshape(hole, start, span.start)
    if span.end < end { tree.insert_after(hole, span.end, end) }
  } else if span.end < end {
    tree.reshape(hole, span.end, end)
  } else {
    tree.remove(hole)
  }
}

fn release<W: Word>(edit tree: Tree<W>, span: Span) {
  proved require is_sound(tree) and span.start < span.end < W.beyond().to_number()
  proved require every address in span.start..span.end { not covers(tree.holes, address) }
  proved require tree.holes.size < tree.max_holes
  claim has_grown_by_one_at_most(tree, old tree)
  claim is_sound(tree)
  claim every address: Int {
    covers(tree.holes, address) == (covers(old tree.holes, address) or span.has(address))
  }

  prove every hole in tree.holes { hole.end <= span.start or span.end <= hole.start } by {
    prove covers(tree.holes, max(hole.start, span.start))
  }

  last = tree.locate(span.end)
  if last.at < 0 or tree.end(last) < span.start {
    return tree.insert_after(last, span.start, span.end)
  }

  if tree.end(last) == span.start { return tree.reshape(last, tree.start(last), span.end) }

  // The last hole starts where the span ends, and the one before it may be in another leaf.
  before = if last.at > 0 { Position { ..last, at: last.at - 1 } } else { tree.locate(span.start) }
  if before.at >= 0 and tree.end(before) == span.start {
    tree.reshape(before, tree.start(before), tree.end(last))
    tree.remove(last)
  } else {
    tree.reshape(last, span.start, tree.end(last))
  }
}

spec fn is_carved<W: Word>(tree: Tree<W>, before: Tree<W>, span: Span) -> Bool {
  is_sound(tree) and every address: Int {
    if span.has(address) {
      covers(before.holes, address) and not covers(tree.holes, address)
    } else {
      covers(tree.holes, address) == covers(before.holes, address)
    }
  }
}

proof fn space_is_in_one_hole(holes: Holes, size: Int) {
  claim if size > 0 and holes.has_space_for(size) {
    any hole in holes.tree.spans() { hole.end - hole.start >= size }
  }

  if size > 0
      and range_list(0, holes.capacity).first_where(start => holes.has_run(start, size))
        is some(start) {
    if holes.tree.spans().first_where(hole => hole.has(start)) is some(hole) {
      prove not holes.has(hole.end)
    }
  }
}

spec fn fits_outside(hole: Span, size: Int, fence: Span) -> Bool {
  hole.end - hole.start >= size
    and (fence.end <= fence.start
      or fence.start - hole.start >= size
      or hole.end - fence.end >= size)
}

proof fn space_outside_is_in_one_hole(holes: Holes, size: Int, fence: Span) {
  require size > 0
  claim every hole in holes.tree.spans() { hole.start <= holes.capacity } by {
    prove covers(holes.tree.spans(), hole.start)
  }

  claim if holes.has_space_outside(size, fence) {
    any hole in holes.tree.spans() { fits_outside(hole, size, fence) }
  }

  if range_list(0, holes.capacity)
        .first_where(start => holes.has_run(start, size) and is_clear(start, size, fence))
      is some(start) {
    if holes.tree.spans().first_where(hole => hole.has(start)) is some(hole) {
      prove not holes.has(hole.end)
    }
  }
}

spec fn has_grown_by_one_at_most<W: Word>(tree: Tree<W>, before: Tree<W>) -> Bool {
  tree.max_holes == before.max_holes and tree.holes.size <= before.holes.size + 1
}

// There's a byte in use between each hole and the next, so a small memory needs a smaller tree.
proof fn the_tree_is_not_full(holes: Holes) {
  require holes.records_left() > 0
  claim holes.tree.spans().size < holes.tree.max_holes()

  spans = holes.tree.spans()
  if spans.last() is some(last) {
    prove covers(spans, spans[0].start) and covers(spans, last.end - 1)
    prove every at in 0..spans.size { spans[at].start >= 2 * at }
  }
}

// Whether a hole ends just before this address.
pub spec fn Holes.ends_at(self, address: Int) -> Bool { @has(address - 1) and not @has(address) }

pub spec fn Holes.ends(self) -> List<Int> {
  opaque

  claim result.size == @max_holes - @records_left()
  claim every address: Int {
    if @ends_at(address) { result.has(address) }
  }

  @tree.spans().map(hole => hole.end)
}

// There are no more holes than places where they may end.
pub proof fn count_by_ends(holes: Holes, places: [Int]) {
  require every address in 1..holes.capacity + 1 {
    if holes.ends_at(address) { places.has(address) }
  }

  claim holes.records_left() >= holes.max_holes - places.size

  spans = holes.tree.spans()
  prove every hole in spans { places.has(hole.end) } by { prove holes.ends_at(hole.end) }
  pigeonhole(spans, hole => hole.end, places)
}
