// The free parts of the heap's memory. Every call takes logarithmic time, even at its worst.

import ./hole_tree { Position, Tree }
import ./word { Word, is_narrow }

// The addresses from start up to, but not including, end.
pub data Span { start: Int, end: Int }

pub fn Span.at(start: Int, size: Int) -> Span { Span { start, end: start + size } }

pub fn Span.size(self) -> Int { @end - @start }

type AnyTree = narrow(Tree<u32>) | wide(Tree<Int>)

// No two holes touch.
pub type Holes { tree: AnyTree, capacity: Size }

// Starts with all the memory free. The caller must never make more than max_holes holes.
pub fn Holes.new(capacity: Size, max_holes: Size) -> Holes {
  require max_holes >= 1

  // There's a byte in use between each hole and the next.
  room = min(max_holes, capacity / 2 + 1)
  tree: AnyTree = if is_narrow(capacity) { :narrow(Tree.new(room)) } else { :wide(Tree.new(room)) }
  var holes = Holes { tree, capacity }
  holes.release(Span { start: 0, end: capacity })
  holes
}

// The hole that has this address, which is none if it's in use or outside the memory.
pub fn Holes.hole_at(self, address: Int) -> Span? {
  if not 0 <= address < @capacity { return none }
  match @tree {
    :narrow(tree) => hole_at(tree, address)
    :wide(tree) => hole_at(tree, address)
  }
}

// Whether all of a span is free, as an empty one always is.
pub fn Holes.is_free(self, span: Span) -> Bool {
  span.size() == 0 or @hole_at(span.start) is some(hole) and span.end <= hole.end
}

// The first of the largest holes, if it has at least `size` bytes.
pub fn Holes.widest_fit(self, size: Int) -> Span? {
  match @tree {
    :narrow(tree) => widest_fit(tree, size)
    :wide(tree) => widest_fit(tree, size)
  }
}

// Reserves the start of the first hole that has at least `size` bytes, if there is one.
pub fn Holes.reserve_first_fit(edit self, size: Int) -> Span? {
  require size > 0

  match edit @tree {
    :narrow(tree) => reserve_first_fit(edit tree, size)
    :wide(tree) => reserve_first_fit(edit tree, size)
  }
}

// Marks a span as used if all of it is free, and says whether it was.
pub fn Holes.reserve_if_free(edit self, span: Span) -> Bool {
  if span.size() == 0 { return true }
  span.start < @capacity and match edit @tree {
    :narrow(tree) => reserve_if_free(edit tree, span)
    :wide(tree) => reserve_if_free(edit tree, span)
  }
}

// Marks a span as used. All of it has to be free.
pub fn Holes.reserve(edit self, span: Span) {
  if not @reserve_if_free(span) { panic("only free memory is reserved") }
}

// Marks a span as free, and joins it to the holes that it touches. All of it has to be in use.
pub fn Holes.release(edit self, span: Span) {
  if span.size() == 0 { return }
  match edit @tree {
    :narrow(tree) => release(edit tree, span)
    :wide(tree) => release(edit tree, span)
  }
}

fn hole_at<W: Word>(tree: Tree<W>, address: Int) -> Span? {
  hole = tree.locate(address)
  if hole.at < 0 or tree.end(hole) <= address { return none }
  Span { start: tree.start(hole), end: tree.end(hole) }
}

fn widest_fit<W: Word>(tree: Tree<W>, size: Int) -> Span? {
  if tree.largest < max(size, 1) { return none }
  Span.at(tree.start(tree.first_fit(tree.largest)), tree.largest)
}

fn reserve_first_fit<W: Word>(edit tree: Tree<W>, size: Int) -> Span? {
  if tree.largest < size { return none }
  hole = tree.first_fit(size)
  span = Span.at(tree.start(hole), size)
  carve(edit tree, hole, span)
  span
}

fn reserve_if_free<W: Word>(edit tree: Tree<W>, span: Span) -> Bool {
  hole = tree.locate(span.start)
  if hole.at < 0 or tree.end(hole) < span.end { return false }
  carve(edit tree, hole, span)
  true
}

// Takes a span out of a hole.
fn carve<W: Word>(edit tree: Tree<W>, hole: Position, span: Span) {
  start = tree.start(hole)
  end = tree.end(hole)
  if start < span.start {
    tree.reshape(hole, start, span.start)
    if span.end < end { tree.insert_after(hole, span.end, end) }
  } else if span.end < end {
    tree.reshape(hole, span.end, end)
  } else {
    tree.remove(hole)
  }
}

fn release<W: Word>(edit tree: Tree<W>, span: Span) {
  last = tree.locate(span.end)
  if last.at < 0 or tree.end(last) < span.start {
    return tree.insert_after(last, span.start, span.end)
  }

  if tree.end(last) == span.start { return tree.reshape(last, tree.start(last), span.end) }

  // The last hole starts where the span ends, and the one before it may be in another leaf.
  before = if last.at > 0 { Position { ..last, at: last.at - 1 } } else { tree.locate(span.start) }
  if before.at >= 0 and tree.end(before) == span.start {
    tree.reshape(before, tree.start(before), tree.end(last))
    tree.remove(last)
  } else {
    tree.reshape(last, span.start, tree.end(last))
  }
}
