// A B-tree of holes that's ordered by address. A branch knows the first address and the largest
// hole under each of its children, and a node is searched with a few vector comparisons.

import masks
import ./word { Word }

const width = 32

// Only the root may have fewer entries than this.
const min_count = width / 2

type NodeId = u32

const nil = NodeId.max_value()

// A leaf has an entry for each hole. A branch has one for each child, with the start of its first
// hole and the size of its largest. The unused entries start beyond any address, and have no size.
type Node<W> { starts: [W; width], sizes: [W; width] }

// A node that isn't in the tree has the next such node in place of its parent.
type Header { parent: NodeId, count: u32 = 0 }

// Says where a hole is, until the tree next gains or loses one.
pub data Position { leaf: NodeId, at: Int }

// The branches are the first nodes, and only they have children.
pub type Tree<W: Word> {
  nodes: List<Node<W>>,
  headers: List<Header>,
  children: List<[NodeId; width]>,
  root: NodeId,
  unused_branch: NodeId,
  unused_leaf: NodeId,
  pub readonly largest: Int = 0,
}

// Starts with no holes.
pub fn Tree.new(max_holes: Size) -> Tree<W> {
  leaves = max(max_holes / min_count, 1)
  branches = leaves / (min_count - 1) + 1
  total = branches + leaves
  var headers = List.filled_by(total, id => Header { parent: NodeId(id + 1) })
  for last in [branches - 1, total - 1] { headers[last].parent = nil }

  unused_leaf = replace(edit headers[branches].parent, nil)
  nodes = List.filled(total, Node { starts: [W.beyond(); width], sizes: [W.from_int(0); width] })
  children = List.filled(branches, [nil; width])
  Tree { nodes, headers, children, root: NodeId(branches), unused_branch: 0, unused_leaf }
}

pub inline fn Tree.start(self, hole: Position) -> Int {
  @nodes[hole.leaf].starts[hole.at].to_number()
}

pub inline fn Tree.end(self, hole: Position) -> Int {
  @start(hole) + @nodes[hole.leaf].sizes[hole.at].to_number()
}

// The last hole that starts at or before an address. If there's none, `at` is -1.
pub simd fn Tree.locate(self, address: Int) -> Position {
  key = W.from_int(address)
  var id = @root
  loop {
    starts = @nodes[id].starts
    at = masks.bitmask_x32(lane => starts[lane] <= key).count_ones() - 1
    if @is_leaf(id) { return Position { leaf: id, at } }
    id = @descend(id, max(at, 0))
  }
}

// The first hole that has at least `size` bytes.
pub simd fn Tree.first_fit(self, size: Int) -> Position {
  require 0 < size <= @largest

  key = W.from_int(size)
  var id = @root
  loop {
    sizes = @nodes[id].sizes
    at = masks.bitmask_x32(lane => sizes[lane] >= key).trailing_zeros()
    if @is_leaf(id) { return Position { leaf: id, at } }
    id = @descend(id, at)
  }
}

// Replaces a hole with one that has the same place in the order.
pub fn Tree.reshape(edit self, hole: Position, start: Int, end: Int) {
  @nodes[hole.leaf].starts[hole.at] = W.from_int(start)
  @nodes[hole.leaf].sizes[hole.at] = W.from_int(end - start)
  @refresh(hole.leaf)
}

// Adds a hole just after the one that `locate` finds for its start.
pub fn Tree.insert_after(edit self, hole: Position, start: Int, end: Int) {
  var leaf = hole.leaf, at = hole.at + 1
  if @count(leaf) == width {
    upper = @split(leaf)
    if at > min_count { (leaf, at) = (upper, at - min_count) }
  }

  @add_hole(leaf, at, start, end)
  @refresh(leaf)
}

pub fn Tree.remove(edit self, hole: Position) {
  @drop_hole(hole)
  @refresh(hole.leaf)

  var id = hole.leaf
  while id != @root and @count(id) < min_count { id = @refill(id) }
  if id == @root and not @is_leaf(id) and @count(id) == 1 { @drop_root() }
}

inline fn Tree.is_leaf(self, id: NodeId) -> Bool { id >= @children.size }

// A search looks at half of a leaf and its caller at the rest, so this fetches them together.
inline fn Tree.descend(self, id: NodeId, at: Int) -> NodeId {
  child = @children[id][at]
  @nodes.prefetch(child)
  @headers.prefetch(child)
  child
}

inline fn Tree.count(self, id: NodeId) -> Int { @headers[id].count }

inline fn Tree.largest_in(self, id: NodeId) -> W {
  var largest = W.from_int(0)
  for size in @nodes[id].sizes { largest = max(largest, size) }
  largest
}

inline fn Tree.place_in(self, parent: NodeId, child: NodeId) -> Int {
  siblings = @children[parent]
  masks.bitmask_x32(lane => siblings[lane] == child).trailing_zeros()
}

// Mends the summaries above a node that has changed, for as far up as they differ.
simd fn Tree.refresh(edit self, changed: NodeId) {
  var id = changed
  while id != @root {
    start = @nodes[id].starts[0]
    largest = @largest_in(id)
    parent = @headers[id].parent
    at = @place_in(parent, id)
    if @nodes[parent].starts[at] == start and @nodes[parent].sizes[at] == largest { return }
    @nodes[parent].starts[at] = start
    @nodes[parent].sizes[at] = largest
    id = parent
  }

  @largest = @largest_in(id).to_number()
}

// The leaf has to have room.
inline fn Tree.add_hole(edit self, leaf: NodeId, at: Int, start: Int, end: Int) {
  @open_gap(leaf, at, 1)
  @nodes[leaf].starts[at] = W.from_int(start)
  @nodes[leaf].sizes[at] = W.from_int(end - start)
}

inline fn Tree.drop_hole(edit self, hole: Position) { @close_gap(hole.leaf, hole.at, 1) }

// Moves the upper half of a full node to a new one, and returns that. It makes room above first, so
// that the tree is whole between one level's split and the next.
fn Tree.split(edit self, id: NodeId) -> NodeId {
  if id == @root {
    @add_root()
  } else if @count(@headers[id].parent) == width {
    // allow(may-not-terminate): each split is a level higher, and they stop at the root.
    _ = @split(@headers[id].parent)
  }

  upper = @halve(id)
  @refresh(@headers[id].parent)
  upper
}

// Puts a new root above the old one, which is its only child.
fn Tree.add_root(edit self) {
  child = @root
  @root = @take_node(is_leaf: false)
  @add_child(@root, 0, child)
}

// The root has to have only one child, which takes its place.
fn Tree.drop_root(edit self) {
  id = @root
  @root = @children[id][0]
  @close_gap(id, 0, 1)
  @give_back(id)
}

// Splits a node whose parent has room.
fn Tree.halve(edit self, id: NodeId) -> NodeId {
  parent = @headers[id].parent
  at = @place_in(parent, id)
  upper = @take_node(@is_leaf(id))
  @transfer(id, min_count, upper, 0, min_count)
  @summarize(parent, at)
  @add_child(parent, at + 1, upper)
  upper
}

// Joins a node that's too small to a sibling, or shares their entries out evenly. Returns their
// parent, which may now be too small itself.
fn Tree.refill(edit self, id: NodeId) -> NodeId {
  parent = @headers[id].parent
  at = max(@place_in(parent, id), 1)
  total = @count(@children[parent][at - 1]) + @count(@children[parent][at])
  if total < width { @join(parent, at) } else { @share(parent, at, total / 2) }
  @refresh(parent)
  parent
}

// Moves all of a child's entries to the child before it.
fn Tree.join(edit self, parent: NodeId, at: Int) {
  lower = @children[parent][at - 1]
  upper = @children[parent][at]
  @transfer(upper, 0, lower, @count(lower), @count(upper))
  @summarize(parent, at - 1)
  @close_gap(parent, at, 1)
  @give_back(upper)
}

// Moves entries between a child and the child before it, which is left with `kept` of them.
fn Tree.share(edit self, parent: NodeId, at: Int, kept: Int) {
  lower = @children[parent][at - 1]
  upper = @children[parent][at]
  if kept > @count(lower) {
    @transfer(upper, 0, lower, @count(lower), kept - @count(lower))
  } else {
    @transfer(lower, kept, upper, 0, @count(lower) - kept)
  }

  @summarize(parent, at - 1)
  @summarize(parent, at)
}

fn Tree.add_child(edit self, parent: NodeId, at: Int, child: NodeId) {
  @open_gap(parent, at, 1)
  @adopt(parent, at, child)
  @summarize(parent, at)
}

// Brings a branch's entry up to date with its child.
fn Tree.summarize(edit self, parent: NodeId, at: Int) {
  child = @children[parent][at]
  @nodes[parent].starts[at] = @nodes[child].starts[0]
  @nodes[parent].sizes[at] = @largest_in(child)
}

// Moves entries from one node to another of the same kind.
fn Tree.transfer(edit self, from: NodeId, from_at: Int, to: NodeId, to_at: Int, count: Int) {
  @open_gap(to, to_at, count)
  for step in 0..count {
    @nodes[to].starts[to_at + step] = @nodes[from].starts[from_at + step]
    @nodes[to].sizes[to_at + step] = @nodes[from].sizes[from_at + step]
    if not @is_leaf(to) { @adopt(to, to_at + step, @children[from][from_at + step]) }
  }

  @close_gap(from, from_at, count)
}

fn Tree.adopt(edit self, parent: NodeId, at: Int, child: NodeId) {
  @children[parent][at] = child
  @headers[child].parent = parent
}

inline fn Tree.open_gap(edit self, id: NodeId, at: Int, size: Int) {
  @shift(id, at, at + size)
  @headers[id].count += u32(size)
}

inline fn Tree.close_gap(edit self, id: NodeId, at: Int, size: Int) {
  @shift(id, at + size, at)
  @headers[id].count -= u32(size)
  for unused in @count(id)..@count(id) + size {
    @nodes[id].starts[unused] = W.beyond()
    @nodes[id].sizes[unused] = W.from_int(0)
    if not @is_leaf(id) { @children[id][unused] = nil }
  }
}

// Moves a node's entries from some place on, so that they start at another.
inline fn Tree.shift(edit self, id: NodeId, from: Int, to: Int) {
  count = @count(id) - from
  @nodes[id].starts.copy_items(from, to, count)
  @nodes[id].sizes.copy_items(from, to, count)
  if not @is_leaf(id) { @children[id].copy_items(from, to, count) }
}

fn Tree.take_node(edit self, is_leaf: Bool) -> NodeId {
  edit unused = if is_leaf { @unused_leaf } else { @unused_branch }
  if unused == nil { panic("there are never more than max_holes holes") }
  replace(edit unused, @headers[unused].parent)
}

// The node has to be empty.
fn Tree.give_back(edit self, id: NodeId) {
  edit unused = if @is_leaf(id) { @unused_leaf } else { @unused_branch }
  @headers[id].parent = replace(edit unused, id)
}
