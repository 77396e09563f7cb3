// A B-tree of holes that's ordered by address. A branch knows the first address and the largest
// hole under each of its children, and a node is searched with a few vector comparisons.

import masks
import ./word { Word }

const width = 32

// Only the root may have fewer entries than this.
const min_count = width / 2

type NodeId = u32

const nil = NodeId.max_value()

// A leaf has an entry for each hole. A branch has one for each child, with the start of its first
// hole and the size of its largest. The unused entries start beyond any address, and have no size.
type Node<W> { starts: [W; width], sizes: [W; width] }

// A node that isn't in the tree has the next such node in place of its parent.
type Header { parent: NodeId, count: u32 = 0 }

// Says where a hole is, until the tree next gains or loses one.
pub data Position { leaf: NodeId, at: Int }

// The branches are the first nodes, and only they have children.
pub type Tree<W: Word> {
  nodes: List<Node<W>>,
  headers: List<Header>,
  children: List<[NodeId; width]>,
  root: NodeId,
  unused_branch: NodeId,
  unused_leaf: NodeId,
  pub readonly largest: Int = 0,
}

// Starts with no holes.
pub fn Tree.new(max_holes: Size) -> Tree<W> {
  leaves = max(max_holes / min_count, 1)
  branches = leaves / (min_count - 1) + 1
  total = branches + leaves
  var headers = List.filled_by(total, id => Header { parent: NodeId(id + 1) })
  for last in [branches - 1, total - 1] { headers[last].parent = nil }

  unused_leaf = replace(edit headers[branches].parent, nil)
  nodes = List.filled(total, Node { starts: [W.beyond(); width], sizes: [W.from_int(0); width] })
  children = List.filled(branches, [nil; width])
  Tree { nodes, headers, children, root: NodeId(branches), unused_branch: 0, unused_leaf }
}

pub inline fn Tree.start(self, hole: Position) -> Int {
  @nodes[hole.leaf].starts[hole.at].to_number()
}

pub inline fn Tree.end(self, hole: Position) -> Int {
  @start(hole) + @nodes[hole.leaf].sizes[hole.at].to_number()
}

// The last hole that starts at or before an address. If there's none, `at` is -1.
pub simd fn Tree.locate(self, address: Int) -> Position {
  key = W.from_int(address)
  var id = @root
  loop {
    starts = @nodes[id].starts
    at = masks.bitmask_x32(lane => starts[lane] <= key).count_ones() - 1
    if @is_leaf(id) { return Position { leaf: id, at } }
    id = @descend(id, max(at, 0))
  }
}

// The first hole that has at least `size` bytes.
pub simd fn Tree.first_fit(self, size: Int) -> Position {
  require 0 < size <= @largest

  key = W.from_int(size)
  var id = @root
  loop {
    sizes = @nodes[id].sizes
    at = masks.bitmask_x32(lane => sizes[lane] >= key).trailing_zeros()
    if @is_leaf(id) { return Position { leaf: id, at } }
    id = @descend(id, at)
  }
}

// Replaces a hole with one that has the same place in the order.
pub fn Tree.reshape(edit self, hole: Position, start: Int, end: Int) {
  @nodes[hole.leaf].starts[hole.at] = W.from_int(start)
  @nodes[hole.leaf].sizes[hole.at] = W.from_int(end - start)
  @refresh(hole.leaf)
}

// Adds a hole just after the one that `locate` finds for its start.
pub fn Tree.insert_after(edit self, hole: Position, start: Int, end: Int) {
  @insert(hole.leaf, hole.at + 1, W.from_int(start), W.from_int(end - start), child: nil)
}

pub fn Tree.remove(edit self, hole: Position) { @remove_entry(hole.leaf, hole.at) }

inline fn Tree.is_leaf(self, id: NodeId) -> Bool { id >= @children.size }

// A search looks at half of a leaf and its caller at the rest, so this fetches them together.
inline fn Tree.descend(self, id: NodeId, at: Int) -> NodeId {
  child = @children[id][at]
  @nodes.prefetch(child)
  @headers.prefetch(child)
  child
}

inline fn Tree.count(self, id: NodeId) -> Int { @headers[id].count }

inline fn Tree.largest_in(self, id: NodeId) -> W {
  var largest = W.from_int(0)
  for size in @nodes[id].sizes { largest = max(largest, size) }
  largest
}

inline fn Tree.place_in(self, parent: NodeId, child: NodeId) -> Int {
  siblings = @children[parent]
  masks.bitmask_x32(lane => siblings[lane] == child).trailing_zeros()
}

// Mends the summaries above a node that has changed, for as far up as they differ.
simd fn Tree.refresh(edit self, changed: NodeId) {
  var id = changed
  while id != @root {
    start = @nodes[id].starts[0]
    largest = @largest_in(id)
    parent = @headers[id].parent
    at = @place_in(parent, id)
    if @nodes[parent].starts[at] == start and @nodes[parent].sizes[at] == largest { return }
    @nodes[parent].starts[at] = start
    @nodes[parent].sizes[at] = largest
    id = parent
  }

  @largest = @largest_in(id).to_number()
}

fn Tree.insert(edit self, id: NodeId, at: Int, start: W, size: W, child: NodeId) {
  if @count(id) == width {
    // allow(may-not-terminate): a split inserts into the level above, and stops at the root.
    upper = @split(id)
    if at > min_count { return @insert(upper, at - min_count, start, size, child) }
  }

  @open_gap(id, at, 1)
  @nodes[id].starts[at] = start
  @nodes[id].sizes[at] = size
  if not @is_leaf(id) { @adopt(id, at, child) }
  @refresh(id)
}

// Moves the upper half of a full node to a new one, and returns that.
fn Tree.split(edit self, id: NodeId) -> NodeId {
  if id == @root {
    @root = @take_node(is_leaf: false)
    @insert(@root, 0, @nodes[id].starts[0], @largest_in(id), id)
  }

  upper = @take_node(@is_leaf(id))
  @transfer(id, min_count, upper, 0, min_count)
  parent = @headers[id].parent
  @insert(parent, @place_in(parent, id) + 1, @nodes[upper].starts[0], @largest_in(upper), upper)
  @refresh(id)
  upper
}

fn Tree.remove_entry(edit self, id: NodeId, at: Int) {
  @close_gap(id, at, 1)

  // allow(may-not-terminate): a join removes from the level above, and stops at the root.
  if id != @root and @count(id) < min_count { return @refill(id) }

  if not @is_leaf(id) and @count(id) == 1 {
    @root = @children[id][0]
    @close_gap(id, 0, 1)
    @give_back(id)
    @refresh(@root)
  } else {
    @refresh(id)
  }
}

// Joins a node that's too small to a sibling, or shares their entries out evenly.
fn Tree.refill(edit self, id: NodeId) {
  parent = @headers[id].parent
  at = max(@place_in(parent, id), 1)
  lower = @children[parent][at - 1]
  upper = @children[parent][at]
  total = @count(lower) + @count(upper)
  kept = if total < width { total } else { total / 2 }
  if kept > @count(lower) {
    @transfer(upper, 0, lower, @count(lower), kept - @count(lower))
  } else {
    @transfer(lower, kept, upper, 0, @count(lower) - kept)
  }

  @refresh(lower)
  if kept < total { return @refresh(upper) }
  @give_back(upper)
  @remove_entry(parent, at)
}

// Moves entries from one node to another of the same kind.
fn Tree.transfer(edit self, from: NodeId, from_at: Int, to: NodeId, to_at: Int, count: Int) {
  @open_gap(to, to_at, count)
  for step in 0..count {
    @nodes[to].starts[to_at + step] = @nodes[from].starts[from_at + step]
    @nodes[to].sizes[to_at + step] = @nodes[from].sizes[from_at + step]
    if not @is_leaf(to) { @adopt(to, to_at + step, @children[from][from_at + step]) }
  }

  @close_gap(from, from_at, count)
}

fn Tree.adopt(edit self, parent: NodeId, at: Int, child: NodeId) {
  @children[parent][at] = child
  @headers[child].parent = parent
}

inline fn Tree.open_gap(edit self, id: NodeId, at: Int, size: Int) {
  @shift(id, at, at + size)
  @headers[id].count += u32(size)
}

inline fn Tree.close_gap(edit self, id: NodeId, at: Int, size: Int) {
  @shift(id, at + size, at)
  @headers[id].count -= u32(size)
  for unused in @count(id)..@count(id) + size {
    @nodes[id].starts[unused] = W.beyond()
    @nodes[id].sizes[unused] = W.from_int(0)
    if not @is_leaf(id) { @children[id][unused] = nil }
  }
}

// Moves a node's entries from some place on, so that they start at another.
inline fn Tree.shift(edit self, id: NodeId, from: Int, to: Int) {
  count = @count(id) - from
  @nodes[id].starts.copy_items(from, to, count)
  @nodes[id].sizes.copy_items(from, to, count)
  if not @is_leaf(id) { @children[id].copy_items(from, to, count) }
}

fn Tree.take_node(edit self, is_leaf: Bool) -> NodeId {
  edit unused = if is_leaf { @unused_leaf } else { @unused_branch }
  if unused == nil { panic("there are never more than max_holes holes") }
  replace(edit unused, @headers[unused].parent)
}

// The node has to be empty.
fn Tree.give_back(edit self, id: NodeId) {
  edit unused = if @is_leaf(id) { @unused_leaf } else { @unused_branch }
  @headers[id].parent = replace(edit unused, id)
}
