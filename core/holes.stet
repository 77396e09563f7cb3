// The free parts of the heap's memory.
//
// They're kept in an AVL tree that's ordered by address, in which each node also knows the size of
// the largest hole below it. So every call takes logarithmic time, even at its worst.

// The addresses from start up to, but not including, end.
pub data Span { start: Int, end: Int }

pub fn Span.at(start: Int, size: Int) -> Span { Span { start, end: start + size } }

pub fn Span.size(self) -> Int { @end - @start }

type NodeId = u32

// Node 0 stands for an empty subtree. Its hole stays empty, and its height stays at 0.
const nil: NodeId = 0

type Node {
  hole: Span = Span { start: 0, end: 0 },
  largest: Int = 0,
  left: NodeId = nil,
  right: NodeId = nil,
  parent: NodeId = nil,
  height: u8 = 0,
}

// No two holes touch. The nodes that aren't in the tree are chained by `left`, from `unused`.
pub type Holes { nodes: List<Node>, root: NodeId, unused: NodeId }

// Starts with all the memory free. The caller must never make more than max_holes holes.
pub fn Holes.new(capacity: Size, max_holes: Size) -> Holes {
  require max_holes >= 1

  var nodes = List.filled(max_holes + 1, Node {})
  for id in 1..max_holes { nodes[id].left = NodeId(id + 1) }

  var holes = Holes { nodes, root: nil, unused: 1 }
  holes.release(Span { start: 0, end: capacity })
  holes
}

// Whether all of a span is free, as an empty one always is.
pub fn Holes.is_free(self, span: Span) -> Bool {
  span.size() == 0 or span.end <= @nodes[@neighbors(span.start).0].hole.end
}

// The largest hole, if it has at least `size` bytes.
pub fn Holes.widest_fit(self, size: Int) -> Span? {
  @nodes[try @first_fit(max(size, @nodes[@root].largest))].hole
}

// Reserves the start of the first hole that has at least `size` bytes, if there is one.
pub fn Holes.reserve_first_fit(edit self, size: Int) -> Span? {
  require size > 0

  id = try @first_fit(size)
  span = Span.at(@nodes[id].hole.start, size)
  @carve(id, span)
  span
}

// Marks a span as used. All of it has to be free.
pub fn Holes.reserve(edit self, span: Span) {
  if span.size() > 0 { @carve(@neighbors(span.start).0, span) }
}

// Marks a span as free, and joins it to the holes that it touches. All of it has to be in use.
pub fn Holes.release(edit self, span: Span) {
  if span.size() == 0 { return }
  (before, after) = @neighbors(span.start)
  low = @nodes[before].hole
  high = @nodes[after].hole
  match (before != nil and low.end == span.start, after != nil and high.start == span.end) {
    (true, true) => {
      @reshape(before, Span { ..low, end: high.end })
      @remove(after)
    }
    (true, false) => @reshape(before, Span { ..low, end: span.end })
    (false, true) => @reshape(after, Span { ..high, start: span.start })
    (false, false) => @insert(span)
  }
}

// The last hole that starts at or before an address, and the first after it. Either may be nil.
fn Holes.neighbors(self, address: Int) -> (NodeId, NodeId) {
  var id = @root, before = nil, after = nil
  while id != nil {
    node = @nodes[id]
    is_before = node.hole.start <= address
    before = if is_before { id } else { before }
    after = if is_before { after } else { id }
    id = if is_before { node.right } else { node.left }
  }

  (before, after)
}

fn Holes.first_fit(self, size: Int) -> NodeId? {
  var id = @root
  while id != nil {
    node = @nodes[id]
    if node.left != nil and @nodes[node.left].largest >= size {
      id = node.left
    } else if node.hole.size() >= size {
      return id
    } else {
      id = node.right
    }
  }

  none
}

// Takes a span out of a node's hole.
fn Holes.carve(edit self, id: NodeId, span: Span) {
  before = Span { ..@nodes[id].hole, end: span.start }
  after = Span { ..@nodes[id].hole, start: span.end }
  if before.size() < 0 or after.size() < 0 { panic("only free memory is reserved") }

  if before.size() > 0 {
    @reshape(id, before)
    if after.size() > 0 { @insert(after) }
  } else if after.size() > 0 {
    @reshape(id, after)
  } else {
    @remove(id)
  }
}

// Replaces a node's hole with one that has the same place in the order.
fn Holes.reshape(edit self, id: NodeId, hole: Span) {
  @nodes[id].hole = hole
  @repair(id)
}

fn Holes.insert(edit self, hole: Span) {
  leaf = @unused
  if leaf == nil { panic("there are never more than max_holes holes") }
  @unused = @nodes[leaf].left

  // One of a new hole's two neighbors always has no child on the side that faces it.
  (before, after) = @neighbors(hole.start)
  parent = if before != nil and @nodes[before].right == nil { before } else { after }
  @nodes[leaf] = Node { hole, largest: hole.size(), parent, height: 1 }
  if parent == nil {
    @root = leaf
  } else if parent == before {
    @nodes[parent].right = leaf
  } else {
    @nodes[parent].left = leaf
  }

  @repair(parent)
}

fn Holes.remove(edit self, id: NodeId) {
  // A node that has two children takes over the next hole, whose own node is removed instead.
  var gone = id
  if @nodes[id].left != nil and @nodes[id].right != nil {
    gone = @nodes[id].right
    while @nodes[gone].left != nil { gone = @nodes[gone].left }
    @reshape(id, @nodes[gone].hole)
  }

  Node { left, right, parent, .. } = @nodes[gone]
  @replace_child(parent, gone, if left == nil { right } else { left })
  @nodes[gone].left = @unused
  @unused = gone
  @repair(parent)
}

// Mends the balance and the summaries from a node that has changed, for as far up as they differ.
fn Holes.repair(edit self, changed: NodeId) {
  var id = changed
  while id != nil {
    Node { left, right, parent, height, largest, .. } = @nodes[id]
    top = @join(left, id, right)
    if top != id { @replace_child(parent, id, top) }
    if @nodes[top].height == height and @nodes[top].largest == largest { return }
    id = parent
  }
}

fn Holes.replace_child(edit self, parent: NodeId, child: NodeId, replacement: NodeId) {
  @nodes[replacement].parent = parent
  if parent == nil {
    @root = replacement
  } else if @nodes[parent].left == child {
    @nodes[parent].left = replacement
  } else {
    @nodes[parent].right = replacement
  }
}

// Gives a node two subtrees whose heights differ by at most 2, and rotates to balance them.
// Returns the node that ends up on top.
fn Holes.join(edit self, left: NodeId, id: NodeId, right: NodeId) -> NodeId {
  if @height(left) > @height(right) + 1 {
    (outer, inner) = @children(left)
    if @height(outer) >= @height(inner) { return @link(outer, left, @link(inner, id, right)) }
    (low, high) = @children(inner)
    return @link(@link(outer, left, low), inner, @link(high, id, right))
  }

  if @height(right) > @height(left) + 1 {
    (inner, outer) = @children(right)
    if @height(outer) >= @height(inner) { return @link(@link(left, id, inner), right, outer) }
    (low, high) = @children(inner)
    return @link(@link(left, id, low), inner, @link(high, right, outer))
  }

  @link(left, id, right)
}

// Gives a node its children, and works out its height and its largest hole from theirs.
fn Holes.link(edit self, left: NodeId, id: NodeId, right: NodeId) -> NodeId {
  @nodes[left].parent = id
  @nodes[right].parent = id
  height = max(@nodes[left].height, @nodes[right].height) + 1
  largest = max(@nodes[id].hole.size(), max(@nodes[left].largest, @nodes[right].largest))
  @nodes[id] = Node { ..@nodes[id], left, right, height, largest }
  id
}

fn Holes.height(self, id: NodeId) -> Int { @nodes[id].height }

fn Holes.children(self, id: NodeId) -> (NodeId, NodeId) { (@nodes[id].left, @nodes[id].right) }
