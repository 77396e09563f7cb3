// The free parts of the heap's memory.
//
// They're kept in an AVL tree that's ordered by address, in which each node also knows the size of
// the largest hole below it. So every call takes logarithmic time, even at its worst.

// The addresses from start up to, but not including, end.
pub data Span { start: Int, end: Int }

pub fn Span.at(start: Int, size: Int) -> Span { Span { start, end: start + size } }

pub fn Span.size(self) -> Int { @end - @start }

type NodeId = u32

// Node 0 stands for an empty subtree. Its height and its largest hole stay at 0.
const nil: NodeId = 0

type Node {
  hole: Span = Span { start: 0, end: 0 },
  largest: Int = 0,
  left: NodeId = nil,
  right: NodeId = nil,
  height: u8 = 0,
}

// No two holes touch. The nodes that aren't in the tree are chained by `left`, from `unused`.
pub type Holes { nodes: List<Node>, root: NodeId, unused: NodeId }

// Starts with all the memory free. The caller must never make more than max_holes holes.
pub fn Holes.new(capacity: Size, max_holes: Size) -> Holes {
  require max_holes >= 1

  var nodes = List.filled(max_holes + 1, Node {})
  for id in 1..max_holes { nodes[id].left = NodeId(id + 1) }

  var holes = Holes { nodes, root: nil, unused: 1 }
  holes.release(Span { start: 0, end: capacity })
  holes
}

// Whether all of a span is free, as an empty one always is.
pub fn Holes.is_free(self, span: Span) -> Bool {
  span.size() == 0 or @hole_at(span.start) is some(hole) and span.end <= hole.end
}

// The hole with the lowest address that has at least `size` bytes.
pub fn Holes.first_fit(self, size: Int) -> Span? {
  var id = @root
  while id != nil {
    node = @nodes[id]
    if node.left != nil and @nodes[node.left].largest >= size {
      id = node.left
    } else if node.hole.size() >= size {
      return node.hole
    } else {
      id = node.right
    }
  }

  none
}

// The largest hole, if it has at least `size` bytes.
pub fn Holes.widest_fit(self, size: Int) -> Span? { @first_fit(max(size, @nodes[@root].largest)) }

// Marks a span as used. All of it has to be free.
pub fn Holes.reserve(edit self, span: Span) {
  if span.size() == 0 { return }
  hole = @hole_at(span.start) else panic("only free memory is reserved")
  if span.end > hole.end { panic("only free memory is reserved") }

  before = Span { start: hole.start, end: span.start }
  after = Span { start: span.end, end: hole.end }
  if before.size() > 0 {
    @reshape(@root, hole.start, before)
    if after.size() > 0 { @root = @insert(@root, after) }
  } else if after.size() > 0 {
    @reshape(@root, hole.start, after)
  } else {
    @root = @remove(@root, hole.start)
  }
}

// Marks a span as free, and joins it to the holes that it touches. All of it has to be in use.
pub fn Holes.release(edit self, span: Span) {
  if span.size() == 0 { return }
  match (@hole_at(span.start - 1), @hole_at(span.end)) {
    (some(before), some(after)) => {
      @root = @remove(@root, after.start)
      @reshape(@root, before.start, Span { start: before.start, end: after.end })
    }
    (some(before), none) => @reshape(@root, before.start, Span { ..before, end: span.end })
    (none, some(after)) => @reshape(@root, after.start, Span { ..after, start: span.start })
    (none, none) => @root = @insert(@root, span)
  }
}

fn Holes.hole_at(self, address: Int) -> Span? {
  var id = @root
  while id != nil {
    node = @nodes[id]
    if node.hole.start <= address < node.hole.end { return node.hole }
    id = if address < node.hole.start { node.left } else { node.right }
  }

  none
}

// Replaces the hole that begins at `start` with one that has the same place in the order.
fn Holes.reshape(edit self, id: NodeId, start: Int, hole: Span) {
  if id == nil { panic("only a hole that's in the tree is reshaped") }
  node = @nodes[id]
  if start == node.hole.start {
    @nodes[id].hole = hole
  } else {
    @reshape(if start < node.hole.start { node.left } else { node.right }, start, hole)
  }

  @refresh(id)
}

// This and the functions below take the root of a subtree, and return its new root.
fn Holes.insert(edit self, id: NodeId, hole: Span) -> NodeId {
  if id == nil {
    leaf = @unused
    if leaf == nil { panic("there are never more than max_holes holes") }
    @unused = @nodes[leaf].left
    @nodes[leaf] = Node { hole, largest: hole.size(), height: 1 }
    return leaf
  }

  node = @nodes[id]
  if hole.start < node.hole.start {
    @join(@insert(node.left, hole), id, node.right)
  } else {
    @join(node.left, id, @insert(node.right, hole))
  }
}

fn Holes.remove(edit self, id: NodeId, start: Int) -> NodeId {
  if id == nil { panic("only a hole that's in the tree is removed") }
  node = @nodes[id]
  if start < node.hole.start { return @join(@remove(node.left, start), id, node.right) }
  if start > node.hole.start { return @join(node.left, id, @remove(node.right, start)) }

  if node.left == nil or node.right == nil {
    @nodes[id].left = @unused
    @unused = id
    return if node.left == nil { node.right } else { node.left }
  }

  // The node has two children, so it takes over the next hole, whose own node is removed instead.
  var next = node.right
  while @nodes[next].left != nil { next = @nodes[next].left }
  hole = @nodes[next].hole
  @nodes[id].hole = hole
  @join(node.left, id, @remove(node.right, hole.start))
}

// Gives a node two subtrees whose heights differ by at most 2, and rotates to balance them.
fn Holes.join(edit self, left: NodeId, id: NodeId, right: NodeId) -> NodeId {
  if @height(left) > @height(right) + 1 {
    (outer, inner) = @children(left)
    if @height(outer) >= @height(inner) { return @link(outer, left, @link(inner, id, right)) }
    (low, high) = @children(inner)
    return @link(@link(outer, left, low), inner, @link(high, id, right))
  }

  if @height(right) > @height(left) + 1 {
    (inner, outer) = @children(right)
    if @height(outer) >= @height(inner) { return @link(@link(left, id, inner), right, outer) }
    (low, high) = @children(inner)
    return @link(@link(left, id, low), inner, @link(high, right, outer))
  }

  @link(left, id, right)
}

fn Holes.link(edit self, left: NodeId, id: NodeId, right: NodeId) -> NodeId {
  @nodes[id].left = left
  @nodes[id].right = right
  @refresh(id)
  id
}

// Works out a node's height and largest hole again, from those of its children.
fn Holes.refresh(edit self, id: NodeId) {
  left = @nodes[@nodes[id].left]
  right = @nodes[@nodes[id].right]
  edit node = @nodes[id]
  node.height = max(left.height, right.height) + 1
  node.largest = max(node.hole.size(), max(left.largest, right.largest))
}

fn Holes.height(self, id: NodeId) -> Int { @nodes[id].height }

fn Holes.children(self, id: NodeId) -> (NodeId, NodeId) { (@nodes[id].left, @nodes[id].right) }
