// A B-tree of holes that's ordered by address. A branch knows the first address and the largest
// hole under each of its children, and a node is searched with a few vector comparisons.

part proofs/hole_tree

import masks
import ./holes { Span }
import ./word { Word }

const width = 32

// Only the root may have fewer entries than this.
const min_count = width / 2

type NodeId = u32

const nil = NodeId.max_value()

// A leaf has an entry for each hole. A branch has one for each child, with the start of its first
// hole and the size of its largest. The unused entries start beyond any address, and have no size.
type Node<W> { starts: [W; width], sizes: [W; width] }

// A node that isn't in the tree has the next such node in place of its parent.
type Header { parent: NodeId, count: u32 = 0 }

// Says where a hole is, until the tree next gains or loses one.
pub data Position { leaf: NodeId, at: Int }

// The branches are the first nodes, and only they have children.
pub type Tree<W: Word> {
  nodes: List<Node<W>>,
  headers: List<Header>,
  children: List<[NodeId; width]>,
  root: NodeId,
  unused_branch: NodeId,
  unused_leaf: NodeId,
  pub readonly largest: Int = 0,

  // The rest is only for proofs. The tree stands for this list.
  pub readonly holes: ProofOnly<List<Span>> = proof_only([]),
  pub readonly max_holes: ProofOnly<Int>,
  extents: ProofOnly<List<Extent>>,
  spare_branches: ProofOnly<List<NodeId>>,
  spare_leaves: ProofOnly<List<NodeId>>,
}

pub spec fn Tree.is_valid(self) -> Bool {
  opaque

  @is_whole(stale: nil) and @is_balanced(short: nil)
}

// The holes are in order of address. None is empty, and no two touch.
pub spec fn is_in_order(holes: [Span]) -> Bool {
  every at in 0..holes.size {
    holes[at].start < holes[at].end
      and every before in 0..at { holes[before].end < holes[at].start }
  }
}

pub proof fn largest_is_right<W: Word>(tree: Tree<W>) {
  require tree.is_valid()
  claim every hole in tree.holes { hole.end - hole.start <= tree.largest }

  node_is_right(tree, tree.root)
}

// Whether this is where a hole is, or else just before a leaf's first.
pub spec fn Tree.has_position(self, hole: Position) -> Bool {
  @is_used_leaf(hole.leaf)
    and hole.leaf < @headers.size
    and -1 <= hole.at < @headers[hole.leaf].count
}

// Which of `holes` is at a position.
pub spec fn Tree.index_of(self, hole: Position) -> Int {
  (@extents.get(hole.leaf)?.from else 0) + hole.at
}

// Starts with no holes.
pub fn Tree.new(max_holes: Size) -> Tree<W> {
  claim result.is_valid() and result.holes.size == 0 and result.max_holes == max_holes

  leaves = max(max_holes / min_count, 1)
  branches = leaves / (min_count - 1) + 1
  total = branches + leaves
  var headers = List.filled_by(total, id => Header { parent: NodeId(id + 1) })
  headers[branches - 1].parent = nil
  headers[total - 1].parent = nil

  unused_leaf = replace(edit headers[branches].parent, nil)
  nodes = List.filled(total, Node { starts: [W.beyond(); width], sizes: [W.from_int(0); width] })
  children = List.filled(branches, [nil; width])
  tree = Tree {
    nodes,
    headers,
    children,
    root: NodeId(branches),
    unused_branch: 0,
    unused_leaf,
    max_holes: proof_only(max_holes),
    extents: proof_only(
      range_list(0, total).map(id => Extent { from: 0, to: 0, height: Int(id == branches) })
    ),
    spare_branches: proof_only(range_list(0, branches).map(at => NodeId.wrap(branches - 1 - at))),
    spare_leaves: proof_only(range_list(0, leaves - 1).map(at => NodeId.wrap(total - 1 - at))),
  }

  proof no_entries(tree.headers, 0, branches)
  proof no_entries(tree.headers, branches, total)
  prove every id in 0..branches { tree.spare_branches[branches - 1 - id] == id }
  prove every id in branches + 1..total { tree.spare_leaves[total - 1 - id] == id }
  tree
}

pub inline fn Tree.start(self, hole: Position) -> Int {
  proved require @is_valid() and @has_position(hole) and hole.at >= 0
  claim 0 <= @index_of(hole) < @holes.size and result == @holes[@index_of(hole)].start

  @nodes[hole.leaf].starts[hole.at].to_number()
}

pub inline fn Tree.end(self, hole: Position) -> Int {
  proved require @is_valid() and @has_position(hole) and hole.at >= 0
  claim 0 <= @index_of(hole) < @holes.size and result == @holes[@index_of(hole)].end

  @start(hole) + @nodes[hole.leaf].sizes[hole.at].to_number()
}

// The last hole that starts at or before an address. If there's none, `at` is -1.
pub simd fn Tree.locate(self, address: Int) -> Position {
  proved require @is_valid() and is_in_order(@holes) and address < W.beyond().to_number()
  claim @has_position(result) and (result.at < 0) == (@index_of(result) < 0)
  claim -1 <= @index_of(result) < @holes.size
  claim every at, hole in @holes { (hole.start <= address) == (at <= @index_of(result)) }

  key = W.from_int(address)
  var id = @root
  loop {
    invariant every at, hole in @holes { at < @extents[id].to or hole.start > address }
    invariant @extents[id].from == 0
      or @holes.get(@extents[id].from) is some(first) and first.start <= address

    proof entries_are_right(self, id)
    at = @nodes[id].count_up_to(key) - 1
    if @is_leaf(id) { return Position { leaf: id, at } }
    id = @descend(id, max(at, 0))
  }
}

// The first hole that has at least `size` bytes.
pub simd fn Tree.first_fit(self, size: Int) -> Position {
  require 0 < size <= @largest
  proved require @is_valid()
  claim @has_position(result) and result.at >= 0 and 0 <= @index_of(result) < @holes.size
  claim @holes[@index_of(result)].end - @holes[@index_of(result)].start >= size
  claim @are_small(0, @index_of(result), size)

  @first_fit_under(@root, W.from_int(size))
}

// The first hole after a position that has at least `size` bytes.
pub simd fn Tree.next_fit(self, hole: Position, size: Int) -> Position? {
  require 0 < size <= @largest
  proved require @is_valid() and @has_position(hole)
  claim if result is some(next) {
    @has_position(next)
      and next.at >= 0
      and @index_of(hole) < @index_of(next) < @holes.size
      and @holes.get(@index_of(next)) is some(it)
      and it.end - it.start >= size
  } else {
    @are_small(@index_of(hole) + 1, @holes.size, size)
  }

  key = W.from_int(size)
  var id = hole.leaf, at = hole.at
  loop {
    invariant @index_of(hole) < @first_under(id, at + 1)
      and @are_small(@index_of(hole) + 1, @first_under(id, at + 1), size)

    if @nodes[id].next_at_least(at, key) is some(next) {
      proof entries_are_in_order(self, id, at + 1, next)
      if @is_leaf(id) { return Position { leaf: id, at: next } }
      return @first_fit_under(@descend(id, next), key)
    }

    proof skipping_misses_nothing(self, id, at + 1, width, size)
    proof entries_are_in_order(self, id, at + 1, width)
    if id == @root { return none }
    parent = @headers[id].parent
    at = @place_in(parent, id)
    id = parent
  }
}

// Fills `out` with the holes from one on, in order, and returns how many it listed.
pub fn Tree.list_from(self, first: Position, edit out: [Span]) -> Int {
  proved require @is_valid() and @has_position(first)

  var hole = first, count = 0
  loop {
    for at in max(hole.at, 0)..@count(hole.leaf) {
      if count == out.size { return count }
      node = @nodes[hole.leaf]
      out[count] = Span.at(node.starts[at].to_number(), node.sizes[at].to_number())
      count += 1
    }

    if count == 0 { return 0 }
    hole = @next_fit(Position { ..hole, at: @count(hole.leaf) - 1 }, 1) else return count
  }
}

inline fn Tree.first_fit_under(self, top: NodeId, key: W) -> Position {
  proved require @is_valid()
    and @is_used(top)
    and @nodes[top].largest() >= key
    and key.to_number() > 0
  claim @has_position(result) and result.at >= 0 and 0 <= @index_of(result) < @holes.size
  claim @holes[@index_of(result)].end - @holes[@index_of(result)].start >= key.to_number()
  claim @extents[top].from <= @index_of(result)
    and @are_small(@extents[top].from, @index_of(result), key.to_number())

  var id = top
  loop {
    invariant @extents[top].from <= @extents[id].from
      and @are_small(@extents[top].from, @extents[id].from, key.to_number())

    at = @nodes[id].first_at_least(key)
    proof entries_are_in_order(self, id, 0, at)
    proof skipping_misses_nothing(self, id, 0, at, key.to_number())
    if @is_leaf(id) { return Position { leaf: id, at } }
    proof child_is_right(self, id, at)
    id = @descend(id, at)
  }
}

// Replaces a hole with one that has the same place in the order.
pub fn Tree.reshape(edit self, hole: Position, start: Int, end: Int) {
  proved require @is_valid() and @has_position(hole) and hole.at >= 0
  claim @is_valid()
  claim @holes == (old @holes).with_item_at((old self).index_of(hole), Span { start, end })
  claim every other: Position {
    @has_position(other) == (old self).has_position(other)
      and @index_of(other) == (old self).index_of(other)
  }

  @nodes[hole.leaf].starts[hole.at] = W.from_int(start)
  @nodes[hole.leaf].sizes[hole.at] = W.from_int(end - start)
  @holes = proof_only(@holes.with_item_at(@index_of(hole), Span { start, end }))
  @refresh(hole.leaf)
}

// Adds a hole just after the one that `locate` finds for its start.
pub fn Tree.insert_after(edit self, hole: Position, start: Int, end: Int) {
  proved require @holes.size < @max_holes
  proved require @is_valid() and @has_position(hole)
  spec index = (old self).index_of(hole) + 1
  claim @is_valid()
  claim @holes == (old @holes)[..index] + [Span { start, end }] + (old @holes)[index..]

  var leaf = hole.leaf, at = hole.at + 1
  if @count(leaf) == width {
    upper = @split(leaf)
    if at > min_count { (leaf, at) = (upper, at - min_count) }
  }

  @add_hole(leaf, at, start, end)
  @refresh(leaf)
}

pub fn Tree.remove(edit self, hole: Position) {
  proved require @is_valid() and @has_position(hole) and hole.at >= 0
  claim @is_valid()
  claim @holes == (old @holes).without((old self).index_of(hole))

  @drop_hole(hole)
  @refresh(hole.leaf)

  var id = hole.leaf
  while id != @root and @count(id) < min_count {
    // Only this node may be short of entries.
    invariant @is_whole(stale: nil) and @is_balanced(short: id) and @is_used(id)

    id = @refill(id)
  }

  if id == @root and not @is_leaf(id) and @count(id) == 1 { @drop_root() }
}

inline fn Tree.is_leaf(self, id: NodeId) -> Bool { id >= @children.size }

// A search looks at half of a leaf and its caller at the rest, so this fetches them together.
inline fn Tree.descend(self, id: NodeId, at: Int) -> NodeId {
  child = @children[id][at]
  @nodes.prefetch(child)
  @headers.prefetch(child)
  child
}

inline fn Tree.count(self, id: NodeId) -> Int { @headers[id].count }

inline fn Node.largest<W: Word>(self) -> W {
  claim every at in 0..width { @sizes[at] <= result }
  claim result.to_number() >= 0
  claim result.to_number() == 0 or any at in 0..width { @sizes[at] == result }

  var largest = W.from_int(0)
  for size in @sizes { largest = max(largest, size) }
  largest
}

// How many entries start at or before a key.
inline fn Node.count_up_to<W: Word>(self, key: W) -> Int {
  proved require every at in 1..width {
    if @starts[at] <= key { @starts[at - 1] <= key }
  }

  claim 0 <= result <= width and every at in 0..width { (@starts[at] <= key) == (at < result) }

  masks.bitmask_x32(lane => @starts[lane] <= key).count_ones()
}

inline fn Node.first_at_least<W: Word>(self, size: W) -> Int {
  proved require any at in 0..width { @sizes[at] >= size }
  claim 0 <= result < width and @sizes[result] >= size
  claim every at in 0..result { @sizes[at] < size }

  masks.bitmask_x32(lane => @sizes[lane] >= size).trailing_zeros()
}

inline fn Node.next_at_least<W: Word>(self, after: Int, size: W) -> Int? {
  require after >= -1
  claim if result is some(at) {
    after < at < width and @sizes[at] >= size
  } else {
    every at in after + 1..width { @sizes[at] < size }
  }

  for at in after + 1..width {
    if @sizes[at] >= size { return at }
  }

  none
}

inline fn Tree.place_in(self, parent: NodeId, child: NodeId) -> Int {
  proved require parent < @children.size and @children[parent].has(child)
  claim 0 <= result < width and @children[parent][result] == child

  siblings = @children[parent]
  masks.bitmask_x32(lane => siblings[lane] == child).trailing_zeros()
}

// Mends the summaries above a node that has changed, for as far up as they differ.
simd fn Tree.refresh(edit self, changed: NodeId) {
  proved require @is_whole(stale: changed) and @is_used(changed)
  claim @is_whole(stale: nil)
  claim identical(self, Tree { ..old self, nodes: @nodes, largest: @largest })

  var id = changed
  while id != @root {
    invariant @is_whole(stale: id) and @is_used(id)

    start = @nodes[id].starts[0]
    largest = @nodes[id].largest()
    parent = @headers[id].parent
    at = @place_in(parent, id)
    if @nodes[parent].starts[at] == start and @nodes[parent].sizes[at] == largest { return }
    @nodes[parent].starts[at] = start
    @nodes[parent].sizes[at] = largest
    id = parent
  }

  @largest = @nodes[id].largest().to_number()
}

// The leaf mustn't be full.
inline fn Tree.add_hole(edit self, leaf: NodeId, at: Int, start: Int, end: Int) {
  proved require @is_whole(stale: nil)
    and @is_balanced(short: nil)
    and @is_used_leaf(leaf)
    and 0 <= at <= @count(leaf) < width
  spec index = (old @extents)[leaf].from + at
  claim @is_whole(stale: leaf) and @is_balanced(short: nil) and @is_used(leaf)
  claim @holes == (old @holes)[..index] + [Span { start, end }] + (old @holes)[index..]

  @open_gap(leaf, at, 1)
  @nodes[leaf].starts[at] = W.from_int(start)
  @nodes[leaf].sizes[at] = W.from_int(end - start)
  @holes = proof_only(@holes[..index] + [Span { start, end }] + @holes[index..])
  @extents = proof_only(renumbered(@extents, leaf, 1))
  proof recount(old @headers, @headers, leaf, nil, nil, @children.size)
}

inline fn Tree.drop_hole(edit self, hole: Position) {
  proved require @is_whole(stale: nil)
    and @is_balanced(short: nil)
    and @has_position(hole)
    and hole.at >= 0
  claim @is_whole(stale: hole.leaf) and @is_balanced(short: hole.leaf) and @is_used(hole.leaf)
  claim @holes == (old @holes).without((old self).index_of(hole))

  @close_gap(hole.leaf, hole.at, 1)
  @holes = proof_only(@holes.without(@index_of(hole)))
  @extents = proof_only(renumbered(@extents, hole.leaf, -1))
  proof recount(old @headers, @headers, hole.leaf, nil, nil, @children.size)
}

// Moves the upper half of a full node to a new one, and returns that. It makes a place above first,
// so that the tree is whole between one level's split and the next.
fn Tree.split(edit self, id: NodeId) -> NodeId {
  proved require @holes.size < @max_holes
  proved require @is_whole(stale: nil) and @is_balanced(short: nil)
  proved require @is_used(id) and @count(id) == width
  claim @is_whole(stale: nil) and @is_balanced(short: nil)
  claim @is_halved(old self, id, result)

  if id == @root {
    @add_root()
  } else if @count(@headers[id].parent) == width {
    // allow(may-not-terminate): each split is a level higher, and they stop at the root.
    _ = @split(@headers[id].parent)
  }

  upper = @halve(id)
  @refresh(@headers[id].parent)
  upper
}

// Puts a new root above the old one, which is its only child.
fn Tree.add_root(edit self) {
  proved require @holes.size < @max_holes
  proved require @is_whole(stale: nil) and @is_balanced(short: nil) and @count(@root) == width
  claim @is_whole(stale: nil) and @is_balanced(short: @root)
  claim @count(@root) == 1 and @root != old @root and @headers[old @root].parent == @root
  claim @keeps(old self, (old @extents)[old @root].height)

  proof nodes_never_run_out(self, @root)
  child = @root
  @root = @take_node(is_leaf: false)
  @add_child(@root, 0, child)
  spec extent = @extents[child]
  @extents = proof_only(
    @extents
      .with_item_at(child, Extent { ..extent, place: 0 })
      .with_item_at(@root, Extent { ..extent, height: extent.height + 1 })
  )
  proof recount(old @headers, @headers, @root, nil, nil, @children.size)
}

// The root has to have only one child, which takes its place.
fn Tree.drop_root(edit self) {
  proved require @is_whole(stale: nil) and @is_balanced(short: @root)
  proved require not @is_leaf(@root) and @count(@root) == 1
  claim @is_whole(stale: nil) and @is_balanced(short: nil)

  id = @root
  @root = @children[id][0]
  @close_gap(id, 0, 1)
  @give_back(id)
  @extents = proof_only(@extents.with_item_at(id, Extent { from: 0, to: 0, height: 0 }))
  proof recount(old @headers, @headers, id, nil, nil, @children.size)
}

// Splits a node whose parent isn't full.
fn Tree.halve(edit self, id: NodeId) -> NodeId {
  proved require @holes.size < @max_holes
  proved require @is_whole(stale: nil) and @is_used(id) and id != @root and @count(id) == width
  proved require @count(@headers[id].parent) < width
  proved require @is_balanced(short: @headers[id].parent) and @is_balanced(short: @root)
  claim @is_whole(stale: @headers[id].parent) and @is_balanced(short: nil)
  claim @is_halved(old self, id, result) and id != @root

  proof nodes_never_run_out(self, id)
  parent = @headers[id].parent
  at = @place_in(parent, id)
  upper = @take_node(@is_leaf(id))
  @transfer(id, min_count, upper, 0, min_count)
  @summarize(parent, at)
  @add_child(parent, at + 1, upper)
  @extents = proof_only((old self).regrouped(id, upper, min_count, change: 1))
  proof regrouping_keeps_it_whole(old self, self, id, upper, change: 1)
  prove @has_spares()
  proof recount(old @headers, @headers, id, upper, parent, @children.size)
  upper
}

// Joins a node that's too small to a sibling, or shares their entries out evenly. Returns their
// parent, which may now be too small itself.
fn Tree.refill(edit self, id: NodeId) -> NodeId {
  proved require @is_whole(stale: nil) and @is_balanced(short: id)
  proved require @is_used(id) and id != @root and @count(id) < min_count
  claim @is_whole(stale: nil) and @is_balanced(short: result) and @is_used(result)

  parent = @headers[id].parent
  at = max(@place_in(parent, id), 1)
  lower_count = @count(@children[parent][at - 1])
  total = lower_count + @count(@children[parent][at])
  if total < width {
    @join(parent, at)
  } else if lower_count < total / 2 {
    @pass_down(parent, at, total / 2 - lower_count)
  } else {
    @pass_up(parent, at, lower_count - total / 2)
  }

  @refresh(parent)
  parent
}

// Moves all of a child's entries to the child before it.
fn Tree.join(edit self, parent: NodeId, at: Int) {
  proved require @is_whole(stale: nil) and @is_branch(parent) and 0 < at < @count(parent)
  proved require @is_balanced(short: @children[parent][at - 1])
    or @is_balanced(short: @children[parent][at])
  claim @is_whole(stale: parent) and @is_balanced(short: parent) and @is_used(parent)

  lower = @children[parent][at - 1]
  upper = @children[parent][at]
  @transfer(upper, 0, lower, @count(lower), @count(upper))
  @summarize(parent, at - 1)
  @close_gap(parent, at, 1)
  @extents = proof_only((old self).regrouped(lower, upper, @count(lower), change: -1))
  @give_back(upper)
  proof regrouping_keeps_it_whole(old self, self, lower, upper, change: -1)
  prove @has_spares()
  proof recount(old @headers, @headers, lower, upper, parent, @children.size)
}

// Moves a child's first entries to the child before it.
fn Tree.pass_down(edit self, parent: NodeId, at: Int, count: Int) {
  proved require @is_whole(stale: nil) and @is_branch(parent) and 0 < at < @count(parent)
  proved require @is_balanced(short: @children[parent][at - 1])
    or @is_balanced(short: @children[parent][at])
  proved require 0 < count <= @count(@children[parent][at]) - min_count
  claim @is_whole(stale: parent) and @is_balanced(short: nil) and @is_used(parent)

  lower = @children[parent][at - 1]
  upper = @children[parent][at]
  @transfer(upper, 0, lower, @count(lower), count)
  @summarize(parent, at - 1)
  @summarize(parent, at)
  @extents = proof_only((old self).regrouped(lower, upper, @count(lower), change: 0))
  proof regrouping_keeps_it_whole(old self, self, lower, upper, change: 0)
  proof recount(old @headers, @headers, lower, upper, nil, @children.size)
}

// Gives a child the last entries of the child before it.
fn Tree.pass_up(edit self, parent: NodeId, at: Int, count: Int) {
  proved require @is_whole(stale: nil) and @is_branch(parent) and 0 < at < @count(parent)
  proved require @is_balanced(short: @children[parent][at - 1])
    or @is_balanced(short: @children[parent][at])
  proved require 0 < count <= @count(@children[parent][at - 1]) - min_count
  claim @is_whole(stale: parent) and @is_balanced(short: nil) and @is_used(parent)

  lower = @children[parent][at - 1]
  upper = @children[parent][at]
  @transfer(lower, @count(lower) - count, upper, 0, count)
  @summarize(parent, at - 1)
  @summarize(parent, at)
  @extents = proof_only((old self).regrouped(lower, upper, @count(lower), change: 0))
  proof regrouping_keeps_it_whole(old self, self, lower, upper, change: 0)
  proof recount(old @headers, @headers, lower, upper, nil, @children.size)
}

fn Tree.add_child(edit self, parent: NodeId, at: Int, child: NodeId) {
  proved require @has_shape()
    and parent < @children.size
    and child < @nodes.size
    and child != parent
  proved require 0 <= at <= @count(parent)
  claim @differs_only_in(old self, parent, parent)
    and @count(parent) == (old self).count(parent) + 1
  claim every place in 0..@count(parent) {
    place == at or @has_entry(parent, place, old self, parent, place - Int(place > at))
  }

  claim @children[parent][at] == child and @has_summary(parent, at, child)
  claim every id in 0..@nodes.size {
    @headers[id].parent == if id == child { parent } else { (old @headers)[id].parent }
  }

  @open_gap(parent, at, 1)
  @adopt(parent, at, child)
  @summarize(parent, at)
}

// Brings a branch's entry up to date with its child.
fn Tree.summarize(edit self, parent: NodeId, at: Int) {
  proved require @has_shape() and parent < @children.size and 0 <= at < @count(parent)
  proved require @children[parent][at] != parent
  claim @differs_only_in(old self, parent, parent)
    and @has_summary(parent, at, @children[parent][at])
  claim every place in 0..width {
    place == at or @has_entry(parent, place, old self, parent, place)
  }

  child = @children[parent][at]
  @nodes[parent].starts[at] = @nodes[child].starts[0]
  @nodes[parent].sizes[at] = @nodes[child].largest()
}

// Moves entries from one node to another of the same kind.
fn Tree.transfer(edit self, from: NodeId, from_at: Int, to: NodeId, to_at: Int, count: Int) {
  proved require @has_shape() and from < @nodes.size and to < @nodes.size
  proved require from != to and @is_leaf(from) == @is_leaf(to)
  proved require 0 <= from_at <= from_at + count <= @count(from) and 0 <= to_at <= @count(to)
  claim @differs_only_in(old self, from, to)
  claim @count(from) == (old self).count(from) - count
    and @count(to) == (old self).count(to) + count
  claim every at in 0..@count(from) {
    @has_entry(from, at, old self, from, if at < from_at { at } else { at + count })
  }

  claim every at in 0..@count(to) {
    if to_at <= at < to_at + count {
      @has_entry(to, at, old self, from, at - to_at + from_at)
    } else {
      @has_entry(to, at, old self, to, if at < to_at { at } else { at - count })
    }
  }

  claim every id in 0..@nodes.size {
    is_moved = not @is_leaf(from)
      and any at in from_at..from_at + count { (old @children)[from][at] == id }
    @headers[id].parent == if is_moved { to } else { (old @headers)[id].parent }
  }

  @open_gap(to, to_at, count)
  spec opened = self
  for step in 0..count {
    invariant every at in 0..@count(to) {
      if to_at <= at < to_at + step {
        @has_entry(to, at, opened, from, at - to_at + from_at)
      } else {
        @has_entry(to, at, opened, to, at)
      }
    }

    @nodes[to].starts[to_at + step] = @nodes[from].starts[from_at + step]
    @nodes[to].sizes[to_at + step] = @nodes[from].sizes[from_at + step]
    if not @is_leaf(to) { @adopt(to, to_at + step, @children[from][from_at + step]) }
  }

  @close_gap(from, from_at, count)
}

fn Tree.adopt(edit self, parent: NodeId, at: Int, child: NodeId) {
  @children[parent][at] = child
  @headers[child].parent = parent
}

inline fn Tree.open_gap(edit self, id: NodeId, at: Int, size: Int) {
  proved require @has_shape() and id < @nodes.size and 0 <= at <= @count(id) and size >= 0
  claim @differs_only_in(old self, id, id) and @has_parents_of(old self)
  claim @count(id) == (old self).count(id) + size
  claim every place in 0..at { @has_entry(id, place, old self, id, place) }
  claim every place in at + size..@count(id) { @has_entry(id, place, old self, id, place - size) }

  @move_entries(id, at, at + size)
  @headers[id].count += u32(size)
}

inline fn Tree.close_gap(edit self, id: NodeId, at: Int, size: Int) {
  proved require @has_shape() and id < @nodes.size and 0 <= at <= at + size <= @count(id)
  claim @differs_only_in(old self, id, id) and @has_parents_of(old self)
  claim @count(id) == (old self).count(id) - size
  claim every place in 0..@count(id) {
    @has_entry(id, place, old self, id, if place < at { place } else { place + size })
  }

  @move_entries(id, at + size, at)
  @headers[id].count -= u32(size)
  for unused in @count(id)..@count(id) + size {
    @nodes[id].starts[unused] = W.beyond()
    @nodes[id].sizes[unused] = W.from_int(0)
    if not @is_leaf(id) { @children[id][unused] = nil }
  }
}

// Moves a node's entries from some place on, so that they start at another.
inline fn Tree.move_entries(edit self, id: NodeId, from: Int, to: Int) {
  count = @count(id) - from
  @nodes[id].starts.copy_items(from, to, count)
  @nodes[id].sizes.copy_items(from, to, count)
  if not @is_leaf(id) { @children[id].copy_items(from, to, count) }
}

fn Tree.take_node(edit self, is_leaf: Bool) -> NodeId {
  proved require @has_shape() and @has_spares()
  proved require (if is_leaf { @unused_leaf } else { @unused_branch }) != nil
  claim result < @nodes.size and not @is_used(result) and @is_leaf(result) == is_leaf
  claim @has_chains() and @spare_count() == (old self).spare_count() - 1
  claim every id in 0..@nodes.size { @is_spare(id) == (not @is_used(id) and id != result) }

  edit unused = if is_leaf { @unused_leaf } else { @unused_branch }
  id = replace(edit unused, @headers[unused].parent)
  edit spares = if is_leaf { @spare_leaves } else { @spare_branches }
  spares = proof_only(spares[..spares.size - 1])
  id
}

// The node has to be empty.
fn Tree.give_back(edit self, id: NodeId) {
  proved require @has_shape() and @has_chains() and id < @nodes.size and not @is_spare(id)
  claim @spare_count() == (old self).spare_count() + 1
  claim @has_chains() and @differs_only_in(old self, nil, nil)
  claim every other in 0..@nodes.size {
    @is_spare(other) == (other == id or (old self).is_spare(other))
      and (other == id or @headers[other].parent == (old @headers)[other].parent)
  }

  edit unused = if @is_leaf(id) { @unused_leaf } else { @unused_branch }
  @headers[id].parent = replace(edit unused, id)
  edit spares = if @is_leaf(id) { @spare_leaves } else { @spare_branches }
  spares = proof_only(spares + [id])
}
