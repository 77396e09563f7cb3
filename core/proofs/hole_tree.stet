// What makes a tree valid, and why its searches are right.

part of hole_tree

// A node has the holes in `from..to` under it. A leaf's height is 1, and an unused node's is 0.
// Its place is its position among its parent's children.
spec data Extent { from: Int, to: Int, height: Int, place: Int = 0 }

spec fn Tree.is_used(self, id: Int) -> Bool { 0 <= id < @extents.size and @extents[id].height > 0 }

spec fn Tree.has_parent(self, id: Int) -> Bool { @is_used(id) and id != @root }

spec fn Tree.is_branch(self, id: Int) -> Bool { @is_used(id) and id < @children.size }

spec fn Tree.is_used_leaf(self, id: Int) -> Bool { @is_used(id) and id >= @children.size }

// The lists have a place for each node, and a node's unused entries are blank.
spec fn Tree.has_shape(self) -> Bool {
  @children.size <= @nodes.size <= nil
    and @headers.size == @nodes.size
    and @extents.size == @nodes.size
    and every id in 0..@nodes.size {
      @headers[id].count <= width and every at in Int(@headers[id].count)..width {
        @nodes[id].starts[at] == W.beyond()
          and @nodes[id].sizes[at].to_number() == 0
          and (id >= @children.size or @children[id][at] == nil)
      }
    }
}

// Parents and children agree, and all the leaves are at the same depth.
spec fn Tree.is_linked(self) -> Bool {
  require @has_shape()

  @is_used(@root)
    and (every id in 0..@nodes.size { @has_right_height(id) })
    and (every id in 0..@children.size { @has_its_children(id) })
    and every id in 0..@nodes.size {
      if @has_parent(id) { @is_a_child(id) }
    }
}

spec fn Tree.has_right_height(self, id: Int) -> Bool {
  require @has_shape(), 0 <= id < @nodes.size, @root < @nodes.size

  height = @extents[id].height
  (id == @root or height < @extents[@root].height)
    and if height > 0 { (height == 1) == (id >= @children.size) } else { @headers[id].count == 0 }
}

spec fn Tree.has_its_children(self, id: Int) -> Bool {
  require @has_shape(), 0 <= id < @children.size

  every at in 0..Int(@headers[id].count) {
    child = @children[id][at]
    @is_used(child)
      and child != @root
      and @headers[child].parent == id
      and @extents[child].height == @extents[id].height - 1
      and @extents[child].place == at
  }
}

spec fn Tree.is_a_child(self, id: Int) -> Bool {
  require @has_shape(), 0 <= id < @nodes.size

  parent = @headers[id].parent
  @is_branch(parent)
    and 0 <= @extents[id].place < @headers[parent].count
    and @children[parent][@extents[id].place] == id
}

// A branch's children share its holes out in order, and no two leaves have the same hole.
spec fn Tree.is_tiled(self) -> Bool {
  require @has_shape(), @is_linked()

  @extents[@root].from == 0
    and @extents[@root].to == @holes.size
    and (every id in 0..@nodes.size {
      if @has_parent(id) { @has_flush_ends(id) }
    })
    and @has_flush_siblings()
    and @has_leaves_apart()
}

spec fn Tree.has_leaves_apart(self) -> Bool {
  every id in @children.size..@nodes.size {
    every other in @children.size..@nodes.size {
      if @is_used(id) and @is_used(other) and id != other {
        @extents[id].to <= @extents[other].from or @extents[other].to <= @extents[id].from
      }
    }
  }
}

spec fn Tree.has_flush_ends(self, id: Int) -> Bool {
  require @has_shape(), 0 <= id < @nodes.size, @is_a_child(id)

  parent = @headers[id].parent
  extent = @extents[id]
  (extent.place > 0 or extent.from == @extents[parent].from)
    and (extent.place + 1 < @headers[parent].count or extent.to == @extents[parent].to)
}

spec fn Tree.has_flush_siblings(self) -> Bool {
  require @has_shape()

  every id in 0..@nodes.size {
    every next in 0..@nodes.size {
      if @is_just_before(id, next) { @extents[id].to == @extents[next].from }
    }
  }
}

spec fn Tree.is_just_before(self, id: Int, next: Int) -> Bool {
  require @has_shape()

  @has_parent(id)
    and @has_parent(next)
    and @headers[id].parent == @headers[next].parent
    and @extents[next].place == @extents[id].place + 1
}

spec fn Tree.has_its_holes(self) -> Bool {
  require @has_shape()

  every id in @children.size..@nodes.size {
    if @is_used(id) { @has_own_holes(id) }
  }
}

spec fn Tree.has_own_holes(self, leaf: Int) -> Bool {
  require @has_shape(), 0 <= leaf < @nodes.size

  Extent { from, to, .. } = @extents[leaf]
  0 <= from
    and to == from + @headers[leaf].count
    and to <= @holes.size
    and every at in 0..to - from {
      hole = @holes[from + at]
      @nodes[leaf].starts[at].to_number() == hole.start
        and @nodes[leaf].sizes[at].to_number() == hole.end - hole.start
    }
}

// Every node has enough entries, except that `short` may lack one.
spec fn Tree.is_balanced(self, short: NodeId) -> Bool {
  require @has_shape()

  every id in 0..@nodes.size {
    least = if id != @root { min_count } else if id < @children.size { 2 } else { 0 }
    if @is_used(id) { @headers[id].count >= least - Int(id == short) }
  }
}

spec fn Tree.has_summary(self, parent: Int, at: Int, child: Int) -> Bool {
  0 <= parent < @nodes.size
    and 0 <= at < width
    and 0 <= child < @nodes.size
    and @nodes[parent].starts[at] == @nodes[child].starts[0]
    and @nodes[parent].sizes[at] == @nodes[child].largest()
}

// Every summary is right, except perhaps that of `stale`.
spec fn Tree.is_summarized(self, stale: NodeId) -> Bool {
  require @has_shape(), @is_linked()

  (@root == stale or @largest == @nodes[@root].largest().to_number())
    and every id in 0..@nodes.size {
      if @has_parent(id) and id != stale {
        @has_summary(@headers[id].parent, @extents[id].place, id)
      }
    }
}

// The nodes of a chain are linked from `first` on, and are all in `from..to`.
spec fn is_chain(chain: [NodeId], first: NodeId, headers: [Header], from: Int, to: Int) -> Bool {
  0 <= from
    and to <= headers.size
    and first == (chain.last() else nil)
    and (every at, id in chain {
      from <= id < to and headers[id].parent == if at == 0 { nil } else { chain[at - 1] }
    })
    and every at in 0..chain.size {
      every before in 0..at { chain[before] != chain[at] }
    }
}

spec fn Tree.has_chains(self) -> Bool {
  is_chain(@spare_branches, @unused_branch, @headers, 0, @children.size)
    and is_chain(@spare_leaves, @unused_leaf, @headers, @children.size, @nodes.size)
}

spec fn Tree.is_spare(self, id: Int) -> Bool {
  if id < @children.size { @spare_branches.has(id) } else { @spare_leaves.has(id) }
}

spec fn Tree.spare_count(self) -> Int { @spare_branches.size + @spare_leaves.size }

spec fn Tree.has_spares(self) -> Bool {
  require @has_shape()

  @has_chains() and every id in 0..@nodes.size { @is_spare(id) == not @is_used(id) }
}

// How many entries some nodes have in all.
spec fn entries(headers: [Header], from: Int, to: Int) -> Int {
  require from >= 0, to <= headers.size
  decreases to - from

  if to <= from { 0 } else { entries(headers, from, to - 1) + headers[to - 1].count }
}

// The leaves have an entry for each hole, and the branches one for each node in use but the root.
// There are enough nodes for the most holes, even if each is only half full.
spec fn Tree.is_counted(self) -> Bool {
  require @has_shape()

  branches = @children.size
  leaves = @nodes.size - branches
  entries(@headers, branches, @nodes.size) == @holes.size
    and entries(@headers, 0, branches) == @nodes.size - @spare_count() - 1
    and min_count * (leaves + 1) > @max_holes
    and (min_count - 1) * branches > leaves
}

// The tree is valid, except that nodes may lack entries, and one's summary may be stale.
spec fn Tree.is_whole(self, stale: NodeId) -> Bool {
  @has_shape()
    and @is_linked()
    and @is_tiled()
    and @has_its_holes()
    and @is_summarized(stale)
    and @has_spares()
    and @is_counted()
}

// The extents after a hole is added or dropped in the leaf that ends at `end`.
spec fn renumbered(extents: [Extent], leaf: Int, change: Int) -> List<Extent> {
  require 0 <= leaf < extents.size

  end = extents[leaf].to
  extents.map(extent => Extent {
    ..extent,
    from: extent.from + if extent.from >= end and end > extents[leaf].from { change } else { 0 },
    to: extent.to + if extent.to >= end { change } else { 0 },
  })
}

// Whether an entry is what another was in an earlier tree.
spec fn Tree.has_entry(self, id: Int, at: Int, before: Tree<W>, from: Int, from_at: Int) -> Bool {
  0 <= id < @nodes.size
    and 0 <= at < width
    and 0 <= from < before.nodes.size
    and 0 <= from_at < width
    and @nodes[id].starts[at] == before.nodes[from].starts[from_at]
    and @nodes[id].sizes[at] == before.nodes[from].sizes[from_at]
    and (id >= @children.size
      or from < before.children.size and @children[id][at] == before.children[from][from_at])
}

// Whether only two nodes' entries have changed, and perhaps some nodes' parents.
spec fn Tree.differs_only_in(self, before: Tree<W>, first: NodeId, second: NodeId) -> Bool {
  @has_shape()
    and before.has_shape()
    and @nodes.size == before.nodes.size
    and @children.size == before.children.size
    and every id in 0..@nodes.size { id == first or id == second or @has_node_of(before, id) }
}

spec fn Tree.has_node_of(self, before: Tree<W>, id: Int) -> Bool {
  require @has_shape(), before.has_shape(), 0 <= id < @nodes.size
  require @nodes.size == before.nodes.size, @children.size == before.children.size

  identical(@nodes[id], before.nodes[id])
    and @headers[id].count == before.headers[id].count
    and (id >= @children.size or identical(@children[id], before.children[id]))
}

spec fn Tree.has_parents_of(self, before: Tree<W>) -> Bool {
  @headers.size == before.headers.size
    and every id in 0..@headers.size { @headers[id].parent == before.headers[id].parent }
}

// The extents after the entries of two siblings are shared out again, so that the lower has `kept`.
// If their parent gains or loses the upper one, `change` is 1 or -1.
spec fn Tree.regrouped(self, lower: Int, upper: Int, kept: Int, change: Int) -> List<Extent> {
  require @has_shape(), 0 <= lower < @nodes.size, 0 <= upper < @nodes.size, kept >= 0

  first = @extents[lower]
  count = @headers[lower].count
  border = if kept <= count { @first_under(lower, kept) } else { @first_under(upper, kept - count) }
  range_list(0, @nodes.size).map(id => {
    extent = @extents[id]
    parent = @headers[id].parent
    if id == lower {
      Extent { ..first, to: border }
    } else if id == upper {
      to = if change > 0 { first.to } else { extent.to }
      Extent {
        from: border,
        to,
        height: if change < 0 { 0 } else { first.height },
        place: first.place + 1,
      }
    } else if parent == lower or parent == upper {
      place = extent.place + if parent == upper { count } else { 0 }
      Extent { ..extent, place: if place < kept { place } else { place - kept } }
    } else if parent == @headers[lower].parent and extent.place > first.place {
      Extent { ..extent, place: extent.place + change }
    } else {
      extent
    }
  })
}

// Which hole is the first under an entry.
spec fn Tree.first_under(self, id: Int, at: Int) -> Int {
  require @has_shape(), 0 <= id < @nodes.size, 0 <= at

  if at >= @headers[id].count {
    @extents[id].to
  } else if id >= @children.size {
    @extents[id].from + at
  } else {
    @extents.get(@children[id][at])?.from else 0
  }
}

// Whether the nodes up to a height have kept their holes and their counts.
spec fn Tree.keeps(self, before: Tree<W>, height: Int) -> Bool {
  @has_shape()
    and before.has_shape()
    and @nodes.size == before.nodes.size
    and every id in 0..@nodes.size {
      if 0 < before.extents[id].height <= height {
        @extents[id] == Extent { ..before.extents[id], place: @extents[id].place }
          and @headers[id].count == before.headers[id].count
          and (before.extents[id].height == height
            or @headers[id].parent == before.headers[id].parent)
      }
    }
}

// Whether a full node has given its upper half to another, and the nodes below are as they were.
spec fn Tree.is_halved(self, before: Tree<W>, id: NodeId, upper: NodeId) -> Bool {
  before.is_used(id)
    and @is_used(id)
    and @is_used(upper)
    and @keeps(before, before.extents[id].height - 1)
    and @headers[id].count == min_count
    and @headers[upper].count == min_count
    and @extents[id].from == before.extents[id].from
    and @extents[upper].from == @extents[id].to
    and @extents[id].height == before.extents[id].height
    and @extents[upper].height == @extents[id].height
    and every child in 0..@nodes.size {
      if before.is_used(child) and child != before.root and before.headers[child].parent == id {
        @headers[child].parent == id or @headers[child].parent == upper
      }
    }
}

// A node's first start and largest size are those of the holes under it.
spec fn Tree.is_right_about(self, id: Int) -> Bool {
  require @has_shape(), @is_used(id)

  Extent { from, to, .. } = @extents[id]
  0 <= from <= to <= @holes.size
    and (@headers[id].count == 0
      or from < to and @nodes[id].starts[0].to_number() == @holes[from].start)
    and every at in from..to {
      @holes[at].end - @holes[at].start <= @nodes[id].largest().to_number()
    }
}

proof fn node_is_right<W: Word>(tree: Tree<W>, id: Int) {
  require tree.is_whole(stale: nil), tree.is_balanced(short: nil), tree.is_used(id)
  decreases (tree.extents[id].height, width + 1)
  claim tree.is_right_about(id)

  if id < tree.children.size { children_are_right(tree, id, tree.headers[id].count - 1) }
}

proof fn children_are_right<W: Word>(tree: Tree<W>, id: Int, last: Int) {
  require tree.is_whole(stale: nil), tree.is_balanced(short: nil), tree.is_branch(id)
  require 0 <= last < tree.headers[id].count
  decreases (tree.extents[id].height, last)

  spec from = tree.extents[id].from
  spec to = tree.extents[tree.children[id][last]].to
  claim 0 <= from < to <= tree.holes.size
    and tree.nodes[id].starts[0].to_number() == tree.holes[from].start
  claim every at in from..to {
    tree.holes[at].end - tree.holes[at].start <= tree.nodes[id].largest().to_number()
  }

  node_is_right(tree, tree.children[id][last])
  if last > 0 { children_are_right(tree, id, last - 1) }
}

// Each entry starts where the first hole under it does.
proof fn entries_are_right<W: Word>(tree: Tree<W>, id: Int) {
  require tree.is_whole(stale: nil), tree.is_balanced(short: nil), tree.is_used(id)
  claim tree.first_under(id, 0) == tree.extents[id].from
  claim every at in 0..Int(tree.headers[id].count) {
    first = tree.first_under(id, at)
    0 <= first < tree.first_under(id, at + 1) <= tree.holes.size
      and tree.nodes[id].starts[at].to_number() == tree.holes[first].start
  }

  if id < tree.children.size {
    prove every at in 0..Int(tree.headers[id].count) {
      tree.is_right_about(tree.children[id][at])
    } by {
      node_is_right(tree, tree.children[id][at])
    }
  }
}

// Whether all of these holes have under `size` bytes.
pub spec fn Tree.are_small(self, from: Int, to: Int, size: Int) -> Bool {
  every at in max(from, 0)..min(to, @holes.size) { @holes[at].end - @holes[at].start < size }
}

// A child has just the holes that are under its entry.
proof fn child_is_right<W: Word>(tree: Tree<W>, id: Int, at: Int) {
  require tree.is_whole(stale: nil), tree.is_balanced(short: nil), tree.is_branch(id)
  require 0 <= at < tree.headers[id].count

  spec child = tree.children[id][at]
  claim tree.is_used(child) and tree.nodes[id].sizes[at] == tree.nodes[child].largest()
  claim tree.extents[child].from == tree.first_under(id, at)
  claim tree.extents[child].to == tree.first_under(id, at + 1)
}

proof fn entries_are_in_order<W: Word>(tree: Tree<W>, id: Int, from: Int, to: Int) {
  require tree.is_whole(stale: nil), tree.is_balanced(short: nil), tree.is_used(id), 0 <= from <= to
  decreases to
  claim tree.first_under(id, from) <= tree.first_under(id, to)

  entries_are_right(tree, id)
  if from < to { entries_are_in_order(tree, id, from, to - 1) }
}

// A search that skips some entries misses no hole that's large enough.
proof fn skipping_misses_nothing<W: Word>(tree: Tree<W>, id: Int, from: Int, to: Int, size: Int) {
  require tree.is_whole(stale: nil), tree.is_balanced(short: nil), tree.is_used(id)
  require 0 <= from <= to <= width
  require every at in from..to { tree.nodes[id].sizes[at].to_number() < size }
  decreases to
  claim tree.are_small(tree.first_under(id, from), tree.first_under(id, to), size)

  if from < to {
    skipping_misses_nothing(tree, id, from, to - 1, size)
    if id < tree.children.size and to <= tree.headers[id].count {
      node_is_right(tree, tree.children[id][to - 1])
    }
  }
}

// Whether two siblings have the entries that they had, in the same order, but shared out anew.
spec fn Tree.has_shared(self, before: Tree<W>, lower: NodeId, upper: NodeId) -> Bool {
  require @has_shape(), before.has_shape(), @nodes.size == before.nodes.size
  require lower < @nodes.size, upper < @nodes.size

  had = Int(before.headers[lower].count)
  kept = Int(@headers[lower].count)
  kept + @headers[upper].count == had + before.headers[upper].count
    and (every at in 0..kept {
      if at < had {
        @has_entry(lower, at, before, lower, at)
      } else {
        @has_entry(lower, at, before, upper, at - had)
      }
    })
    and every at in 0..Int(@headers[upper].count) {
      if kept + at < had {
        @has_entry(upper, at, before, lower, kept + at)
      } else {
        @has_entry(upper, at, before, upper, kept + at - had)
      }
    }
}

// Whether two siblings' entries have been shared out anew, with all else to match. The upper
// sibling is new if `change` is 1, and has gone if it's -1.
spec fn Tree.is_regrouped(
  self,
  before: Tree<W>,
  lower: NodeId,
  upper: NodeId,
  change: Int,
) -> Bool {
  require before.is_whole(stale: nil), before.has_parent(lower), upper < before.nodes.size

  parent = before.headers[lower].parent
  at = before.extents[lower].place + 1
  @has_shape()
    and @nodes.size == before.nodes.size
    and @children.size == before.children.size
    and @root == before.root
    and @largest == before.largest
    and @holes == before.holes
    and -1 <= change <= 1
    and @is_leaf(upper) == @is_leaf(lower)
    and (if change > 0 {
      not before.is_used(upper)
    } else {
      before.has_parent(upper)
        and before.headers[upper].parent == parent
        and before.extents[upper].place == at
    })
    and @has_shared(before, lower, upper)
    and @headers[lower].count > 0
    and (@headers[upper].count == 0) == (change < 0)
    and @extents == before.regrouped(lower, upper, @headers[lower].count, change)
    and @headers[parent].count == before.headers[parent].count + change
    and (every id in 0..@nodes.size {
      id == lower or id == upper or id == parent or @has_node_of(before, id)
    })
    and (every id in 0..@nodes.size {
      had = before.headers[id].parent
      place = before.extents[id].place + if had == upper { before.headers[lower].count } else { 0 }
      is_moved = had == lower or had == upper
      if before.has_parent(id) and id != upper {
        @headers[id].parent
          == if not is_moved { had } else if place < @headers[lower].count { lower } else { upper }
      }
    })
    and @has_child(parent, at - 1, lower)
    and (change < 0 or @has_child(parent, at, upper) and @headers[upper].parent == parent)
    and every place in 0..Int(@headers[parent].count) {
      if place < at - 1 {
        @has_entry(parent, place, before, parent, place)
      } else {
        place < at + Int(change >= 0) or @has_entry(parent, place, before, parent, place - change)
      }
    }
}

spec fn Tree.has_child(self, parent: Int, at: Int, child: NodeId) -> Bool {
  @has_summary(parent, at, child) and parent < @children.size and @children[parent][at] == child
}

proof fn regrouping_keeps_it_whole<W: Word>(
  before: Tree<W>,
  after: Tree<W>,
  lower: NodeId,
  upper: NodeId,
  change: Int,
) {
  require before.is_whole(stale: nil), before.has_parent(lower), upper < before.nodes.size
  require every id in 0..before.nodes.size {
    if before.has_parent(id) { before.headers[id].count > 0 }
  }

  require after.is_regrouped(before, lower, upper, change)
  claim after.is_linked() and after.is_tiled() and after.has_its_holes()
  claim after.is_summarized(stale: before.headers[lower].parent)

  regrouping_keeps_links(before, after, lower, upper, change)
  regrouping_keeps_tiles(before, after, lower, upper, change)
  regrouping_keeps_holes(before, after, lower, upper, change)
  regrouping_keeps_summaries(before, after, lower, upper, change)
}

proof fn regrouping_keeps_links<W: Word>(
  before: Tree<W>,
  after: Tree<W>,
  lower: NodeId,
  upper: NodeId,
  change: Int,
) {
  require before.is_whole(stale: nil), before.has_parent(lower), upper < before.nodes.size
  require after.is_regrouped(before, lower, upper, change)
  claim after.is_linked()

  prove every id in 0..after.nodes.size { after.has_right_height(id) }
  prove every id in 0..after.children.size { after.has_its_children(id) }

  prove every id in 0..after.nodes.size {
    if after.has_parent(id) { after.is_a_child(id) }
  }
}

proof fn regrouping_keeps_tiles<W: Word>(
  before: Tree<W>,
  after: Tree<W>,
  lower: NodeId,
  upper: NodeId,
  change: Int,
) {
  require before.is_whole(stale: nil), before.has_parent(lower), upper < before.nodes.size
  require after.is_regrouped(before, lower, upper, change), after.is_linked()
  require before.headers[lower].count > 0, change > 0 or before.headers[upper].count > 0
  claim after.has_flush_siblings()
  claim every id in 0..after.nodes.size {
    if after.has_parent(id) { after.has_flush_ends(id) }
  }

  had = Int(before.headers[lower].count)
  kept = Int(after.headers[lower].count)
  prove every id in 0..after.nodes.size {
    id == lower
      or id == upper
      or after.extents[id] == Extent { ..before.extents[id], place: after.extents[id].place }
  }

  prove change > 0 or before.extents[lower].to == before.extents[upper].from
  prove after.extents[lower].from == before.extents[lower].from
  prove after.extents[if change < 0 { lower } else { upper }].to
    == before.extents[if change > 0 { lower } else { upper }].to
  prove change < 0 or after.extents[lower].to == after.extents[upper].from
  prove before.has_flush_ends(lower) and (change > 0 or before.has_flush_ends(upper))
  if lower < after.children.size {
    prove before.has_flush_ends(before.children[lower][had - 1])
    prove change > 0 or before.has_flush_ends(before.children[upper][0])
    prove after.extents[after.children[lower][kept - 1]].to == after.extents[lower].to
    prove change < 0 or after.extents[after.children[upper][0]].from == after.extents[upper].from
  }

  prove after.has_flush_ends(lower) and (change < 0 or after.has_flush_ends(upper))
  prove every id in 0..after.nodes.size {
    if after.has_parent(id) and id != lower and id != upper { after.has_flush_ends(id) }
  } by {
    prove before.has_parent(id)
      and before.is_a_child(id)
      and before.has_flush_ends(id)
      and after.is_a_child(id)
  }

  prove every id in 0..after.nodes.size {
    every next in 0..after.nodes.size {
      if after.is_just_before(id, next) { after.extents[id].to == after.extents[next].from }
    }
  } by {
    prove id == upper or before.is_a_child(id) and before.has_flush_ends(id)
    prove next == upper or before.is_a_child(next) and before.has_flush_ends(next)
  }
}

proof fn regrouping_keeps_holes<W: Word>(
  before: Tree<W>,
  after: Tree<W>,
  lower: NodeId,
  upper: NodeId,
  change: Int,
) {
  require before.is_whole(stale: nil), before.has_parent(lower), upper < before.nodes.size
  require after.is_regrouped(before, lower, upper, change), after.is_linked()
  require every id in 0..before.nodes.size {
    if before.has_parent(id) { before.headers[id].count > 0 }
  }

  claim after.has_its_holes() and after.has_leaves_apart()

  prove every id in 0..after.nodes.size {
    id == lower
      or id == upper
      or after.extents[id] == Extent { ..before.extents[id], place: after.extents[id].place }
  }

  if lower >= after.children.size {
    start = before.extents[lower].from
    end = start + before.headers[lower].count + before.headers[upper].count
    prove change > 0 or before.extents[lower].to == before.extents[upper].from
    prove after.extents[lower].from == start
      and after.extents[lower].to == start + after.headers[lower].count
    prove change < 0
      or after.extents[upper].from == after.extents[lower].to and after.extents[upper].to == end
    prove after.has_own_holes(lower)
    prove change < 0 or after.has_own_holes(upper)
    prove every id in after.children.size..after.nodes.size {
      if before.is_used(id) and id != lower and id != upper {
        before.extents[id].to <= start or end <= before.extents[id].from
      }
    }
  }
}

proof fn regrouping_keeps_summaries<W: Word>(
  before: Tree<W>,
  after: Tree<W>,
  lower: NodeId,
  upper: NodeId,
  change: Int,
) {
  require before.is_whole(stale: nil), before.has_parent(lower), upper < before.nodes.size
  require after.is_regrouped(before, lower, upper, change), after.is_linked()
  claim after.is_summarized(stale: before.headers[lower].parent)

  prove every id in 0..after.nodes.size {
    if after.has_parent(id) and id != lower and id != upper {
      after.has_entry(
        after.headers[id].parent,
        after.extents[id].place,
        before,
        before.headers[id].parent,
        before.extents[id].place,
      )
    }
  }
}

proof fn no_entries(headers: [Header], from: Int, to: Int) {
  require from >= 0, to <= headers.size, every id in from..to { headers[id].count == 0 }
  decreases to - from
  claim entries(headers, from, to) == 0

  if from < to { no_entries(headers, from, to - 1) }
}

spec fn gained(before: [Header], after: [Header], id: Int, from: Int, to: Int) -> Int {
  require from >= 0, to <= before.size, to <= after.size

  if from <= id < to { Int(after[id].count) - Int(before[id].count) } else { 0 }
}

// Any of the three nodes may be nil.
spec fn differ_in_counts(before: [Header], after: [Header], a: Int, b: Int, c: Int) -> Bool {
  before.size == after.size <= nil
    and (a != b or a == nil)
    and (a != c or a == nil)
    and (b != c or b == nil)
    and every id in 0..after.size {
      id == a or id == b or id == c or before[id].count == after[id].count
    }
}

proof fn entries_change(
  before: [Header],
  after: [Header],
  a: Int,
  b: Int,
  c: Int,
  from: Int,
  to: Int,
) {
  require differ_in_counts(before, after, a, b, c), from >= 0, to <= after.size
  decreases to - from
  claim entries(after, from, to) - entries(before, from, to)
    == gained(before, after, a, from, to)
      + gained(before, after, b, from, to)
      + gained(before, after, c, from, to)

  if from < to { entries_change(before, after, a, b, c, from, to - 1) }
}

// The totals change by just what three nodes have gained.
proof fn recount(before: [Header], after: [Header], a: Int, b: Int, c: Int, branches: Int) {
  require differ_in_counts(before, after, a, b, c), 0 <= branches <= after.size
  claim every (from, to) in [(0, branches), (branches, after.size)] {
    entries(after, from, to) - entries(before, from, to)
      == gained(before, after, a, from, to)
        + gained(before, after, b, from, to)
        + gained(before, after, c, from, to)
  }

  // These count the branches, and then the leaves.
  entries_change(before, after, a, b, c, 0, branches)
  entries_change(before, after, a, b, c, branches, after.size)
}

proof fn half_full_at_least(headers: [Header], root: Int, full: Int, from: Int, to: Int) {
  require 0 <= from <= to <= headers.size
  require every id in from..to {
    headers[id].count >= if id == full { width } else if id == root { 1 } else { min_count }
  }

  decreases to - from
  claim entries(headers, from, to)
    >= min_count * (to - from + Int(from <= full < to))
      - if from <= root < to and root != full { min_count - 1 } else { 0 }

  if from < to { half_full_at_least(headers, root, full, from, to - 1) }
}

// There's a spare node to split a full one with, and to put above a full root.
proof fn nodes_never_run_out<W: Word>(tree: Tree<W>, full: NodeId) {
  require tree.is_whole(stale: nil),
    tree.is_balanced(short: tree.root),
    tree.holes.size < tree.max_holes
  require tree.is_used(full), tree.headers[full].count == width
  claim if full >= tree.children.size { tree.unused_leaf != nil }
  claim if full < tree.children.size or full == tree.root { tree.unused_branch != nil }

  if full >= tree.children.size and tree.unused_leaf == nil {
    half_full_at_least(tree.headers, tree.root, full, tree.children.size, tree.nodes.size)
  }

  if tree.unused_branch == nil {
    half_full_at_least(tree.headers, tree.root, full, 0, tree.children.size)
  }
}
