import random

// A hole is its start and its size.
type Hole = (Int, Int)

// Lists a subtree's holes in order, and checks that it's full enough and its summaries are right.
fn Tree.checked_holes(self, id: NodeId, height: Int) -> List<Hole> {
  expect @is_leaf(id) == (height == 1)
  expect id == @root or @count(id) >= min_count

  var holes = List<Hole>()
  for at in 0..width {
    entry = (@nodes[id].starts[at].to_number(), @nodes[id].sizes[at].to_number())
    if at >= @count(id) {
      expect entry == (W.beyond().to_number(), 0)
    } else if @is_leaf(id) {
      holes.push(entry)
    } else {
      child = @children[id][at]
      below = @checked_holes(child, height - 1)
      expect @headers[child].parent == id
      expect entry == (below[0].0, below.map(hole => hole.1).max() else 0)
      holes.append(below)
    }
  }

  holes
}

fn Tree.height(self) -> Int {
  var id = @root, height = 1
  while not @is_leaf(id) { (id, height) = (@children[id][0], height + 1) }
  height
}

// The plain version is a sorted list.
fn Tree.compare(self, plain: [Hole], size: Int) {
  expect @checked_holes(@root, @height()) == plain
  expect @largest == (plain.map(hole => hole.1).max() else 0)
  if plain.first_where(hole => hole.1 >= size) is some(hole) {
    expect @start(@first_fit(size)) == hole.0
  }
}

// Fills a tree to its limit, in the order given, changes it at random, and empties it again.
fn fill_and_empty<W: Word>(take fresh: Tree<W>, starts: [Int], edit rng: random.Rng) {
  var tree = fresh, plain = List<Hole>()
  for turn, start in starts {
    size = rng.between(1, 999)
    tree.insert_after(tree.locate(start), start, start + size)
    plain.insert(plain.partition_point(hole => hole.0 < start), (start, size))
    if turn % 97 == 0 { tree.compare(plain, rng.between(900, 999)) }
  }

  while not plain.is_empty() {
    at = rng.below(plain.size)
    hole = tree.locate(plain[at].0)
    if rng.below(3) == 0 {
      start = plain[at].0 / 1000 * 1000 + rng.below(500)
      plain[at] = (start, rng.between(1, 499))
      tree.reshape(hole, start, start + plain[at].1)
    } else {
      plain.remove(at)
      tree.remove(hole)
    }

    if plain.size % 97 == 0 { tree.compare(plain, rng.between(900, 999)) }
  }

  expect tree.height() == 1
}

test "a tree of three levels agrees with a sorted list" {
  var rng = random.new(each(1, 2)), starts = List.filled_by(1500, at => at * 1000)
  match each(0..3) {
    0 => rng.shuffle(edit starts)
    1 => starts.reverse()
    else => {}
  }

  fill_and_empty(Tree<u32>.new(starts.size), starts, edit rng)
  fill_and_empty(Tree<Int>.new(starts.size), starts, edit rng)
}

test "holes that are made in order leave a shallow tree, and the nodes never run out" {
  count = each(1, 32, 33, 48, 528, 529, 9000)
  var tree = Tree<u32>.new(count)
  for _ in 0..2 {
    for at in 0..count { tree.insert_after(tree.locate(2 * at), 2 * at, 2 * at + 1) }
    expect tree.checked_holes(tree.root, tree.height()).size == count
    expect tree.height() <= 4
    for at in 0..count { tree.remove(tree.locate(2 * at)) }
  }
}
