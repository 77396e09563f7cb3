import random

// Lists a subtree's holes in order, and checks that it's balanced and its summaries are right.
fn checked_holes(holes: Holes, id: NodeId) -> List<Span> {
  if id == nil { return [] }
  node = holes.nodes[id]
  spans = checked_holes(holes, node.left) + [node.hole] + checked_holes(holes, node.right)
  expect [node.left, node.right].all(child => child == nil or holes.nodes[child].parent == id)
  expect (holes.height(node.left) - holes.height(node.right)).abs() <= 1
  expect node.height == max(holes.height(node.left), holes.height(node.right)) + 1
  expect spans.map(span => span.size()).max() == node.largest
  spans
}

// The plain version has a flag for each byte, and finds its holes by looking at them all.
fn free_runs(is_free: [Bool]) -> List<Span> {
  var runs = List<Span>()
  for at, free in is_free {
    if not free { continue }
    if at == 0 or not is_free[at - 1] { runs.push(Span { start: at, end: at }) }
    runs[runs.size - 1].end = at + 1
  }

  runs
}

test "the tree agrees with a flag for each byte" (seed: u32) {
  var rng = random.new(seed), holes = Holes.new(200, 100), is_free = List.filled(200, true)
  for _ in 0..300 {
    start = rng.below(200)
    span = Span { start, end: min(start + rng.between(1, 4), 200) }
    flags = copy is_free[span.start..span.end]
    expect holes.is_free(span) == not flags.has(false)
    if not flags.has(false) {
      holes.reserve(span)
      is_free[span.start..span.end].fill(false)
    } else if not flags.has(true) {
      holes.release(span)
      is_free[span.start..span.end].fill(true)
    }

    runs = free_runs(is_free)
    expect checked_holes(holes, holes.root) == runs

    size = rng.between(1, 20)
    fits = runs.filter(run => run.size() >= size)
    expect holes.widest_fit(size) == fits.min_by(run => -run.size())
    taken = holes.reserve_first_fit(size)
    expect taken == fits.first().map(run => Span.at(run.start, size))
    if taken is some(reserved) { holes.release(reserved) }
  }
}

test "holes that are made in order leave a shallow tree, and join up again" {
  var holes = Holes.new(2000, 1000)
  for at in 0..2000 by 2 { holes.reserve(Span { start: at, end: at + 1 }) }
  expect checked_holes(holes, holes.root).size == 1000 and holes.height(holes.root) == 10

  for at in 0..2000 by 2 { holes.release(Span { start: at, end: at + 1 }) }
  expect checked_holes(holes, holes.root) == [Span { start: 0, end: 2000 }]
}

test "memory of no size has no holes" {
  holes = Holes.new(0, 1)
  expect holes.widest_fit(0) is none and holes.widest_fit(1) is none
}
