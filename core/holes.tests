import random

fn listed<W: Word>(tree: Tree<W>, capacity: Int) -> List<Span> {
  var spans = List<Span>(), address = capacity
  while address >= 0 {
    hole = tree.locate(address)
    if hole.at < 0 { break }
    spans.push(Span { start: tree.start(hole), end: tree.end(hole) })
    address = tree.start(hole) - 1
  }

  spans.reversed()
}

fn Holes.list(self) -> List<Span> {
  match @tree {
    :narrow(tree) => listed(tree, @capacity)
    :wide(tree) => listed(tree, @capacity)
  }
}

fn Holes.is_free(self, span: Span) -> Bool {
  @hole_at(span.start) is some(hole) and span.end <= hole.end
}

// Has 200 bytes free at the end of the memory, and returns where they start.
fn free_at_end(capacity: Size) -> (Holes, Int) {
  var holes = Holes.new(capacity, 100)
  holes.reserve(Span.at(0, capacity - 200))
  (holes, capacity - 200)
}

// The plain version has a flag for each byte, and finds its holes by looking at them all.
fn free_runs(is_free: [Bool], base: Int) -> List<Span> {
  var runs = List<Span>()
  for at, free in is_free {
    if not free { continue }
    if at == 0 or not is_free[at - 1] { runs.push(Span.at(base + at, 0)) }
    runs[runs.size - 1].end = base + at + 1
  }

  runs
}

test "the tree agrees with a flag for each byte, in words of either width" (seed: u32) {
  var rng = random.new(seed), is_free = List.filled(200, true)
  (fresh, base) = free_at_end([200, (1 << 32) - 2, (1 << 32) - 1, 1 << 56][rng.below(4)])
  var holes = fresh
  for _ in 0..300 {
    start = rng.below(200)
    end = min(start + rng.between(1, 4), 200)
    span = Span { start: base + start, end: base + end }
    flags = copy is_free[start..end]
    expect holes.is_free(span) == not flags.has(false)
    expect holes.reserve_if_free(span) == not flags.has(false)
    if not flags.has(false) {
      is_free[start..end].fill(false)
    } else if not flags.has(true) {
      holes.release(span)
      is_free[start..end].fill(true)
    }

    runs = free_runs(is_free, base)
    expect holes.list() == runs

    var near = [nowhere; 12]
    count = holes.list_around(base + start, edit near)
    expect near[..count]
      == runs[max(runs.count(run => run.start <= base + start) - 6, 0)..].first_items(12)

    size = rng.between(1, 20)
    fits = runs.filter(run => run.size() >= size)
    widest = fits.min_by(run => -run.size())
    expect holes.ample_fit(size, wanted: 1 << 56) == widest
    wanted = rng.between(size, 40)
    expect holes.ample_fit(size, wanted)
      == (fits.first_where(run => run.size() >= wanted) else widest)

    fence = Span { start: base + start, end: base + rng.between(start, 200) }
    var is_open = copy is_free
    is_open[start..fence.end - base].fill(false)
    expect holes.fit_outside(size, fence)
      == free_runs(is_open, base).first_where(run => run.size() >= size)

    taken = holes.reserve_first_fit(size)
    expect taken == fits.first().map(run => Span.at(run.start, size))
    if taken is some(reserved) { holes.release(reserved) }
  }
}

test "holes that are made in order all fit, and join up again" {
  var holes = Holes.new(2000, 1000)
  for at in 0..2000 by 2 { holes.reserve(Span { start: at, end: at + 1 }) }
  expect holes.list() == List.filled_by(1000, at => Span.at(2 * at + 1, 1))

  var listed = List.filled(2000, nowhere)
  expect holes.list_around(each(0, 1001, 2000), edit listed) == 1000
    and listed[..1000] == holes.list()

  for at in 0..2000 by 2 { holes.release(Span { start: at, end: at + 1 }) }
  expect holes.list() == [Span { start: 0, end: 2000 }]
}

test "the first fit beyond a fence is found, however far up the tree the search has to go" {
  // Every 700th hole has three bytes, and the rest have one.
  var holes = Holes.new(8400, 2100)
  for at in 0..2100 {
    holes.reserve(Span.at(4 * at, if at % 700 == 0 { 1 } else { 3 }))
  }

  for end in 0..=8400 by 7 {
    expect holes.fit_outside(3, Span { start: 0, end })?.start
      == [1, 2801, 5601].first_where(start => start >= end)
  }
}

test "memory of no size has no holes" {
  holes = Holes.new(0, 1)
  expect holes.ample_fit(0, wanted: 0) is none and holes.ample_fit(1, wanted: 2) is none
}

test "a size that's too large for a narrow word is just not free" {
  var holes = Holes.new(100, 1)
  expect not holes.is_free(Span.at(0, 1 << 40)) and not holes.reserve_if_free(Span.at(5, 1 << 40))
  expect holes.ample_fit(1 << 40, wanted: 1 << 41) is none
  expect holes.reserve_first_fit(1 << 40) is none
}
