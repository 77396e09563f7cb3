// Says where each byte of a moving block is at the moment.
//
// An *offset* counts from the start of the block, and an *address* from the start of the heap. The
// block's *home* is the span of addresses that it will have when the move is over.

part proofs/layout

import ./holes { Holes, Span }
import ./memory { Memory }
import ./spread as model { Spread }
import ./stream

// Each retarget of an unfinished move leaves the block in about two more pieces. The limit is what
// bounds the time of a call, and lets a layout be stored without allocating.
pub const max_pieces = 32

// Carrying a move out adds at most three: what's done so far, a piece that's cut where the home
// starts, and one that's partly swapped. The rest is for cuts that are about to be joined.
pub const piece_capacity = max_pieces + 8

// The most separate spans of memory that a block can hold.
pub const max_spans = piece_capacity + 1

// A run of the block's bytes that lie side by side in memory.
pub data Piece { offset: Int, address: Int, size: Int }

pub fn Piece.addresses(self) -> Span { Span { start: @address, end: @address + @size } }

pub spec fn Piece.has(self, address: Int) -> Bool { @address <= address < @address + @size }

// Whether the piece says truly where its bytes are.
pub spec fn Piece.is_in(self, spread: Spread) -> Bool { spread.has_run(@offset, @address, @size) }

pub fn Piece.first_bytes(self, size: Int) -> Piece { Piece { ..self, size: min(size, @size) } }

pub fn Piece.without_first_bytes(self, size: Int) -> Piece {
  require size <= @size

  Piece { offset: @offset + size, address: @address + size, size: @size - size }
}

// The part of the piece that has these offsets, if any of it does.
pub fn Piece.at_offsets(self, offsets: Span) -> Piece? {
  start = max(offsets.start, @offset)
  end = min(offsets.end, @offset + @size)
  if start >= end { return none }
  Piece { offset: start, address: @address + (start - @offset), size: end - start }
}

// The part of the piece that has these addresses, if any of it does.
pub fn Piece.at_addresses(self, addresses: Span) -> Piece? {
  shift = @offset - @address
  @at_offsets(Span { start: addresses.start + shift, end: addresses.end + shift })
}

// Fills in what this piece has of the block's bytes from `offset` on.
pub fn Piece.read(self, memory: [u8], offset: Int, edit out: [u8]) {
  require @address + @size <= memory.size
  claim every at in 0..out.size {
    into = offset + at - @offset
    if 0 <= into < @size {
      memory.get(@address + into) == out[at]
    } else {
      out[at] == (old out)[at]
    }
  }

  part = @at_offsets(Span.at(offset, out.size)) else return
  edit wanted = out[part.offset - offset..][..part.size]
  stream.read_ahead(memory[@address..][..@size], part.offset - @offset, edit wanted)
}

// Overwrites what this piece has of the block's bytes from `offset` on.
pub fn Piece.write(self, edit memory: Memory, offset: Int, bytes: [u8]) {
  require @address + @size <= memory.bytes.size
  claim memory.bytes.size == old memory.bytes.size
  claim memory.copied()
    == (old memory).copied()
      + max(min(@offset + @size, offset + bytes.size) - max(@offset, offset), 0)
  claim every address in 0..memory.bytes.size {
    at = address - @address + @offset - offset
    memory.bytes[address]
      == if @has(address) and 0 <= at < bytes.size {
        bytes[at]
      } else {
        (old memory.bytes)[address]
      }
  }

  part = @at_offsets(Span.at(offset, bytes.size)) else return
  memory.store(part.address, bytes[part.offset - offset..][..part.size])
}

// The first `count` pieces are in order of offset, and cover the block. None is empty, no two share
// an address, and two that could be one have been joined.
pub type Layout {
  pub readonly home: Span,
  slots: [Piece; piece_capacity],
  count: Size,
  pub readonly spread: ProofOnly<Spread>,  // The address of each byte, which the pieces stand for.
} where count <= piece_capacity

pub spec fn Layout.is_valid(self) -> Bool {
  @is_tidy()
    and @spread.is_distinct()
    and @spread.has_home(@home)
    and @spread.tangle() <= max_pieces
}

// The layout of a block that's at home.
pub fn Layout.contiguous(home: Span) -> Layout {
  proved require home.start <= home.end
  claim result.is_valid() and result.home == home and identical(result.spread, Spread.at_home(home))

  var layout = Layout.without_pieces(home, proof_only(Spread.at_home(home)))
  if home.size() > 0 {
    layout.push(Piece { offset: 0, address: home.start, size: home.size() })
  }

  layout
}

// Starts a layout, whose pieces are then to be pushed in order.
pub fn Layout.without_pieces(home: Span, spread: ProofOnly<Spread>) -> Layout {
  Layout {
    home,
    slots: [Piece { offset: 0, address: 0, size: 0 }; piece_capacity],
    count: 0,
    spread,
  }
}

pub fn Layout.push(edit self, piece: Piece) {
  proved require @pieces().size < piece_capacity
  claim @pieces() == (old self).pieces() + [piece]

  @slots[@count] = piece
  @count += 1
}

pub fn Layout.pieces(self) -> [Piece] { @slots[..@count] }

pub fn Layout.write(self, edit memory: Memory, offset: Int, bytes: [u8]) {
  proved require @is_valid() and 0 <= offset <= @spread.size() - bytes.size
  claim @spread.is_written(memory.bytes, old memory.bytes, offset, bytes, end: @spread.size())
  claim memory.copied() == (old memory).copied() + bytes.size

  for at, piece in @pieces() {
    spec done = bytes_before(@pieces(), at)

    invariant @spread.is_written(memory.bytes, old memory.bytes, offset, bytes, end: done)
    invariant memory.copied() == (old memory).copied() + max(min(done - offset, bytes.size), 0)

    piece.write(edit memory, offset, bytes)
  }
}

// Gives up all the memory that the block holds, which is its home and the pieces outside it.
pub fn Layout.release_from(self, edit holes: Holes) {
  proved require @is_valid() and @spread.is_reserved_in(holes)
  proved require holes.records_left() >= max_spans
  claim holes.capacity == old holes.capacity and holes.has_spent(old holes, max_spans)
  claim every address: Int {
    holes.has(address) == ((old holes).has(address) or @spread.holds(address))
  }

  holes.release(@home)
  for at, piece in @pieces() {
    spec done = @spread.first(bytes_before(@pieces(), at))

    invariant holes.capacity == old holes.capacity and holes.has_spent(old holes, at + 1)
    invariant every address: Int {
      holes.has(address) == ((old holes).has(address) or @home.has(address) or done.has(address))
    }

    proof piece_adds(@spread, piece)
    holes.release(@outside_home(piece))
  }
}

// Takes all the memory that the block holds.
pub fn Layout.reserve_in(self, edit holes: Holes) {
  proved require @is_valid()
    and holes.has_all(@home)
    and every address in @spread.addresses { holes.has(address) }
  proved require holes.records_left() >= max_spans
  claim holes.capacity == old holes.capacity and holes.has_spent(old holes, max_spans)
  claim every address: Int {
    holes.has(address) == ((old holes).has(address) and not @spread.holds(address))
  }

  holes.reserve(@home)
  for at, piece in @pieces() {
    spec done = @spread.first(bytes_before(@pieces(), at))

    invariant holes.capacity == old holes.capacity and holes.has_spent(old holes, at + 1)
    invariant every address: Int {
      holes.has(address)
        == ((old holes).has(address) and not @home.has(address) and not done.has(address))
    }

    proof piece_adds(@spread, piece)
    holes.reserve(@outside_home(piece))
  }
}

// Where the home or the piece that has this address ends. It's none if the block doesn't hold it.
pub fn Layout.held_until(self, address: Int) -> Int? {
  proved require @is_valid()
  claim (result is not none) == @spread.holds(address)
  claim if result is some(end) {
    address < end and every at in address..end { @spread.holds(at) }
  }

  if @home.start <= address < @home.end { @home.end } else { @piece_from(address)?.addresses().end }
}

// The addresses of a piece that aren't in the home, which may be none. A piece is no larger than
// the home, so it can't stick out at both ends.
pub fn Layout.outside_home(self, piece: Piece) -> Span {
  claim if 0 <= piece.size <= @home.end - @home.start {
    result.start <= result.end and every address: Int {
      result.has(address) == (piece.has(address) and not @home.has(address))
    }
  }

  span = piece.addresses()
  if span.start < @home.start { return Span { ..span, end: min(span.end, @home.start) } }
  Span { ..span, start: @home.end.clamp(span.start, span.end) }
}

pub fn Layout.home_of(self, piece: Piece) -> Int { @home.start + piece.offset }

// The piece with the lowest offset that isn't at home.
pub fn Layout.first_stray(self) -> Piece? {
  proved require @is_valid()
  claim if result is some(stray) {
    @pieces().has(stray)
      and @spread.is_home_before(stray.offset)
      and stray.address != @home.start + stray.offset
  } else {
    @spread.is_home_before(@spread.size())
  }

  @pieces().first_where(piece => piece.address != @home_of(piece))
}

// The piece that has this address, without its bytes before it. It's none at a vacant address.
pub fn Layout.piece_from(self, address: Int) -> Piece? {
  proved require @is_described()
  claim (result is not none) == @spread.has(address)
  claim if result is some(part) {
    part.address == address and part.size > 0 and part.is_in(@spread)
  }

  claim if result is some(part) {
    every at in address..address + part.size { @spread.has(at) }
  }

  proof pieces_cover(@pieces(), @spread, @spread.size())
  piece = try @pieces().first_where(piece => piece.address <= address < piece.addresses().end)
  piece.at_addresses(Span { ..piece.addresses(), start: address })
}

// How many vacant bytes the home has in a row, from a vacant address on.
pub fn Layout.vacancy_from(self, address: Int) -> Int {
  proved require @is_described() and not @spread.has(address) and address < @home.end
  claim 0 < result <= @home.end - address
    and every at in address..address + result { not @spread.has(at) }
  claim address + result == @home.end or @spread.has(address + result)

  proof pieces_cover(@pieces(), @spread, @spread.size())
  var end = @home.end
  for piece in @pieces() {
    if piece.address > address { end = min(end, piece.address) }
  }

  end - address
}

// How many of these addresses have one of the block's bytes.
pub fn Layout.bytes_in(self, addresses: Span) -> Int {
  proved require @is_valid()
  claim result == @spread.occupied(addresses.start, addresses.end - addresses.start)

  spec size = addresses.end - addresses.start
  var total = 0
  for at, piece in @pieces() {
    invariant total == @spread.first(bytes_before(@pieces(), at)).occupied(addresses.start, size)

    proof piece_occupies(@spread, piece, addresses.start, size)
    if piece.at_addresses(addresses) is some(part) { total += part.size }
  }

  total
}

// Records that a piece, or a part of one, is now at another address.
pub fn Layout.relocate(edit self, part: Piece, address: Int) {
  proved require @is_tidy() and part.size > 0 and part.is_in(@spread)
  proved require @pieces().size + 2 <= piece_capacity
  claim @pieces().size <= (old self).pieces().size + 2
  claim @is_tidy() and identical(@spread, (old @spread).with_run(part.offset, address, part.size))

  @slots[@isolate(part)].address = address
  @spread = proof_only(@spread.with_run(part.offset, address, part.size))
  @join_pieces()
}

// Records that the bytes at some addresses are now further up. No piece may cross the span's end.
pub fn Layout.raise(edit self, addresses: Span, distance: Int) {
  proved require @is_valid() and addresses.start < addresses.end
  proved require every offset, address in @spread.addresses {
    address != addresses.end or @spread.starts_a_run(offset)
  }

  proved require @pieces().size + 1 <= piece_capacity
  claim @pieces().size <= (old self).pieces().size + 1
  claim @is_tidy() and identical(@spread, (old @spread).raised(addresses, distance))

  if @piece_from(addresses.start) is some(part) { _ = @cut(part.offset) }
  spec before = @pieces()

  // Only one byte has the first address, and a piece now starts with it.
  prove every offset, address in @spread.addresses {
    address != addresses.start or @has_cut(offset)
  }

  prove every piece in before {
    not piece.address < addresses.start < piece.address + piece.size
  } by {
    prove @spread.addresses[piece.offset + addresses.start - piece.address] == addresses.start
  }

  prove every piece in before {
    not piece.address < addresses.end < piece.address + piece.size
  } by {
    inside = piece.offset + addresses.end - piece.address
    prove @spread.addresses[inside] == addresses.end and not @spread.starts_a_run(inside)
  }

  for at, edit piece in @slots[..@count] {
    invariant every index, was in before {
      is_raised = index < at and addresses.has(was.address)
      @slots[index].offset == was.offset
        and @slots[index].size == was.size
        and @slots[index].address == was.address + if is_raised { distance } else { 0 }
    }

    if addresses.start <= piece.address < addresses.end { piece.address += distance }
  }

  @spread = proof_only(@spread.raised(addresses, distance))
  @join_pieces()
}

// Records that the addresses of a piece, or of a part of one, now have the bytes from an earlier
// offset on. The addresses that had the offsets in between have the bytes that follow those.
pub fn Layout.reorder(edit self, part: Piece, offset: Int) {
  proved require @is_tidy() and part.size > 0 and part.is_in(@spread) and 0 <= offset < part.offset
  proved require @pieces().size + 3 <= piece_capacity
  claim @is_tidy()
    and identical(@spread, (old @spread).rolled_up(offset, part.size, part.offset - offset))

  first = @cut(offset)
  last = @isolate(part)
  spec before = @pieces()
  for at in reverse first..last {
    invariant every index in 0..before.size {
      if at < index <= last {
        was = before[index - 1]
        @slots[index].offset == was.offset + part.size
          and @slots[index].size == was.size
          and @slots[index].address == was.address
      } else {
        @slots[index] == before[index]
      }
    }

    @slots[at + 1] = Piece { ..@slots[at], offset: @slots[at].offset + part.size }
  }

  @slots[first] = Piece { ..part, offset }
  @spread = proof_only(@spread.rolled_up(offset, part.size, part.offset - offset))
  prove before[first].offset == offset and before[last] == part and first < last
  prove every index in 0..@count { @slots[index].is_in(@spread) }

  prove every index in 1..@count {
    @slots[index].offset == @slots[index - 1].offset + @slots[index - 1].size
  }

  @join_pieces()
}

// Whether a home is the same one or a longer one, with none of the block's bytes in the new part.
pub spec fn Layout.has_space_to_grow(self, home: Span) -> Bool {
  home.start == @home.start
    and home.end >= @home.end
    and every address in @home.end..home.end { not @spread.has(address) }
}

// Gives the block a home of any size, which may overlap its pieces. It drops the bytes that no
// longer fit, and finds places for new ones. It's none if that would make too many pieces.
pub fn Layout.retargeted(self, home: Span) -> Layout? {
  proved require @is_valid() and home.start <= home.end
  claim if result is some(layout) {
    layout.is_valid() and layout.home == home and layout.spread.continues(@spread)
  }

  claim if result is some(layout) and @has_space_to_grow(home) {
    layout.spread.has_run(@spread.size(), @home.end, home.end - @home.end)
  }

  claim if home.start == @home.start and home.end <= @home.end { result is not none }

  proof a_layout_has_few_pieces(self)
  var layout = Layout { ..self, home }, size = min(@home.size(), home.size())
  layout.count = layout.cut(size)
  layout.spread = proof_only(Spread { ..@spread.first(size), start: home.start })

  shelter = Span.at(home.start, size)
  limit = if home.start == @home.start { max(max_pieces, @count) } else { max_pieces }
  while layout.count <= limit {
    invariant layout.is_tidy() and layout.spread.is_distinct() and layout.home == home
    invariant layout.spread.start == home.start and layout.spread.size() == size
    invariant shelter.end - home.start <= size <= home.end - home.start
    invariant every offset, address in layout.spread.addresses {
      if offset < @spread.size() { address == @spread.addresses[offset] } else { home.has(address) }
    }

    invariant if home.end - home.start <= @spread.size() { layout.count <= @count }
    invariant if @has_space_to_grow(home) {
      size == @spread.size()
        or size == home.end - home.start
          and layout.spread.has_run(@spread.size(), @home.end, home.end - @home.end)
    }

    if size == home.size() {
      proof pieces_are_runs(layout.pieces(), layout.spread, size)
      proof model.resizing_keeps_the_limit(@spread, layout.spread, max_pieces)
      return layout
    }

    piece = layout.next_new_piece(size, shelter, @can_afford_waiting_places(home))
    layout.append(piece)
    size += piece.size
  }

  none
}

// Whether the block can afford to have new bytes wait where the swaps will take them home. That
// keeps its pieces few however long it grows, but can first double them at each retarget. A direct
// move has at most three.
fn Layout.can_afford_waiting_places(self, home: Span) -> Bool {
  @count <= if home.start == @home.start { max_pieces / 2 } else { 3 }
}

fn Layout.append(edit self, piece: Piece) {
  proved require @is_tidy()
    and @spread.is_distinct()
    and piece.offset == @spread.size()
    and piece.size > 0
  proved require every at in piece.address..piece.address + piece.size { not @spread.has(at) }
  proved require @pieces().size + 1 <= piece_capacity
  spec added = range_list(piece.address, piece.address + piece.size)
  claim @is_tidy() and @spread.is_distinct() and @spread.start == old @spread.start
  claim @spread.addresses == old @spread.addresses + added

  @push(piece)
  @spread = proof_only(Spread { ..@spread, addresses: @spread.addresses + added })
  prove every offset in 0..piece.offset { not piece.has(@spread.addresses[offset]) } by {
    prove (old @spread).has((old @spread).addresses[offset])
  }

  @join_pieces()
}

// New bytes start out at home if they can. In a slide, old bytes may still be in their places. But
// each of those leaves a vacancy in the shelter, which is the old bytes' own part of the home.
fn Layout.next_new_piece(self, offset: Int, shelter: Span, uses_waiting_place: Bool) -> Piece {
  proved require @is_described() and @spread.size() == offset < @home.end - @home.start
  proved require shelter.start == @home.start and shelter.end <= @home.end
  claim result.offset == offset and 0 < result.size <= @home.end - @home.start - offset
  claim @home.start <= result.address <= @home.end - result.size
  claim every at in result.address..result.address + result.size { not @spread.has(at) }
  claim if every at in @home.start + offset..@home.end { not @spread.has(at) } {
    result.address == @home.start + offset and result.address + result.size == @home.end
  }

  place = @home.start + offset
  blocker = @piece_from(place)
    else return Piece { offset, address: place, size: @vacancy_from(place) }

  size = min(blocker.size, @home.end - place)
  if uses_waiting_place and @waiting_place(Span.at(place, size)) is some(vacancy) {
    return Piece { offset, address: vacancy.start, size: vacancy.size() }
  }

  // Going on from the last piece adds the fewest for now.
  last_end = @slots[@count - 1].addresses().end
  onward = Span { ..shelter, start: max(last_end, shelter.start) }
  vacancy = @first_vacancy(onward) else @first_vacancy(shelter) else panic("the home has a vacancy")
  Piece { offset, address: vacancy.start, size: min(size, vacancy.size()) }
}

// Where the first of the bytes that belong at `places` should wait, so that the swaps take them
// home. From anywhere else they'd have to be sorted out afterward, which cuts up those that follow.
//
// The byte that's in a place trades with whatever is in its own, so this goes from one place to the
// next until it finds one that's vacant. In a plain slide that takes one hop, and the new bytes
// make a ring in the hole, so they're in at most two pieces. It's none if it would take very many
// hops.
fn Layout.waiting_place(self, places: Span) -> Span? {
  proved require @is_described() and @spread.size() <= @home.end - @home.start
  proved require @home.start <= places.start < places.end <= @home.end
  claim if result is some(vacancy) {
    @home.start <= vacancy.start < vacancy.end <= @home.end
      and vacancy.end - vacancy.start <= places.end - places.start
      and every at in vacancy.start..vacancy.end { not @spread.has(at) }
  }

  proof pieces_cover(@pieces(), @spread, @spread.size())
  var at = places.start, size = places.size()
  for _ in 0..piece_capacity {
    invariant @home.start <= at < @home.end and 0 < size <= places.end - places.start

    piece = @pieces().first_where(piece => piece.address <= at < piece.addresses().end)
      else return Span.at(at, min(size, @vacancy_from(at)))

    // A hop may land in the same piece many times over, so this goes straight to the last of those.
    lap = @home_of(piece) - piece.address
    if lap == 0 { panic("a piece that's at home is in no other's place") }
    end = piece.addresses().end
    last = if lap < 0 {
      piece.address + (at - piece.address) % -lap
    } else {
      end - 1 - (end - 1 - at) % lap
    }

    size = min(size, end - max(at, last))
    at = last + lap
  }

  none
}

// The first run of vacant addresses in a part of the home.
fn Layout.first_vacancy(self, span: Span) -> Span? {
  proved require @is_described() and span.end <= @home.end
  claim if result is some(vacancy) {
    span.start <= vacancy.start < vacancy.end <= span.end
      and every at in vacancy.start..vacancy.end { not @spread.has(at) }
  }

  var start = span.start
  while @piece_from(start) is some(piece) { start += piece.size }
  if start >= span.end { return none }
  Span { start, end: min(start + @vacancy_from(start), span.end) }
}

// Cuts a part of a piece out as a piece of its own, and returns its position.
fn Layout.isolate(edit self, part: Piece) -> Int {
  proved require @is_described() and part.size > 0 and part.is_in(@spread)
  proved require every piece in @pieces() {
    not part.offset < piece.offset < part.offset + part.size
  }

  proved require @pieces().size + 2 <= piece_capacity
  claim @pieces().size <= (old self).pieces().size + 2
  claim @is_described() and @pieces().get(result) == part
  claim every at in 0..result { (old self).pieces().get(at)?.offset == @slots[at].offset }

  at = @cut(part.offset)
  _ = @cut(part.offset + part.size)
  at
}

// Makes a piece start at this offset, and returns its position. The block's end comes after all.
fn Layout.cut(edit self, offset: Int) -> Int {
  proved require @is_described() and 0 <= offset <= @spread.size()
  proved require @pieces().size + 1 <= piece_capacity
  claim @pieces().size <= (old self).pieces().size + 1
  claim result <= old @count
  claim @is_described() and 0 <= result <= @count and bytes_before(@pieces(), result) == offset
  claim every piece in @pieces() { piece.offset == offset or (old self).has_cut(piece.offset) }
  claim every at in 0..result { (old self).pieces().get(at)?.offset == @slots[at].offset }

  at = @pieces().find_where(piece => offset < piece.offset + piece.size) else return @count
  piece = @slots[at]
  kept = offset - piece.offset
  if kept == 0 { return at }

  @slots[at].size = kept
  @insert(at + 1, Piece { offset, address: piece.address + kept, size: piece.size - kept })
  at + 1
}

fn Layout.insert(edit self, at: Int, piece: Piece) {
  proved require @count < piece_capacity

  @slots.copy_items(at, at + 1, @count - at)
  @slots[at] = piece
  @count += 1
}

fn Layout.join_pieces(edit self) {
  proved require @is_described()
  claim @pieces().size <= (old self).pieces().size
  claim @is_tidy()

  var kept = 0
  for at in 0..@count {
    invariant 0 <= kept <= at and every later in at..@count { @slots[later] == (old @slots)[later] }
    invariant describes(@slots[..kept], @spread, bytes_before((old self).pieces(), at))

    piece = @slots[at]
    if kept > 0 and @slots[kept - 1].addresses().end == piece.address {
      @slots[kept - 1].size += piece.size
    } else {
      @slots[kept] = piece
      kept += 1
    }
  }

  @count = kept
}
