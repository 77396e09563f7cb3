// Says where each byte of a moving block is at the moment.
//
// An *offset* counts from the start of the block, and an *address* from the start of the heap. The
// block's *home* is the span of addresses that it will have when the move is over.

import ./holes { Span }
import ./memory { Memory }
import ./stream

// Each retarget of an unfinished move leaves the block in about two more pieces. The limit is what
// bounds the time of a call, and lets a layout be stored without allocating.
pub const max_pieces = 32

// Carrying a move out adds at most three: what's done so far, a piece that's cut where the home
// starts, and one that's partly swapped. The rest is room for cuts that are about to be joined.
pub const piece_capacity = max_pieces + 8

// The most separate spans of memory that a block can hold.
pub const max_spans = piece_capacity + 1

// A run of the block's bytes that lie side by side in memory.
pub data Piece { offset: Int, address: Int, size: Int }

pub fn Piece.addresses(self) -> Span { Span { start: @address, end: @address + @size } }

pub fn Piece.first_bytes(self, size: Int) -> Piece { Piece { ..self, size: min(size, @size) } }

pub fn Piece.without_first_bytes(self, size: Int) -> Piece {
  require size <= @size

  Piece { offset: @offset + size, address: @address + size, size: @size - size }
}

// The part of the piece that has these offsets, if any of it does.
pub fn Piece.at_offsets(self, offsets: Span) -> Piece? {
  start = max(offsets.start, @offset)
  end = min(offsets.end, @offset + @size)
  if start >= end { return none }
  Piece { offset: start, address: @address + (start - @offset), size: end - start }
}

// The part of the piece that has these addresses, if any of it does.
pub fn Piece.at_addresses(self, addresses: Span) -> Piece? {
  shift = @offset - @address
  @at_offsets(Span { start: addresses.start + shift, end: addresses.end + shift })
}

// Fills in what this piece has of the block's bytes from `offset` on.
pub fn Piece.read(self, memory: [u8], offset: Int, edit out: [u8]) {
  require @address + @size <= memory.size

  part = @at_offsets(Span.at(offset, out.size)) else return
  edit wanted = out[part.offset - offset..][..part.size]
  stream.read_ahead(memory[@address..][..@size], part.offset - @offset, edit wanted)
}

// Overwrites what this piece has of the block's bytes from `offset` on.
pub fn Piece.write(self, edit memory: Memory, offset: Int, bytes: [u8]) {
  require @address + @size <= memory.bytes.size

  part = @at_offsets(Span.at(offset, bytes.size)) else return
  memory.store(part.address, bytes[part.offset - offset..][..part.size])
}

// The first `count` pieces are in order of offset, and cover the block. None is empty, no two share
// an address, and two that could be one have been joined.
pub type Layout { pub readonly home: Span, slots: [Piece; piece_capacity], count: Size }
  where count <= piece_capacity

// The layout of a block that's at home.
pub fn Layout.contiguous(home: Span) -> Layout {
  var layout = Layout.without_pieces(home)
  if home.size() > 0 {
    layout.push(Piece { offset: 0, address: home.start, size: home.size() })
  }

  layout
}

// Starts a layout, whose pieces are then to be pushed in order.
pub fn Layout.without_pieces(home: Span) -> Layout {
  Layout { home, slots: [Piece { offset: 0, address: 0, size: 0 }; piece_capacity], count: 0 }
}

pub fn Layout.push(edit self, piece: Piece) {
  @slots[@count] = piece
  @count += 1
}

pub fn Layout.pieces(self) -> [Piece] { @slots[..@count] }

pub fn Layout.write(self, edit memory: Memory, offset: Int, bytes: [u8]) {
  for piece in @pieces() { piece.write(edit memory, offset, bytes) }
}

// Visits all the memory that the block holds, which is its home and the pieces outside it.
pub fn Layout.each_span(self, visit: fn(Span)) {
  visit(@home)
  for piece in @pieces() { visit(@outside_home(piece)) }
}

// Where the home or the piece that has this address ends. It's none if the block doesn't hold it.
pub fn Layout.held_until(self, address: Int) -> Int? {
  if @home.start <= address < @home.end { @home.end } else { @piece_from(address)?.addresses().end }
}

// The addresses of a piece that aren't in the home, which may be none. A piece is no larger than
// the home, so it can't stick out at both ends.
pub fn Layout.outside_home(self, piece: Piece) -> Span {
  span = piece.addresses()
  if span.start < @home.start { return Span { ..span, end: min(span.end, @home.start) } }
  Span { ..span, start: @home.end.clamp(span.start, span.end) }
}

pub fn Layout.home_of(self, piece: Piece) -> Int { @home.start + piece.offset }

// The piece with the lowest offset that isn't at home.
pub fn Layout.first_stray(self) -> Piece? {
  @pieces().first_where(piece => piece.address != @home_of(piece))
}

// The piece that has this address, without its bytes before it. It's none at a vacant address.
pub fn Layout.piece_from(self, address: Int) -> Piece? {
  piece = try @pieces().first_where(piece => piece.address <= address < piece.addresses().end)
  piece.at_addresses(Span { ..piece.addresses(), start: address })
}

// How many vacant bytes the home has in a row, from a vacant address on.
pub fn Layout.vacancy_from(self, address: Int) -> Int {
  var end = @home.end
  for piece in @pieces() {
    if piece.address > address { end = min(end, piece.address) }
  }

  end - address
}

// How many of these addresses have one of the block's bytes.
pub fn Layout.bytes_in(self, addresses: Span) -> Int {
  claim result >= 0

  var total = 0
  for piece in @pieces() {
    if piece.at_addresses(addresses) is some(part) { total += part.size }
  }

  total
}

// Records that a piece, or a part of one, is now at another address.
pub fn Layout.relocate(edit self, part: Piece, address: Int) {
  @slots[@isolate(part)].address = address
  @join_pieces()
}

// Records that the bytes at some addresses are now further up. No piece may cross the span's end.
pub fn Layout.shift(edit self, addresses: Span, distance: Int) {
  if @piece_from(addresses.start) is some(part) { _ = @cut(part.offset) }
  for edit piece in @slots[..@count] {
    if addresses.start <= piece.address < addresses.end { piece.address += distance }
  }

  @join_pieces()
}

// Records that the addresses of a piece, or of a part of one, now have the bytes from an earlier
// offset on. The addresses that had the offsets in between have the bytes that follow those.
pub fn Layout.reorder(edit self, part: Piece, offset: Int) {
  first = @cut(offset)
  last = @isolate(part)
  for at in reverse first..last {
    @slots[at + 1] = Piece { ..@slots[at], offset: @slots[at].offset + part.size }
  }

  @slots[first] = Piece { ..part, offset }
  @join_pieces()
}

// Gives the block a home of any size, which may overlap its pieces. It drops the bytes that no
// longer fit, and finds places for new ones. It's none if that would make too many pieces.
pub fn Layout.retargeted(self, home: Span) -> Layout? {
  var layout = Layout { ..self, home }, size = min(@home.size(), home.size())
  layout.count = layout.cut(size)

  shelter = Span.at(home.start, size)
  limit = if home.start == @home.start { max(max_pieces, @count) } else { max_pieces }
  while layout.count <= limit {
    if size == home.size() { return layout }
    piece = layout.next_new_piece(size, shelter)
    layout.push(piece)
    layout.join_pieces()
    size += piece.size
  }

  none
}

// New bytes start out at home if they can. In a slide, old bytes may still be in their places. But
// each of those leaves a vacancy in the shelter, which is the old bytes' own part of the home.
fn Layout.next_new_piece(self, offset: Int, shelter: Span) -> Piece {
  place = @home.start + offset
  blocker = @piece_from(place)
    else return Piece { offset, address: place, size: @vacancy_from(place) }

  // Going on from the last piece keeps a block that grows on every tick from being scattered.
  last_end = @slots[@count - 1].addresses().end
  onward = Span { ..shelter, start: max(last_end, shelter.start) }
  vacancy = @first_vacancy(onward) else @first_vacancy(shelter) else panic("the home has room")
  size = min(min(blocker.size, vacancy.size()), @home.end - place)
  Piece { offset, address: vacancy.start, size }
}

// The first run of vacant addresses in a part of the home.
fn Layout.first_vacancy(self, span: Span) -> Span? {
  var start = span.start
  while @piece_from(start) is some(piece) { start += piece.size }
  if start >= span.end { return none }
  Span { start, end: min(start + @vacancy_from(start), span.end) }
}

// Cuts a part of a piece out as a piece of its own, and returns its position.
fn Layout.isolate(edit self, part: Piece) -> Int {
  at = @cut(part.offset)
  _ = @cut(part.offset + part.size)
  at
}

// Makes a piece start at this offset, and returns its position. The block's end comes after all.
fn Layout.cut(edit self, offset: Int) -> Int {
  at = @pieces().find_where(piece => offset < piece.offset + piece.size) else return @count
  piece = @slots[at]
  kept = offset - piece.offset
  if kept == 0 { return at }

  @slots[at].size = kept
  @insert(at + 1, Piece { offset, address: piece.address + kept, size: piece.size - kept })
  at + 1
}

fn Layout.insert(edit self, at: Int, piece: Piece) {
  @slots.copy_items(at, at + 1, @count - at)
  @slots[at] = piece
  @count += 1
}

fn Layout.join_pieces(edit self) {
  var kept = 0
  for at in 0..@count {
    piece = @slots[at]
    if kept > 0 and @slots[kept - 1].addresses().end == piece.address {
      @slots[kept - 1].size += piece.size
    } else {
      @slots[kept] = piece
      kept += 1
    }
  }

  @count = kept
}
