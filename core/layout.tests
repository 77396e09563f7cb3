import ./plain_bytes { held_spans }

fn span(start: Int, end: Int) -> Span { Span { start, end } }

fn Layout.text(self, memory: Memory) -> Text {
  var out = List.filled(@home.size(), u8(0))
  for piece in @pieces() { piece.read(memory.bytes, 0, edit out) }
  out.utf8_lossy()
}

// A block that has grown from 4 bytes at 0 to 6 bytes at 6, and has had one byte copied.
fn just_begun() -> Layout {
  var layout = Layout.contiguous(span(0, 4)).retargeted(span(6, 12)) else panic("it has 2 pieces")
  layout.relocate(Piece { offset: 0, address: 0, size: 1 }, 6)
  layout
}

test "each byte is read and written where it is now" {
  var memory = Memory.new(copy "............".bytes)
  layout = just_begun()
  layout.write(edit memory, 0, "abcdef")
  expect memory.bytes.utf8_lossy() == ".bcd..a...ef"

  layout.write(edit memory, 3, "DE")
  expect layout.text(memory) == "abcDEf"
}

test "a block holds its home and the pieces that haven't come yet" {
  expect held_spans(just_begun()) == [span(6, 12), span(1, 4)]
}

test "the pieces become one when the last stray comes home" {
  var layout = just_begun()
  stray = try layout.first_stray()
  layout.relocate(stray, layout.home_of(stray))
  expect layout.pieces() == [Piece { offset: 0, address: 6, size: 6 }]
  expect layout.first_stray() is none
}

test "in a slide, new bytes wait in the hole until the old ones are out of their places" {
  var memory = Memory.new(copy "........".bytes)
  layout = try Layout.contiguous(span(2, 7)).retargeted(span(0, 8))
  layout.write(edit memory, 0, "abcdeXYZ")

  // Each swap takes a new byte up by two, so X goes from 1 to 5 and Y from 0 to 6.
  expect memory.bytes.utf8_lossy() == "YXabcdeZ"
  expect held_spans(layout) == [span(0, 8)]
}
