// Makes a block that holds the text.
fn LiveHeap.store(edit self, text: Str) -> Block {
  block = @allocate(text.size)
  @write(block, 0, text)
  block
}

fn LiveHeap.text(self, block: Block) -> Text {
  var bytes = List.filled(@size_of(block), u8(0))
  @read(block, 0, edit bytes)
  bytes.utf8_lossy()
}

fn LiveHeap.address(self, block: Block) -> Int { @slots[block.slot].home.start }

test "blocks keep their own bytes, and can fill the heap exactly" {
  var heap = LiveHeap.new(8)
  drums = heap.store("drums")
  sax = heap.store("sax")
  heap.write(drums, 2, "a")
  expect heap.text(drums) == "drams" and heap.text(sax) == "sax"
  expect heap.allocate(1) fails :no_room
  expect heap.text(heap.allocate(0)) == ""
}

test "a view changes the block in place" {
  var heap = LiveHeap.new(8)
  block = heap.store("bass")
  if edit heap.view(block) is some(bytes) { bytes[0] = 'm' }
  expect heap.text(block) == "mass"
}

test "a freed block isn't mistaken for the one that takes its place" {
  var heap = LiveHeap.new(4, max_blocks: 1), out = [u8(0); 1]
  first = heap.store("bass")
  expect heap.allocate(0) fails :too_many_blocks
  heap.free(first)
  expect heap.free(first) fails :unknown_block

  second = heap.store("harp")
  expect heap.read(first, 0, edit out) fails :unknown_block
  expect heap.write(first, 0, "x") fails :unknown_block
  expect heap.resize(first, 1) fails :unknown_block
  expect heap.text(second) == "harp"
}

test "bytes outside a block can't be reached" {
  var heap = LiveHeap.new(16), out = [u8(0); 2]
  block = heap.store("bass")
  offset = each(-1, 3, 4, Int.min_value(), Int.max_value())
  expect heap.read(block, offset, edit out) fails :out_of_range
  expect heap.write(block, offset, "xx") fails :out_of_range
  expect heap.text(block) == "bass"
}

test "a block grows and shrinks where it stands" {
  var heap = LiveHeap.new(10)
  _ = heap.store("..")
  block = heap.store("bass")
  heap.resize(block, 8)
  heap.write(block, 4, "line")
  expect heap.address(block) == 2 and heap.text(block) == "bassline"
  expect heap.resize(block, 9) fails :no_room

  heap.resize(block, 2)
  expect heap.text(block) == "ba" and heap.address(heap.allocate(6)) == 4
}
