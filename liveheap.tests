// Makes a block that holds the text.
fn LiveHeap.store(edit self, text: Str) -> Block {
  block = @allocate(text.size)
  @write(block, 0, text)
  block
}

fn LiveHeap.text(self, block: Block) -> Text {
  var bytes = List.filled(@size_of(block), u8(0))
  @read(block, 0, edit bytes)
  bytes.utf8_lossy()
}

fn LiveHeap.address(self, block: Block) -> Int { @slots[block.slot].home.start }

test "blocks keep their own bytes, and can fill the heap exactly" {
  var heap = LiveHeap.new(8)
  drums = heap.store("drums")
  sax = heap.store("sax")
  heap.write(drums, 2, "a")
  expect heap.text(drums) == "drams" and heap.text(sax) == "sax"
  expect heap.allocate(1) fails :no_room
  expect heap.text(heap.allocate(0)) == ""
}

test "a view changes the block in place" {
  var heap = LiveHeap.new(8)
  block = heap.store("bass")
  if edit heap.view(block) is some(bytes) { bytes[0] = 'm' }
  expect heap.text(block) == "mass"
}

test "a freed block isn't mistaken for the one that takes its place" {
  var heap = LiveHeap.new(4, max_blocks: 1), out = [u8(0); 1]
  first = heap.store("bass")
  expect heap.allocate(0) fails :too_many_blocks
  heap.free(first)
  expect heap.free(first) fails :unknown_block

  second = heap.store("harp")
  expect heap.read(first, 0, edit out) fails :unknown_block
  expect heap.write(first, 0, "x") fails :unknown_block
  expect heap.resize(first, 1, deadline: 0) fails :unknown_block
  expect heap.text(second) == "harp"
}

test "bytes outside a block can't be reached" {
  var heap = LiveHeap.new(16), out = [u8(0); 2]
  block = heap.store("bass")
  offset = each(-1, 3, 4, Int.min_value(), Int.max_value())
  expect heap.read(block, offset, edit out) fails :out_of_range
  expect heap.write(block, offset, "xx") fails :out_of_range
  expect heap.text(block) == "bass"
}

test "a block grows and shrinks where it stands" {
  var heap = LiveHeap.new(10)
  _ = heap.store("..")
  block = heap.store("bass")
  heap.resize(block, 8, deadline: 0)
  heap.write(block, 4, "line")
  expect heap.address(block) == 2 and heap.text(block) == "bassline"
  expect heap.resize(block, 9, deadline: 0) fails :no_room

  heap.resize(block, 2, deadline: 0)
  expect heap.text(block) == "ba" and heap.address(heap.allocate(6)) == 4
}

test "a block that's hemmed in moves a few bytes a tick, and can be used all the while" {
  var heap = LiveHeap.new(20)
  block = heap.store("guitar")
  _ = heap.store("|")
  heap.resize(block, 8, deadline: 0)
  heap.write(block, 6, "ra")
  expect heap.text(block) == "guitarra" and heap.view(block) is none
  expect heap.ticks_left(block, 4) == 2

  expect heap.tick(4) == 4
  heap.write(block, 3, "TA")
  expect heap.text(block) == "guiTArra" and heap.ticks_left(block, 4) == 1

  expect heap.tick(4) == 2
  expect heap.view(block) is some(bytes) and bytes.utf8_lossy() == "guiTArra"
  expect heap.ticks_left(block, 4) == 0 and heap.tick(4) == 0
}

test "an urgent move overtakes one that has begun" {
  var heap = LiveHeap.new(100)
  slow = heap.allocate(10)
  urgent = heap.allocate(6)
  _ = heap.allocate(1)
  heap.resize(slow, 11, deadline: 9)
  heap.tick(4)
  heap.resize(urgent, 7, deadline: 3)
  expect heap.ticks_left(urgent, 4) == 2 and heap.ticks_left(slow, 4) == 3

  // The urgent move ends halfway through the second tick, and the other gets the rest.
  heap.tick(4)
  heap.tick(4)
  expect heap.view(urgent) is not none and heap.ticks_left(slow, 1) == 4
}

test "a neighbor can grow into the memory that a move has left so far" {
  var heap = LiveHeap.new(30)
  neighbor = heap.allocate(2)
  block = heap.store("guitar")
  _ = heap.allocate(1)
  heap.resize(block, 7, deadline: 0)
  heap.tick(3)
  heap.resize(neighbor, 5, deadline: 0)
  heap.write(neighbor, 0, "drums")
  expect heap.address(neighbor) == 0 and heap.text(block).starts_with("guitar")
}

test "freeing a block in the middle of its move frees both places" {
  var heap = LiveHeap.new(20)
  block = heap.allocate(6)
  wall = heap.allocate(1)
  heap.resize(block, 8, deadline: 0)
  heap.tick(3)
  heap.free(block)
  heap.free(wall)
  expect heap.tick(3) == 0
  expect heap.allocate(20) succeeds
}
