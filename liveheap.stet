// A heap that moves a growing block a few bytes at a time, while it stays readable and writable.

pub module

import ./core/holes { Holes, Span }

// The upper limit lets the heap number its records in 32 bits.
pub type BlockCount = Int where 1 <= it <= 1 << 26

// Names a block, wherever its bytes are, until it's freed. Use it only with the heap that made it.
pub type Block { slot: u32, generation: Int }

// A call that's refused has changed nothing.
pub type Refusal = no_room | too_many_blocks | unknown_block | out_of_range

pub Refusal is Shown {
  fn text(self) -> Text {
    match self {
      :no_room => "the heap has no stretch of free memory that's large enough"
      :too_many_blocks => "the heap already has max_blocks blocks"
      :unknown_block => "the block has been freed, or isn't from this heap"
      :out_of_range => "the bytes aren't all inside the block"
    }
  }
}

// The generation goes up when a slot is taken and again when it's freed, so no handle matches a
// vacant slot.
type Slot { generation: Int = 0, home: Span = Span { start: 0, end: 0 }, next_vacant: u32 }

pub type LiveHeap {
  memory: List<u8>,
  holes: Holes,
  slots: List<Slot>,
  first_vacant: u32,  // This is slots.size if there's no vacant slot.
}

// Makes a heap with `capacity` bytes for its blocks. This is the only call that allocates.
pub fn LiveHeap.new(capacity: Size, max_blocks: BlockCount = 1024) -> LiveHeap {
  LiveHeap {
    memory: List.filled(capacity, u8(0)),
    holes: Holes.new(capacity, max_blocks + 1),
    slots: List.filled_by(max_blocks, slot => Slot { next_vacant: u32(slot + 1) }),
    first_vacant: 0,
  }
}

// Makes a block in the first hole that's large enough. Its bytes aren't cleared.
pub fn LiveHeap.allocate(edit self, size: Size) -> Block fails Refusal {
  slot = @first_vacant
  if slot == @slots.size { fail :too_many_blocks }
  start = if size == 0 { 0 } else { @holes.first_fit(size)?.start else fail :no_room }

  edit entry = @slots[slot]
  entry.generation += 1
  entry.home = Span { start, end: start + size }
  @holes.reserve(entry.home)
  @first_vacant = entry.next_vacant
  Block { slot, generation: entry.generation }
}

// Gives a block's memory back.
pub fn LiveHeap.free(edit self, block: Block) fails Refusal {
  slot = @slot_of(block)
  @holes.release(@slots[slot].home)
  @slots[slot] = Slot { generation: block.generation + 1, next_vacant: @first_vacant }
  @first_vacant = slot
}

pub fn LiveHeap.size_of(self, block: Block) -> Int fails Refusal {
  @slots[@slot_of(block)].home.size()
}

// Fills `out` with the block's bytes from `offset` on.
pub fn LiveHeap.read(self, block: Block, offset: Int, edit out: [u8]) fails Refusal {
  home = @slots[@slot_of(block)].home
  if not 0 <= offset <= home.size() - out.size { fail :out_of_range }
  out.copy_from(@memory[home.start + offset..][..out.size])
}

// Overwrites the block's bytes from `offset` on.
pub fn LiveHeap.write(edit self, block: Block, offset: Int, bytes: [u8]) fails Refusal {
  home = @slots[@slot_of(block)].home
  if not 0 <= offset <= home.size() - bytes.size { fail :out_of_range }
  @memory[home.start + offset..][..bytes.size].copy_from(bytes)
}

// Lends all of a block's bytes, to read or change in place.
pub fn LiveHeap.view(self, block: Block) -> edit [u8]? fails Refusal {
  home = @slots[@slot_of(block)].home
  @memory[home.start..home.end]
}

// Changes a block's size, and keeps the bytes that still fit. New bytes aren't cleared.
pub fn LiveHeap.resize(edit self, block: Block, size: Size) fails Refusal {
  if not @resize_in_place(@slot_of(block), size) { fail :no_room }
}

// Returns false, and changes nothing, if the block would run into memory that isn't free.
fn LiveHeap.resize_in_place(edit self, slot: u32, size: Size) -> Bool {
  home = @slots[slot].home
  end = home.start + size
  if end <= home.end {
    @holes.release(Span { start: end, end: home.end })
  } else {
    growth = Span { start: home.end, end }
    if not @holes.is_free(growth) { return false }
    @holes.reserve(growth)
  }

  @slots[slot].home.end = end
  true
}

fn LiveHeap.slot_of(self, block: Block) -> u32 fails Refusal {
  if @slots.get(block.slot)?.generation != block.generation { fail :unknown_block }
  block.slot
}
