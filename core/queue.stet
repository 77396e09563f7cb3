// The slots whose requests are waiting, in the order that they asked. Every call takes constant
// time.

// The links make a ring, through one more link that stands for both of its ends. A slot that isn't
// waiting is linked to itself.
type Link { before: u32, after: u32, turn: Int = 0 }

pub type Queue { links: List<Link>, ends: u32 } where ends < links.size

pub fn Queue.new(slots: Size) -> Queue {
  Queue {
    links: List.filled_by(slots + 1, at => Link { before: u32(at), after: u32(at) }),
    ends: u32(slots),
  }
}

pub fn Queue.first(self) -> u32? {
  first = @links[@ends].after
  if first == @ends { none } else { first }
}

// The turn that a waiting slot joined with.
pub fn Queue.turn_of(self, slot: u32) -> Int { @links[slot].turn }

// A slot that's already waiting keeps its turn.
pub fn Queue.join(edit self, slot: u32, turn: Int) {
  if @links[slot].after != slot { return }
  last = @links[@ends].before
  @links[slot] = Link { before: last, after: @ends, turn }
  @links[last].after = slot
  @links[@ends].before = slot
}

// Does nothing if the slot isn't waiting.
pub fn Queue.leave(edit self, slot: u32) {
  link = @links[slot]
  @links[link.before].after = link.after
  @links[link.after].before = link.before
  @links[slot] = Link { before: slot, after: slot }
}
