// The slots whose requests are waiting, in the order that they asked. Every call takes constant
// time.

// The links make a ring, through one more link that stands for both of its ends. A slot that isn't
// waiting is linked to itself.
type Link { before: u32, after: u32, turn: Int = 0 }

pub type Queue {
  links: List<Link>,
  ends: u32,
  pub readonly latest_turn: ProofOnly<Int> = proof_only(0),
} where ends < links.size
  claim every at, link in @links {
    @links.get(link.after)?.before == at and @links.get(link.before)?.after == at
  }

  // The turns never go down along the queue.
  claim @latest_turn >= 0 and every at, link in @links {
    link.turn <= @latest_turn
      and (at == @ends or link.after == @ends or link.turn <= @links[link.after].turn)
  }

pub fn Queue.new(slots: Size) -> Queue {
  claim result.latest_turn == 0 and every slot: Int { not result.has(slot) }

  Queue {
    links: List.filled_by(slots + 1, at => Link { before: u32(at), after: u32(at) }),
    ends: u32(slots),
  }
}

pub spec fn Queue.has(self, slot: Int) -> Bool {
  @links.get(slot) is some(link) and link.after != slot and slot != @ends
}

pub fn Queue.first(self) -> u32? {
  claim if result is some(slot) { @has(slot) }

  first = @links[@ends].after
  if first == @ends { none } else { first }
}

// The turn that the first slot joined with.
pub fn Queue.first_turn(self) -> Int? { @links[try @first()].turn }

// A slot that's already waiting keeps its turn.
pub fn Queue.join(edit self, slot: u32, turn: Int) {
  require slot < @ends
  proved require turn >= @latest_turn
  claim @latest_turn <= turn
  claim every other: Int { @has(other) == (other == slot or (old self).has(other)) }
  claim if @first_turn() is some(first) { first == ((old self).first_turn() else turn) }

  if @links[slot].after != slot { return }
  @latest_turn = proof_only(turn)
  last = @links[@ends].before
  @links[slot] = Link { before: last, after: @ends, turn }
  @links[last].after = slot
  @links[@ends].before = slot
}

// Does nothing if the slot isn't waiting.
pub fn Queue.leave(edit self, slot: u32) {
  require slot < @ends
  claim has_moved_on((old self).first_turn(), @first_turn()) and @latest_turn == old @latest_turn
  claim every other: Int {
    if @has(other) { other != slot and (old self).has(other) }
  }

  link = @links[slot]
  @links[link.before].after = link.after
  @links[link.after].before = link.before
  @links[slot] = Link { before: slot, after: slot }
}

// Whether the first turn is no earlier than it was, and an empty queue is still empty.
pub spec fn has_moved_on(before: Int?, after: Int?) -> Bool {
  if after is some(now) { before is some(was) and was <= now }
}
