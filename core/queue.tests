test "slots come up in the order that they joined, whichever leave" (steps: List<(Bool, u8)>) {
  var queue = Queue.new(5), plain = List<u32>(), turns = [0; 5]
  for turn, (joins, number) in steps {
    slot = u32(number % 5)
    if joins {
      queue.join(slot, turn)
      if not plain.has(slot) { turns[slot] = turn }
      plain.push_unique(slot)
    } else {
      queue.leave(slot)
      plain.retain(other => other != slot)
    }

    expect queue.first() == plain.first()
  }

  for slot in plain {
    expect queue.first() == slot and queue.first_turn() == turns[slot]
    queue.leave(slot)
  }

  expect queue.first() is none
}
