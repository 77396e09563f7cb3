// In a picture, a dot is free, the waiter is the Ws, and anything else is another block.
fn picture(text: Str, room: Int) -> (Holes, Waiter) {
  require room > text.count("W")

  var holes = Holes.new(text.size, text.size)
  for at, byte in text.bytes {
    if byte != '.' { holes.reserve(Span.at(at, 1)) }
  }

  size = text.count("W")
  (holes, Waiter.new(Span.at(text.bytes.find('W') else 0, size), size, room, text.size))
}

fn plan_for(text: Str, room: Int) -> Plan? {
  require room > text.count("W")  // Only a block that lacks room waits.

  (holes, waiter) = picture(text, room)
  var planner = Planner.new(text.size)
  planner.choose(holes, waiter)
}

test "the sweep comes from whichever side costs less" {
  expect plan_for("..aaaaaaWWb..", room: 4) == Plan { start: 11, goal: :join, cost: 2 }
  expect plan_for("..aWWbbbbbb..", room: 4) == Plan { start: 2, goal: :join, cost: 5 }
}

test "the sweep comes from both sides if it has to, or if that costs less" {
  expect plan_for(".aWWb.", room: 4) == Plan { start: 5, goal: :join_in_part, cost: 7 }
  expect plan_for(".aWWb.cccccc.", room: 4)?.goal == :join_in_part

  (holes, waiter) = picture(".aWWb.", room: 3)
  var planner = Planner.new(4)
  expect planner.choose_from_below(holes, waiter) == Plan { start: 1, goal: :join, cost: 5 }
}

test "a waiter that's small or empty goes where holes are close together" {
  expect plan_for("Waaaaaaaa..b..", room: 4) == Plan { start: 12, goal: :new_home, cost: 3 }
  expect plan_for("...aaaa..b..cc", room: 4) == Plan { start: 9, goal: :new_home, cost: 1 }
}

test "holes that are far away are found" {
  text = "W" + "a.".repeat(1000)
  expect plan_for(text, room: 901) == Plan { start: 1800, goal: :join, cost: 1800 }
}

test "if the holes in sight aren't enough, the sweep comes from the end of the heap" {
  crowd = "a.".repeat(9000)
  expect plan_for("W" + crowd, room: 8500)?.start == 18_000
  expect plan_for(crowd + "W", room: 8500)?.start == 2
  expect plan_for("Wa", room: 2) is none
}
