import random

// Finishes every job, and returns their slots in the order that they came up.
fn Schedule.drain(edit self) -> List<u32> {
  var slots = List<u32>()
  loop {
    job = @most_urgent() else return slots
    slots.push(job.slot)
    @record_work(job.work)
  }
}

fn with_deadlines(deadlines: [Int]) -> Schedule {
  var schedule = Schedule.new(deadlines.size)
  for slot, deadline in deadlines { schedule.put(Job.new(u32(slot), Due.by(deadline), work: 10)) }
  schedule
}

test "jobs come up by deadline, and ties in the order that they were added" (deadlines: [Int]) {
  var schedule = with_deadlines(deadlines)
  slots = List.filled_by(deadlines.size, slot => u32(slot))
  expect schedule.drain() == slots.sorted_by(slot => deadlines[slot])
}

test "a job's deadline can be brought forward, but not put off" {
  var schedule = with_deadlines([5, 5, 7, 9])
  schedule.put(Job.new(0, Due.by(Int.max_value()), work: 1))
  schedule.put(Job.new(3, Due.by(Int.min_value()), work: 2))
  expect schedule.work_through(0) == 3
  expect schedule.drain() == [3, 0, 1, 2]
}

test "jobs with no deadline come last, in turn, until they're given one" {
  var schedule = Schedule.new(5)
  for slot in 0..3 {
    schedule.put(Job.new(u32(slot), schedule.due_for(deadline: none), work: 10))
  }

  schedule.put(Job.new(3, schedule.due_for(deadline: Int.max_value()), work: 10))
  schedule.put(Job.new(4, schedule.due_for(deadline: 5), work: 10))
  schedule.put(Job.new(4, schedule.due_for(deadline: none), work: 10))
  schedule.put(Job.new(2, schedule.due_for(deadline: 7), work: 10))
  expect schedule.drain() == [4, 2, 3, 0, 1]
}

test "a shift that's brought forward goes behind those of its new turn, and ahead of later ones" {
  var schedule = Schedule.new(5)
  schedule.put(Job.new(0, schedule.due_for(deadline: none), work: 1))
  turn = schedule.take_turn()
  for slot in 1..4 {
    schedule.put(Job.new(u32(slot), schedule.due_for(deadline: none), work: 10))
  }

  schedule.put(Job.new(4, schedule.due_for(deadline: Int.max_value()), work: 100))
  expect schedule.work_until(turn) == 101

  for slot in [3, 0, 4] { schedule.bring_forward(u32(slot), Due.in_turn(turn)) }
  expect schedule.work_until(turn) == 111
  expect schedule.drain() == [4, 0, 3, 1, 2]
}

test "a job waits only for the work that's left ahead of it" {
  var schedule = with_deadlines([3, 1, 2])
  schedule.record_work(4)
  expect schedule.work_through(1) == 6 and schedule.work_through(0) == 26

  schedule.remove(2)
  expect schedule.work_through(0) == 16 and schedule.work_through(2) == 0
}

test "each forecast is the sum of the work up to its job, through any changes" (seed: u32) {
  var rng = random.new(seed), schedule = Schedule.new(12)
  for _ in 0..200 {
    slot = u32(rng.below(12))
    match rng.below(4) {
      0 => schedule.remove(slot)
      1 => if schedule.most_urgent() is some(job) { schedule.record_work(rng.between(1, job.work)) }
      else => schedule.put(Job.new(slot, Due.by(rng.below(5)), work: rng.between(1, 4)))
    }

    var expected = List.filled(12, 0), total = 0
    for job in reverse schedule.jobs[..schedule.size] {
      total += job.work
      expected[job.slot] = total
    }

    expect List.filled_by(12, each_slot => schedule.work_through(u32(each_slot))) == expected
  }
}
