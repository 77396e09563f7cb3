// The order in which moves are carried out, and how much copying each has left.

// Where a move stands in line. It's ranked by its deadline, or if it's a shift, by its *turn*,
// which goes up whenever a request is asked. The order of the fields puts every shift after every
// deadline.
pub data Due { is_shift: Bool, rank: Int }

Due is Ordered

pub fn Due.by(deadline: Int) -> Due { Due { is_shift: false, rank: deadline } }

pub fn Due.in_turn(turn: Int) -> Due { Due { is_shift: true, rank: turn } }

// The move of the block in one of the heap's slots. Its work is counted in bytes of budget. It has
// the fields of a Due, since a whole one would make it a third larger, and the schedule slower.
pub data Job { slot: u32, is_shift: Bool, rank: Int, work: Int }

pub fn Job.new(slot: u32, due: Due, work: Int) -> Job {
  Job { slot, is_shift: due.is_shift, rank: due.rank, work }
}

pub fn Job.due(self) -> Due { Due { is_shift: @is_shift, rank: @rank } }

// Whether it's a *later* shift for the request that was asked in this turn.
pub fn Job.is_later(self, turn: Int) -> Bool { @is_shift and @rank > turn }

// Only the first `size` jobs are in use. The most urgent is the last of them, so that finishing it
// doesn't shift the others.
pub type Schedule {
  jobs: List<Job>,
  pub readonly size: Size,
  pub readonly turn: Int = 0,  // The turn of a shift that begins now.
  done: Int = 0,  // The work that's been done since the schedule was last empty.
  finish: List<Int>,  // For each slot, what `done` will be when its job ends, or else `no_job`.
  pub readonly by_slot: ProofOnly<List<Job?>>,  // Each slot's job, for claims.
} where size <= jobs.size
  claim @done >= 0 and @by_slot.size == @finish.size

  // The jobs are just those in `by_slot`.
  claim every at in 0..@size {
    job = @jobs[at]
    job.slot < @finish.size and job.work > 0 and @by_slot[job.slot] == job
  }

  claim every at in 0..@size { not @jobs[at].is_later(@turn) }

  claim every slot in 0..@finish.size {
    if @by_slot[slot] is none { @finish[slot] == no_job } else { has_job(@jobs[..@size], slot) }
  }

  claim every i in 0..@size {
    every j in 0..i {
      @jobs[j].due() >= @jobs[i].due()
        and @finish[@jobs[j].slot] - @jobs[j].work >= @finish[@jobs[i].slot]
    }
  }

  // Each job starts just as the one ahead of it finishes.
  claim every at in 0..@size {
    start = @finish[@jobs[at].slot] - @jobs[at].work
    start >= @done and start == if at + 1 == @size { @done } else { @finish[@jobs[at + 1].slot] }
  }

const no_job = -1

spec fn has_job(jobs: [Job], slot: Int) -> Bool {
  any job in jobs { job.slot == slot }
}

pub fn Schedule.new(max_jobs: Size) -> Schedule {
  claim result.turn == 0
  claim result.by_slot.size == max_jobs and every job in result.by_slot { job is none }

  // The fillers aren't all zeros, so the lists' pages are touched now and not in a later call.
  filler = Job.new(slot: 0, Due.by(Int.max_value()), work: 0)
  Schedule {
    jobs: List.filled(max_jobs, filler),
    size: 0,
    finish: List.filled(max_jobs, no_job),
    by_slot: proof_only(range_list(0, max_jobs).map(_ => none)),
  }
}

// When a move that begins now is due. With no deadline, it's a shift that goes behind every job.
pub fn Schedule.due_for(self, deadline: Int?) -> Due {
  if deadline is some(given) { Due.by(given) } else { Due.in_turn(@turn) }
}

// Returns a turn that no job is later than, and that every shift which begins from now on will be.
pub fn Schedule.take_turn(edit self) -> Int {
  @turn += 1
  @turn - 1
}

// The work that a slot's job has left, or 0 if it has no job.
pub spec fn Schedule.work_of(self, slot: Int) -> Int {
  if @by_slot.get(slot) is some(some(job)) { job.work } else { 0 }
}

// How much work will have been done when a slot's job ends, or 0 if it has no job.
pub spec fn Schedule.wait_of(self, slot: Int) -> Int {
  if @work_of(slot) > 0 { @finish[slot] - @done } else { 0 }
}

// Whether the other slots' jobs will end just when they would have.
pub spec fn Schedule.keeps_waits(self, before: Schedule, slot: Int) -> Bool {
  every other in 0..@by_slot.size { other == slot or @wait_of(other) == before.wait_of(other) }
}

// Whether the jobs that have deadlines will end just when they would have.
pub spec fn Schedule.keeps_urgent_waits(self, before: Schedule) -> Bool {
  every slot, entry in before.by_slot {
    if entry is some(job) and not job.is_shift { @wait_of(slot) == before.wait_of(slot) }
  }
}

pub spec fn Schedule.is_later(self, slot: Int, turn: Int?) -> Bool {
  turn is some(asked) and @by_slot.get(slot) is some(some(job)) and job.is_later(asked)
}

// Whether a slot has a job with no deadline.
pub spec fn Schedule.is_shift(self, slot: Int) -> Bool {
  @by_slot.get(slot) is some(some(job)) and job.is_shift
}

// A job that has an earlier deadline ends before one that has a later deadline gets any work done.
pub proof fn earlier_deadlines_end_first(schedule: Schedule) {
  claim every first, a in schedule.by_slot {
    every second, b in schedule.by_slot {
      if a is some(urgent) and b is some(other) and urgent.due() < other.due() {
        schedule.wait_of(first) <= schedule.wait_of(second) - other.work
      }
    }
  }
}

pub fn Schedule.pending(self) -> [Job] { @jobs[..@size] }

// Whether a job that has a deadline will still be unfinished after this much work.
pub spec fn Schedule.is_urgent_after(self, work: Int) -> Bool {
  any slot, entry in @by_slot {
    entry is some(job) and not job.is_shift and @wait_of(slot) > work
  }
}

// The job with the earliest deadline. Of several, it's the one that was given that deadline first.
pub fn Schedule.most_urgent(self) -> Job? {
  claim (result is none) == (@size == 0)
  claim if result is none {
    every job in @by_slot { job is none }
  }

  claim if result is some(first) {
    @by_slot.get(first.slot) == some(first)
      and 0 < first.work == @wait_of(first.slot)
      and every other in @by_slot {
        if other is some(job) { first.due() <= job.due() }
      }
  }

  @jobs[..@size].last()
}

// Adds a job, or replaces the work of the one that its slot already has. A job keeps the earlier
// of its deadlines, or a block that grew on every tick could put its own move off forever.
pub fn Schedule.put(edit self, job: Job) {
  require job.work > 0, job.slot < @finish.size, not job.is_later(@turn)
  spec earlier = if (old @by_slot)[job.slot] is some(was) and was.due() <= job.due() {
    was
  } else {
    job
  }

  claim @by_slot == (old @by_slot).with_item_at(job.slot, Job { ..earlier, work: job.work })

  // A new shift holds no other job up.
  claim if (old @by_slot)[job.slot] is none and job.due() == @due_for(none) {
    @keeps_waits(old self, job.slot)
  }

  claim if (old self).is_shift(job.slot) and job.due() == @due_for(none) {
    @keeps_urgent_waits(old self)
  }

  if @position(job.slot) is some(at) {
    if @jobs[at].due() <= job.due() { return @set_work(at, job.work) }
    @remove_at(at)
  }

  @insert(job)
}

// Gives a slot's move an earlier deadline, or its shift an earlier turn. Any other `due` changes
// nothing, so a shift stays a shift.
pub fn Schedule.bring_forward(edit self, slot: u32, due: Due) {
  require slot < @finish.size
  claim if (old @by_slot)[slot] is some(was) and was.is_shift == due.is_shift and due < was.due() {
    @by_slot == (old @by_slot).with_item_at(slot, Job.new(slot, due, was.work))
  } else {
    identical(self, old self)
  }

  job = @jobs[@position(slot) else return]
  if job.is_shift == due.is_shift and due < job.due() { @put(Job.new(slot, due, job.work)) }
}

// Drops a slot's job, if it has one.
pub fn Schedule.remove(edit self, slot: u32) {
  require slot < @finish.size
  claim @by_slot == (old @by_slot).with_item_at(slot, none)
  claim if (old @by_slot)[slot] is none { identical(self, old self) }
  claim if (old self).is_shift(slot) { @keeps_urgent_waits(old self) }

  if @position(slot) is some(at) { @remove_at(at) }
}

// Whether this much of the most urgent job's work has been done, and every job is that much nearer.
pub spec fn Schedule.has_worked(self, before: Schedule, work: Int) -> Bool {
  require work >= 0

  before.pending().last() is some(job)
    and @by_slot == before.by_slot.with_item_at(
      job.slot,
      if work < job.work { Job { ..job, work: job.work - work } } else { none },
    )
    and @size == before.size - Int(work >= job.work)
    and (every at, now in @pending() {
      now.slot == before.pending()[at].slot and now.due() == before.pending()[at].due()
    })
    and every slot in 0..@by_slot.size { @wait_of(slot) == max(before.wait_of(slot) - work, 0) }
}

// Counts work as done on the most urgent job, and drops the job if that finishes it.
pub fn Schedule.record_work(edit self, work: Int) {
  require @size > 0, 0 <= work <= @jobs[@size - 1].work
  claim @has_worked(old self, work)

  @done += work
  @jobs[@size - 1].work -= work
  job = @jobs[@size - 1]
  @by_slot = proof_only(@by_slot.with_item_at(job.slot, if job.work > 0 { job } else { none }))
  if job.work == 0 {
    @finish[job.slot] = no_job
    @size -= 1
    if @size == 0 { @done = 0 }
  }
}

// The work of a slot's job and of all that come before it, or 0 if the slot has no job.
pub fn Schedule.work_through(self, slot: u32) -> Int {
  require slot < @finish.size
  claim result == @wait_of(slot) and result >= @work_of(slot) >= 0

  if @finish[slot] == no_job { 0 } else { @finish[slot] - @done }
}

// The work of all the jobs that aren't later than a turn.
pub fn Schedule.work_until(self, turn: Int) -> Int {
  claim result >= 0 and every slot, entry in @by_slot {
    if entry is some(job) and not job.is_later(turn) { @wait_of(slot) <= result }
  }

  at = @pending().partition_point(job => job.is_later(turn))
  if at == @size { 0 } else { @work_through(@jobs[at].slot) }
}

// Every job has some work, so no two finish together.
fn Schedule.position(self, slot: u32) -> Int? {
  require slot < @finish.size
  claim (result is none) == (@by_slot[slot] is none)
  claim if result is some(at) { 0 <= at < @size and @jobs[at].slot == slot }

  finish = @finish[slot]
  if finish == no_job { return none }
  @jobs[..@size].partition_point(job => @finish[job.slot] > finish)
}

fn Schedule.set_work(edit self, at: Int, work: Int) {
  proved require 0 <= at < @size and work > 0
  spec job = (old @jobs)[at]
  claim @by_slot == (old @by_slot).with_item_at(job.slot, Job { ..job, work })
  claim not job.is_shift or @keeps_urgent_waits(old self)

  delay(edit @finish, @jobs[..at + 1], work - @jobs[at].work)
  @jobs[at].work = work
  @by_slot = proof_only(@by_slot.with_item_at(@jobs[at].slot, @jobs[at]))
}

fn Schedule.insert(edit self, job: Job) {
  proved require job.work > 0 and job.slot < @finish.size and @by_slot[job.slot] is none
  proved require not job.is_later(@turn)
  claim @by_slot == (old @by_slot).with_item_at(job.slot, job)
  claim if job.due() == @due_for(none) { @keeps_waits(old self, job.slot) }

  at = @jobs[..@size].partition_point(other => other.due() > job.due())
  start = if at == @size { @done } else { @finish[@jobs[at].slot] }
  @finish[job.slot] = start + job.work
  delay(edit @finish, @jobs[..at], job.work)
  @jobs.copy_items(at, at + 1, @size - at)
  @jobs[at] = job
  @size += 1
  @by_slot = proof_only(@by_slot.with_item_at(job.slot, job))

  // Each job is still there. Without this step, the proof takes a longer search than a program that
  // imports the package gives it.
  prove @jobs[at] == job
    and every index in 0..old @size { @jobs[index + Int(index >= at)] == (old @jobs)[index] }
}

fn Schedule.remove_at(edit self, at: Int) {
  proved require 0 <= at < @size
  claim @by_slot == (old @by_slot).with_item_at((old @jobs)[at].slot, none)
  claim not (old @jobs)[at].is_shift or @keeps_urgent_waits(old self)

  job = @jobs[at]
  @finish[job.slot] = no_job
  delay(edit @finish, @jobs[..at], -job.work)
  @jobs.copy_items(at + 1, at, @size - at - 1)
  @size -= 1
  @by_slot = proof_only(@by_slot.with_item_at(job.slot, none))
}

// Puts some jobs off by this much work, which may be negative.
fn delay(edit finish: [Int], jobs: [Job], work: Int) {
  proved require every i in 0..jobs.size {
    jobs[i].slot < finish.size and every j in 0..i { jobs[j].slot != jobs[i].slot }
  }

  claim every slot in 0..finish.size {
    finish[slot] == (old finish)[slot] + if has_job(jobs, slot) { work } else { 0 }
  }

  if work == 0 { return }
  for at, job in jobs {
    invariant every slot in 0..finish.size {
      finish[slot] == (old finish)[slot] + if has_job(jobs[..at], slot) { work } else { 0 }
    }

    finish[job.slot] += work
  }
}
