// The order in which moves are carried out, and how much copying each has left.

// The move of the block in one of the heap's slots. Its work is counted in bytes of budget.
pub data Job { slot: u32, deadline: Int, work: Int }

// Only the first `size` jobs are in use. The most urgent is the last of them, so that finishing it
// doesn't shift the others.
pub type Schedule {
  jobs: List<Job>,
  pub readonly size: Size,
  done: Int = 0,      // The work that's been done since the schedule was last empty.
  finish: List<Int>,  // For each slot, what `done` will be when its job ends, or else `no_job`.
} where size <= jobs.size
  claim every i in 0..@size {
    every j in 0..i { @jobs[j].deadline >= @jobs[i].deadline }
  }

const no_job = -1

pub fn Schedule.new(max_jobs: Size) -> Schedule {
  // The fillers aren't all zeros, so the lists' pages are touched now and not in a later call.
  filler = Job { slot: 0, deadline: Int.max_value(), work: 0 }
  Schedule { jobs: List.filled(max_jobs, filler), size: 0, finish: List.filled(max_jobs, no_job) }
}

pub spec fn Schedule.pending(self) -> [Job] { @jobs[..@size] }

// The job with the earliest deadline. Of several, it's the one that was given that deadline first.
pub fn Schedule.most_urgent(self) -> Job? {
  claim (result is none) == (@size == 0)
  claim if result is some(first) {
    @pending().has(first) and every job in @pending() { first.deadline <= job.deadline }
  }

  @jobs[..@size].last()
}

// Adds a job, or replaces the work of the one that its slot already has. A job keeps the earlier
// of its deadlines, or a block that grew on every tick could put its own move off forever.
pub fn Schedule.put(edit self, job: Job) {
  require job.work > 0

  if @position(job.slot) is some(at) {
    if @jobs[at].deadline <= job.deadline {
      @delay(at + 1, job.work - @jobs[at].work)
      @jobs[at].work = job.work
      return
    }

    @remove_at(at)
  }

  @insert(job)
}

// Drops a slot's job, if it has one.
pub fn Schedule.remove(edit self, slot: u32) {
  if @position(slot) is some(at) { @remove_at(at) }
}

// Counts work as done on the most urgent job, and drops the job if that finishes it.
pub fn Schedule.record_work(edit self, work: Int) {
  require @size > 0, work <= @jobs[@size - 1].work

  @done += work
  @jobs[@size - 1].work -= work
  if @jobs[@size - 1].work == 0 {
    @finish[@jobs[@size - 1].slot] = no_job
    @size -= 1
    if @size == 0 { @done = 0 }
  }
}

// The work of a slot's job and of all that come before it, or 0 if the slot has no job.
pub fn Schedule.work_through(self, slot: u32) -> Int {
  if @finish[slot] == no_job { 0 } else { @finish[slot] - @done }
}

// Every job has some work, so no two finish together.
fn Schedule.position(self, slot: u32) -> Int? {
  finish = @finish[slot]
  if finish == no_job { return none }
  @jobs[..@size].partition_point(job => @finish[job.slot] > finish)
}

fn Schedule.insert(edit self, job: Job) {
  at = @jobs[..@size].partition_point(other => other.deadline > job.deadline)
  start = if at == @size { @done } else { @finish[@jobs[at].slot] }
  @finish[job.slot] = start + job.work
  @delay(at, job.work)
  @jobs.copy_items(at, at + 1, @size - at)
  @jobs[at] = job
  @size += 1
}

fn Schedule.remove_at(edit self, at: Int) {
  @finish[@jobs[at].slot] = no_job
  @delay(at, -@jobs[at].work)
  @jobs.copy_items(at + 1, at, @size - at - 1)
  @size -= 1
}

// Puts the least urgent `count` jobs off by this much work, which may be negative.
fn Schedule.delay(edit self, count: Int, work: Int) {
  if work == 0 { return }
  for job in @jobs[..count] { @finish[job.slot] += work }
}
