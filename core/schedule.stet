// The order in which moves are carried out, and how much copying each has left.

// The move of the block in one of the heap's slots. Its work is counted in bytes of budget.
pub data Job { slot: u32, deadline: Int, work: Int }

// Only the first `size` jobs are in use. The most urgent is the last of them, so that finishing it
// doesn't shift the others.
pub type Schedule { jobs: List<Job>, pub readonly size: Size } where size <= jobs.size
  claim every i in 0..@size {
    every j in 0..i { @jobs[j].deadline >= @jobs[i].deadline }
  }

pub fn Schedule.new(max_jobs: Size) -> Schedule {
  // The filler isn't all zeros, so the list's pages are touched now and not in a later call.
  filler = Job { slot: 0, deadline: Int.max_value(), work: 0 }
  Schedule { jobs: List.filled(max_jobs, filler), size: 0 }
}

pub spec fn Schedule.pending(self) -> [Job] { @jobs[..@size] }

// The job with the earliest deadline. Of several, it's the one that was given that deadline first.
pub fn Schedule.most_urgent(self) -> Job? {
  claim (result is none) == (@size == 0)
  claim if result is some(first) {
    @pending().has(first) and every job in @pending() { first.deadline <= job.deadline }
  }

  @jobs[..@size].last()
}

// Adds a job, or replaces the work of the one that its slot already has. A job keeps the earlier
// of its deadlines, or a block that grew on every tick could put its own move off forever.
pub fn Schedule.put(edit self, job: Job) {
  if @position(job.slot) is some(at) {
    if @jobs[at].deadline <= job.deadline {
      @jobs[at].work = job.work
      return
    }

    @remove_at(at)
  }

  @insert(job)
}

// Drops a slot's job, if it has one.
pub fn Schedule.remove(edit self, slot: u32) {
  if @position(slot) is some(at) { @remove_at(at) }
}

// Counts work as done on the most urgent job, and drops the job if that finishes it.
pub fn Schedule.record_work(edit self, done: Int) {
  require @size > 0, done <= @jobs[@size - 1].work

  @jobs[@size - 1].work -= done
  if @jobs[@size - 1].work == 0 { @size -= 1 }
}

// The work of a slot's job and of all that come before it, or 0 if the slot has no job.
pub fn Schedule.work_through(self, slot: u32) -> Int {
  at = @position(slot) else return 0
  @jobs[at..@size].sum(job => job.work)
}

fn Schedule.position(self, slot: u32) -> Int? {
  @jobs[..@size].find_last_where(job => job.slot == slot)
}

fn Schedule.insert(edit self, job: Job) {
  at = @jobs[..@size].partition_point(other => other.deadline > job.deadline)
  @jobs.copy_items(at, at + 1, @size - at)
  @jobs[at] = job
  @size += 1
}

fn Schedule.remove_at(edit self, at: Int) {
  @jobs.copy_items(at + 1, at, @size - at - 1)
  @size -= 1
}
