// The calls that list and revive the jobs that have used up their attempts.
part of jobring

// The job that has been set aside the longest.
pub fn Ring.first_set_aside(self) -> Handle? {
  claim if result is some(first) { @state(first) == :set_aside }
  claim every job: Handle {
    if @state(job) == :set_aside {
      result is some(first) and (first == job or @rank(first) < @rank(job))
    }
  }

  @handle_of(try @jobs.first_at(:set_aside))
}

// The job that was set aside after this one. The latest job to leave the list answers from its old
// place, unless it has been set aside again. Any other that isn't set aside gives the first, so
// that a loop misses none. Returns none if the handle is from another ring.
pub fn Ring.next_set_aside(self, job: Handle) -> Handle? {
  claim if result is some(next) { @is_listed_after(next, job) }
  claim every later: Handle {
    if @is_listed_after(later, job) {
      result is some(next) and (next == later or @rank(next) < @rank(later))
    }
  }

  previous: Slot? = if (try @state(job)) == :set_aside {
    job.slot
  } else if @jobs.latest_gap?.id == job.id {
    @jobs.latest_gap?.previous
  } else {
    none
  }

  if previous is some(slot) { @handle_of(try @jobs.chains.next(slot)) } else { @first_set_aside() }
}

// Whether `later` is set aside, and a loop that's at `job` has yet to reach it.
pub spec fn Ring.is_listed_after(self, later: Handle, job: Handle) -> Bool {
  if @state(later) != :set_aside or @state(job) is none { return false }
  if @state(job) == :set_aside { return @rank(job) < @rank(later) }
  if @jobs.latest_gap is some(gap) and gap.id == job.id and gap.previous is some(previous) {
    @jobs.chains.rank(previous) < @rank(later)
  } else {
    true
  }
}

// Sends a job that was set aside to the back of the line, with max_attempts more attempts. Returns
// false, and does nothing, for any other job.
pub fn Ring.revive(edit self, job: Handle) -> Bool {
  spec before = (old self).record(job)

  claim result == ((old self).state(job) == :set_aside)
  claim result or identical(self, old self)
  claim if result {
    @record(job) == Job { ..before, stage: :queued, attempts_left: @settings.max_attempts }
      and @is_last_at(:queued, job)
      and @has_left_a_gap(job, old self)
  }

  claim every other: Handle { other == job or @leaves_alone(other, old self) }

  slot = @slot_of(job) else return false
  if @jobs.records[slot].stage != :set_aside { return false }
  @jobs.revive(slot, @settings.max_attempts)
  true
}

// Whether a job that has left the list is followed by just the jobs that followed it before.
spec fn Ring.has_left_a_gap(self, job: Handle, before: Ring) -> Bool {
  every later: Handle {
    @is_listed_after(later, job) == before.is_listed_after(later, job)
  }
}
