// The calls that ask about a job, or count the jobs.
part of jobring

// Borrows a job's bytes, or returns none if it has been acknowledged.
pub fn Ring.payload(self, job: Handle) -> [u8]? { @payloads.get(try @slot_of(job)) }

// Returns none if the handle is from another ring.
pub fn Ring.state(self, job: Handle) -> State? {
  claim (result is some(:waiting | :in_progress | :set_aside)) == @holds(job)
  claim if job.ring_id != @ring_id {
    result is none
  } else if job.id < @jobs.next_id {
    result is not none
  }

  if @slot_of(job) is some(slot) { return state_at(@jobs.records[slot].stage) }
  if job.ring_id == @ring_id and job.id < @jobs.next_id { :acknowledged } else { none }
}

// When a delayed job may join the line. It's none for any other job.
pub fn Ring.start_time(self, job: Handle) -> MonotonicTime? {
  claim (result is not none) == (@record(job).stage is :scheduled | :passed_over)

  slot = try @slot_of(job)
  if @jobs.records[slot].stage.is_delayed { @jobs.starts.time(slot) } else { none }
}

// How many of the waiting jobs are delayed.
pub fn Ring.delayed_count(self) -> Int {
  claim result == @jobs.records.count(job => job.stage.is_delayed)

  @jobs.size_of(:scheduled) + @jobs.size_of(:passed_over)
}

// How many of the jobs that the ring has accepted are in this state.
pub fn Ring.count(self, state: State) -> Int {
  spec held = @jobs.records.count(job => job.stage != :vacant)

  claim never panics
  claim result
    == if state == :acknowledged {
      @jobs.next_id - held
    } else {
      @jobs.records.count(job => state_at(job.stage) == state)
    }

  match state {
    :waiting => @jobs.size_of(:queued) + @jobs.size_of(:overdue) + @delayed_count()
    :in_progress => @jobs.size_of(:in_progress)
    :acknowledged => @jobs.next_id - (@settings.max_jobs - @jobs.size_of(:vacant))
    :set_aside => @jobs.size_of(:set_aside)
  }
}

table state_at(stage: Stage) -> State {
  :vacant                    => :acknowledged
  :queued or :overdue        => :waiting
  :scheduled or :passed_over => :waiting
  :in_progress               => :in_progress
  :set_aside                 => :set_aside
}

// Returns the job's slot if the ring still holds the job.
fn Ring.slot_of(self, handle: Handle) -> Slot? {
  job = try @jobs.records.get(handle.slot)
  is_held = handle.ring_id == @ring_id and job.id == handle.id and job.stage != :vacant
  if is_held { handle.slot } else { none }
}

fn Ring.handle_of(self, slot: Slot) -> Handle {
  proved require slot < @jobs.records.size

  Handle { ring_id: @ring_id, slot, id: @jobs.records[slot].id }
}
