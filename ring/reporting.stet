// The calls by which a worker reports on a job.
part of jobring

// Removes a job, whatever state it's in. Returns false, and does nothing, if it's already gone.
pub fn Ring.acknowledge(edit self, job: Handle) -> Bool {
  claim result == ((old self).payload(job) is not none) and @payload(job) is none
  claim result or identical(self, old self)
  claim if result {
    job.ring_id == @ring_id
      and @state(job) == :acknowledged
      and not @is_full_of_jobs()
      and @used_bytes() == old @used_bytes() - ((old self).payload(job)?.size else 0)
  }

  claim every other: Handle { other == job or @leaves_alone(other, old self) }
  claim if (old self).state(job) == :set_aside { @has_left_a_gap(job, old self) }

  slot = @slot_of(job) else return false
  @payloads.remove(slot)
  @jobs.remove(slot)
  true
}

// Reports that a delivery failed, without waiting for its deadline. The job is delayed if the ring
// has a back-off, and otherwise goes to the back of the line. If that was its last attempt, it's
// set aside at once. Returns false, and does nothing, if the delivery has already ended.
pub fn Ring.reject(edit self, delivery: Delivery) -> Bool {
  spec job = delivery.job
  spec before = (old self).record(job)

  claim @has_taken_report(delivery, result, old self)
  claim if result { @has_rejected(job, old self, @settings.end_of_pause(before)) }

  slot = @slot_if_current(delivery) else return false
  @jobs.fail_attempt(slot, retry_at: @destination_after_rejection(slot))
  true
}

// Rejects a delivery, and delays the job until `start` in place of any pause.
pub fn Ring.reject_until(edit self, delivery: Delivery, start: MonotonicTime) -> Bool {
  spec job = delivery.job

  claim @has_taken_report(delivery, result, old self)
  claim if result { @has_rejected(job, old self, start) }

  slot = @slot_if_current(delivery) else return false
  @jobs.fail_attempt(slot, retry_at: :scheduled(start))
  true
}

// Returns the job's slot if the job is still in progress under this delivery.
fn Ring.slot_if_current(self, delivery: Delivery) -> Slot? {
  slot = try @slot_of(delivery.job)
  is_current =
    @jobs.records[slot].stage == :in_progress and @jobs.deadlines.serial(slot) == delivery.serial
  if is_current { slot } else { none }
}

// Whether a report on a delivery counted just if that was current. If it did, every other job is as
// it was, and if it didn't, nothing has changed.
spec fn Ring.has_taken_report(self, delivery: Delivery, has_counted: Bool, before: Ring) -> Bool {
  has_counted == before.is_current(delivery)
    and (has_counted or identical(self, before))
    and every other: Handle { other == delivery.job or @leaves_alone(other, before) }
}

// Whether a job's delivery has failed, and it's now set aside, delayed until `start`, or else in
// line. Wherever it went, it was the last to arrive.
spec fn Ring.has_rejected(self, job: Handle, before: Ring, start: MonotonicTime?) -> Bool {
  was = before.record(job)
  @record(job) == was.after_failure(if start is none { :queued } else { :scheduled })
    and @is_last_at(@record(job).stage, job)
    and @start_time(job) == if was.attempts_left > 0 { start } else { none }
}

// A job that's rejected waits for its pause if the ring has a back-off, and is otherwise queued.
fn Ring.destination_after_rejection(self, slot: Slot) -> Destination {
  proved require slot < @jobs.records.size

  back_off = @settings.back_off else return :queued
  job = @jobs.records[slot]

  // Unlike `job.attempts`, this starts again when the job is revived.
  attempt = Int(@settings.max_attempts) - job.attempts_left
  :scheduled(job.delivered_at + back_off.pause_after(attempt))
}

// No pause can be doubled more than 60 times before it's the longest, however many attempts there
// are.
fn BackOff.pause_after(self, attempt: Int) -> Duration {
  claim result == @pause(attempt)

  var pause = @first_pause, reached = 1
  while reached < attempt and pause < @longest_pause {
    // Once this is the longest, so is every later one.
    invariant pause == @pause(reached)

    pause = min(pause * 2, @longest_pause)
    reached += 1
  }

  pause
}

// The time of a job's latest delivery plus the pause for that attempt, if there's a back-off.
spec fn Settings.end_of_pause(self, job: Job) -> MonotonicTime? {
  back_off = try @back_off
  job.delivered_at + back_off.pause(@max_attempts - job.attempts_left)
}

spec fn BackOff.pause(self, attempt: Int) -> Duration {
  claim @first_pause <= result <= @longest_pause

  if attempt <= 1 { @first_pause } else { min(@pause(attempt - 1) * 2, @longest_pause) }
}

// Ends a delivery without using an attempt, for a worker that couldn't start the job. The job goes
// to the back of the line, with no pause. Returns false, and does nothing, if the delivery has
// already ended.
pub fn Ring.hand_back(edit self, delivery: Delivery) -> Bool {
  spec job = delivery.job

  claim @has_taken_report(delivery, result, old self)
  claim if result { @has_handed_back(job, old self, :queued) }

  slot = @slot_if_current(delivery) else return false
  @jobs.undo_attempt(slot, to: :queued)
  true
}

// Hands a delivery back, and delays the job until `start`. It takes its place at the back of the
// line now, and is passed over until then.
pub fn Ring.hand_back_until(edit self, delivery: Delivery, start: MonotonicTime) -> Bool {
  spec job = delivery.job

  claim @has_taken_report(delivery, result, old self)
  claim if result {
    @has_handed_back(job, old self, :passed_over) and @start_time(job) == start
  }

  slot = @slot_if_current(delivery) else return false
  @jobs.undo_attempt(slot, to: :passed_over(start))
  true
}

// Whether a job has its latest attempt again, and was the last to arrive at this stage.
spec fn Ring.has_handed_back(self, job: Handle, before: Ring, stage: Stage) -> Bool {
  was = before.record(job)
  @is_last_at(stage, job)
    and @record(job)
      == Job { ..was, stage, attempts: was.attempts - 1, attempts_left: u32(was.attempts_left + 1) }
}

// Gives a delivery more time: its deadline becomes the later of its own and this one. That uses no
// attempt. Returns false, and does nothing, if the delivery has already ended.
pub fn Ring.extend(edit self, delivery: Delivery, deadline: MonotonicTime) -> Bool {
  spec job = delivery.job
  spec before = (old self).record(job)

  claim @has_taken_report(delivery, result, old self)
  claim if result {
    (old self).deadline(job) is some(was) and @deadline(job) == max(was, deadline)
  }

  claim @record(job) == before and @rank(job) == (old self).rank(job)

  slot = @slot_if_current(delivery) else return false
  @jobs.postpone_deadline(slot, deadline)
  true
}
