// A queue of variable-length jobs in a fixed ring of bytes, which workers acknowledge in any order.
//
// Each job has a slot for as long as the ring holds it. The slot's place in line is the job's
// turn, and the ByteRing knows where the slot's bytes are. Neither depends on the other.

pub module

// Every index, sum and conversion has to be proved, here and in the modules that this imports.
must only panic explicitly

import ./byte_ring { ByteRing }
import ./chains { Slot, max_slots }
import ./job_table { Destination, Job, JobTable, Stage }

part ring/types, ring/pushing, ring/delivering, ring/reading

// A copy of a ring would allocate, and would hand out every job a second time, so it's unique.
pub unique type Ring {
  pub readonly settings: Settings,
  ring_id: Identity,
  jobs: JobTable,
  payloads: ByteRing,
}
  claim if @settings.ring_id is some(id) { @ring_id.given == id }
  claim @jobs.records.size == @settings.max_jobs
    and @payloads.capacity == @settings.capacity
    and @payloads.slot_count() == @settings.max_jobs
    and @payloads.max_payload_size() == @settings.max_job_size
  // Only a job takes up bytes, and one that's waiting has an attempt left.
  claim every slot, job in @jobs.records {
    if job.stage == :vacant { @payloads.contents(slot).size == 0 }
  }
  claim every job in @jobs.records {
    if state_at(job.stage) == :waiting { job.attempts_left > 0 }
  }
  // A job in progress has used an attempt, which `hand_back` can return.
  claim every job in @jobs.records {
    in_use = if job.stage == :in_progress { 1 } else { 0 }
    job.attempts >= in_use and job.attempts_left + in_use <= @settings.max_attempts
  }
  // Only a push uses up an id, so no id is given out twice.
  claim every pub method except [push, push_at] { @jobs.next_id == old @jobs.next_id }
  claim every pub method {
    @ring_id == old @ring_id and identical(@settings, old @settings)
  }
  // Only `acknowledge` removes a job, and nothing changes a job's bytes.
  claim every pub method except [acknowledge] {
    every job: Handle {
      if (old self).holds(job) { @payload(job) == (old self).payload(job) }
    }
  }
  // A job that has been acknowledged never comes back.
  claim every pub method {
    every job: Handle {
      if (old self).state(job) == :acknowledged { @state(job) == :acknowledged }
    }
  }
  // A worker keeps its job, and its deadline, until it reports, asks for more time or the ring is
  // told the time.
  claim every pub method except [
    acknowledge,
    reject,
    reject_until,
    hand_back,
    hand_back_until,
    extend,
    deliver,
    expire,
  ] {
    every job: Handle {
      if (old self).state(job) == :in_progress {
        @record(job) == (old self).record(job) and @deadline(job) == (old self).deadline(job)
      }
    }
  }
  // A delivery that's over stays over, even if its job is delivered on the same attempt again.
  claim every pub method {
    every delivery: Delivery {
      if (old self).has_made(delivery) {
        @has_made(delivery) and ((old self).is_current(delivery) or not @is_current(delivery))
      }
    }
  }
  // No deadline is ever shortened.
  claim every pub method {
    every job: Handle {
      if (old self).deadline(job) is some(before)
          and @deadline(job) is some(after)
          and @record(job).attempts == (old self).record(job).attempts {
        before <= after
      }
    }
  }
  // A delayed job keeps its start time until it's acknowledged or the ring is told the time.
  claim every pub method except [acknowledge, deliver, expire] {
    every job: Handle {
      if (old self).start_time(job) is some(start) { @start_time(job) == start }
    }
  }
  // A job is never set aside while it has attempts left.
  claim every pub method {
    every job: Handle {
      if @state(job) == :set_aside and (old self).state(job) != :set_aside {
        (old self).record(job).attempts_left == 0
      }
    }
  }
  claim every pub method except [push, push_at, acknowledge] { @used_bytes() == old @used_bytes() }
  // Only a push can take away the room for a job.
  claim every pub method except [push, push_at] {
    every size: Size {
      if (old self).has_room_for(size) { @has_room_for(size) }
    }
  }

// Allocates all the memory that the ring will ever use: capacity + max_job_size bytes, and 152 more
// for each of max_jobs.
pub fn Ring.new(settings: Settings) -> Ring uses Random {
  claim identical(result.settings, settings) and result.accepted() == 0 and result.used_bytes() == 0
  claim last Random.bytes(16) returned bytes
    and result.ring_id.drawn == (bytes.load_le64(0), bytes.load_le64(8))
  claim every job: Handle { not result.holds(job) }

  noise = Random.bytes(16)
  drawn = (noise.load_le64(0), noise.load_le64(8))

  Ring {
    settings,
    ring_id: Identity { given: settings.ring_id else 0, drawn },
    jobs: JobTable.new(settings.max_jobs),
    payloads: ByteRing.new(settings.capacity, settings.max_job_size, settings.max_jobs),
  }
}

// Removes a job, whatever state it's in. Returns false, and does nothing, if it's already gone.
pub fn Ring.acknowledge(edit self, job: Handle) -> Bool {
  claim result == ((old self).payload(job) is not none) and @payload(job) is none
  claim result or identical(self, old self)
  claim if result {
    job.ring_id == @ring_id
      and @state(job) == :acknowledged
      and not @is_full_of_jobs()
      and @used_bytes() == old @used_bytes() - ((old self).payload(job)?.size else 0)
  }

  claim every other: Handle { other == job or @leaves_alone(other, old self) }
  claim if (old self).state(job) == :set_aside { @has_left_a_gap(job, old self) }

  slot = @slot_of(job) else return false
  @payloads.remove(slot)
  @jobs.move(slot, from: @jobs.records[slot].stage, to: :vacant)
  true
}

// Reports that a delivery failed, without waiting for its deadline. The job is delayed if the ring
// has a back-off, and otherwise goes to the back of the line. If that was its last attempt, it's
// set aside at once. Returns false, and does nothing, if the delivery has already ended.
pub fn Ring.reject(edit self, delivery: Delivery) -> Bool {
  spec job = delivery.job
  spec before = (old self).record(job)

  claim result == (old self).is_current(delivery)
  claim result or identical(self, old self)
  claim if result { @has_rejected(job, old self, @settings.end_of_pause(before)) }
  claim every other: Handle { other == job or @leaves_alone(other, old self) }

  slot = @slot_leased_by(delivery) else return false
  @jobs.retry_or_set_aside(slot, @destination_after_rejection(slot))
  true
}

// Rejects a delivery, and delays the job until `start` in place of any pause.
pub fn Ring.reject_until(edit self, delivery: Delivery, start: MonotonicTime) -> Bool {
  spec job = delivery.job

  claim result == (old self).is_current(delivery)
  claim result or identical(self, old self)
  claim if result { @has_rejected(job, old self, start) }
  claim every other: Handle { other == job or @leaves_alone(other, old self) }

  slot = @slot_leased_by(delivery) else return false
  @jobs.retry_or_set_aside(slot, :scheduled(start))
  true
}

// Ends a delivery without using an attempt, for a worker that couldn't start the job. The job goes
// to the back of the line, with no pause. Returns false, and does nothing, if the delivery has
// already ended.
pub fn Ring.hand_back(edit self, delivery: Delivery) -> Bool {
  spec job = delivery.job

  claim result == (old self).is_current(delivery)
  claim result or identical(self, old self)
  claim if result { @has_handed_back(job, old self, :queued) }
  claim every other: Handle { other == job or @leaves_alone(other, old self) }

  slot = @slot_leased_by(delivery) else return false
  @jobs.move(slot, from: :in_progress, to: :queued)
  @jobs.refund_attempt(slot)
  true
}

// Hands a delivery back, and delays the job until `start`. It takes its place at the back of the
// line now, and is passed over until then.
pub fn Ring.hand_back_until(edit self, delivery: Delivery, start: MonotonicTime) -> Bool {
  spec job = delivery.job

  claim result == (old self).is_current(delivery)
  claim result or identical(self, old self)
  claim if result {
    @has_handed_back(job, old self, :passed_over) and @start_time(job) == start
  }

  claim every other: Handle { other == job or @leaves_alone(other, old self) }

  slot = @slot_leased_by(delivery) else return false
  @jobs.move(slot, from: :in_progress, to: :passed_over(start))
  @jobs.refund_attempt(slot)
  true
}

// Gives a delivery more time: its deadline becomes the later of its own and this one. That uses no
// attempt. Returns false, and does nothing, if the delivery has already ended.
pub fn Ring.extend(edit self, delivery: Delivery, deadline: MonotonicTime) -> Bool {
  spec job = delivery.job
  spec before = (old self).record(job)

  claim result == (old self).is_current(delivery)
  claim result or identical(self, old self)
  claim if result {
    (old self).deadline(job) is some(was) and @deadline(job) == max(was, deadline)
  }

  claim @record(job) == before and @rank(job) == (old self).rank(job)
  claim every other: Handle { other == job or @leaves_alone(other, old self) }

  slot = @slot_leased_by(delivery) else return false
  @jobs.postpone_deadline(slot, deadline)
  true
}

// Sends a job that was set aside to the back of the line, with max_attempts more attempts. Returns
// false, and does nothing, for any other job.
pub fn Ring.revive(edit self, job: Handle) -> Bool {
  spec before = (old self).record(job)

  claim result == ((old self).state(job) == :set_aside)
  claim result or identical(self, old self)
  claim if result {
    @record(job) == Job { ..before, stage: :queued, attempts_left: @settings.max_attempts }
      and @is_last_in(:queued, job)
      and @has_left_a_gap(job, old self)
  }

  claim every other: Handle { other == job or @leaves_alone(other, old self) }

  slot = @slot_of(job) else return false
  if @jobs.records[slot].stage != :set_aside { return false }
  @jobs.move(slot, from: :set_aside, to: :queued)
  @jobs.allow_attempts(slot, @settings.max_attempts)
  true
}

// The job that has been set aside the longest.
pub fn Ring.first_set_aside(self) -> Handle? {
  claim if result is some(first) { @state(first) == :set_aside }
  claim every job: Handle {
    if @state(job) == :set_aside {
      result is some(first) and (first == job or @rank(first) < @rank(job))
    }
  }

  @handle_of(try @jobs.first_at(:set_aside))
}

// The job that was set aside after this one. For the latest job to leave the list, it answers as if
// that were still there. For any other that isn't set aside it gives the first, so that a loop
// misses none. Returns none if the handle is from another ring.
pub fn Ring.next_set_aside(self, job: Handle) -> Handle? {
  claim if result is some(next) { @is_listed_after(next, job) }
  claim every later: Handle {
    if @is_listed_after(later, job) {
      result is some(next) and (next == later or @rank(next) < @rank(later))
    }
  }

  previous: Slot? = if (try @state(job)) == :set_aside {
    job.slot
  } else if @jobs.latest_gap?.id == job.id {
    @jobs.latest_gap?.previous
  } else {
    none
  }

  if previous is some(slot) { @handle_of(try @jobs.chains.next(slot)) } else { @first_set_aside() }
}

// A job that's rejected waits for its pause if the ring has a back-off, and is otherwise queued.
fn Ring.destination_after_rejection(self, slot: Slot) -> Destination {
  proved require slot < @jobs.records.size

  back_off = @settings.back_off else return :queued
  job = @jobs.records[slot]

  // Unlike `job.attempts`, this starts again when the job is revived.
  attempt = Int(@settings.max_attempts) - job.attempts_left
  :scheduled(job.delivered_at + back_off.pause_after(attempt))
}

// No pause can be doubled more than 60 times before it's the longest, however many attempts there
// are.
fn BackOff.pause_after(self, attempt: Int) -> Duration {
  claim result == @pause(attempt)

  var pause = @first_pause, reached = 1
  while reached < attempt and pause < @longest_pause {
    // Once this is the longest, so is every later one.
    invariant pause == @pause(reached)

    pause = min(pause * 2, @longest_pause)
    reached += 1
  }

  pause
}

// Returns the job's slot if the job is still in progress under this delivery.
fn Ring.slot_leased_by(self, delivery: Delivery) -> Slot? {
  slot = try @slot_of(delivery.job)
  is_leased =
    @jobs.records[slot].stage == :in_progress and @jobs.deadlines.serial(slot) == delivery.serial
  if is_leased { slot } else { none }
}

// The claims above are written in terms of these definitions, which are never compiled.

pub spec fn Ring.id(self) -> Identity { @ring_id }

// How many jobs the ring has accepted.
pub spec fn Ring.accepted(self) -> Int { @jobs.next_id }

// How many attempts a job has used, and how many it has left.
pub spec fn Ring.attempts(self, job: Handle) -> (Int, Int) {
  (@record(job).attempts, @record(job).attempts_left)
}

// The time of a job's latest delivery plus the pause for that attempt, if there's a back-off.
spec fn Settings.end_of_pause(self, job: Job) -> MonotonicTime? {
  back_off = try @back_off
  job.delivered_at + back_off.pause(@max_attempts - job.attempts_left)
}

spec fn BackOff.pause(self, attempt: Int) -> Duration {
  claim @first_pause <= result <= @longest_pause

  if attempt <= 1 { @first_pause } else { min(@pause(attempt - 1) * 2, @longest_pause) }
}

spec fn Ring.holds(self, job: Handle) -> Bool { @payload(job) is not none }

// A job's stage and attempts. If the ring doesn't hold the job, its stage is `:vacant`.
spec fn Ring.record(self, job: Handle) -> Job {
  if @slot_of(job) is some(slot) { @jobs.records[slot] } else { Job { id: job.id, stage: :vacant } }
}

spec fn Ring.deadline(self, job: Handle) -> MonotonicTime? {
  @jobs.deadlines.timer(try @slot_of(job))?.time
}

// Orders the jobs at one stage, as the table does.
spec fn Ring.rank(self, job: Handle) -> Int {
  if @slot_of(job) is some(slot) { @jobs.rank(slot) } else { 0 }
}

// Whether a delivery's job is still in progress under it.
spec fn Ring.is_current(self, delivery: Delivery) -> Bool {
  @record(delivery.job).stage == :in_progress and @rank(delivery.job) == delivery.serial
}

// Whether the ring has given out a delivery's serial number. It may be over by now.
spec fn Ring.has_made(self, delivery: Delivery) -> Bool { delivery.serial < @jobs.deadlines.added }

spec fn Ring.is_last_in(self, stage: Stage, job: Handle) -> Bool {
  @record(job).stage == stage and every other: Handle {
    its_stage = @record(other).stage
    if other != job and (its_stage == stage or (its_stage.has_a_place() and stage.has_a_place())) {
      @rank(other) < @rank(job)
    }
  }
}

// Whether `later` is set aside, and a loop that's at `job` has yet to reach it.
pub spec fn Ring.is_listed_after(self, later: Handle, job: Handle) -> Bool {
  if @state(later) != :set_aside or @state(job) is none { return false }
  if @state(job) == :set_aside { return @rank(job) < @rank(later) }
  if @jobs.latest_gap is some(gap) and gap.id == job.id and gap.previous is some(previous) {
    @jobs.chains.rank(previous) < @rank(later)
  } else {
    true
  }
}

// Whether a job that has left the list is followed by just the jobs that followed it before.
spec fn Ring.has_left_a_gap(self, job: Handle, before: Ring) -> Bool {
  every later: Handle {
    @is_listed_after(later, job) == before.is_listed_after(later, job)
  }
}

// Whether a job's delivery has failed, and it's now set aside, delayed until `start`, or else in
// line. Wherever it went, it was the last to arrive.
spec fn Ring.has_rejected(self, job: Handle, before: Ring, start: MonotonicTime?) -> Bool {
  was = before.record(job)
  @record(job) == was.after_failure(if start is none { :queued } else { :scheduled })
    and @is_last_in(@record(job).stage, job)
    and @start_time(job) == if was.attempts_left > 0 { start } else { none }
}

// Whether a job has its latest attempt again, and was the last to arrive at this stage.
spec fn Ring.has_handed_back(self, job: Handle, before: Ring, stage: Stage) -> Bool {
  was = before.record(job)
  @is_last_in(stage, job)
    and @record(job)
      == Job { ..was, stage, attempts: was.attempts - 1, attempts_left: u32(was.attempts_left + 1) }
}

// Whether a job has the state, bytes, attempts, times and rank that it had before.
spec fn Ring.leaves_alone(self, job: Handle, before: Ring) -> Bool {
  @state(job) == before.state(job)
    and @payload(job) == before.payload(job)
    and @keeps_its_standing(job, before)
}

spec fn Ring.keeps_its_standing(self, job: Handle, before: Ring) -> Bool {
  @record(job) == before.record(job)
    and @deadline(job) == before.deadline(job)
    and @start_time(job) == before.start_time(job)
    and @rank(job) == before.rank(job)
}
