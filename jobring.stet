// A queue of variable-length jobs in a fixed ring of bytes, which workers acknowledge in any order.
//
// Each job has a slot for as long as the ring holds it. The JobTable knows the slot's stage and its
// turn, and the ByteRing knows where its bytes are. Neither depends on the other.
//
// This file has the Ring and the rules that all of its calls keep. The calls are in ring/, by
// subject, each with the spec functions about that subject.

pub module

// Every index, sum and conversion has to be proved, here and in the modules that this imports.
must only panic explicitly

import ./byte_ring { ByteRing }
import ./chains { Slot, max_slots }
import ./job_table { Destination, Job, JobTable, Stage }

part ring/types, ring/pushing, ring/delivering, ring/reporting, ring/set_aside, ring/reading

// A copy of a ring would allocate, and would hand out every job a second time, so it's unique.
pub unique type Ring {
  pub readonly settings: Settings,
  ring_id: Identity,
  jobs: JobTable,
  payloads: ByteRing,
}
  // The rules that users rely on come first. Each call has more, of its own.
  //
  // Only a push uses up an id, so no id is given out twice.
  claim every pub method except [push, push_at] { @accepted() == old @accepted() }
  // A ring keeps its id and its settings.
  claim every pub method {
    @ring_id == old @ring_id and identical(@settings, old @settings)
  }
  // Only `acknowledge` removes a job, and nothing changes a job's bytes.
  claim every pub method except [acknowledge] {
    every job: Handle {
      if (old self).holds(job) { @payload(job) == (old self).payload(job) }
    }
  }
  // A job that has been acknowledged never comes back.
  claim every pub method {
    every job: Handle {
      if (old self).state(job) == :acknowledged { @state(job) == :acknowledged }
    }
  }
  // A worker keeps its job, and its deadline, until it reports, asks for more time or the ring is
  // told the time.
  claim every pub method except [
    acknowledge,
    reject,
    reject_until,
    hand_back,
    hand_back_until,
    extend,
    deliver,
    expire,
  ] {
    every job: Handle {
      if (old self).state(job) == :in_progress {
        @record(job) == (old self).record(job) and @deadline(job) == (old self).deadline(job)
      }
    }
  }
  // A delivery that's over stays over, even if its job is delivered on the same attempt again.
  claim every pub method {
    every delivery: Delivery {
      if (old self).has_made(delivery) {
        @has_made(delivery) and ((old self).is_current(delivery) or not @is_current(delivery))
      }
    }
  }
  // No deadline is ever shortened.
  claim every pub method {
    every delivery: Delivery {
      if (old self).is_current(delivery) and @is_current(delivery) {
        (old self).deadline(delivery.job) is some(before)
          and @deadline(delivery.job) is some(after)
          and before <= after
      }
    }
  }
  // A delayed job keeps its start time until it's acknowledged or the ring is told the time.
  claim every pub method except [acknowledge, deliver, expire] {
    every job: Handle {
      if (old self).start_time(job) is some(start) { @start_time(job) == start }
    }
  }
  // A job is never set aside while it has attempts left.
  claim every pub method {
    every job: Handle {
      if @state(job) == :set_aside and (old self).state(job) != :set_aside {
        (old self).record(job).attempts_left == 0
      }
    }
  }
  // Only a push or an acknowledgment changes how many bytes are used.
  claim every pub method except [push, push_at, acknowledge] { @used_bytes() == old @used_bytes() }
  // Only a push can take away the room for a job.
  claim every pub method except [push, push_at] {
    every size: Size {
      if (old self).has_room_for(size) { @has_room_for(size) }
    }
  }
  // The rest is bookkeeping, which ties the fields together.
  claim if @settings.ring_id is some(id) { @ring_id.given == id }
  claim @jobs.records.size == @settings.max_jobs
    and @payloads.capacity == @settings.capacity
    and @payloads.slot_count() == @settings.max_jobs
    and @payloads.max_payload_size() == @settings.max_job_size
  // Only a job takes up bytes, and one that's waiting has an attempt left.
  claim every slot, job in @jobs.records {
    if job.stage == :vacant { @payloads.contents(slot).size == 0 }
  }
  claim every job in @jobs.records {
    if state_at(job.stage) == :waiting { job.attempts_left > 0 }
  }
  // A job in progress has used an attempt, which `hand_back` can return.
  claim every job in @jobs.records {
    in_use = if job.stage == :in_progress { 1 } else { 0 }
    job.attempts >= in_use and job.attempts_left + in_use <= @settings.max_attempts
  }

// Allocates all the memory that the ring will ever use: capacity + max_job_size bytes, and 152 more
// for each of max_jobs.
pub fn Ring.new(settings: Settings) -> Ring uses Random {
  claim identical(result.settings, settings) and result.accepted() == 0 and result.used_bytes() == 0
  claim last Random.bytes(16) returned bytes
    and result.ring_id.drawn == (bytes.load_le64(0), bytes.load_le64(8))
  claim every job: Handle { not result.holds(job) }

  noise = Random.bytes(16)
  drawn = (noise.load_le64(0), noise.load_le64(8))

  Ring {
    settings,
    ring_id: Identity { given: settings.ring_id else 0, drawn },
    jobs: JobTable.new(settings.max_jobs),
    payloads: ByteRing.new(settings.capacity, settings.max_job_size, settings.max_jobs),
  }
}

// Claims throughout the module are written in terms of these definitions, which are never compiled.

pub spec fn Ring.id(self) -> Identity { @ring_id }

// How many jobs the ring has accepted.
pub spec fn Ring.accepted(self) -> Int { @jobs.next_id }

// How many attempts a job has used, and how many it has left.
pub spec fn Ring.attempts(self, job: Handle) -> (Int, Int) {
  (@record(job).attempts, @record(job).attempts_left)
}

spec fn Ring.holds(self, job: Handle) -> Bool { @payload(job) is not none }

// A job's stage and attempts. If the ring doesn't hold the job, its stage is `:vacant`.
spec fn Ring.record(self, job: Handle) -> Job {
  if @slot_of(job) is some(slot) { @jobs.records[slot] } else { Job { id: job.id, stage: :vacant } }
}

spec fn Ring.deadline(self, job: Handle) -> MonotonicTime? {
  @jobs.deadlines.timer(try @slot_of(job))?.time
}

// Orders the jobs at one stage, as the table does.
spec fn Ring.rank(self, job: Handle) -> Int {
  if @slot_of(job) is some(slot) { @jobs.rank(slot) } else { 0 }
}

// Whether a delivery's job is still in progress under it.
spec fn Ring.is_current(self, delivery: Delivery) -> Bool {
  @record(delivery.job).stage == :in_progress and @rank(delivery.job) == delivery.serial
}

// Whether the ring has given out a delivery's serial number. It may be over by now.
spec fn Ring.has_made(self, delivery: Delivery) -> Bool { delivery.serial < @jobs.deadlines.added }

// Whether a job is at this stage, and has a higher rank than any that it can be compared with.
spec fn Ring.is_last_at(self, stage: Stage, job: Handle) -> Bool {
  @record(job).stage == stage and every other: Handle {
    its_stage = @record(other).stage
    if other != job and (its_stage == stage or (its_stage.has_a_place() and stage.has_a_place())) {
      @rank(other) < @rank(job)
    }
  }
}

// Whether a job has the state, bytes, attempts, times and rank that it had before.
spec fn Ring.leaves_alone(self, job: Handle, before: Ring) -> Bool {
  @state(job) == before.state(job)
    and @payload(job) == before.payload(job)
    and @keeps_its_standing(job, before)
}

// The same, for just its stage, attempts, times and rank.
spec fn Ring.keeps_its_standing(self, job: Handle, before: Ring) -> Bool {
  @record(job) == before.record(job)
    and @deadline(job) == before.deadline(job)
    and @start_time(job) == before.start_time(job)
    and @rank(job) == before.rank(job)
}
