// The calls that hand out jobs and tell the ring the time, and the order that jobs go in.
part of jobring

// A deadline that's later than this never comes. Deadlines stop at the latest possible time, so a
// job that's delivered then would otherwise be due at once.
const last_deadline = MonotonicTime.distant_future() - 1us

// Hands out the job whose turn it is, or returns none if no job is in line. It first does what
// `expire` does.
pub fn Ring.deliver(edit self, now: MonotonicTime) -> Delivery? {
  // It hands out a job if any is ready, and that uses up one of the job's attempts.
  claim every job: Handle {
    if (old self).is_ready(job, now) { result is not none }
  }

  claim if result is some(Delivery { job, attempt, serial }) {
    before = (old self).record(job)
    (old self).is_ready(job, now)
      and attempt == before.attempts + 1
      and @record(job) == Job {
        ..before,
        stage: :in_progress,
        attempts: attempt,
        attempts_left: u32(before.attempts_left - 1),
        delivered_at: now,
      }
      and @deadline(job) == now + @settings.timeout
      and @is_last_at(:in_progress, job)
      and serial == @rank(job)
  }

  claim if result is some(delivery) { @has_made(delivery) and not (old self).has_made(delivery) }

  // No job that's ready is passed over.
  claim if result is some(delivery) {
    every other: Handle {
      if other != delivery.job and (old self).is_ready(other, now) {
        (old self).is_ahead(delivery.job, other)
      }
    }
  }

  claim every other: Handle { other == result?.job or @has_only_aged(other, old self, now) }
  claim @keeps_the_order_of(old self)

  spec at_first = self
  @expire(now)
  slot = try @first_in_line()
  proof was_ahead(at_first, self, @handle_of(slot), now)
  @jobs.start_attempt(slot, now, deadline: now + @settings.timeout)
  Delivery {
    job: @handle_of(slot),
    attempt: @jobs.records[slot].attempts,
    serial: @jobs.deadlines.serial(slot),
  }
}

// Takes back each job in progress whose deadline is `now` or earlier. It waits again, or is set
// aside if that was its last attempt. A deadline at the latest possible time never comes. Each
// delayed job whose start time is `now` or earlier joins the line: at its place if it was handed
// back, and otherwise at the back.
pub inline fn Ring.expire(edit self, now: MonotonicTime) {
  claim every job: Handle { @has_only_aged(job, old self, now) }
  claim @keeps_the_order_of(old self)

  // Every delivery runs this, and mostly nothing is due. So it's inline, and these tests keep it
  // from paying for the loops.
  if @jobs.deadlines.first_due(now) is not none { @jobs.time_out(min(now, last_deadline)) }
  if @delayed_count() > 0 { @jobs.release_delayed(now) }
}

// The earliest of all start times, and of the deadlines that will come. An idle worker can sleep
// until then, or until a job is pushed, rejected, handed back or revived.
pub fn Ring.next_deadline(self) -> MonotonicTime? {
  claim every job: Handle {
    if @due_time(job) is some(time) { result is some(next) and next <= time }
  }

  claim if result is some(next) {
    any slot in 0..@jobs.records.size { @due_time(@handle_of(Slot(slot))) == next }
  }

  deadline = @jobs.deadlines.first_time() else return @jobs.starts.first_time()
  if deadline > last_deadline { return @jobs.starts.first_time() }
  start = @jobs.starts.first_time() else return deadline
  min(deadline, start)
}

// The job that's to be delivered next.
fn Ring.first_in_line(self) -> Slot? {
  claim if result is some(slot) { slot < @jobs.records.size and @is_in_line(@handle_of(slot)) }
  claim every other: Handle {
    if @is_in_line(other) {
      result is some(slot) and (other == @handle_of(slot) or @is_ahead(@handle_of(slot), other))
    }
  }

  @jobs.first_at(:overdue) else @jobs.queue.first()
}

spec fn Ring.is_in_line(self, job: Handle) -> Bool { @record(job).stage is :queued | :overdue }

spec fn Ring.is_ready(self, job: Handle, now: MonotonicTime) -> Bool {
  @is_in_line(job) or (@is_due(job, now) and @record(job).attempts_left > 0)
}

spec fn Ring.is_due(self, job: Handle, now: MonotonicTime) -> Bool {
  @due_time(job) is some(time) and time <= now
}

// A job's deadline or its start time, whichever it has, unless that's a deadline that never comes.
spec fn Ring.due_time(self, job: Handle) -> MonotonicTime? {
  if @deadline(job) == MonotonicTime.distant_future() { return none }
  @deadline(job) else @start_time(job)
}

// Whether a job has timed out or joined the line if it was due, and is otherwise as it was.
spec fn Ring.has_only_aged(self, job: Handle, before: Ring, now: MonotonicTime) -> Bool {
  if before.is_due(job, now) {
    was = before.record(job)
    if was.stage == :in_progress {
      @record(job) == was.after_failure(:overdue)
    } else {
      @record(job) == Job { ..was, stage: :queued }
        and (was.stage == :scheduled or @rank(job) == before.rank(job))
    }
  } else {
    @keeps_its_standing(job, before)
  }
}

// The order in which jobs that are ready are delivered: those that have already timed out, then
// those that are about to, then those that have places, and then those that are about to take them.
pub spec fn Ring.is_ahead(self, a: Handle, b: Handle) -> Bool {
  match (@record(a).stage, @record(b).stage) {
    (:overdue, :overdue) => @rank(a) < @rank(b)
    (:queued | :passed_over, :queued | :passed_over) => @rank(a) < @rank(b)
    (:in_progress, :in_progress) => @jobs.deadlines.is_before(a.slot, b.slot)
    (:scheduled, :scheduled) => @jobs.starts.is_before(a.slot, b.slot)
    (:overdue, :in_progress) => true
    (:overdue | :in_progress, :queued | :passed_over | :scheduled) => true
    (:queued | :passed_over, :scheduled) => true
    else => false
  }
}

// Whether the jobs that are waiting are in the order that they were in before.
spec fn Ring.keeps_the_order_of(self, before: Ring) -> Bool {
  every a: Handle {
    every b: Handle {
      if @state(a) == :waiting and @state(b) == :waiting and before.is_ahead(a, b) {
        @is_ahead(a, b)
      }
    }
  }
}

// The job that's first in line after an expiry was ahead of every other that was ready.
proof fn was_ahead(before: Ring, after: Ring, first: Handle, now: MonotonicTime) {
  require every job: Handle { after.has_only_aged(job, before, now) }
  require after.keeps_the_order_of(before), after.is_in_line(first)
  require every other: Handle {
    if other != first and after.is_in_line(other) { after.is_ahead(first, other) }
  }

  claim every other: Handle {
    if other != first and before.is_ready(other, now) { before.is_ahead(first, other) }
  } by {
    prove before.is_ready(first, now)
    prove after.is_in_line(other)
    one_is_ahead(before, first, other)
    one_is_ahead(after, first, other)
  }
}

proof fn one_is_ahead(ring: Ring, a: Handle, b: Handle) {
  require a != b,
    ring.state(a) is some(:waiting | :in_progress),
    ring.state(b) is some(:waiting | :in_progress)
  claim ring.is_ahead(a, b) != ring.is_ahead(b, a)
}
