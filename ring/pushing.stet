// The calls that add a job, and those that make or measure room for one.
part of jobring

// Copies a job into the ring, at the back of the line. If it needs space that old jobs have pinned,
// and enough is unused, they're moved first, oldest first and no more of them than it takes.
pub fn Ring.push(edit self, payload: [u8]) -> Handle fails Refusal {
  claim if succeeds {
    @has_accepted(result, payload, old self) and @is_last_at(:queued, result)
  }

  claim if fails refusal { @has_refused(refusal, payload.size, old self) }

  @accept(payload, none)
}

// Pushes a job that's delayed until `deliver` or `expire` is next told `start` or a later time.
// Only then does it join the back of the line.
pub fn Ring.push_at(edit self, payload: [u8], start: MonotonicTime) -> Handle fails Refusal {
  claim if succeeds {
    @has_accepted(result, payload, old self) and @is_last_at(:scheduled, result)
  }

  claim if succeeds { @start_time(result) == start }
  claim if fails refusal { @has_refused(refusal, payload.size, old self) }

  @accept(payload, start)
}

// Stores a new job, which is delayed if it has a start time. The pushes' claims follow from these,
// so the long proof is only done once.
inline fn Ring.accept(edit self, payload: [u8], start: MonotonicTime?) -> Handle fails Refusal {
  claim if succeeds {
    @has_accepted(result, payload, old self) and @start_time(result) == start
  }

  claim if succeeds {
    @is_last_at(if start is none { :queued } else { :scheduled }, result)
  }

  claim if fails refusal { @has_refused(refusal, payload.size, old self) }

  spec at_first = self
  if payload.size > @settings.max_job_size { fail :too_large }
  slot = @jobs.first_at(:vacant) else fail :too_many_jobs
  if payload.size > @payloads.room() {
    // Going by the pinned bytes would be wrong here, since tidying the ring leaves fewer of them.
    unused = @settings.capacity - @used_bytes()
    if payload.size > unused or not @is_worth_moving_for(unused) { fail :no_room }
    @payloads.make_room(payload.size)
  }

  @payloads.add(slot, payload)
  to: Destination = if start is some(time) { :scheduled(time) } else { :queued }
  @jobs.add(slot, to, @settings.max_attempts)
  proof others_are_kept(at_first, self, slot)
  @handle_of(slot)
}

// Whether the ring had room for this job, and has added just that one. However many others it
// moved, it has left them as they were.
spec fn Ring.has_accepted(self, job: Handle, payload: [u8], before: Ring) -> Bool {
  before.accepts(payload.size)
    and job.ring_id == @ring_id
    and job.id == before.accepted()
    and @accepted() == job.id + 1
    and @state(job) == :waiting
    and @payload(job) == some(payload)
    and @record(job).attempts == 0
    and @record(job).attempts_left == @settings.max_attempts
    and @used_bytes() == before.used_bytes() + payload.size
    and @has_moved_only_for(payload.size, before)
    and @has_added_only(job, before)
}

spec fn Ring.has_added_only(self, job: Handle, before: Ring) -> Bool {
  every other: Handle {
    if before.state(other) is not none {
      @leaves_alone(other, before)
    } else {
      other == job or not @holds(other)
    }
  }
}

// Whether nothing has changed, and the refusal names a limit that a job of this size meets.
spec fn Ring.has_refused(self, refusal: Refusal, size: Int, before: Ring) -> Bool {
  identical(self, before) and match refusal {
    :too_large => size > @settings.max_job_size
    :too_many_jobs => size <= @settings.max_job_size and @is_full_of_jobs()
    :no_room => size <= @settings.max_job_size and not @has_room_for(size)
  }
}

spec fn Ring.accepts(self, size: Int) -> Bool {
  size <= @settings.max_job_size and not @is_full_of_jobs() and @has_room_for(size)
}

spec fn Ring.is_full_of_jobs(self) -> Bool {
  @count(:waiting) + @count(:in_progress) + @count(:set_aside) == @settings.max_jobs
}

// A job may have every unused byte once those reach the threshold, and until then all but the
// pinned ones.
spec fn Ring.has_room_for(self, size: Int) -> Bool {
  unused = @settings.capacity - @used_bytes()
  size <= if unused >= @settings.threshold() { unused } else { unused - @pinned_bytes() }
}

spec fn Settings.threshold(self) -> Int { @relocation_threshold else (@capacity / 8) }

// Whether jobs were moved just if one of this size needed pinned space, and no more bytes than the
// ring held.
spec fn Ring.has_moved_only_for(self, size: Int, before: Ring) -> Bool {
  moved = @relocated_bytes() - before.relocated_bytes()
  needed_pinned_space = size > @settings.capacity - before.used_bytes() - before.pinned_bytes()
  (moved > 0) == needed_pinned_space and moved <= before.used_bytes()
}

// Moves the oldest job to the head if enough finished space is pinned, and returns it. You never
// have to call this, but doing so when idle leaves less copying for `push`.
pub fn Ring.relocate(edit self) -> Handle? {
  // States, turns and deadlines are all kept outside `payloads`.
  claim identical(self, Ring { ..old self, payloads: @payloads })
  claim every job: Handle { @leaves_alone(job, old self) }
  claim if result is some(job) { @holds(job) }

  // It moves a job just when enough is pinned, and counts the bytes.
  spec pinned = old @pinned_bytes()

  claim (result is not none) == (pinned > 0 and pinned >= @settings.threshold())
  claim @relocated_bytes() - old @relocated_bytes()
    == if result is some(job) { @payload(job)?.size else 0 } else { 0 }

  if not @is_worth_moving_for(@pinned_bytes()) { return none }
  slot = @payloads.move_oldest()
  @handle_of(slot)
}

// The threshold pays for the copying: one trip round the ring leaves at least that much room.
fn Ring.is_worth_moving_for(self, bytes: Int) -> Bool {
  threshold = @settings.relocation_threshold else (@settings.capacity / 8)
  bytes >= max(threshold, 1)
}

// The total size of the jobs that the ring holds.
pub fn Ring.used_bytes(self) -> Int {
  claim result == range_list(0, @jobs.records.size).sum(slot => @payloads.contents(slot).size)

  @payloads.used
}

// The finished space that lies between the jobs that the ring holds.
pub fn Ring.pinned_bytes(self) -> Int {
  claim 0 <= result <= @settings.capacity - @used_bytes()
  claim if @used_bytes() == 0 { result == 0 }

  @payloads.pinned()
}

// How many bytes have been copied to move jobs, since the ring was made.
pub fn Ring.relocated_bytes(self) -> Int { @payloads.moved_bytes }

// A ring that has only put a new job in a vacant slot gives the same answers about every other job.
proof fn others_are_kept(before: Ring, after: Ring, slot: Slot) {
  require slot < before.jobs.records.size, before.jobs.records[slot].stage == :vacant
  require after.jobs.changes_only(slot, before.jobs), after.ring_id == before.ring_id
  require after.jobs.records[slot].id == before.accepted(), after.accepted() > before.accepted()
  require every other in 0..before.jobs.records.size {
    other == slot or after.payloads.contents(other) == before.payloads.contents(other)
  }

  claim after.has_added_only(after.handle_of(slot), before)
}
