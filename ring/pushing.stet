// The calls that add a job, and those that make or measure room for one.
part of jobring

// Copies a job into the ring, at the back of the line. If it needs space that old jobs have pinned,
// and enough is unused, they're moved first, oldest first and no more of them than it takes.
pub fn Ring.push(edit self, payload: [u8]) -> Handle fails Refusal {
  claim if fails { identical(self, old self) }
  claim if succeeds {
    result.id == old @jobs.next_id and @jobs.next_id == result.id + 1
  }

  claim if succeeds {
    @state(result) == :waiting
      and @payload(result) == some(payload)
      and @is_last_at(:queued, result)
      and @record(result).attempts == 0
      and @record(result).attempts_left == @settings.max_attempts
      and result.ring_id == @ring_id
      and @used_bytes() == old @used_bytes() + payload.size
  }

  // However many jobs it moves, it leaves them as they were, and adds just the one.
  claim every other: Handle {
    if (old self).state(other) is not none {
      @leaves_alone(other, old self)
    } else {
      not @holds(other) or (succeeds and other == result)
    }
  }

  claim succeeds == (old self).accepts(payload.size)
  claim (fails :too_large) == (payload.size > @settings.max_job_size)
  claim if fails :too_many_jobs { @is_full_of_jobs() }
  claim if fails :no_room { not @has_room_for(payload.size) }
  claim if succeeds { @has_moved_only_for(payload.size, old self) }

  @accept(payload, none)
}

// Pushes a job that's delayed until `deliver` or `expire` is next told `start` or a later time.
// Only then does it join the back of the line.
pub fn Ring.push_at(edit self, payload: [u8], start: MonotonicTime) -> Handle fails Refusal {
  claim if fails { identical(self, old self) }
  claim if succeeds {
    result.id == old @jobs.next_id and @jobs.next_id == result.id + 1
  }

  claim if succeeds {
    @state(result) == :waiting
      and @payload(result) == some(payload)
      and @start_time(result) == start
      and @is_last_at(:scheduled, result)
      and @record(result).attempts == 0
      and @record(result).attempts_left == @settings.max_attempts
      and @used_bytes() == old @used_bytes() + payload.size
  }

  claim every other: Handle {
    if (old self).state(other) is not none {
      @leaves_alone(other, old self)
    } else {
      not @holds(other) or (succeeds and other == result)
    }
  }

  claim succeeds == (old self).accepts(payload.size)
  claim (fails :too_large) == (payload.size > @settings.max_job_size)
  claim if fails :too_many_jobs { @is_full_of_jobs() }
  claim if fails :no_room { not @has_room_for(payload.size) }
  claim if succeeds { @has_moved_only_for(payload.size, old self) }

  @accept(payload, start)
}

// Stores a new job, which is delayed if it has a start time.
inline fn Ring.accept(edit self, payload: [u8], start: MonotonicTime?) -> Handle fails Refusal {
  if payload.size > @settings.max_job_size { fail :too_large }
  slot = @jobs.first_at(:vacant) else fail :too_many_jobs
  if payload.size > @payloads.room() {
    // Going by the pinned bytes would be wrong here, since tidying the ring leaves fewer of them.
    unused = @settings.capacity - @used_bytes()
    if payload.size > unused or not @is_worth_moving_for(unused) { fail :no_room }
    @payloads.make_room(payload.size)
  }

  @jobs.move(slot, from: :vacant, to: if start is some(time) { :scheduled(time) } else { :queued })
  @jobs.allow_attempts(slot, @settings.max_attempts)
  @payloads.add(slot, payload)
  @handle_of(slot)
}

spec fn Ring.accepts(self, size: Int) -> Bool {
  size <= @settings.max_job_size and not @is_full_of_jobs() and @has_room_for(size)
}

spec fn Ring.is_full_of_jobs(self) -> Bool {
  @count(:waiting) + @count(:in_progress) + @count(:set_aside) == @settings.max_jobs
}

// A job may have every unused byte once those reach the threshold, and until then all but the
// pinned ones.
spec fn Ring.has_room_for(self, size: Int) -> Bool {
  unused = @settings.capacity - @used_bytes()
  size <= if unused >= @settings.threshold() { unused } else { unused - @pinned_bytes() }
}

spec fn Settings.threshold(self) -> Int { @relocation_threshold else (@capacity / 8) }

// Whether jobs were moved just if one of this size needed pinned space, and no more bytes than the
// ring held.
spec fn Ring.has_moved_only_for(self, size: Int, before: Ring) -> Bool {
  moved = @relocated_bytes() - before.relocated_bytes()
  needed_pinned_space = size > @settings.capacity - before.used_bytes() - before.pinned_bytes()
  (moved > 0) == needed_pinned_space and moved <= before.used_bytes()
}

// Moves the oldest job to the head if enough finished space is pinned, and returns it. You never
// have to call this, but doing so when idle leaves less copying for `push`.
pub fn Ring.relocate(edit self) -> Handle? {
  // States, turns and deadlines are all kept outside `payloads`.
  claim identical(self, Ring { ..old self, payloads: @payloads })
  claim every job: Handle { @leaves_alone(job, old self) }
  claim if result is some(job) { @holds(job) }

  // It moves a job just when enough is pinned, and counts the bytes.
  spec pinned = old @pinned_bytes()

  claim (result is not none) == (pinned > 0 and pinned >= @settings.threshold())
  claim @relocated_bytes() - old @relocated_bytes()
    == if result is some(job) { @payload(job)?.size else 0 } else { 0 }

  if not @is_worth_moving_for(@pinned_bytes()) { return none }
  slot = @payloads.move_oldest()
  @handle_of(slot)
}

// The threshold pays for the copying: one trip round the ring leaves at least that much room.
fn Ring.is_worth_moving_for(self, bytes: Int) -> Bool {
  threshold = @settings.relocation_threshold else (@settings.capacity / 8)
  bytes >= max(threshold, 1)
}

// The total size of the jobs that the ring holds.
pub fn Ring.used_bytes(self) -> Int {
  claim result == range_list(0, @jobs.records.size).sum(slot => @payloads.contents(slot).size)

  @payloads.used
}

// The finished space that lies between the jobs that the ring holds.
pub fn Ring.pinned_bytes(self) -> Int {
  claim 0 <= result <= @settings.capacity - @used_bytes()
  claim if @used_bytes() == 0 { result == 0 }

  @payloads.pinned()
}

// How many bytes have been copied to move jobs, since the ring was made.
pub fn Ring.relocated_bytes(self) -> Int { @payloads.moved_bytes }
