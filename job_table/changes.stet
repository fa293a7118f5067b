// What can happen to one job. `change_stage` is the only way for a job to change stages, and
// `may_go` lists the ways that it can.
part of job_table

spec fn may_go(from: Stage, to: Stage) -> Bool {
  match from {
    :vacant => to is :queued | :scheduled
    :queued | :overdue => to is :in_progress | :vacant
    :in_progress => to != :in_progress
    :scheduled | :passed_over | :set_aside => to is :queued | :vacant
  }
}

// A stage, with the start time or the deadline that a job needs there.
pub type Destination =
  | vacant
  | queued
  | overdue
  | scheduled(MonotonicTime)
  | passed_over(MonotonicTime)
  | in_progress(MonotonicTime)
  | set_aside

pub table Destination.stage(self) -> Stage {
  :vacant         => :vacant
  :queued         => :queued
  :overdue        => :overdue
  :scheduled(_)   => :scheduled
  :passed_over(_) => :passed_over
  :in_progress(_) => :in_progress
  :set_aside      => :set_aside
}

// Puts a new job in a vacant slot.
pub inline fn JobTable.add(edit self, slot: Slot, to: Destination, attempts_left: u32) {
  proved require slot < @records.size,
    @records[slot].stage == :vacant,
    to is :queued | :scheduled(_)
  spec job = Job { id: old @next_id, stage: to.stage(), attempts_left }

  claim @has_changed_stage(slot, to, old self)
  claim @records == (old @records).with_item_at(slot, job)

  if @next_id == Int.max_value() { panic("2^63 jobs have been accepted") }
  @change_stage(slot, from: :vacant, to)
  @records[slot].attempts_left = attempts_left
}

// Starts the next attempt of a job that's in line.
pub inline fn JobTable.start_attempt(
  edit self,
  slot: Slot,
  now: MonotonicTime,
  deadline: MonotonicTime,
) {
  proved require slot < @records.size, @records[slot].stage is :queued | :overdue
  proved require @records[slot].attempts_left > 0
  spec was = (old @records)[slot]
  spec job = Job {
    ..was,
    stage: :in_progress,
    attempts: was.attempts + 1,
    attempts_left: u32(was.attempts_left - 1),
    delivered_at: now,
  }

  claim @has_changed_stage(slot, :in_progress(deadline), old self)
  claim @records == (old @records).with_item_at(slot, job)

  if @deadlines.added == u64(Int.max_value()) { panic("2^63 jobs have been delivered") }
  @change_stage(slot, from: @records[slot].stage, to: :in_progress(deadline))
  @records[slot].attempts += 1
  @records[slot].attempts_left -= 1
  @records[slot].delivered_at = now
}

// Ends an attempt that failed. The job goes to `retry_at`, or is set aside if that was its last.
pub inline fn JobTable.fail_attempt(edit self, slot: Slot, retry_at: Destination) {
  proved require slot < @records.size, @records[slot].stage == :in_progress
  proved require retry_at is :queued | :overdue | :scheduled(_)

  to: Destination = if @records[slot].attempts_left > 0 { retry_at } else { :set_aside }
  @change_stage(slot, from: :in_progress, to)
}

// Ends an attempt so that it doesn't count.
pub inline fn JobTable.undo_attempt(edit self, slot: Slot, to: Destination) {
  proved require slot < @records.size, @records[slot].stage == :in_progress
  proved require @records[slot].attempts > 0, @records[slot].attempts_left < u32.max_value()
  proved require to is :queued | :passed_over(_)
  spec was = (old @records)[slot]
  spec job = Job {
    ..was,
    stage: to.stage(),
    attempts: was.attempts - 1,
    attempts_left: u32(was.attempts_left + 1),
  }

  claim @has_changed_stage(slot, to, old self)
  claim @records == (old @records).with_item_at(slot, job)

  @change_stage(slot, from: :in_progress, to)
  @records[slot].attempts -= 1
  @records[slot].attempts_left += 1
}

pub inline fn JobTable.revive(edit self, slot: Slot, attempts_left: u32) {
  proved require slot < @records.size, @records[slot].stage == :set_aside
  spec job = Job { ..(old @records)[slot], stage: :queued, attempts_left }

  claim @has_changed_stage(slot, :queued, old self)
  claim @records == (old @records).with_item_at(slot, job)

  @change_stage(slot, from: :set_aside, to: :queued)
  @records[slot].attempts_left = attempts_left
}

pub inline fn JobTable.remove(edit self, slot: Slot) {
  proved require slot < @records.size, @records[slot].stage != :vacant

  @change_stage(slot, from: @records[slot].stage, to: :vacant)
}

pub fn JobTable.postpone_deadline(edit self, slot: Slot, deadline: MonotonicTime) {
  proved require slot < @records.size, @records[slot].stage == :in_progress

  @deadlines.postpone(slot, deadline)
}

// Takes a slot from the stage that it's at to the back of another. One that was passed over returns
// to its place instead. A slot that was vacant gets a new job, which has no attempts yet.
//
// This is inline, as its callers are, so that a call which names its stages is left with just the
// code for those. That's why it's told `from`, and why `release_delayed` has two calls.
inline fn JobTable.change_stage(edit self, slot: Slot, from: Stage, to: Destination) {
  proved require slot < @records.size, @records[slot].stage == from, may_go(from, to.stage())
  proved require from != :vacant or @next_id < Int.max_value()
  proved require to is not :in_progress(_) or @deadlines.added < Int.max_value()
  spec job = if from == :vacant {
    Job { id: old @next_id, stage: to.stage() }
  } else {
    Job { ..(old @records)[slot], stage: to.stage() }
  }

  claim @has_changed_stage(slot, to, old self)
  claim @records == (old @records).with_item_at(slot, job)

  match from {
    :vacant | :overdue => @chains.remove(slot)
    :queued => @queue.remove(slot)
    :scheduled | :passed_over => @starts.remove(slot)
    :in_progress => @deadlines.remove(slot)
    :set_aside => {
      @latest_gap = Gap { id: @records[slot].id, previous: @chains.previous(slot) }
      @chains.remove(slot)
    }
  }

  stage = to.stage()
  @sizes[Int(from)] -= 1
  @sizes[Int(stage)] += 1
  if from == :vacant {
    @records[slot] = Job { id: @next_id, stage }
    @next_id += 1
  } else {
    @records[slot].stage = stage
  }

  match to {
    // This slot is the first to be reused, while it's still in the processor's cache.
    :vacant => @chains.push_front(Int(stage), slot)
    :queued if from == :passed_over => @queue.return_to_place(slot)
    :queued => @queue.push_back(slot)
    :overdue | :set_aside => @chains.push_back(Int(stage), slot)
    :scheduled(start) => @starts.add(slot, start)
    :passed_over(start) => {
      @queue.reserve_place(slot)
      @starts.add(slot, start)
    }
    :in_progress(deadline) => @deadlines.add(slot, deadline)
  }
}

// Whether one slot has gone to `to`, as `change_stage` describes, and the others are as they were.
// Its record has a separate claim, since that's all that an importer's first release has to prove
// again.
spec fn JobTable.has_changed_stage(self, slot: Slot, to: Destination, before: JobTable) -> Bool {
  require slot < before.records.size

  was = before.records[slot]
  gap: Gap? = if was.stage == :set_aside {
    Gap { id: was.id, previous: before.chains.previous(slot) }
  } else {
    before.latest_gap
  }

  has_its_timer = match to {
    :in_progress(time) => @deadlines.timer(slot) == Timer { time, serial: before.deadlines.added }
    :scheduled(start) | :passed_over(start) => @starts.timer(slot)?.time == start
    else => true
  }

  @changes_only(slot, before)
    and @next_id == before.next_id + (if was.stage == :vacant { 1 } else { 0 })
    and @latest_gap == gap
    and has_its_timer
    and if was.stage == :passed_over {
      @queue.place(slot) == before.queue.place(slot)
    } else {
      to == :vacant or @is_last(slot)
    }
}

pub spec fn JobTable.changes_only(self, slot: Int, before: JobTable) -> Bool {
  @records.size == before.records.size
    and @deadlines.added >= before.deadlines.added
    and every other in 0..@records.size { other == slot or @keeps_slot(other, before) }
}

// Whether a slot has the highest rank of all those that it can be compared with.
spec fn JobTable.is_last(self, slot: Slot) -> Bool {
  require slot < @records.size

  stage = @records[slot].stage
  every other, job in @records {
    if other != slot and (job.stage == stage or (job.stage.has_a_place() and stage.has_a_place())) {
      @rank(Slot(other)) < @rank(slot)
    }
  }
}
