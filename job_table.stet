// Keeps track of which job each slot has, which stage it's at, and the order of the jobs at each
// stage. It knows nothing of handles, settings or bytes.
//
// `move` is the only way for a job to change stages, and `may_move` lists the ways that it can.
import hint
import ./chains { Chains, Slot, max_slots, no_chain }
import ./queue { Queue }
import ./timers { Timer, Timers }

// The line is the overdue jobs, and then the queued ones. The stages that aren't chains are in
// order of their jobs' places or timers.
pub table Stage | is_chain: Bool | is_delayed: Bool {
  // The slot has no job.
  vacant        | true           | false
  // It's in line, at its place in the queue.
  queued        | false          | false
  // It timed out, and so it's in line ahead of the queue.
  overdue       | true           | false
  // It was pushed or rejected with a start time, and takes a place in the queue only then.
  scheduled     | false          | true
  // It was handed back with a start time, and already has its place.
  passed_over   | false          | true
  in_progress   | false          | false
  set_aside     | true           | false
}

const stage_count = Stage.all.size

pub spec fn Stage.has_a_place(self) -> Bool { self is :queued | :passed_over }

spec fn may_move(from: Stage, to: Stage) -> Bool {
  match from {
    :vacant => to is :queued | :scheduled
    :queued | :overdue => to is :in_progress | :vacant
    :in_progress => to != :in_progress
    :scheduled | :passed_over | :set_aside => to is :queued | :vacant
  }
}

// A stage, with the start time or the deadline that a job needs there.
pub type Destination =
  | vacant
  | queued
  | overdue
  | scheduled(MonotonicTime)
  | passed_over(MonotonicTime)
  | in_progress(MonotonicTime)
  | set_aside

pub table Destination.stage(self) -> Stage {
  :vacant         => :vacant
  :queued         => :queued
  :overdue        => :overdue
  :scheduled(_)   => :scheduled
  :passed_over(_) => :passed_over
  :in_progress(_) => :in_progress
  :set_aside      => :set_aside
}

// The two small fields are side by side, so that this takes 32 bytes in a development build too.
pub data Job {
  id: Int,
  // Its deliveries, less those that were handed back. This doesn't start again when it's revived.
  attempts: Int = 0,
  attempts_left: u32 = 0,
  stage: Stage,
  // The time of its latest delivery, which a pause is counted from.
  delivered_at: MonotonicTime = MonotonicTime.distant_past(),
}

// Where a job was in the list of those that are set aside, before it left. This names the slot
// before it, since a job that's set aside later may come after it.
pub data Gap { id: Int, previous: Slot? }

pub type JobTable {
  pub readonly records: List<Job>,
  pub readonly next_id: Int = 0,
  pub readonly chains: Chains,
  pub readonly queue: Queue,
  pub readonly deadlines: Timers,
  pub readonly starts: Timers,
  pub readonly latest_gap: Gap? = none,
  sizes: [Int; stage_count],
}
  claim @chains.slot_count == @records.size
    and @chains.chain_count() == stage_count
    and @queue.slot_count() == @records.size
    and @deadlines.slot_count() == @records.size
    and @starts.slot_count() == @records.size
  // Each slot is at the stage that it names, and at no other.
  claim every slot, job in @records {
    @chains.chain_of(slot) == (if job.stage.is_chain { Int(job.stage) } else { no_chain })
      and @queue.has(slot) == (job.stage == :queued)
      and @deadlines.has(slot) == (job.stage == :in_progress)
      and @starts.has(slot) == job.stage.is_delayed
  }
  claim every slot, job in @records {
    if job.stage == :passed_over { @queue.was_ever_placed(slot) }
  }
  claim if @latest_gap?.previous is some(slot) { @chains.chain_of(slot) == Int(Stage.set_aside) }
  claim every stage: Stage {
    @sizes[Int(stage)] == @records.count(job => job.stage == stage)
  }
  claim @sizes[0] + @sizes[1] + @sizes[2] + @sizes[3] + @sizes[4] + @sizes[5] + @sizes[6]
    == @records.size
  // Each job has an id that has been given out, and no job is in two slots.
  claim every job in @records { job.stage == :vacant or job.id < @next_id }
  claim every a in 0..@records.size {
    every b in 0..@records.size {
      if a != b and @records[a].stage != :vacant and @records[b].stage != :vacant {
        @records[a].id != @records[b].id
      }
    }
  }
  // It holds no more jobs than it has accepted.
  claim @records.size - @sizes[Int(Stage.vacant)] <= @next_id
  // A job is delayed at most once for its push and once for each delivery that has ended. So that
  // count can't overflow, and only a push or a delivery can panic.
  claim @starts.added + @sizes[Int(Stage.in_progress)] <= @next_id + @deadlines.added
    and @deadlines.added <= Int.max_value()
  // In the same way, it takes at most one place in the queue for each of those.
  claim @queue.added
      + @sizes[Int(Stage.scheduled)]
      + @sizes[Int(Stage.in_progress)]
      + @sizes[Int(Stage.set_aside)]
    <= @next_id + @deadlines.added

pub fn JobTable.new(slot_count: Size) -> JobTable {
  proved require slot_count <= max_slots
  claim result.records.size == slot_count and result.next_id == 0
  claim every job in result.records { job == Job { id: -1, stage: :vacant } }

  var chains = Chains.new(slot_count, stage_count), sizes = [0; stage_count]
  for slot in 0..slot_count {
    invariant every other in 0..slot_count {
      chains.chain_of(other) == if other < slot { Int(Stage.vacant) } else { no_chain }
    }

    chains.push_back(Int(Stage.vacant), Slot(slot))
  }

  sizes[Int(Stage.vacant)] = slot_count

  JobTable {
    // If these were all zeros, the system would put off providing their pages.
    records: List.filled(slot_count, Job { id: -1, stage: :vacant }),
    chains,
    queue: Queue.new(slot_count),
    deadlines: Timers.new(slot_count),
    starts: Timers.new(slot_count),
    sizes,
  }
}

pub fn JobTable.size_of(self, stage: Stage) -> Int { @sizes[Int(stage)] }

// The first slot at a stage that's a chain.
pub fn JobTable.first_at(self, stage: Stage) -> Slot? { @chains.first(Int(stage)) }

// Puts a new job in a vacant slot.
pub inline fn JobTable.add(edit self, slot: Slot, to: Destination, attempts_left: u32) {
  proved require slot < @records.size,
    @records[slot].stage == :vacant,
    to is :queued | :scheduled(_)
  spec job = Job { id: old @next_id, stage: to.stage(), attempts_left }

  claim @has_moved(slot, to, old self)
  claim @records == (old @records).with_item_at(slot, job)

  @move(slot, from: :vacant, to)
  @records[slot].attempts_left = attempts_left
}

// Starts the next attempt of a job that's in line.
pub inline fn JobTable.start_attempt(
  edit self,
  slot: Slot,
  now: MonotonicTime,
  deadline: MonotonicTime,
) {
  proved require slot < @records.size, @records[slot].stage is :queued | :overdue
  proved require @records[slot].attempts_left > 0
  spec was = (old @records)[slot]
  spec job = Job {
    ..was,
    stage: :in_progress,
    attempts: was.attempts + 1,
    attempts_left: u32(was.attempts_left - 1),
    delivered_at: now,
  }

  claim @has_moved(slot, :in_progress(deadline), old self)
  claim @records == (old @records).with_item_at(slot, job)

  @move(slot, from: @records[slot].stage, to: :in_progress(deadline))
  @records[slot].attempts += 1
  @records[slot].attempts_left -= 1
  @records[slot].delivered_at = now
}

// Ends an attempt that failed. The job goes to `retry_at`, or is set aside if that was its last.
pub inline fn JobTable.fail_attempt(edit self, slot: Slot, retry_at: Destination) {
  proved require slot < @records.size, @records[slot].stage == :in_progress
  proved require retry_at is :queued | :overdue | :scheduled(_)

  if @records[slot].attempts_left > 0 {
    @move(slot, from: :in_progress, to: retry_at)
  } else {
    @move(slot, from: :in_progress, to: :set_aside)
  }
}

// Ends an attempt so that it doesn't count.
pub inline fn JobTable.undo_attempt(edit self, slot: Slot, to: Destination) {
  proved require slot < @records.size, @records[slot].stage == :in_progress
  proved require @records[slot].attempts > 0, @records[slot].attempts_left < u32.max_value()
  proved require to is :queued | :passed_over(_)
  spec was = (old @records)[slot]
  spec job = Job {
    ..was,
    stage: to.stage(),
    attempts: was.attempts - 1,
    attempts_left: u32(was.attempts_left + 1),
  }

  claim @has_moved(slot, to, old self)
  claim @records == (old @records).with_item_at(slot, job)

  @move(slot, from: :in_progress, to)
  @records[slot].attempts -= 1
  @records[slot].attempts_left += 1
}

pub inline fn JobTable.revive(edit self, slot: Slot, attempts_left: u32) {
  proved require slot < @records.size, @records[slot].stage == :set_aside
  spec job = Job { ..(old @records)[slot], stage: :queued, attempts_left }

  claim @has_moved(slot, :queued, old self)
  claim @records == (old @records).with_item_at(slot, job)

  @move(slot, from: :set_aside, to: :queued)
  @records[slot].attempts_left = attempts_left
}

pub inline fn JobTable.remove(edit self, slot: Slot) {
  proved require slot < @records.size, @records[slot].stage != :vacant

  @move(slot, from: @records[slot].stage, to: :vacant)
}

pub fn JobTable.postpone_deadline(edit self, slot: Slot, deadline: MonotonicTime) {
  proved require slot < @records.size, @records[slot].stage == :in_progress

  @deadlines.postpone(slot, deadline)
}

// Takes a slot from the stage that it's at to the back of another. One that was passed over returns
// to its place instead. A slot that was vacant gets a new job, which has no attempts yet.
//
// This is inline, as its callers are, so that a call which names its stages is left with just the
// code for those. That's why it's told `from`, and why some callers have a call in each branch.
inline fn JobTable.move(edit self, slot: Slot, from: Stage, to: Destination) {
  proved require slot < @records.size, @records[slot].stage == from, may_move(from, to.stage())
  spec job = if from == :vacant {
    Job { id: old @next_id, stage: to.stage() }
  } else {
    Job { ..(old @records)[slot], stage: to.stage() }
  }

  claim @has_moved(slot, to, old self)
  claim @records == (old @records).with_item_at(slot, job)

  match from {
    :vacant | :overdue => @chains.remove(slot)
    :queued => @queue.remove(slot)
    :scheduled | :passed_over => @starts.remove(slot)
    :in_progress => @deadlines.remove(slot)
    :set_aside => {
      @latest_gap = Gap { id: @records[slot].id, previous: @chains.previous(slot) }
      @chains.remove(slot)
    }
  }

  stage = to.stage()
  @sizes[Int(from)] -= 1
  @sizes[Int(stage)] += 1
  if from == :vacant {
    @records[slot] = Job { id: @next_id, stage }
    @next_id += 1
  } else {
    @records[slot].stage = stage
  }

  match to {
    // This slot is the first to be reused, while it's still in the processor's cache.
    :vacant => @chains.push_front(Int(stage), slot)
    :queued if from == :passed_over => @queue.return_to_place(slot)
    :queued => @queue.push_back(slot)
    :overdue | :set_aside => @chains.push_back(Int(stage), slot)
    :scheduled(start) => @starts.add(slot, start)
    :passed_over(start) => {
      @queue.reserve_place(slot)
      @starts.add(slot, start)
    }
    :in_progress(deadline) => {
      if @deadlines.added == u64(Int.max_value()) { panic("2^63 jobs have been delivered") }
      @deadlines.add(slot, deadline)
    }
  }
}

// Whether one slot has gone to `to`, as `move` describes, and the others are as they were. Its
// record has a separate claim, since that's all that an importer's first release has to prove
// again.
spec fn JobTable.has_moved(self, slot: Slot, to: Destination, before: JobTable) -> Bool {
  require slot < before.records.size

  was = before.records[slot]
  gap: Gap? = if was.stage == :set_aside {
    Gap { id: was.id, previous: before.chains.previous(slot) }
  } else {
    before.latest_gap
  }

  has_its_timer = match to {
    :in_progress(time) => @deadlines.timer(slot) == Timer { time, serial: before.deadlines.added }
    :scheduled(start) | :passed_over(start) => @starts.timer(slot)?.time == start
    else => true
  }

  @changes_only(slot, before)
    and @next_id == before.next_id + (if was.stage == :vacant { 1 } else { 0 })
    and @latest_gap == gap
    and has_its_timer
    and if was.stage == :passed_over {
      @queue.place(slot) == before.queue.place(slot)
    } else {
      to == :vacant or @is_last(slot)
    }
}

// Of two jobs at one stage, or two with places in the queue, the one with the lower rank is nearer
// the front. If they're in progress or scheduled, that's only so if they have the same time.
pub spec fn JobTable.rank(self, slot: Slot) -> Int {
  require slot < @records.size

  match @records[slot].stage {
    :vacant => 0
    :in_progress => @deadlines.serial(slot)
    :scheduled => @starts.serial(slot)
    :queued | :passed_over => @queue.place(slot)
    :overdue | :set_aside => @chains.rank(slot)
  }
}

// Whether a slot has the highest rank of all those that it can be compared with.
pub spec fn JobTable.is_last(self, slot: Slot) -> Bool {
  require slot < @records.size

  stage = @records[slot].stage
  every other, job in @records {
    if other != slot and (job.stage == stage or (job.stage.has_a_place() and stage.has_a_place())) {
      @rank(Slot(other)) < @rank(slot)
    }
  }
}

pub spec fn JobTable.keeps_slot(self, slot: Int, before: JobTable) -> Bool {
  @records.get(slot) == before.records.get(slot)
    and @chains.rank(slot) == before.chains.rank(slot)
    and @queue.place(slot) == before.queue.place(slot)
    and @deadlines.timer(slot) == before.deadlines.timer(slot)
    and @starts.timer(slot) == before.starts.timer(slot)
}

pub spec fn JobTable.changes_only(self, slot: Int, before: JobTable) -> Bool {
  @records.size == before.records.size
    and @deadlines.added >= before.deadlines.added
    and every other in 0..@records.size { other == slot or @keeps_slot(other, before) }
}

// Ends the deliveries whose deadlines have come, earliest first.
pub fn JobTable.time_out(edit self, now: MonotonicTime) {
  claim @has_only_changed_stages(old self)
  claim @has_timed_out_some(old self, now)
  claim every slot in 0..@records.size { not @deadlines.is_due(slot, now) }

  while @deadlines.first_due(now) is some(slot) {
    decreases @size_of(:in_progress)
    invariant @has_only_changed_stages(old self)
    invariant @has_timed_out_some(old self, now)

    @time_out_one(slot)
  }
}

// Every delivery runs the loop above, which rarely has anything to do. With its body out of line,
// it's small enough to be inlined.
fn JobTable.time_out_one(edit self, slot: Slot) {
  proved require slot < @records.size, @records[slot].stage == :in_progress

  hint.no_inline()
  @fail_attempt(slot, :overdue)
}

pub spec fn Job.after_failure(self, retry_at: Stage) -> Job {
  Job { ..self, stage: if @attempts_left > 0 { retry_at } else { :set_aside } }
}

// Whether all that has changed is that some jobs that were due have timed out. They've gone behind
// those that already had, and stayed in order.
pub spec fn JobTable.has_timed_out_some(self, before: JobTable, now: MonotonicTime) -> Bool {
  @has_the_jobs_of(before)
    and every slot, job in @records {
      @keeps_slot(slot, before)
        or (before.deadlines.is_due(slot, now)
          and job == before.records[slot].after_failure(:overdue))
    }
    and every a in 0..@records.size {
      every b in 0..@records.size {
        if before.records[b].stage == :in_progress
            and @records[b].stage == :overdue
            and (before.records[a].stage == :overdue or before.deadlines.is_before(a, b)) {
          @records[a].stage == :set_aside or @chains.is_before(a, b)
        }
      }
    }
}

// Lets the jobs whose start times have come join the line, earliest first.
pub fn JobTable.release_delayed(edit self, now: MonotonicTime) {
  claim @has_only_changed_stages(old self)
  claim @has_released_some(old self, now)
  claim every slot in 0..@records.size { not @starts.is_due(slot, now) }

  hint.no_inline()  // This keeps `expire` small enough to be inlined.
  while @starts.first_due(now) is some(slot) {
    decreases @size_of(:scheduled) + @size_of(:passed_over)
    invariant @has_only_changed_stages(old self)
    invariant @has_released_some(old self, now)

    if @records[slot].stage == :passed_over {
      @move(slot, from: :passed_over, to: :queued)
    } else {
      @move(slot, from: :scheduled, to: :queued)
    }
  }
}

// The same, for delayed jobs that have joined the line.
pub spec fn JobTable.has_released_some(self, before: JobTable, now: MonotonicTime) -> Bool {
  @has_the_jobs_of(before)
    and every slot, job in @records {
      @keeps_slot(slot, before)
        or (before.starts.is_due(slot, now)
          and job == Job { ..before.records[slot], stage: :queued }
          and (before.records[slot].stage == :scheduled
            or @queue.place(slot) == before.queue.place(slot)))
    }
    and every a in 0..@records.size {
      every b in 0..@records.size {
        if before.records[b].stage == :scheduled
            and @records[b].stage == :queued
            and (before.records[a].stage.has_a_place() or before.starts.is_before(a, b)) {
          @records[a].stage.has_a_place() and @queue.place(a) < @queue.place(b)
        }
      }
    }
}

// Whether no job has come or gone, and none has been delivered or has left a gap.
spec fn JobTable.has_the_jobs_of(self, before: JobTable) -> Bool {
  @records.size == before.records.size
    and @next_id == before.next_id
    and @latest_gap == before.latest_gap
    and @deadlines.added == before.deadlines.added
}

// Whether each record is as it was, or has timed out or joined the line. The loops' other claims
// say this too, but an importer's first release needs no more, and this is much quicker to prove.
spec fn JobTable.has_only_changed_stages(self, before: JobTable) -> Bool {
  @records.size == before.records.size and every slot, job in @records {
    was = before.records[slot]
    job == was
      or (was.stage == :in_progress and job == was.after_failure(:overdue))
      or (was.stage.is_delayed and job == Job { ..was, stage: :queued })
  }
}
