// Keeps track of which job each slot has, which stage it's at, and the order of the jobs at each
// stage. It knows nothing of handles, settings or bytes.
//
// This file has the stages and the table's bookkeeping. The methods that change it are in its
// parts.
import ./chains { Chains, Slot, max_slots, no_chain }
import ./queue { Queue }
import ./timers { Timer, Timers }

part job_table/changes, job_table/expiry

// The line is the overdue jobs, and then the queued ones. The stages that aren't chains are in
// order of their jobs' places or timers.
pub table Stage | is_chain: Bool | is_delayed: Bool {
  // The slot has no job.
  vacant        | true           | false
  // It's in line, at its place in the queue.
  queued        | false          | false
  // It timed out, and so it's in line ahead of the queue.
  overdue       | true           | false
  // It was pushed or rejected with a start time, and takes a place in the queue only then.
  scheduled     | false          | true
  // It was handed back with a start time, and already has its place.
  passed_over   | false          | true
  in_progress   | false          | false
  set_aside     | true           | false
}

const stage_count = Stage.all.size

pub spec fn Stage.has_a_place(self) -> Bool { self is :queued | :passed_over }

// The two small fields are side by side, so that this takes 32 bytes in a development build too.
pub data Job {
  id: Int,
  // Its deliveries, less those that were handed back. This doesn't start again when it's revived.
  attempts: Int = 0,
  attempts_left: u32 = 0,
  stage: Stage,
  // The time of its latest delivery, which a pause is counted from.
  delivered_at: MonotonicTime = MonotonicTime.distant_past(),
}

pub spec fn Job.after_failure(self, retry_at: Stage) -> Job {
  Job { ..self, stage: if @attempts_left > 0 { retry_at } else { :set_aside } }
}

// Where a job was in the list of those that are set aside, before it left. This names the slot
// before it, since a job that's set aside later may come after it.
pub data Gap { id: Int, previous: Slot? }

pub type JobTable {
  pub readonly records: List<Job>,
  pub readonly next_id: Int = 0,
  pub readonly chains: Chains,
  pub readonly queue: Queue,
  pub readonly deadlines: Timers,
  pub readonly starts: Timers,
  pub readonly latest_gap: Gap? = none,
  sizes: [Int; stage_count],
}
  claim @chains.slot_count == @records.size
    and @chains.chain_count() == stage_count
    and @queue.slot_count() == @records.size
    and @deadlines.slot_count() == @records.size
    and @starts.slot_count() == @records.size
  // Each slot is at the stage that it names, and at no other.
  claim every slot, job in @records {
    @chains.chain_of(slot) == (if job.stage.is_chain { Int(job.stage) } else { no_chain })
      and @queue.has(slot) == (job.stage == :queued)
      and @deadlines.has(slot) == (job.stage == :in_progress)
      and @starts.has(slot) == job.stage.is_delayed
  }
  claim every slot, job in @records {
    if job.stage == :passed_over { @queue.was_ever_placed(slot) }
  }
  claim if @latest_gap?.previous is some(slot) { @chains.chain_of(slot) == Int(Stage.set_aside) }
  claim every stage: Stage {
    @sizes[Int(stage)] == @records.count(job => job.stage == stage)
  }
  claim @sizes[0] + @sizes[1] + @sizes[2] + @sizes[3] + @sizes[4] + @sizes[5] + @sizes[6]
    == @records.size
  // Each job has an id that has been given out, and no job is in two slots.
  claim every job in @records { job.stage == :vacant or job.id < @next_id }
  claim every a in 0..@records.size {
    every b in 0..@records.size {
      if a != b and @records[a].stage != :vacant and @records[b].stage != :vacant {
        @records[a].id != @records[b].id
      }
    }
  }
  // It holds no more jobs than it has accepted.
  claim @records.size - @sizes[Int(Stage.vacant)] <= @next_id
  // A job is delayed at most once for its push and once for each delivery that has ended. So that
  // count can't overflow, and only a push or a delivery can panic.
  claim @starts.added + @sizes[Int(Stage.in_progress)] <= @next_id + @deadlines.added
    and @deadlines.added <= Int.max_value()
  // In the same way, it takes at most one place in the queue for each of those.
  claim @queue.added
      + @sizes[Int(Stage.scheduled)]
      + @sizes[Int(Stage.in_progress)]
      + @sizes[Int(Stage.set_aside)]
    <= @next_id + @deadlines.added

pub fn JobTable.new(slot_count: Size) -> JobTable {
  proved require slot_count <= max_slots
  claim result.records.size == slot_count and result.next_id == 0
  claim every job in result.records { job == Job { id: -1, stage: :vacant } }

  var chains = Chains.new(slot_count, stage_count), sizes = [0; stage_count]
  for slot in 0..slot_count {
    invariant every other in 0..slot_count {
      chains.chain_of(other) == if other < slot { Int(Stage.vacant) } else { no_chain }
    }

    chains.push_back(Int(Stage.vacant), Slot(slot))
  }

  sizes[Int(Stage.vacant)] = slot_count

  JobTable {
    // If these were all zeros, the system would put off providing their pages.
    records: List.filled(slot_count, Job { id: -1, stage: :vacant }),
    chains,
    queue: Queue.new(slot_count),
    deadlines: Timers.new(slot_count),
    starts: Timers.new(slot_count),
    sizes,
  }
}

pub fn JobTable.size_of(self, stage: Stage) -> Int { @sizes[Int(stage)] }

// The first slot at a stage that's a chain.
pub fn JobTable.first_at(self, stage: Stage) -> Slot? { @chains.first(Int(stage)) }

// Of two jobs at one stage, or two with places in the queue, the one with the lower rank is nearer
// the front. If they're in progress or scheduled, that's only so if they have the same time.
pub spec fn JobTable.rank(self, slot: Slot) -> Int {
  require slot < @records.size

  match @records[slot].stage {
    :vacant => 0
    :in_progress => @deadlines.serial(slot)
    :scheduled => @starts.serial(slot)
    :queued | :passed_over => @queue.place(slot)
    :overdue | :set_aside => @chains.rank(slot)
  }
}

// Whether a slot has the job, the rank, the place and the timers that it had before.
spec fn JobTable.keeps_slot(self, slot: Int, before: JobTable) -> Bool {
  @records.get(slot) == before.records.get(slot)
    and @chains.rank(slot) == before.chains.rank(slot)
    and @queue.place(slot) == before.queue.place(slot)
    and @deadlines.timer(slot) == before.deadlines.timer(slot)
    and @starts.timer(slot) == before.starts.timer(slot)
}
