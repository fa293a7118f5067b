// What happens to the jobs that are due, when the ring is told the time.
part of job_table

// Ends the deliveries whose deadlines have come, earliest first.
pub fn JobTable.time_out(edit self, now: MonotonicTime) {
  claim @has_only_aged_records(old self)
  claim @has_timed_out_some(old self, now)
  claim every slot in 0..@records.size { not @deadlines.is_due(slot, now) }

  while @deadlines.first_due(now) is some(slot) {
    decreases @size_of(:in_progress)
    invariant @has_only_aged_records(old self)
    invariant @has_timed_out_some(old self, now)

    @fail_attempt(slot, :overdue)
  }
}

// Whether all that has changed is that some jobs that were due have timed out. They've gone behind
// those that already had, and stayed in order.
spec fn JobTable.has_timed_out_some(self, before: JobTable, now: MonotonicTime) -> Bool {
  @has_the_jobs_of(before)
    and every slot, job in @records {
      @keeps_slot(slot, before)
        or (before.deadlines.is_due(slot, now)
          and job == before.records[slot].after_failure(:overdue))
    }
    and every a in 0..@records.size {
      every b in 0..@records.size {
        if before.records[b].stage == :in_progress
            and @records[b].stage == :overdue
            and (before.records[a].stage == :overdue or before.deadlines.is_before(a, b)) {
          @records[a].stage == :set_aside or @chains.is_before(a, b)
        }
      }
    }
}

// Lets the jobs whose start times have come join the line, earliest first.
pub fn JobTable.release_delayed(edit self, now: MonotonicTime) {
  claim @has_only_aged_records(old self)
  claim @has_released_some(old self, now)
  claim every slot in 0..@records.size { not @starts.is_due(slot, now) }

  while @starts.first_due(now) is some(slot) {
    decreases @size_of(:scheduled) + @size_of(:passed_over)
    invariant @has_only_aged_records(old self)
    invariant @has_released_some(old self, now)

    if @records[slot].stage == :passed_over {
      @change_stage(slot, from: :passed_over, to: :queued)
    } else {
      @change_stage(slot, from: :scheduled, to: :queued)
    }
  }
}

// Whether all that has changed is that some delayed jobs that were due have joined the line. Those
// that were scheduled have gone behind all that had places, and stayed in order.
spec fn JobTable.has_released_some(self, before: JobTable, now: MonotonicTime) -> Bool {
  @has_the_jobs_of(before)
    and every slot, job in @records {
      @keeps_slot(slot, before)
        or (before.starts.is_due(slot, now)
          and job == Job { ..before.records[slot], stage: :queued }
          and (before.records[slot].stage == :scheduled
            or @queue.place(slot) == before.queue.place(slot)))
    }
    and every a in 0..@records.size {
      every b in 0..@records.size {
        if before.records[b].stage == :scheduled
            and @records[b].stage == :queued
            and (before.records[a].stage.has_a_place() or before.starts.is_before(a, b)) {
          @records[a].stage.has_a_place() and @queue.place(a) < @queue.place(b)
        }
      }
    }
}

// Whether no job has come or gone, and none has been delivered or has left a gap.
spec fn JobTable.has_the_jobs_of(self, before: JobTable) -> Bool {
  @records.size == before.records.size
    and @next_id == before.next_id
    and @latest_gap == before.latest_gap
    and @deadlines.added == before.deadlines.added
}

// Whether each record is as it was, or has timed out or joined the line. The loops' other claims
// say this too, but an importer's first release needs no more, and this is much quicker to prove.
spec fn JobTable.has_only_aged_records(self, before: JobTable) -> Bool {
  @records.size == before.records.size and every slot, job in @records {
    was = before.records[slot]
    job == was
      or (was.stage == :in_progress and job == was.after_failure(:overdue))
      or (was.stage.is_delayed and job == Job { ..was, stage: :queued })
  }
}
