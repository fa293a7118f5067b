import ./tests/helpers { at }

test "a slot gets a new job each time that it stops being vacant, and is reused first" {
  var jobs = JobTable.new(3)
  jobs.move(0, from: jobs.records[0].stage, to: :queued)
  jobs.move(1, from: jobs.records[1].stage, to: :scheduled(at(5)))
  jobs.move(0, from: jobs.records[0].stage, to: :vacant)
  expect jobs.first_at(:vacant) == 0

  jobs.move(0, from: jobs.records[0].stage, to: :queued)
  expect jobs.records[..2] == [Job { id: 2, stage: :queued }, Job { id: 1, stage: :scheduled }]
  expect Stage.all.map(stage => jobs.size_of(stage)) == [1, 1, 0, 1, 0, 0, 0]
}

test "a job that was passed over returns to its place, and a scheduled one goes to the back" {
  var jobs = JobTable.new(2)
  jobs.move(0, from: jobs.records[0].stage, to: :queued)
  jobs.move(0, from: jobs.records[0].stage, to: :in_progress(at(30)))
  is_passed_over = each(true, false)
  jobs.move(
    0,
    from: jobs.records[0].stage,
    to: if is_passed_over { :passed_over(at(5)) } else { :scheduled(at(5)) },
  )
  expect jobs.queue.first() is none and jobs.starts.first_time() == at(5)

  jobs.move(1, from: jobs.records[1].stage, to: :queued)
  jobs.move(0, from: jobs.records[0].stage, to: :queued)
  expect jobs.queue.first() == if is_passed_over { 0 } else { 1 }
  expect jobs.starts.first() is none and jobs.deadlines.first() is none
}

test "a job leaves a gap among those that are set aside, wherever it goes" {
  var jobs = JobTable.new(2)
  for slot in [Slot(1), Slot(0)] {
    jobs.move(slot, from: jobs.records[slot].stage, to: :queued)
    jobs.move(slot, from: jobs.records[slot].stage, to: :in_progress(at(30)))
    jobs.move(slot, from: jobs.records[slot].stage, to: :set_aside)
  }

  expect jobs.latest_gap is none
  jobs.move(0, from: jobs.records[0].stage, to: each(Destination.queued, Destination.vacant))
  expect jobs.latest_gap == Gap { id: 1, previous: 1 }
}
