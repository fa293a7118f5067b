import ./tests/helpers { at }

test "a slot gets a new job each time that it stops being vacant, and is reused first" {
  var jobs = JobTable.new(3)
  jobs.add(0, :queued, attempts_left: 5)
  jobs.add(1, :scheduled(at(5)), attempts_left: 5)
  jobs.start_attempt(0, now: at(0), deadline: at(30))
  jobs.remove(0)
  expect jobs.first_at(:vacant) == 0

  jobs.add(0, :queued, attempts_left: 3)
  expect jobs.records[0] == Job { id: 2, stage: :queued, attempts_left: 3 }
  expect jobs.records[1] == Job { id: 1, stage: :scheduled, attempts_left: 5 }
  expect Stage.all.map(stage => jobs.size_of(stage)) == [1, 1, 0, 1, 0, 0, 0]
}

test "a job that was passed over returns to its place, and a scheduled one goes to the back" {
  var jobs = JobTable.new(2)
  jobs.add(0, :queued, attempts_left: 5)
  jobs.start_attempt(0, now: at(0), deadline: at(30))
  is_passed_over = each(true, false)
  if is_passed_over {
    jobs.undo_attempt(0, :passed_over(at(5)))
  } else {
    jobs.fail_attempt(0, :scheduled(at(5)))
  }

  expect jobs.queue.first() is none and jobs.starts.first_time() == at(5)

  jobs.add(1, :queued, attempts_left: 5)
  jobs.release_delayed(at(5))
  expect jobs.queue.first() == if is_passed_over { 0 } else { 1 }
  expect jobs.starts.first() is none and jobs.deadlines.first() is none
}

test "a job leaves a gap among those that are set aside, wherever it goes" {
  var jobs = JobTable.new(2)
  for slot in [Slot(1), Slot(0)] {
    jobs.add(slot, :queued, attempts_left: 1)
    jobs.start_attempt(slot, now: at(0), deadline: at(30))
  }

  jobs.time_out(at(30))
  expect jobs.latest_gap is none
  if each(false, true) { jobs.revive(0, attempts_left: 1) } else { jobs.remove(0) }
  expect jobs.latest_gap == Gap { id: 1, previous: 1 }
}
