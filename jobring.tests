const small = Settings { capacity: 16, max_jobs: 4, max_job_size: 8 }

fn Ring.text(self, job: Handle) -> Text? { (try @payload(job)).utf8_lossy() }

test "jobs are delivered in order, and acknowledged in any" {
  var ring = Ring.new(small)
  first = ring.push("one")
  second = ring.push("second")
  expect ring.state(first) == :waiting and ring.used_bytes() == 9

  expect ring.deliver()?.job == first
  expect ring.deliver()?.job == second
  expect ring.deliver() is none
  expect ring.text(first) == "one" and ring.text(second) == "second"

  expect ring.acknowledge(second)
  expect ring.state(second) == :acknowledged and ring.payload(second) is none
  expect ring.state(first) == :in_progress
  expect State.all.map(state => ring.count(state)) == [0, 1, 1]
}

test "a repeated acknowledgment doesn't remove the job that took over the slot" {
  var ring = Ring.new(small)
  gone = ring.push("gone")
  expect ring.acknowledge(gone)
  expect not ring.acknowledge(gone)

  heir = ring.push("heir")
  expect heir.slot == gone.slot
  expect not ring.acknowledge(gone)
  expect ring.text(heir) == "heir" and ring.state(gone) == :acknowledged
}

test "a ring ignores another ring's handles" {
  var ring = Ring.new(small), other = Ring.new(Settings { ..small, max_jobs: 9, ring_id: 1 })
  own = ring.push("own")
  for _ in 0..9 {
    foreign = other.push("x")
    expect not ring.acknowledge(foreign)
    expect ring.state(foreign) is none and ring.payload(foreign) is none
  }

  expect ring.text(own) == "own"
}

test "a refusal says which limit was met" {
  var ring = Ring.new(small)
  expect ring.push("123456789") fails :too_large
  _ = ring.push("12345678")
  _ = ring.push("12345678")
  expect ring.push("1") fails :no_room
  _ = ring.push("")
  _ = ring.push("")
  expect ring.push("") fails :too_many_jobs
  expect ring.count(:waiting) == 4
}

test "a ring may have no bytes, or no slots" {
  var no_bytes = Ring.new(Settings { capacity: 0, max_jobs: 1, max_job_size: 0 })
  job = no_bytes.push("")
  expect no_bytes.text(job) == ""

  var no_slots = Ring.new(Settings { ..small, max_jobs: 0 })
  expect no_slots.push("") fails :too_many_jobs
  expect no_slots.deliver() is none
}
