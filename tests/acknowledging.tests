// Acknowledgments, and which job and ring a handle refers to.
import jobring { Ring, Settings, State }
import ./helpers { at, small, text_of }

test "jobs are delivered in order, and acknowledged in any" {
  var ring = Ring.new(small)
  first = ring.push("one")
  second = ring.push("second")
  expect ring.state(first) == :waiting and ring.used_bytes() == 9

  expect ring.deliver(at(0))?.job == first
  expect ring.deliver(at(0))?.job == second
  expect ring.deliver(at(0)) is none
  expect text_of(ring, first) == "one" and text_of(ring, second) == "second"

  expect ring.acknowledge(second)
  expect ring.state(second) == :acknowledged and ring.payload(second) is none
  expect ring.state(first) == :in_progress
  expect State.all.map(state => ring.count(state)) == [0, 1, 1, 0]
}

test "a late acknowledgment counts for its own job" {
  var ring = Ring.new(small)
  job = ring.push("job")
  _ = ring.deliver(at(0))
  ring.expire(at(10))
  expect ring.state(job) == :waiting and ring.count(:waiting) == 1
  if each(false, true) { expect ring.deliver(at(10))?.job == job }

  expect ring.acknowledge(job)
  expect ring.deliver(at(3600)) is none
}

test "a ring ignores another ring's handles" {
  var ring = Ring.new(Settings { ..small, ring_id: each(none, some(u32(0))) })
  var other = Ring.new(Settings { ..small, max_jobs: 9, ring_id: 1 })
  own = ring.push("own")
  for _ in 0..9 {
    foreign = other.push("x")
    expect not ring.acknowledge(foreign)
    expect ring.state(foreign) is none and ring.payload(foreign) is none
  }

  expect text_of(ring, own) == "own"
}

test "a late report doesn't reach a job in the ring that replaced its own" {
  var ring = Ring.new(small)
  _ = ring.push("old")
  late = try ring.deliver(at(0))

  ring = Ring.new(small)
  job = ring.push("new")
  _ = ring.deliver(at(0))
  expect not ring.reject(late)
  expect not ring.acknowledge(late.job)
  expect ring.state(job) == :in_progress and text_of(ring, job) == "new"
}

test "nor does it if the new ring was made from the old one's settings, id and all" {
  var ring = Ring.new(Settings { ..small, ring_id: 1 })
  late = ring.push("old")

  ring = Ring.new(ring.settings)
  job = ring.push("new")
  expect not ring.acknowledge(late)
  expect text_of(ring, job) == "new"
}
