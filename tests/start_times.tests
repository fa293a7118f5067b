// Jobs that are delayed until their start times.
import jobring { Ring, Settings }
import ./helpers { at, drain, text_of, usual }

test "delayed jobs join the back of the line, in order of their start times" {
  var ring = Ring.new(usual)
  a = ring.push_at("A", at(10))
  b = ring.push("B")
  c = ring.push_at("C", at(5))
  d = ring.push_at("D", at(10))
  expect ring.count(:waiting) == 4 and ring.delayed_count() == 3 and ring.next_deadline() == at(5)
  expect ring.state(a) == :waiting and ring.start_time(a) == at(10) and ring.start_time(b) is none

  expect ring.deliver(at(0))?.job == b
  expect ring.deliver(at(4)) is none
  e = ring.push("E")
  expect drain(edit ring, at(10)) == [(e, 1), (c, 1), (a, 1), (d, 1)]
  expect ring.delayed_count() == 0 and ring.next_deadline() == at(30)
}

test "a delayed job keeps its start time and its bytes when it's moved" {
  var ring = Ring.new(Settings { ..usual, capacity: 100, max_job_size: 60 })
  a = ring.push_at("0123456789", at(50))
  b = ring.push("b".repeat(60))
  c = ring.push("c".repeat(10))
  expect ring.acknowledge(b)
  d = ring.push("d".repeat(60))
  expect ring.relocated_bytes() == 10 and ring.start_time(a) == at(50)

  expect drain(edit ring, at(49)) == [(c, 1), (d, 1)]
  expect ring.deliver(at(50))?.job == a
  expect text_of(ring, a) == "0123456789"
}

test "a start time goes with its job, and a job that has joined the line stays there" {
  var ring = Ring.new(usual)
  a = ring.push_at("A", at(10))
  expect ring.acknowledge(a)
  b = ring.push_at("B", at(20))
  expect not ring.acknowledge(a)
  expect ring.start_time(a) is none and ring.next_deadline() == at(20)
  expect ring.deliver(at(10)) is none

  ring.expire(at(20))
  expect ring.start_time(b) is none
  expect ring.deliver(at(19))?.job == b
  expect ring.next_deadline() == at(49)
}

test "a start time that has passed only counts once the ring is next told so" {
  var ring = Ring.new(usual)
  ring.expire(at(100))
  late = ring.push_at("late", at(10))
  expect ring.start_time(late) == at(10)
  expect ring.deliver(at(10) - 1us) is none

  plain = ring.push("plain")
  expect drain(edit ring, at(10)) == [(plain, 1), (late, 1)]
}

test "a job that timed out goes before one that started earlier" {
  var ring = Ring.new(usual)
  slow = ring.push("slow")
  _ = ring.deliver(at(0))
  delayed = ring.push_at("delayed", at(1))
  if each(false, true) { ring.expire(at(1)) }
  expect drain(edit ring, at(30)) == [(slow, 2), (delayed, 1)]
}

test "a job may start at the latest possible time" {
  var ring = Ring.new(usual)
  job = ring.push_at("job", MonotonicTime.distant_future())
  expect not ring.revive(job)
  expect ring.deliver(MonotonicTime.distant_future() - 1us) is none
  expect ring.deliver(MonotonicTime.distant_future())?.job == job
}

test "equal start times go in the order of the delays, and not of the pushes" {
  var ring = Ring.new(usual)
  a = ring.push("A")
  b = ring.push("B")
  (first, second) = (try ring.deliver(at(0)), try ring.deliver(at(0)))
  expect ring.reject_until(second, at(10))
  c = ring.push_at("C", at(10))
  later = ring.push_at("later", at(11))
  expect ring.reject_until(first, at(10))
  expect drain(edit ring, at(11)) == [(b, 2), (c, 1), (a, 2), (later, 1)]
}
