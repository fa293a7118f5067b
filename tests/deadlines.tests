// When a delivery times out, and asking for more time.
import jobring { Ring, Settings }
import ./helpers { at, drain, one_attempt, small, usual, with_pauses }

test "deadlines are kept even if the times arrive out of order" {
  var ring = Ring.new(small)
  jobs = [ring.push("a"), ring.push("b"), ring.push("c")]
  for time in [86_400, 1, 2] { _ = ring.deliver(at(time)) }

  ring.expire(at(11))
  expect jobs.map(job => ring.state(job)) == [:in_progress, :waiting, :in_progress]
  expect ring.next_deadline() == at(12)
}

test "jobs with the same deadline time out in the order that they were delivered" {
  var ring = Ring.new(small)
  jobs = [ring.push("a"), ring.push("b"), ring.push("c"), ring.push("d")]
  for time in [1, 2, 1, 1] { _ = ring.deliver(at(time)) }
  for index in [0, 2, 3, 1] { expect ring.deliver(at(12))?.job == jobs[index] }
}

test "a timeout may be as good as forever" {
  var ring = Ring.new(Settings { ..small, timeout: Duration.from_ms(Int.max_value()) })
  _ = ring.push("job")
  expect ring.deliver(at(3600)) is not none
  expect ring.deliver(MonotonicTime.distant_future() - 1us) is none
}

test "more time never shortens a deadline, or reaches a later delivery" {
  var ring = Ring.new(usual)
  a = ring.push("A")
  b = ring.push("B")
  first = try ring.deliver(at(0))
  _ = ring.deliver(at(10))
  expect ring.extend(first, at(40)) and ring.extend(first, at(35))
  expect ring.next_deadline() == at(40)
  expect ring.deliver(at(39)) is none

  c = ring.push("C")
  for (job, attempt) in [(a, 2), (b, 2), (c, 1)] {
    delivery = try ring.deliver(at(40))
    expect delivery.job == job and delivery.attempt == attempt
  }

  expect not ring.extend(first, at(500))
  ring.expire(at(70) - 1us)
  expect ring.state(a) == :in_progress
  ring.expire(at(70))
  expect ring.state(a) == :waiting
}

test "a delivery that has ended gets no more time" {
  var ring = Ring.new(each(usual, with_pauses(1s, 1s), one_attempt))
  job = ring.push("job")
  delivery = try ring.deliver(at(0))
  match each(0..3) {
    0 => expect ring.acknowledge(job)
    1 => expect ring.reject(delivery)
    else => ring.expire(at(30))
  }

  before = (ring.state(job), ring.next_deadline())
  expect not ring.extend(delivery, at(500))
  expect (ring.state(job), ring.next_deadline()) == before
}

test "deliveries at the latest possible time give each job once" {
  var ring = Ring.new(usual)
  latest = MonotonicTime.distant_future()
  (a, b) = (ring.push_at("A", at(10)), ring.push_at("B", at(20)))
  (first, second) = (try ring.deliver(latest), try ring.deliver(latest))
  expect (first.job, first.attempt, second.job, second.attempt) == (a, 1, b, 1)
  expect ring.deliver(latest) is none

  ring.expire(latest)
  expect ring.count(:in_progress) == 2 and ring.next_deadline() is none
  expect ring.reject(first)
  again = try ring.deliver(latest)
  expect again.job == a and again.attempt == 2
}

test "they take back a job that was already in progress, or set it aside" {
  is_last_attempt = each(false, true)
  var ring = Ring.new(if is_last_attempt { one_attempt } else { usual })
  a = ring.push("A")
  expect ring.deliver(at(0))?.job == a
  (b, c) = (ring.push_at("B", at(100)), ring.push("C"))

  offers = drain(edit ring, MonotonicTime.distant_future())
  if is_last_attempt {
    expect offers == [(c, 1), (b, 1)] and ring.state(a) == :set_aside
  } else {
    expect offers == [(a, 2), (c, 1), (b, 1)]
  }
}

test "a deadline there never comes, however the delivery got it, but a start time does" {
  latest = MonotonicTime.distant_future()
  (timeout, now, asked) = each(
    (30s, latest - 30s, at(0)),
    (30s, latest - 1us, at(0)),
    (Duration.from_ms(Int.max_value()), at(0), at(0)),
    (30s, at(0), latest),
  )

  var ring = Ring.new(Settings { ..usual, timeout })
  job = ring.push("job")
  delivery = try ring.deliver(now)
  expect ring.extend(delivery, asked) and ring.next_deadline() is none
  expect ring.deliver(latest) is none and ring.state(job) == :in_progress

  delayed = ring.push_at("delayed", latest)
  expect ring.next_deadline() == latest and drain(edit ring, latest) == [(delayed, 1)]
  expect ring.hand_back_until(delivery, latest)
  expect ring.next_deadline() == latest and drain(edit ring, latest) == [(job, 1)]
}

test "a deadline just before it does come" {
  var ring = Ring.new(usual)
  latest = MonotonicTime.distant_future()
  job = ring.push("job")
  _ = ring.deliver(latest - 30s - 1us)
  expect ring.next_deadline() == latest - 1us and drain(edit ring, latest) == [(job, 2)]
}
