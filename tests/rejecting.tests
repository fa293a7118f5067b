// Deliveries that fail, and the pauses that follow them.
import jobring { Ring, Settings }
import ./helpers { at, small, usual, with_pauses }

test "a rejected job goes to the back of the line" {
  var ring = Ring.new(small)
  jobs = [ring.push("a"), ring.push("b")]
  expect ring.reject(try ring.deliver(at(0)))
  expect ring.deliver(at(0))?.job == jobs[1]
  expect ring.deliver(at(0))?.job == jobs[0]
}

test "a late rejection doesn't take a job from its next worker" {
  var ring = Ring.new(Settings { ..small, max_attempts: 1 })
  job = ring.push("job")
  late = try ring.deliver(at(0))
  ring.expire(at(10))
  expect ring.revive(job)
  expect ring.deliver(at(10))?.job == job

  expect not ring.reject(late)
  expect ring.state(job) == :in_progress
}

test "a rejection may name a start time, unless that was the last attempt" {
  var ring =
    Ring.new(Settings { ..each(usual, with_pauses(1s, 1h), with_pauses(1h, 1h)), max_attempts: 2 })
  job = ring.push("job")
  first = try ring.deliver(at(0))
  expect ring.reject_until(first, at(100))
  expect not ring.reject_until(first, at(200))
  expect ring.start_time(job) == at(100) and ring.deliver(at(99)) is none

  expect ring.reject_until(try ring.deliver(at(100)), at(200))
  expect ring.state(job) == :set_aside and ring.start_time(job) is none
  expect ring.next_deadline() is none
}

test "the pause doubles up to the longest, and starts again when the job is revived" {
  var ring = Ring.new(with_pauses(1s, 5s)), delivered_at = List<Int>()
  job = ring.push("job")
  for second in 0..=12 {
    delivery = ring.deliver(at(second)) else continue
    delivered_at.push(second)
    expect ring.reject(delivery)
  }

  expect delivered_at == [0, 1, 3, 7, 12] and ring.state(job) == :set_aside
  expect ring.revive(job) and ring.start_time(job) is none
  delivery = try ring.deliver(at(20))
  expect delivery.attempt == 6
  expect ring.reject(delivery)
  expect ring.start_time(job) == at(21)
}

test "a timeout brings no pause, but counts towards the doubling" {
  var ring = Ring.new(with_pauses(1s, 60s))
  job = ring.push("A")
  _ = ring.deliver(at(0))
  second = try ring.deliver(at(30))
  expect second.attempt == 2
  expect ring.reject(second)
  expect ring.start_time(job) == at(32)

  expect ring.reject_until(try ring.deliver(at(32)), at(100))
  expect ring.deliver(at(99)) is none
  expect ring.deliver(at(100))?.attempt == 4
}

test "the pause stays at the longest for any number of attempts" {
  var ring = Ring.new(Settings { ..with_pauses(1s, 3600s), max_attempts: 100 })
  var now = at(0), pauses = List<Duration>()
  job = ring.push("job")
  for _ in 1..=99 {
    expect ring.reject(try ring.deliver(now))
    start = try ring.start_time(job)
    pauses.push(start - now)
    now = start
  }

  expect pauses[11] == 2048s and pauses[12..].all(pause => pause == 3600s)
  expect ring.reject(try ring.deliver(now))
  expect ring.state(job) == :set_aside
}

test "a pause is counted from the delivery even if its deadline was cut short, and stops too" {
  var ring = Ring.new(with_pauses(2s, 60s))
  latest = MonotonicTime.distant_future()
  job = ring.push("job")
  expect ring.reject(try ring.deliver(latest - 3s))
  expect ring.start_time(job) == latest - 1s
  expect ring.reject(try ring.deliver(latest - 1s))
  expect ring.start_time(job) == latest
}

test "more time doesn't change when a pause is counted from, or how long it is" {
  var ring = Ring.new(with_pauses(1s, 60s))
  job = ring.push("job")
  delivery = try ring.deliver(at(5))
  expect ring.extend(delivery, at(500))
  expect ring.reject(delivery)
  expect ring.start_time(job) == at(6) and ring.next_deadline() == at(6)
}
