// Jobs that wait for their time, as a program that imports the package sees them.
import jobring { Ring, Settings }
import ./helpers { at, drain, one_attempt, text_of, usual, with_pauses }

test "delayed jobs join the back of the line, in order of their start times" {
  var ring = Ring.new(usual)
  a = ring.push_at("A", at(10))
  b = ring.push("B")
  c = ring.push_at("C", at(5))
  d = ring.push_at("D", at(10))
  expect ring.count(:waiting) == 4 and ring.delayed_count() == 3 and ring.next_deadline() == at(5)
  expect ring.state(a) == :waiting and ring.start_time(a) == at(10) and ring.start_time(b) is none

  expect ring.deliver(at(0))?.job == b
  expect ring.deliver(at(4)) is none
  e = ring.push("E")
  expect drain(edit ring, at(10)) == [(e, 1), (c, 1), (a, 1), (d, 1)]
  expect ring.delayed_count() == 0 and ring.next_deadline() == at(30)
}

test "a delayed job keeps its start time and its bytes when it's moved" {
  var ring = Ring.new(Settings { ..usual, capacity: 100, max_job_size: 60 })
  a = ring.push_at("0123456789", at(50))
  b = ring.push("b".repeat(60))
  c = ring.push("c".repeat(10))
  expect ring.acknowledge(b)
  d = ring.push("d".repeat(60))
  expect ring.relocated_bytes() == 10 and ring.start_time(a) == at(50)

  expect drain(edit ring, at(49)) == [(c, 1), (d, 1)]
  expect ring.deliver(at(50))?.job == a
  expect text_of(ring, a) == "0123456789"
}

test "a start time goes with its job, and a job that has joined the line stays there" {
  var ring = Ring.new(usual)
  a = ring.push_at("A", at(10))
  expect ring.acknowledge(a)
  b = ring.push_at("B", at(20))
  expect not ring.acknowledge(a)
  expect ring.start_time(a) is none and ring.next_deadline() == at(20)
  expect ring.deliver(at(10)) is none

  ring.expire(at(20))
  expect ring.start_time(b) is none
  expect ring.deliver(at(19))?.job == b
  expect ring.next_deadline() == at(49)
}

test "a start time that has passed only counts once the ring is next told so" {
  var ring = Ring.new(usual)
  ring.expire(at(100))
  late = ring.push_at("late", at(10))
  expect ring.start_time(late) == at(10)
  expect ring.deliver(at(10) - 1us) is none

  plain = ring.push("plain")
  expect drain(edit ring, at(10)) == [(plain, 1), (late, 1)]
}

test "a job that timed out goes before one that started earlier" {
  var ring = Ring.new(usual)
  slow = ring.push("slow")
  _ = ring.deliver(at(0))
  delayed = ring.push_at("delayed", at(1))
  if each(false, true) { ring.expire(at(1)) }
  expect drain(edit ring, at(30)) == [(slow, 2), (delayed, 1)]
}

test "a job may start at the latest possible time" {
  var ring = Ring.new(usual)
  job = ring.push_at("job", MonotonicTime.distant_future())
  expect not ring.revive(job)
  expect ring.deliver(MonotonicTime.distant_future() - 1us) is none
  expect ring.deliver(MonotonicTime.distant_future())?.job == job
}

test "deliveries at the latest possible time give each job once" {
  var ring = Ring.new(usual)
  latest = MonotonicTime.distant_future()
  (a, b) = (ring.push_at("A", at(10)), ring.push_at("B", at(20)))
  (first, second) = (try ring.deliver(latest), try ring.deliver(latest))
  expect (first.job, first.attempt, second.job, second.attempt) == (a, 1, b, 1)
  expect ring.deliver(latest) is none

  ring.expire(latest)
  expect ring.count(:in_progress) == 2 and ring.next_deadline() is none
  expect ring.reject(first)
  again = try ring.deliver(latest)
  expect again.job == a and again.attempt == 2
}

test "a deadline there never comes, however the delivery got it, but a start time does" {
  latest = MonotonicTime.distant_future()
  (timeout, now, asked) = each(
    (30s, latest - 30s, at(0)),
    (30s, latest - 1us, at(0)),
    (Duration.from_ms(Int.max_value()), at(0), at(0)),
    (30s, at(0), latest),
  )

  var ring = Ring.new(Settings { ..usual, timeout })
  job = ring.push("job")
  delivery = try ring.deliver(now)
  expect ring.extend(delivery, asked) and ring.next_deadline() is none
  expect ring.deliver(latest) is none and ring.state(job) == :in_progress

  delayed = ring.push_at("delayed", latest)
  expect ring.next_deadline() == latest and drain(edit ring, latest) == [(delayed, 1)]
  expect ring.hand_back_until(delivery, latest)
  expect ring.next_deadline() == latest and drain(edit ring, latest) == [(job, 1)]
}

test "a deadline just before it does come" {
  var ring = Ring.new(usual)
  latest = MonotonicTime.distant_future()
  job = ring.push("job")
  _ = ring.deliver(latest - 30s - 1us)
  expect ring.next_deadline() == latest - 1us and drain(edit ring, latest) == [(job, 2)]
}

test "a rejection may name a start time, unless that was the last attempt" {
  var ring =
    Ring.new(Settings { ..each(usual, with_pauses(1s, 1h), with_pauses(1h, 1h)), max_attempts: 2 })
  job = ring.push("job")
  first = try ring.deliver(at(0))
  expect ring.reject_until(first, at(100))
  expect not ring.reject_until(first, at(200))
  expect ring.start_time(job) == at(100) and ring.deliver(at(99)) is none

  expect ring.reject_until(try ring.deliver(at(100)), at(200))
  expect ring.state(job) == :set_aside and ring.start_time(job) is none
  expect ring.next_deadline() is none
}

test "equal start times go in the order of the delays, and not of the pushes" {
  var ring = Ring.new(usual)
  a = ring.push("A")
  b = ring.push("B")
  (first, second) = (try ring.deliver(at(0)), try ring.deliver(at(0)))
  expect ring.reject_until(second, at(10))
  c = ring.push_at("C", at(10))
  later = ring.push_at("later", at(11))
  expect ring.reject_until(first, at(10))
  expect drain(edit ring, at(11)) == [(b, 2), (c, 1), (a, 2), (later, 1)]
}

test "the pause doubles up to the longest, and starts again when the job is revived" {
  var ring = Ring.new(with_pauses(1s, 5s)), delivered_at = List<Int>()
  job = ring.push("job")
  for second in 0..=12 {
    delivery = ring.deliver(at(second)) else continue
    delivered_at.push(second)
    expect ring.reject(delivery)
  }

  expect delivered_at == [0, 1, 3, 7, 12] and ring.state(job) == :set_aside
  expect ring.revive(job) and ring.start_time(job) is none
  delivery = try ring.deliver(at(20))
  expect delivery.attempt == 6
  expect ring.reject(delivery)
  expect ring.start_time(job) == at(21)
}

test "a timeout brings no pause, but counts towards the doubling" {
  var ring = Ring.new(with_pauses(1s, 60s))
  job = ring.push("A")
  _ = ring.deliver(at(0))
  second = try ring.deliver(at(30))
  expect second.attempt == 2
  expect ring.reject(second)
  expect ring.start_time(job) == at(32)

  expect ring.reject_until(try ring.deliver(at(32)), at(100))
  expect ring.deliver(at(99)) is none
  expect ring.deliver(at(100))?.attempt == 4
}

test "the pause stays at the longest for any number of attempts" {
  var ring = Ring.new(Settings { ..with_pauses(1s, 3600s), max_attempts: 100 })
  var now = at(0), pauses = List<Duration>()
  job = ring.push("job")
  for _ in 1..=99 {
    expect ring.reject(try ring.deliver(now))
    start = try ring.start_time(job)
    pauses.push(start - now)
    now = start
  }

  expect pauses[11] == 2048s and pauses[12..].all(pause => pause == 3600s)
  expect ring.reject(try ring.deliver(now))
  expect ring.state(job) == :set_aside
}

test "a pause is counted from the delivery even if its deadline was cut short, and stops too" {
  var ring = Ring.new(with_pauses(2s, 60s))
  latest = MonotonicTime.distant_future()
  job = ring.push("job")
  expect ring.reject(try ring.deliver(latest - 3s))
  expect ring.start_time(job) == latest - 1s
  expect ring.reject(try ring.deliver(latest - 1s))
  expect ring.start_time(job) == latest
}

test "more time never shortens a deadline, or reaches a later delivery" {
  var ring = Ring.new(usual)
  a = ring.push("A")
  b = ring.push("B")
  first = try ring.deliver(at(0))
  _ = ring.deliver(at(10))
  expect ring.extend(first, at(40)) and ring.extend(first, at(35))
  expect ring.next_deadline() == at(40)
  expect ring.deliver(at(39)) is none

  c = ring.push("C")
  for (job, attempt) in [(a, 2), (b, 2), (c, 1)] {
    delivery = try ring.deliver(at(40))
    expect delivery.job == job and delivery.attempt == attempt
  }

  expect not ring.extend(first, at(500))
  ring.expire(at(70) - 1us)
  expect ring.state(a) == :in_progress
  ring.expire(at(70))
  expect ring.state(a) == :waiting
}

test "a delivery that has ended gets no more time" {
  var ring = Ring.new(each(usual, with_pauses(1s, 1s), one_attempt))
  job = ring.push("job")
  delivery = try ring.deliver(at(0))
  match each(0..3) {
    0 => expect ring.acknowledge(job)
    1 => expect ring.reject(delivery)
    else => ring.expire(at(30))
  }

  before = (ring.state(job), ring.next_deadline())
  expect not ring.extend(delivery, at(500))
  expect (ring.state(job), ring.next_deadline()) == before
}

test "more time doesn't change when a pause is counted from, or how long it is" {
  var ring = Ring.new(with_pauses(1s, 60s))
  job = ring.push("job")
  delivery = try ring.deliver(at(5))
  expect ring.extend(delivery, at(500))
  expect ring.reject(delivery)
  expect ring.start_time(job) == at(6) and ring.next_deadline() == at(6)
}

// A port's operations have no default arguments, so another parameter would break such a program.
shared port Queue = Ring { push, deliver, reject }

test "a program that shares a ring's own methods through a port still builds"
    with Queue = Ring.new(usual) {
  job = Queue.push("job")
  expect Queue.reject(try Queue.deliver(at(0)))
  expect Queue.deliver(at(0))?.job == job
}

// Stet only allows that for a type whose `==` compares all of its fields.
test "a program that uses handles and deliveries as keys still builds" {
  var ring = Ring.new(usual)
  jobs = Set.of([ring.push("job")])
  delivery = try ring.deliver(at(0))
  deliveries = Set.of([delivery])
  expect jobs.has(delivery.job) and deliveries.has(delivery)
  expect not deliveries.has(try ring.deliver(at(30)))
}
