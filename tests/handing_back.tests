// Workers that hand jobs back.
import jobring { Handle, Ring, Settings }
import ./helpers { at, drain, one_attempt, text_of, usual, with_pauses }

test "a job that's handed back goes to the back, and gets the same attempt and a whole timeout" {
  var ring = Ring.new(usual)
  a = ring.push("A")
  b = ring.push("B")
  delivery = try ring.deliver(at(0))
  expect delivery.job == a and delivery.attempt == 1
  expect ring.hand_back(delivery)
  expect ring.count(:waiting) == 2 and ring.count(:in_progress) == 0
  expect ring.next_deadline() is none

  expect drain(edit ring, at(5)) == [(b, 1), (a, 1)]
  ring.expire(at(35) - 1us)
  expect ring.count(:in_progress) == 2
  ring.expire(at(35))
  expect ring.count(:in_progress) == 0
}

test "a last attempt can be handed back any number of times, and so can a revived job's" {
  var ring = Ring.new(one_attempt)
  a = ring.push("A")
  for _ in 0..1000 {
    delivery = try ring.deliver(at(0))
    expect delivery.attempt == 1 and ring.hand_back(delivery)
    expect ring.state(a) == :waiting
  }

  expect ring.reject(try ring.deliver(at(0)))
  expect ring.state(a) == :set_aside

  expect ring.revive(a)
  revived = try ring.deliver(at(0))
  expect revived.attempt == 2 and ring.hand_back(revived)
  expect drain(edit ring, at(0)) == [(a, 2)]
}

test "handing back brings no pause, and adds nothing to the doubling" {
  var ring = Ring.new(with_pauses(1s, 60s))
  a = ring.push("A")
  expect ring.reject(try ring.deliver(at(0)))
  second = try ring.deliver(at(1))
  expect second.attempt == 2 and ring.hand_back(second)
  expect ring.start_time(a) is none

  again = try ring.deliver(at(2))
  expect again.attempt == 2 and ring.reject(again)
  expect ring.start_time(a) == at(4)
}

test "a delivery that timed out, or whose job is gone, can't be handed back" {
  var ring = Ring.new(usual)
  a = ring.push("A")
  first = try ring.deliver(at(0))
  ring.expire(at(30))
  expect not ring.hand_back(first)

  second = try ring.deliver(at(30))
  expect second.attempt == 2
  expect ring.acknowledge(a)
  expect not ring.hand_back(second)
  expect ring.state(a) == :acknowledged
}

test "a delivery that was handed back doesn't reach the next, which has its attempt number" {
  var ring = Ring.new(one_attempt)
  job = ring.push("job")
  first = try ring.deliver(at(0))
  expect ring.hand_back(first)
  expect not ring.hand_back(first)
  second = try ring.deliver(at(0))
  expect second.job == job and second.attempt == first.attempt and second != first

  expect not ring.hand_back(first) and not ring.extend(first, at(500))
  expect not ring.reject(first) and not ring.reject_until(first, at(500))
  expect not ring.hand_back_until(first, at(500))
  expect ring.state(job) == :in_progress and ring.next_deadline() == at(30)
  expect ring.acknowledge(first.job)
}

test "a job that's handed back loses the place that a timeout gave it, and any more time" {
  var ring = Ring.new(usual)
  slow = ring.push("slow")
  _ = ring.deliver(at(0))
  other = ring.push("other")
  delivery = try ring.deliver(at(30))
  expect delivery.job == slow and ring.extend(delivery, at(500)) and ring.hand_back(delivery)

  expect drain(edit ring, at(31)) == [(other, 1), (slow, 2)]
  ring.expire(at(61))
  expect ring.state(slow) == :waiting
}

test "a job with the most attempts that there can be is handed back like any other" {
  var ring = Ring.new(Settings { ..with_pauses(1s, 60s), max_attempts: u32.max_value() })
  job = ring.push("job")
  expect ring.hand_back(try ring.deliver(at(0)))
  expect ring.reject(try ring.deliver(at(0)))
  expect ring.start_time(job) == at(1)
}

test "a job that's handed back with a start time is delayed, but has its place in line" {
  var ring = Ring.new(each(usual, with_pauses(1s, 60s), one_attempt))
  a = ring.push("A")
  b = ring.push_at("B", at(10))
  expect ring.hand_back_until(try ring.deliver(at(0)), at(10))
  expect ring.delayed_count() == 2 and ring.next_deadline() == at(10)
  expect ring.deliver(at(9)) is none
  expect drain(edit ring, at(10)) == [(a, 1), (b, 1)]
}

test "it's delayed even if its start time has passed, or is the latest possible" {
  var ring = Ring.new(usual)
  job = ring.push("job")
  start = each(at(10), MonotonicTime.distant_future())
  expect ring.hand_back_until(try ring.deliver(at(100)), start)
  expect ring.start_time(job) == start and ring.deliver(start - 1us) is none
  expect ring.deliver(start)?.attempt == 1
}

test "it's passed over until its time, and then goes ahead of just those that came later" {
  var ring = Ring.new(usual)
  (a, b, c) = (ring.push("A"), ring.push("B"), ring.push("C"))
  expect ring.hand_back_until(try ring.deliver(at(0)), at(10))
  d = ring.push("D")
  e = ring.push_at("E", at(5))
  expect ring.deliver(at(9))?.job == b
  expect drain(edit ring, at(10)) == [(c, 1), (a, 1), (d, 1), (e, 1)]
}

test "jobs keep the order that they were handed back in, behind any that timed out" {
  var ring = Ring.new(usual)
  (a, b, c) = (ring.push("A"), ring.push("B"), ring.push("C"))
  (first, second) = (try ring.deliver(at(0)), try ring.deliver(at(0)))
  expect ring.deliver(at(0))?.job == c
  expect ring.hand_back_until(first, at(20)) and ring.hand_back_until(second, at(10))
  d = ring.push("D")
  expect drain(edit ring, at(30)) == [(c, 2), (a, 1), (b, 1), (d, 1)]
}

test "a job that's passed over keeps its start time, its place and its bytes when it's moved" {
  var ring = Ring.new(usual)
  (a, x, b) = (ring.push("0123456789"), ring.push("x".repeat(600)), ring.push("B"))
  delivery = try ring.deliver(at(0))
  expect delivery.job == a and ring.hand_back_until(delivery, at(10))
  c = ring.push("C")
  expect ring.acknowledge(x)
  d = ring.push("d".repeat(900))

  expect ring.relocated_bytes() == 10 and ring.start_time(a) == at(10)
  expect drain(edit ring, at(10)) == [(b, 1), (a, 1), (c, 1), (d, 1)]
  expect text_of(ring, a) == "0123456789"
}

test "if it's acknowledged, the next job in its slot gets neither its start time nor its place" {
  var ring = Ring.new(Settings { ..usual, max_jobs: 2 })
  a = ring.push("A")
  expect ring.hand_back_until(try ring.deliver(at(0)), at(10))
  b = ring.push("B")
  expect ring.acknowledge(a)
  expect ring.delayed_count() == 0 and ring.next_deadline() is none

  c = ring.push_at("C", at(10))
  expect drain(edit ring, at(10)) == [(b, 1), (c, 1)]
}

test "if it's later rejected with a start time, it doesn't get that place again" {
  var ring = Ring.new(usual)
  a = ring.push("A")
  expect ring.hand_back_until(try ring.deliver(at(0)), at(10))
  expect ring.reject_until(try ring.deliver(at(10)), at(20))
  b = ring.push("B")
  expect drain(edit ring, at(20)) == [(b, 1), (a, 2)]
}

test "a service that takes ten jobs a second gets them in order and on attempt 1, as new ones come" {
  (new_jobs, seconds) = each((0, 10), (10, 600))
  var ring = Ring.new(Settings { ..usual, max_jobs: 100 })
  var pushed = List<Handle>(), acknowledged = List<Handle>()
  for second in 0..seconds {
    for _ in 0..(if second == 0 { 100 } else { new_jobs }) { pushed.push(ring.push("job")) }

    var taken = 0
    while ring.deliver(at(second)) is some(delivery) {
      expect delivery.attempt == 1
      taken += 1
      if taken <= 10 {
        expect ring.acknowledge(delivery.job)
        acknowledged.push(delivery.job)
      } else {
        expect ring.hand_back_until(delivery, at(second + 1))
      }
    }

    expect acknowledged[10 * second..] == pushed[10 * second..10 * (second + 1)]
    expect ring.count(:set_aside) == 0
  }
}
