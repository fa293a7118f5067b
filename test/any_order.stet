// Gives large rings their times out of order. If a call took a step for each job that has a timer,
// these would take many times their limits, which leave room for a slow machine.
import jobring { Attempts, Delivery, Handle, Ring, Settings }
import random

fn ring_for(max_jobs: Size, max_attempts: Attempts = 5) -> Ring {
  Ring.new(Settings { capacity: 0, max_jobs, max_job_size: 0, timeout: 30s, max_attempts })
}

fn check_time(name: Str, began: MonotonicTime, limit: Duration) {
  taken = Clock.monotonic() - began
  Console.print("{name}: {taken}")
  if taken > limit { panic("that took too long") }
}

fn deliver_with_stale_times() {
  batch = 80_000
  var ring = ring_for(2 * batch), jobs = List<Handle>()
  for _ in 0..2 * batch { jobs.push(ring.push("")) }

  began = Clock.monotonic()
  for now in [began, began - 1us] {
    for _ in 0..batch { _ = ring.deliver(now) }
  }

  ring.expire(began + 30s - 1us)
  if ring.count(:in_progress) != batch { panic("a deadline wasn't exact") }
  for job in jobs[batch..] + jobs[..batch] {
    if ring.deliver(began + 30s)?.job != job { panic("a job timed out in the wrong order") }
  }

  check_time("stale times", began, 1s)
}

fn start_in_shuffled_order() {
  count = 1_000_000
  var offsets = List.filled_by(count, offset => offset), rng = random.new(1)
  rng.shuffle(edit offsets)

  began = Clock.monotonic()
  var ring = ring_for(count)
  for offset in offsets { _ = ring.push_at("", began + offset * 1ms) }
  for offset in 0..count {
    delivery = ring.deliver(began + (count - 1) * 1ms) else panic("a job was lost")
    if offsets[delivery.job.id] != offset { panic("a job started out of order") }
  }

  check_time("shuffled start times", began, 10s)
}

// Every job gets more time, or a start time, at random. Then they're all acknowledged at random.
fn report_in_shuffled_order() {
  count = 500_000
  var ring = ring_for(count), deliveries = List<Delivery>(), rng = random.new(2)
  began = Clock.monotonic()
  for _ in 0..count {
    _ = ring.push("")
    deliveries.push(ring.deliver(began) else panic("a job was lost"))
  }

  rng.shuffle(edit deliveries)
  for number, delivery in deliveries {
    time = began + 30s + rng.below(count) * 1ms
    is_current = if number % 2 == 0 {
      ring.extend(delivery, time)
    } else {
      ring.reject_until(delivery, time)
    }

    if not is_current { panic("a delivery ended too soon") }
  }

  rng.shuffle(edit deliveries)
  var next = began
  for delivery in deliveries {
    earliest = ring.next_deadline() else panic("a timer was lost")
    if earliest < next { panic("the next deadline wasn't the earliest") }
    next = earliest
    _ = ring.acknowledge(delivery.job)
  }

  if ring.next_deadline() is not none { panic("a timer outlived its job") }
  check_time("shuffled reports", began, 10s)
}

// Every job is handed back on its only attempt: first to the line, and then with a random start.
fn hand_back_in_shuffled_order() {
  count = 500_000
  var ring = ring_for(count, max_attempts: 1), rng = random.new(3)
  began = Clock.monotonic()
  for _ in 0..count { _ = ring.push("") }

  for is_delayed in [false, true] {
    var deliveries = List<Delivery>()
    while ring.deliver(began) is some(delivery) { deliveries.push(delivery) }
    rng.shuffle(edit deliveries)
    for delivery in deliveries {
      is_current = if is_delayed {
        ring.hand_back_until(delivery, began + rng.below(count) * 1ms)
      } else {
        ring.hand_back(delivery)
      }

      if not is_current { panic("a delivery ended too soon") }
    }
  }

  if ring.delayed_count() != count { panic("a job wasn't delayed") }
  for _ in 0..count {
    if ring.deliver(began + count * 1ms)?.attempt != 1 { panic("a job lost its attempt") }
  }

  check_time("shuffled hand-backs", began, 10s)
}

// Each job takes its place as it's handed back, and they return to those in no order at all.
fn return_in_shuffled_order() {
  count = 1_000_000
  var offsets = List.filled_by(count, offset => offset), rng = random.new(4)
  rng.shuffle(edit offsets)

  began = Clock.monotonic()
  var ring = ring_for(count), deliveries = List<Delivery>()
  for _ in 0..count { _ = ring.push("") }
  while ring.deliver(began) is some(delivery) { deliveries.push(delivery) }
  rng.shuffle(edit deliveries)
  for number, delivery in deliveries {
    if not ring.hand_back_until(delivery, began + offsets[number] * 1ms) {
      panic("a delivery ended too soon")
    }
  }

  for delivery in deliveries {
    if ring.deliver(began + (count - 1) * 1ms)?.job != delivery.job {
      panic("a job lost its place")
    }
  }

  check_time("shuffled returns", began, 20s)
}

// A job at the back of the line is delivered again and again, past many that aren't due.
fn deliver_past_delayed_jobs() {
  count = 200_000
  var ring = ring_for(count + 1)
  began = Clock.monotonic()
  for _ in 0..count {
    _ = ring.push("")
    _ = ring.hand_back_until(ring.deliver(began) else panic("a job was lost"), began + 1h)
  }

  job = ring.push("")
  for _ in 0..count {
    delivery = ring.deliver(began) else panic("a job was held up")
    if delivery.job != job { panic("a job was handed out early") }
    _ = ring.hand_back_until(delivery, began)
  }

  check_time("jobs passed over", began, 1s)
}

// None of these deadlines comes, and no call looks through them for one that does.
fn deliver_at_the_latest_time() {
  count = 1_000_000
  var ring = ring_for(count), delivered = 0
  began = Clock.monotonic()
  for _ in 0..count { _ = ring.push("") }
  while ring.deliver(MonotonicTime.distant_future()) is not none {
    delivered += 1
    if ring.next_deadline() is not none { panic("a deadline that never comes was counted") }
  }

  if delivered != count { panic("a job didn't come just once") }
  check_time("the latest time", began, 5s)
}

fn main() {
  deliver_with_stale_times()
  start_in_shuffled_order()
  report_in_shuffled_order()
  hand_back_in_shuffled_order()
  return_in_shuffled_order()
  deliver_past_delayed_jobs()
  deliver_at_the_latest_time()
}
