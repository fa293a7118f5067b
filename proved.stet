// Laws that take more than one call to state. The package's users can't import this file.
import ./jobring { Delivery, Handle, Ring, State }

// Once a ring is made, nothing touches the heap, and every call ends. test/every_call_is_listed.sh
// fails if a public function is missing here.
pub fn call_every_method(
  edit ring: Ring,
  payload: [u8],
  delivery: Delivery,
  state: State,
  now: MonotonicTime,
) {
  claim never allocates
  claim never frees
  claim terminates

  job = delivery.job
  _ = ring.deliver(now)
  ring.expire(now)
  _ = (ring.extend(delivery, now), ring.reject_until(delivery, now))
  _ = (ring.hand_back(delivery), ring.hand_back_until(delivery, now))
  _ = (ring.acknowledge(job), ring.reject(delivery), ring.revive(job), ring.relocate())
  _ = (ring.first_set_aside(), ring.next_set_aside(job), ring.next_deadline())
  _ = (ring.payload(job), ring.state(job), ring.count(state))
  _ = (ring.start_time(job), ring.delayed_count())
  _ = (ring.used_bytes(), ring.pinned_bytes(), ring.relocated_bytes())
  _ = (ring.push(payload), ring.push_at(payload, now))
}

// The other claims are about calls that return, so a panic would satisfy them. Of the ring's
// methods, only the pushes, `deliver` and `relocate` can panic, when a counter is full.
pub fn call_without_panic(
  edit ring: Ring,
  jobs: [Handle; 4],
  deliveries: [Delivery; 5],
  state: State,
  now: MonotonicTime,
) {
  claim never panics

  // Each call has a job of its own, so that an earlier one hasn't always removed it.
  _ = (ring.first_set_aside(), ring.next_set_aside(jobs[0]), ring.next_deadline())
  _ = (ring.payload(jobs[1]), ring.state(jobs[1]), ring.count(state))
  _ = (ring.start_time(jobs[1]), ring.delayed_count())
  _ = (ring.used_bytes(), ring.pinned_bytes(), ring.relocated_bytes())
  _ = (ring.extend(deliveries[0], now), ring.reject_until(deliveries[1], now))
  _ = (ring.hand_back(deliveries[3]), ring.hand_back_until(deliveries[4], now))
  _ = (ring.reject(deliveries[2]), ring.revive(jobs[2]), ring.acknowledge(jobs[3]))
  ring.expire(now)
}

// A late acknowledgment doesn't remove a newer job, even one that has taken over its slot.
pub fn acknowledge_late(edit ring: Ring, late: Handle, payload: [u8]) -> Handle {
  claim if succeeds and (old ring).state(late) == :acknowledged {
    ring.state(result) == :waiting and ring.payload(result) == some(payload)
  }

  newer = ring.push(payload)
  _ = ring.acknowledge(late)
  newer
}

// Nor does it remove a job from another ring, such as the one that replaced its own.
pub fn acknowledge_elsewhere(edit home: Ring, edit other: Ring, payload: [u8]) {
  claim if (old home).id() != (old other).id() { identical(other, old other) }
  claim if (old home).settings.ring_id is some(a) and (old other).settings.ring_id is some(b) {
    a == b or identical(other, old other)
  }

  job = home.push(payload)
  _ = other.acknowledge(job)
}

// Acknowledging or moving a job never makes a ring refuse a push. Its twin, which starts the same,
// shows what it would have done.
pub fn tidy_then_push(edit ring: Ring, edit twin: Ring, finished: Handle?, payload: [u8]) -> Bool {
  claim if identical(old ring, old twin) { result }

  _ = twin.push(payload) catch _ { return true }
  if finished is some(job) { _ = ring.acknowledge(job) } else { _ = ring.relocate() }
  _ = ring.push(payload) catch _ { return false }
  true
}

// Each job that was accepted is counted in one state.
pub proof fn counts_add_up(ring: Ring) {
  claim ring.count(:waiting)
      + ring.count(:in_progress)
      + ring.count(:acknowledged)
      + ring.count(:set_aside)
    == ring.accepted()
}

pub type Choice = revive | acknowledge | keep

// A loop over the jobs that are set aside misses none, whatever it does with each. `choices` says
// what that is, by the job's id.
pub fn look_for(edit ring: Ring, wanted: Handle, choices: [Choice]) -> Bool {
  claim if (old ring).state(wanted) == :set_aside { result }

  var listed = ring.first_set_aside()
  while listed is some(job) {
    invariant if (old ring).state(wanted) == :set_aside {
      listed is some(at)
        and ring.state(at) == :set_aside
        and (at == wanted or ring.is_listed_after(wanted, at))
    }

    if job == wanted { return true }
    match choices.get(job.id) else :keep {
      :revive => _ = ring.revive(job)
      :acknowledge => _ = ring.acknowledge(job)
      :keep => {}
    }

    listed = ring.next_set_aside(job)
  }

  false
}

// Nor does taking a job out of the list change which one comes after it.
pub fn take_out_then_ask(edit ring: Ring, job: Handle, is_revived: Bool) -> Bool {
  claim if (old ring).state(job) == :set_aside { result }

  next = ring.next_set_aside(job)
  has_left = if is_revived { ring.revive(job) } else { ring.acknowledge(job) }
  has_left and ring.next_set_aside(job) == next
}

fn has_come(deadline: MonotonicTime, now: MonotonicTime) -> Bool {
  deadline <= now and deadline != MonotonicTime.distant_future()
}

// A worker has the whole timeout to itself, even if its job is moved in the meantime. After that,
// the job is no longer its own.
pub fn deliver_then_wait(
  edit ring: Ring,
  start: MonotonicTime,
  payload: [u8],
  now: MonotonicTime,
) -> Bool {
  claim result

  first = ring.deliver(start) else return true
  _ = ring.push(payload) catch _ { first.job }
  _ = ring.relocate()
  second = ring.deliver(now)

  is_offered_again = second?.job == first.job
  if not has_come(start + ring.settings.timeout, now) {
    not is_offered_again and ring.state(first.job) == :in_progress
  } else {
    ring.state(first.job) == :set_aside
      or (second is not none and (is_offered_again or ring.state(first.job) == :waiting))
  }
}

// Whatever the time and the timeout, a job is never taken back at the time that it was delivered.
// So delivering at one time until there's none gives each job once.
pub fn deliver_twice(edit ring: Ring, now: MonotonicTime) -> Bool {
  claim result

  first = ring.deliver(now) else return true
  ring.deliver(now)?.job != first.job and ring.state(first.job) == :in_progress
}

// A delayed job isn't handed out early, even if it's moved, and doesn't hold up a job that comes
// after it. Once the ring is told its start time, it's in line, and stays there.
pub fn push_then_wait(
  edit ring: Ring,
  payloads: ([u8], [u8]),
  start: MonotonicTime,
  now: MonotonicTime,
  earlier: MonotonicTime,
) -> Bool {
  claim result

  job = ring.push_at(payloads.0, start) catch _ { return true }
  _ = ring.push(payloads.1) catch _ { return true }
  _ = ring.relocate()
  delivery = ring.deliver(now) else return false
  if now < start { return delivery.job != job and ring.start_time(job) == start }
  if delivery.job == job { return true }
  ring.state(job) == :waiting and ring.start_time(job) is none and ring.deliver(earlier) is not none
}

// A worker that has asked for more time keeps its job until the later of its two deadlines.
pub fn extend_then_wait(
  edit ring: Ring,
  start: MonotonicTime,
  asked: MonotonicTime,
  now: MonotonicTime,
) -> Bool {
  claim result

  delivery = ring.deliver(start) else return true
  if not ring.extend(delivery, asked) { return false }
  ring.expire(now)
  (ring.state(delivery.job) == :in_progress)
    != has_come(max(start + ring.settings.timeout, asked), now)
}

// With a back-off, a job that's rejected is never retried at once, or put off for too long.
pub fn deliver_then_reject(edit ring: Ring, now: MonotonicTime) -> Bool {
  claim result

  back_off = ring.settings.back_off else return true
  delivery = ring.deliver(now) else return true
  if not ring.reject(delivery) { return false }
  start = ring.start_time(delivery.job) else return ring.state(delivery.job) == :set_aside
  now + back_off.first_pause <= start <= now + back_off.longest_pause
}

// Handing a job back never sets it aside, and leaves it exactly the attempts that it had before
// that delivery.
pub fn deliver_then_hand_back(
  edit ring: Ring,
  now: MonotonicTime,
  start: MonotonicTime?,
) -> (Handle, Bool)? {
  claim if result is some((job, is_handed_back)) {
    is_handed_back
      and ring.state(job) == :waiting
      and ring.start_time(job) == start
      and ring.attempts(job) == (old ring).attempts(job)
  }

  delivery = try ring.deliver(now)
  is_handed_back = if start is some(time) {
    ring.hand_back_until(delivery, time)
  } else {
    ring.hand_back(delivery)
  }

  (delivery.job, is_handed_back)
}

// The job's next delivery shows the same attempt number, and has a whole timeout, which the worker
// that handed it back can neither end nor extend.
pub fn hand_back_then_deliver(
  edit ring: Ring,
  earlier: MonotonicTime,
  start: MonotonicTime,
  now: MonotonicTime,
) -> Bool {
  claim result

  first = ring.deliver(earlier) else return true
  if not ring.hand_back(first) { return false }
  second = ring.deliver(start) else return false
  if second.job != first.job { return true }
  if second.attempt != first.attempt or second == first { return false }
  if ring.hand_back(first) or ring.reject(first) or ring.extend(first, now) { return false }
  ring.expire(now)
  (ring.state(first.job) == :in_progress) != has_come(start + ring.settings.timeout, now)
}

// A job that's handed back doesn't starve. Once the ring is told its start time, a job that was
// pushed since doesn't go before it, even one that has an earlier start time.
pub fn hand_back_then_push(
  edit ring: Ring,
  delivery: Delivery,
  start: MonotonicTime,
  payload: [u8],
  newer_start: MonotonicTime?,
  times: (MonotonicTime, MonotonicTime),
) -> Bool {
  claim result

  if not ring.hand_back_until(delivery, start) { return true }
  newer = (if newer_start is some(time) {
    ring.push_at(payload, time)
  } else {
    ring.push(payload)
  }) catch _ {
    return true
  }

  prove ring.is_ahead(delivery.job, newer)
  ring.expire(times.0)
  prove ring.is_ahead(delivery.job, newer)
  next = ring.deliver(times.1)
  max(times.0, times.1) < start or (next is not none and next?.job != newer)
}

// A worker that gets no job, and sleeps until the next deadline, misses nothing. Nor is that
// deadline one that has passed, which would keep it from sleeping.
pub fn sleep_until_next_deadline(
  edit ring: Ring,
  now: MonotonicTime,
  later: MonotonicTime,
) -> Bool {
  claim result

  if ring.deliver(now) is not none { return true }
  if ring.next_deadline() is some(next) and next <= max(now, later) { return now < next }
  ring.deliver(later) is none
}
