import random
import sim
import tasks
import ./tests/helpers { at, small, text_of }

test "jobs are delivered in order, and acknowledged in any" {
  var ring = Ring.new(small)
  first = ring.push("one")
  second = ring.push("second")
  expect ring.state(first) == :waiting and ring.used_bytes() == 9

  expect ring.deliver(at(0))?.job == first
  expect ring.deliver(at(0))?.job == second
  expect ring.deliver(at(0)) is none
  expect text_of(ring, first) == "one" and text_of(ring, second) == "second"

  expect ring.acknowledge(second)
  expect ring.state(second) == :acknowledged and ring.payload(second) is none
  expect ring.state(first) == :in_progress
  expect State.all.map(state => ring.count(state)) == [0, 1, 1, 0]
}

test "a repeated acknowledgment doesn't remove the job that took over the slot" {
  var ring = Ring.new(small)
  gone = ring.push("gone")
  expect ring.acknowledge(gone)
  expect not ring.acknowledge(gone)

  heir = ring.push("heir")
  expect heir.slot == gone.slot
  expect not ring.acknowledge(gone)
  expect text_of(ring, heir) == "heir" and ring.state(gone) == :acknowledged
}

test "a ring ignores another ring's handles" {
  var ring = Ring.new(Settings { ..small, ring_id: each(none, some(u32(0))) })
  var other = Ring.new(Settings { ..small, max_jobs: 9, ring_id: 1 })
  own = ring.push("own")
  for _ in 0..9 {
    foreign = other.push("x")
    expect not ring.acknowledge(foreign)
    expect ring.state(foreign) is none and ring.payload(foreign) is none
  }

  expect text_of(ring, own) == "own"
}

test "a late report doesn't reach a job in the ring that replaced its own" {
  var ring = Ring.new(small)
  _ = ring.push("old")
  late = try ring.deliver(at(0))

  ring = Ring.new(small)
  job = ring.push("new")
  _ = ring.deliver(at(0))
  expect not ring.reject(late)
  expect not ring.acknowledge(late.job)
  expect ring.state(job) == :in_progress and text_of(ring, job) == "new"
}

test "nor does it if the new ring was made from the old one's settings, id and all" {
  var ring = Ring.new(Settings { ..small, ring_id: 1 })
  late = ring.push("old")

  ring = Ring.new(ring.settings)
  job = ring.push("new")
  expect not ring.acknowledge(late)
  expect text_of(ring, job) == "new"
}

test "a ring has the id that it's given" {
  var ring = Ring.new(Settings { ..small, ring_id: 7 })
  job = ring.push("job")
  expect job.ring_id.given == 7
}

test "a refusal says which limit was met" {
  var ring = Ring.new(small)
  expect ring.push("123456789") fails :too_large
  _ = ring.push("12345678")
  _ = ring.push("12345678")
  expect ring.push("1") fails :no_room
  _ = ring.push("")
  _ = ring.push("")
  expect ring.push("") fails :too_many_jobs
  expect ring.count(:waiting) == 4
}

test "a refusal can be printed" {
  expect "{Refusal.too_large}" == "the job is larger than the ring's max_job_size"
  expect "{Refusal.too_many_jobs}" == "the ring already holds max_jobs jobs"
  expect "{Refusal.no_room}" == "the ring has no room for the job"
}

test "a ring may have no bytes, or no slots" {
  var no_bytes = Ring.new(Settings { ..small, capacity: 0, max_jobs: 1, max_job_size: 0 })
  job = no_bytes.push("")
  expect text_of(no_bytes, job) == ""

  var no_slots = Ring.new(Settings { ..small, max_jobs: 0 })
  expect no_slots.push("") fails :too_many_jobs
  expect no_slots.deliver(at(0)) is none
}

test "settings that make no sense are refused with a panic" {
  (max_jobs, max_job_size, timeout, max_attempts) = each(
    (4_294_967_289, 16, 1us, 1),
    (4, 17, 1us, 1),
    (4, 16, 0s, 1),
    (4, 16, -1s, 1),
    (4, 16, 1us, 0),
  )

  sim.allow_panics(1)
  expect tasks.isolated(() => {
    Settings { ..small, max_jobs, max_job_size, timeout, max_attempts: u32(max_attempts) }
  }) fails tasks.StopReport(_)
}

test "so are pauses that make no sense" {
  (first_pause, longest_pause) = each((0s, 1s), (-1s, 1s), (0s, 0s), (1s, 1s - 1us))

  sim.allow_panics(1)
  expect tasks.isolated(() => {
    Settings { ..small, back_off: BackOff { first_pause, longest_pause } }
  }) fails tasks.StopReport(_)
}

test "a pause is worked out at once, however many attempts there have been" {
  forever = Duration.from_ms(Int.max_value())
  back_off = BackOff { first_pause: 1us, longest_pause: forever }
  expect back_off.pause_after(60) == (1 << 59) * 1us
  expect back_off.pause_after(each(61, 62, 64, 65, 4_294_967_295)) == forever
}

test "settings may be at their limits" {
  settings = Settings {
    ..small,
    max_jobs: 4_294_967_288,
    max_job_size: 16,
    timeout: 1us,
    max_attempts: 1,
    back_off: BackOff { first_pause: 1us, longest_pause: 1us },
  }

  expect settings.max_job_size == settings.capacity
}

test "a job is offered again at its deadline, and ahead of the backlog" {
  var ring = Ring.new(small)
  slow = ring.push("slow")
  second = ring.push("second")
  third = ring.push("third")
  expect ring.next_deadline() is none
  expect ring.deliver(at(0)) == Delivery { job: slow, attempt: 1, turn: 0 }
  expect ring.next_deadline() == at(10)

  expect ring.deliver(at(10) - 1us)?.job == second
  expect ring.deliver(at(10)) == Delivery { job: slow, attempt: 2, turn: 2 }
  expect ring.deliver(at(10))?.job == third
}

test "a late acknowledgment counts for its own job" {
  var ring = Ring.new(small)
  job = ring.push("job")
  _ = ring.deliver(at(0))
  ring.expire(at(10))
  expect ring.state(job) == :waiting and ring.count(:waiting) == 1
  if each(false, true) { expect ring.deliver(at(10))?.job == job }

  expect ring.acknowledge(job)
  expect ring.deliver(at(3600)) is none
}

test "deadlines are kept even if the times arrive out of order" {
  var ring = Ring.new(small)
  jobs = [ring.push("a"), ring.push("b"), ring.push("c")]
  for time in [86_400, 1, 2] { _ = ring.deliver(at(time)) }

  ring.expire(at(11))
  expect jobs.map(job => ring.state(job)) == [:in_progress, :waiting, :in_progress]
  expect ring.next_deadline() == at(12)
}

test "jobs with the same deadline time out in the order that they were delivered" {
  var ring = Ring.new(small)
  jobs = [ring.push("a"), ring.push("b"), ring.push("c"), ring.push("d")]
  for time in [1, 2, 1, 1] { _ = ring.deliver(at(time)) }
  for index in [0, 2, 3, 1] { expect ring.deliver(at(12))?.job == jobs[index] }
}

test "a timeout may be as good as forever" {
  var ring = Ring.new(Settings { ..small, timeout: Duration.from_ms(Int.max_value()) })
  _ = ring.push("job")
  expect ring.deliver(at(3600)) is not none
  expect ring.deliver(MonotonicTime.distant_future() - 1us) is none
}

test "a job that keeps failing is set aside with its bytes, and can be revived" {
  var ring = Ring.new(small)
  job = ring.push("poison")
  for _ in 0..small.max_attempts {
    delivery = try ring.deliver(at(0))
    if each(false, true) { ring.expire(at(10)) } else { expect ring.reject(delivery) }
  }

  expect ring.state(job) == :set_aside and text_of(ring, job) == "poison"
  expect ring.deliver(at(3600)) is none

  expect ring.revive(job)
  expect not ring.revive(job)
  expect ring.deliver(at(3600)) == Delivery { job, attempt: 3, turn: 2 }
  expect ring.deliver(at(7200)) == Delivery { job, attempt: 4, turn: 3 }
  expect ring.deliver(at(10800)) is none
}

test "a rejected job goes to the back of the line" {
  var ring = Ring.new(small)
  jobs = [ring.push("a"), ring.push("b")]
  expect ring.reject(try ring.deliver(at(0)))
  expect ring.deliver(at(0))?.job == jobs[1]
  expect ring.deliver(at(0))?.job == jobs[0]
}

test "a late rejection doesn't take a job from its next worker" {
  var ring = Ring.new(Settings { ..small, max_attempts: 1 })
  job = ring.push("job")
  late = try ring.deliver(at(0))
  ring.expire(at(10))
  expect ring.revive(job)
  expect ring.deliver(at(10))?.job == job

  expect not ring.reject(late)
  expect ring.state(job) == :in_progress
}

test "jobs that are set aside are listed in order, and keep their space until acknowledged" {
  var ring = Ring.new(Settings { ..small, max_attempts: 1 })
  jobs = [ring.push("12345678"), ring.push("abcdefgh")]
  first = try ring.deliver(at(0))
  expect ring.reject(try ring.deliver(at(0)))
  expect ring.reject(first)

  expect ring.first_set_aside() == jobs[1]
  expect ring.next_set_aside(jobs[1]) == jobs[0] and ring.next_set_aside(jobs[0]) is none
  expect ring.push("x") fails :no_room
  expect ring.acknowledge(jobs[1])
  newcomer = ring.push("x")
  _ = ring.push("y")
  expect ring.next_set_aside(newcomer) == jobs[0]
}

// Fills a ring of 16 bytes with a straggler of 4, a finished job of `pinned` bytes, and a last job.
fn pin(edit ring: Ring, pinned: Size) -> Handle {
  straggler = ring.push("slow")
  finished = ring.push("x".repeat(pinned))
  _ = ring.push("y".repeat(12 - pinned))
  _ = ring.acknowledge(finished)
  straggler
}

test "a straggler is moved for a new job, and keeps its handle, its bytes and its turn" {
  var ring = Ring.new(small)
  straggler = pin(edit ring, 6)
  expect ring.pinned_bytes() == 6 and ring.relocated_bytes() == 0

  newcomer = ring.push("newest")
  expect ring.pinned_bytes() == 0 and ring.relocated_bytes() == 4
  expect text_of(ring, straggler) == "slow" and text_of(ring, newcomer) == "newest"
  expect ring.deliver(at(0))?.job == straggler
}

test "a job that's moved while in progress keeps its delivery and its deadline" {
  var ring = Ring.new(small)
  straggler = pin(edit ring, 6)
  delivery = try ring.deliver(at(0))
  expect ring.relocate() == straggler
  expect ring.relocate() is none
  expect ring.next_deadline() == at(10)
  expect ring.reject(delivery)
}

test "nothing is moved until enough is pinned" {
  var ring = Ring.new(Settings { ..small, relocation_threshold: 6 })
  pinned = each(5, 6)
  _ = pin(edit ring, pinned)
  if pinned == 6 {
    expect ring.push("z") succeeds
  } else {
    expect ring.push("z") fails :no_room
    expect ring.relocate() is none
    expect ring.relocated_bytes() == 0
  }
}

test "nothing is moved for a job that wouldn't fit anyway" {
  var ring = Ring.new(small)
  _ = pin(edit ring, 6)
  expect ring.push("1234567") fails :no_room
  expect ring.relocated_bytes() == 0
}

test "a straggler never stops the traffic behind it, and is moved about once a lap" {
  var ring = Ring.new(Settings { ..small, capacity: 100 })
  straggler = ring.push("slow")
  var previous = ring.push("12345678")
  for _ in 0..1000 {
    next = ring.push("12345678")
    expect ring.acknowledge(previous)
    previous = next
  }

  // A lap has room for 11 or 12 jobs beside the straggler.
  expect text_of(ring, straggler) == "slow"
  expect 1000 / 12 <= ring.relocated_bytes() / 4 <= 1000 / 11
}

test "a ring that's kept full copies at most 8 bytes for each one pushed" (seed: u8) {
  var ring = Ring.new(Settings { ..small, capacity: 512, max_jobs: 512 })
  var rng = random.new(seed), held = List<Handle>(), pushed = 0
  while pushed < 5000 {
    size = 1 + rng.below(8)
    job = ring.push("x".repeat(size)) catch _ {
      expect ring.used_bytes() + size > 512 - 64
      expect ring.acknowledge(held.swap_remove(rng.below(held.size)))
      continue
    }

    held.push(job)
    pushed += size
  }

  expect 0 < ring.relocated_bytes() <= 8 * pushed
}
