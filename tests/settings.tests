// The settings that a ring takes, and those that it refuses.
import jobring { BackOff, Ring, Settings }
import sim
import tasks
import ./helpers { at, small, text_of }

test "a ring may have no bytes, or no slots" {
  var no_bytes = Ring.new(Settings { ..small, capacity: 0, max_jobs: 1, max_job_size: 0 })
  job = no_bytes.push("")
  expect text_of(no_bytes, job) == ""

  var no_slots = Ring.new(Settings { ..small, max_jobs: 0 })
  expect no_slots.push("") fails :too_many_jobs
  expect no_slots.deliver(at(0)) is none
}

test "settings may be at their limits" {
  settings = Settings {
    ..small,
    max_jobs: 4_294_967_288,
    max_job_size: 16,
    timeout: 1us,
    max_attempts: 1,
    back_off: BackOff { first_pause: 1us, longest_pause: 1us },
  }

  expect settings.max_job_size == settings.capacity
}

test "settings that make no sense are refused with a panic" {
  (max_jobs, max_job_size, timeout, max_attempts) = each(
    (4_294_967_289, 16, 1us, 1),
    (4, 17, 1us, 1),
    (4, 16, 0s, 1),
    (4, 16, -1s, 1),
    (4, 16, 1us, 0),
  )

  sim.allow_panics(1)
  expect tasks.isolated(() => {
    Settings { ..small, max_jobs, max_job_size, timeout, max_attempts: u32(max_attempts) }
  }) fails tasks.StopReport(_)
}

test "so are pauses that make no sense" {
  (first_pause, longest_pause) = each((0s, 1s), (-1s, 1s), (0s, 0s), (1s, 1s - 1us))

  sim.allow_panics(1)
  expect tasks.isolated(() => {
    Settings { ..small, back_off: BackOff { first_pause, longest_pause } }
  }) fails tasks.StopReport(_)
}
