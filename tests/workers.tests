// Several tasks use one ring at the same time, and their reports often come too late.
import jobring { BackOff, Delivery, Ring, Settings }
import sim
import tasks

const jobs_each = 8
const job_count = 2 * jobs_each

shared port Desk = Office {
  submit,
  collect,
  finish,
  give_up,
  hand_back,
  ask_for_time,
  is_settled,
  check_outcome,
}

unique type Office {
  ring: Ring,
  submitted: List<Text> = [],
  finished: Set<Int> = Set(),
  // The time before which a job mustn't be handed out, by its id.
  not_before: Map<Int, MonotonicTime> = Map(),
  // The attempt number that a job's next delivery has to show, by its id.
  next_attempt: Map<Int, Int> = Map(),
  // For each job that's waiting since it was handed back, the id of the next job to be pushed.
  first_newer: Map<Int, Int> = Map(),
}

fn Office.submit(edit self, text: Str, start: MonotonicTime?) -> Bool {
  pushed = (if start is some(time) {
    @ring.push_at(text, time)
  } else {
    @ring.push(text)
  }) catch _ {
    // Jobs that are set aside would fill the ring in the end.
    if @ring.first_set_aside() is some(job) {
      expect @ring.revive(job)
      _ = @not_before.swap_remove(job.id)
    }

    return false
  }

  if start is some(time) { @not_before[pushed.id] = time }
  @submitted.push(text)
  true
}

fn Office.collect(edit self, now: MonotonicTime) -> Delivery? {
  delivery = try @ring.deliver(now)
  expect not @finished.has(delivery.job.id)
  expect @ring.payload(delivery.job)?.utf8_lossy() == @submitted[delivery.job.id]
  if @not_before.get(delivery.job.id) is some(time) { expect time <= now }
  @not_before[delivery.job.id] = now + @ring.settings.timeout
  expect delivery.attempt == (@next_attempt.get(delivery.job.id) else 1)
  @next_attempt[delivery.job.id] = delivery.attempt + 1

  // Only a job that timed out may pass one that was handed back before it was pushed.
  _ = @first_newer.swap_remove(delivery.job.id)
  if delivery.attempt == 1 {
    expect @first_newer.all((id, newer) => delivery.job.id < newer or now < @not_before[id])
  }

  delivery
}

fn Office.finish(edit self, delivery: Delivery) {
  is_first = @finished.add(delivery.job.id)
  _ = @first_newer.swap_remove(delivery.job.id)
  expect @ring.acknowledge(delivery.job) == is_first
  expect @ring.count(:acknowledged) == @finished.size
}

fn Office.give_up(edit self, delivery: Delivery) {
  if not @ring.reject(delivery) { return }
  _ = @not_before.swap_remove(delivery.job.id)
  if @ring.start_time(delivery.job) is some(time) { @not_before[delivery.job.id] = time }
}

// Returns false if the delivery is over.
fn Office.hand_back(edit self, delivery: Delivery, start: MonotonicTime) -> Bool {
  if not @ring.hand_back_until(delivery, start) { return false }
  expect @ring.state(delivery.job) == :waiting
  @not_before[delivery.job.id] = start
  @next_attempt[delivery.job.id] = delivery.attempt
  @first_newer[delivery.job.id] = @submitted.size
  true
}

fn Office.ask_for_time(edit self, delivery: Delivery, deadline: MonotonicTime) {
  if @ring.extend(delivery, deadline) {
    @not_before[delivery.job.id] = max(@not_before[delivery.job.id], deadline)
  }
}

fn Office.is_settled(self) -> Bool {
  @submitted.size == job_count and @ring.count(:waiting) + @ring.count(:in_progress) == 0
}

fn Office.check_outcome(self) {
  var seen = copy @finished, listed = @ring.first_set_aside()
  while listed is some(job) {
    expect seen.add(job.id)
    expect @ring.payload(job)?.utf8_lossy() == @submitted[job.id]
    listed = @ring.next_set_aside(job)
  }

  expect seen.size == job_count
}

fn produce(name: Str) {
  for number in 0..jobs_each {
    start: MonotonicTime? = if number % 3 == 2 {
      Clock.monotonic() + Sim.below(6) * 1s
    } else {
      none
    }

    while not Desk.submit("{name.repeat(number % 5)}{number}", start) { _ = tasks.sleep(1s) }
  }
}

fn work() {
  while not Desk.is_settled() {
    collected = Desk.collect(Clock.monotonic())
    _ = tasks.sleep(Sim.below(5) * 1s + 100ms)
    delivery = collected else continue
    if Sim.below(3) == 0 {
      Desk.ask_for_time(delivery, Clock.monotonic() + Sim.below(4) * 1s)
      _ = tasks.sleep(1s)
    }

    match Sim.below(5) {
      0 => {}  // The report is lost.
      1 => Desk.give_up(delivery)
      2 => {
        // The report is repeated, when another worker may have the job on the same attempt.
        _ = Desk.hand_back(delivery, Clock.monotonic() + Sim.below(2) * 1s)
        _ = tasks.sleep(2s)
        expect not Desk.hand_back(delivery, Clock.monotonic())
      }
      else => Desk.finish(delivery)
    }
  }
}

test "every job ends up finished or set aside, and never both, and none is handed out early" {
  ring = Ring.new(Settings {
    capacity: 14,
    max_jobs: 5,
    max_job_size: 5,
    timeout: 2s,
    max_attempts: 2,
    back_off: each(none, some(BackOff { first_pause: 3s, longest_pause: 4s })),
  })

  with Desk = Office { ring } {
    simulate(only: [], () => {
      _ = tasks.all(
        () => tasks.map(["a", "b"], name => produce(name)),
        () => tasks.map_index(3, _ => work()),
      )
    })

    Desk.check_outcome()
  }
}
