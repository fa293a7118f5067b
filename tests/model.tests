// Runs the same steps on a ring and on the plain version, and compares all that a user can see.
import clock { FakeRandom }
import jobring { BackOff, Delivery, Handle, Ring, Settings, State }
import random
import ./helpers { at }
import ./plain { PlainRing }

type Small = Int where 0 <= it <= 9

// A step picks a handle or a delivery by counting back from the latest, whether or not it has
// ended. A time is a number of seconds, and may be earlier than the last one.
type Step =
  | push(Small, Int?)
  | deliver(Int)
  | expire(Int)
  | acknowledge(Size)
  | reject(Size, Int?)
  | hand_back(Size, Int?)
  | extend(Size, Int)
  | revive(Size)
  | relocate

unique type Pair {
  ring: Ring,
  plain: PlainRing,
  handles: List<Handle> = [],
  deliveries: List<Delivery> = [],
}

fn Pair.new(
  spare_bytes: Small,
  max_jobs: Size,
  retries: Small,
  threshold: Small?,
  pauses: (Small, Small)?,
  ring_id: u32? = none,
) -> Pair {
  settings = Settings {
    capacity: 8 + 3 * spare_bytes,
    max_jobs,
    max_job_size: 8,
    timeout: 5s,
    max_attempts: u32(1 + retries / 3),
    relocation_threshold: threshold,
    ring_id,
    back_off: pauses.map(((first, more)) => BackOff {
      first_pause: (1 + first) * 500ms,
      longest_pause: (1 + first + more) * 500ms,
    }),
  }

  Pair { ring: Ring.new(settings), plain: PlainRing { settings } }
}

// Returns an item and its position.
fn picked<T: Copy>(items: [T], back: Size) -> (T, Int)? {
  if items.is_empty() { return none }
  position = items.size - 1 - back % items.size
  (items[position], position)
}

fn Pair.run(edit self, step: Step) {
  match step {
    :push(size, seconds) => {
      start = seconds.map(time => at(time))
      payload = List.filled_by(size, i => u8.wrap(@handles.size * 11 + i))
      job = (if start is some(time) {
        @ring.push_at(payload, time)
      } else {
        @ring.push(payload)
      }) catch refusal {
        expect @plain.refusal(size) == refusal
        return
      }

      expect @plain.refusal(size) is none and job.id == @handles.size
      @plain.push(payload, start)
      @handles.push(job)
    }
    :deliver(time) => {
      offered = @ring.deliver(at(time))
      expect offered?.job == @plain.deliver(at(time)).map(id => @handles[id])
      delivery = offered else return
      job = @plain.jobs[delivery.job.id]
      expect delivery.attempt == job.deliveries - job.handed_back
      @deliveries.push(delivery)
    }
    :expire(time) => {
      @ring.expire(at(time))
      @plain.expire(at(time))
    }
    :acknowledge(back) => if picked(@handles, back) is some((job, _)) {
      expect @ring.acknowledge(job) == @plain.acknowledge(job.id)
    }
    :reject(back, seconds) => if picked(@deliveries, back) is some((delivery, number)) {
      start = seconds.map(time => at(time))
      is_rejected = if start is some(time) {
        @ring.reject_until(delivery, time)
      } else {
        @ring.reject(delivery)
      }

      expect is_rejected == @plain.reject(number, start)
    }
    :hand_back(back, seconds) => if picked(@deliveries, back) is some((delivery, number)) {
      start = seconds.map(time => at(time))
      is_handed_back = if start is some(time) {
        @ring.hand_back_until(delivery, time)
      } else {
        @ring.hand_back(delivery)
      }

      expect is_handed_back == @plain.hand_back(number, start)
    }
    :extend(back, time) => if picked(@deliveries, back) is some((delivery, number)) {
      expect @ring.extend(delivery, at(time)) == @plain.extend(number, at(time))
    }
    :revive(back) => if picked(@handles, back) is some((job, _)) {
      expect @ring.revive(job) == @plain.revive(job.id)
    }
    :relocate => expect @ring.relocate()?.id == @plain.relocate()
  }
}

fn Pair.compare(self) {
  for id, job in @plain.jobs {
    expect @ring.state(@handles[id]) == job.state
    expect @ring.start_time(@handles[id]) == job.start
    if @ring.payload(@handles[id]) is some(payload) {
      expect job.state != :acknowledged and payload == job.payload
    } else {
      expect job.state == :acknowledged
    }
  }

  for state in State.all {
    expect @ring.count(state) == @plain.jobs.count(job => job.state == state)
  }

  expect @ring.next_deadline() == @plain.next_deadline()
  expect @ring.delayed_count() == @plain.jobs.count(job => job.start is not none)
  expect @ring.used_bytes() == @plain.used_bytes()
  expect @ring.pinned_bytes() == @plain.pinned_bytes()
  expect @ring.relocated_bytes() == @plain.relocated_bytes

  listed = @plain.ids(:set_aside)
  expect @ring.first_set_aside() == listed.first().map(id => @handles[id])
  for job in @handles {
    next = listed.first_where(id => @plain.jobs[id].since > @plain.place_in_list(job.id))
    expect @ring.next_set_aside(job) == next.map(id => @handles[id])
  }
}

test "a ring agrees with the plain version" (
  spare_bytes: Small,
  max_jobs: Small,
  retries: Small,
  threshold: Small?,
  pauses: (Small, Small)?,
  steps: List<Step>,
) {
  var pair = Pair.new(spare_bytes, max_jobs, retries, threshold, pauses)
  for step in steps {
    pair.run(step)
    pair.compare()
  }
}

// Generated lists are too short to go round the ring many times, so this draws its own steps.
test "it still agrees after many laps" (
  spare_bytes: Small,
  threshold: Small?,
  retries: Small,
  pauses: (Small, Small)?,
  seed: u32,
) {
  var pair = Pair.new(spare_bytes, 9, retries, threshold, pauses), rng = random.new(seed)
  for number in 0..300 {
    time = number / 4 + rng.below(3)
    start: Int? = if rng.below(3) == 0 { time - 2 + rng.below(10) } else { none }
    pair.run(match rng.below(20) {
      0..=4 => :push(rng.below(10), start)
      5..=7 => :deliver(time)
      8 => :expire(time)
      9..=11 => :acknowledge(rng.below(4))
      12 => :acknowledge(rng.below(1000))
      13 => :reject(rng.below(4), start)
      14 => :revive(rng.below(12))
      15 | 16 => :extend(rng.below(4), time + rng.below(10))
      17 | 18 => :hand_back(rng.below(4), start)
      else => :relocate
    })

    pair.compare()
  }
}

// With few jobs, no timer is far enough out of order to go in a heap.
test "it agrees with many jobs, whose times come in any order" (
  pauses: (Small, Small)?,
  seed: u32,
) {
  var pair = Pair.new(0, 80, 9, none, pauses), rng = random.new(seed)
  for _ in 0..30 {
    pair.run(:push(0, 20 + rng.below(20)))
    pair.run(:push(0, none))
    pair.run(:deliver(10 + rng.below(5)))
  }

  for number in 0..80 {
    time = number / 2 + rng.below(10)
    pair.run(match rng.below(9) {
      0 => :push(0, time)
      1..=3 => :deliver(time)
      4 => :acknowledge(rng.below(80))
      5 => :reject(rng.below(30), if rng.below(2) == 0 { time } else { none })
      6 => :hand_back(rng.below(30), if rng.below(2) == 0 { time } else { none })
      else => :extend(rng.below(30), time + 10)
    })

    expect pair.ring.next_deadline() == pair.plain.next_deadline()
  }

  pair.compare()
}

// Both rings take the same steps, so each handle of one has a twin in the other. They draw from a
// fake, since generated numbers repeat as real ones wouldn't.
test "whatever their ids, a ring does nothing with another's handles and deliveries" (
  ids: (u32?, u32?),
  is_same_id: Bool,
  steps: List<Step>,
) with Random = FakeRandom.new() {
  var home = Pair.new(9, 9, 0, none, none, ids.0)
  var other = Pair.new(9, 9, 0, none, none, if is_same_id { ids.0 } else { ids.1 })
  for step in steps {
    home.run(step)
    other.run(step)
    for delivery in home.deliveries {
      expect not other.ring.extend(delivery, MonotonicTime.distant_future())
      expect not other.ring.reject(delivery) and not other.ring.reject_until(delivery, at(0))
      expect not other.ring.hand_back(delivery) and not other.ring.hand_back_until(delivery, at(0))
    }

    for job in home.handles {
      expect other.ring.state(job) is none and other.ring.payload(job) is none
      expect other.ring.next_set_aside(job) is none and other.ring.start_time(job) is none
      expect not other.ring.revive(job) and not other.ring.acknowledge(job)
    }

    other.compare()
  }
}
