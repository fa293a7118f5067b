// What the tests have in common. A test that needs other settings starts from `usual`.
import jobring { BackOff, Handle, Ring, Settings }

// The relocation threshold is an eighth of the capacity, which is 125.
pub const usual = Settings {
  capacity: 1000,
  max_jobs: 200,
  max_job_size: 900,
  timeout: 30s,
  max_attempts: 5,
}

pub const one_attempt = Settings { ..usual, max_attempts: 1 }

// A ring that a few short jobs fill, and that soon gives up on one.
pub const small = Settings {
  capacity: 16,
  max_jobs: 4,
  max_job_size: 8,
  timeout: 10s,
  max_attempts: 2,
}

pub fn with_pauses(first_pause: Duration, longest_pause: Duration) -> Settings {
  Settings { ..usual, back_off: BackOff { first_pause, longest_pause } }
}

pub fn at(seconds: Int) -> MonotonicTime {
  MonotonicTime.distant_past() + Duration.from_seconds(seconds)
}

pub fn text_of(ring: Ring, job: Handle) -> Text? { (try ring.payload(job)).utf8_lossy() }

// Delivers jobs until there are none, and returns each with its attempt number.
pub fn drain(edit ring: Ring, now: MonotonicTime) -> List<(Handle, Int)> {
  var offers = List<(Handle, Int)>()
  while ring.deliver(now) is some(delivery) { offers.push((delivery.job, delivery.attempt)) }
  offers
}
