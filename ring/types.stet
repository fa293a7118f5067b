// The public types, apart from Ring.
part of jobring

pub type Attempts = u32 where it >= 1

// How long a rejected job is delayed, from the time of that delivery. The pause after its first
// attempt is doubled for each further one, up to the longest.
pub data BackOff { first_pause: Duration, longest_pause: Duration }
  where 0s < first_pause <= longest_pause

pub data Settings {
  // How many bytes of jobs the ring can hold. Jobs have no headers or padding.
  capacity: Size,
  max_jobs: Size,
  max_job_size: Size,
  // How long a worker has to acknowledge a job.
  timeout: Duration,
  // A job is set aside once this many of its deliveries have timed out or been rejected.
  max_attempts: Attempts,
  // How many bytes have to be unused before a push may move old jobs, and how many have to be
  // pinned before `relocate` does. None means an eighth of the capacity. With 0, every byte can be
  // used, but a full ring copies much more.
  relocation_threshold: Size? = none,
  // Rings ignore each other's handles with or without this, since each draws 128 random bits. Those
  // that are given different numbers do so even if they draw the same bits, as in a generated test.
  ring_id: u32? = none,
  // With none, a rejected job goes straight to the back of the line.
  back_off: BackOff? = none,
} where max_job_size <= capacity and max_jobs <= max_slots and timeout > 0s

// Tells a ring from every other, including one that was made from the same settings.
pub type Identity { given: u32, drawn: (u64, u64) }
Identity is Equal

// Refers to one job for good. A slot is reused, but an id never is. Ids count up from 0.
pub type Handle { ring_id: Identity, slot: Slot, pub readonly id: Int }
Handle is Equal

pub type State = waiting | in_progress | acknowledged | set_aside

// One offer of a job to a worker. A job's first is attempt 1. If it's handed back, the next has the
// same attempt number.
pub type Delivery {
  pub readonly job: Handle,
  pub readonly attempt: Int,
  // The serial number of its deadline's timer, which tells it from the ring's other deliveries.
  serial: u64,
}

Delivery is Equal

pub type Refusal = too_large | too_many_jobs | no_room

Refusal is Shown {
  fn text(self) -> Text {
    match self {
      :too_large => "the job is larger than the ring's max_job_size"
      :too_many_jobs => "the ring already holds max_jobs jobs"
      :no_room => "the ring has no room for the job"
    }
  }
}
