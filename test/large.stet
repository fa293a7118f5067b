// Runs a ring at a size that the other tests don't reach, and checks every byte of every job.
import jobring { Handle, Ring, Settings }
import random

const capacity = 32 << 20
const max_job_size = 1 << 20

// Each job is a different piece of one random pattern, and a few are as large as they can be.
fn payload_for(pattern: [u8], id: Int) -> [u8] {
  size = if id % 200_000 == 0 { max_job_size } else { id % 61 }
  start = id % 65_521
  pattern[start..start + size]
}

fn finish(edit ring: Ring, pattern: [u8], job: Handle) {
  is_intact = ring.payload(job) is some(payload) and payload == payload_for(pattern, job.id)
  if not is_intact { panic("a job's bytes changed") }
  if not ring.acknowledge(job) or ring.acknowledge(job) { panic("a job wasn't removed just once") }
}

fn main() {
  var ring =
    Ring.new(Settings { capacity, max_jobs: 2_000_000, max_job_size, timeout: 1s, max_attempts: 2 })
  var rng = random.new(1), held = List<Handle>(), next_id = 0
  pattern = List.filled_by(2 * max_job_size, _ => u8(rng.below(256)))

  // Keep the ring full for several laps, and finish jobs at random.
  while next_id < 3_000_000 {
    payload = payload_for(pattern, next_id)
    job = ring.push(payload) catch _ {
      if ring.used_bytes() + payload.size <= capacity - capacity / 8 {
        panic("a job that fits was refused")
      }

      finish(edit ring, pattern, held.swap_remove(rng.below(held.size)))
      continue
    }

    held.push(job)
    next_id += 1
  }

  // All that are left get their turn in the order that they came, twice, and are then set aside.
  held.sort_by_int(job => job.id)
  start = Clock.monotonic()
  for now in [start, start + 1s] {
    for job in held {
      if ring.deliver(now)?.job != job { panic("a job lost its turn") }
    }
  }

  ring.expire(start + 2s)
  if ring.count(:set_aside) != held.size { panic("a job wasn't set aside") }
  var listed = ring.first_set_aside()
  for job in held {
    if listed != job { panic("the list of jobs that are set aside missed one") }
    finish(edit ring, pattern, job)
    listed = ring.next_set_aside(job)
  }

  if ring.used_bytes() != 0 or ring.relocated_bytes() == 0 { panic("the totals are wrong") }
  Console.print("{held.size} jobs were left, after moving {ring.relocated_bytes()} bytes")
}
