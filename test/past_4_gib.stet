// Fills a ring of more than 4 GiB, so that jobs are added at, and moved to, positions that don't
// fit in 32 bits. A position that was cut short would land on one of the first jobs.
import io
import jobring { Handle, Ring, Settings }
import random
import unix

const job_size = 16 << 20
const job_count = 260
const capacity = job_count * job_size

// Each job is a different piece of one random pattern.
fn payload_for(pattern: [u8], id: Int) -> [u8] { pattern[id..id + job_size] }

fn has_memory() -> Bool {
  unix.Machine.memory() is :ok(memory) and memory.available > 2 * capacity
}

fn check(ring: Ring, pattern: [u8], jobs: [Handle]) {
  for job in jobs {
    is_intact = ring.payload(job) is some(payload) and payload == payload_for(pattern, job.id)
    if not is_intact { panic("a job's bytes changed") }
  }

  if ring.used_bytes() != jobs.size * job_size { panic("the total is wrong") }
}

fn main() {
  if not has_memory() {
    skip_file = Env.get("SKIP_FILE") else panic("there's too little memory")
    io.save("{skip_file}", "this needs 9 GiB of free memory")
    return
  }

  var ring = Ring.new(Settings {
    capacity,
    max_jobs: job_count,
    max_job_size: job_size,
    timeout: 1s,
    max_attempts: 1,
    relocation_threshold: 0,
  })

  var rng = random.new(1), jobs = List<Handle>()
  pattern = List.filled_by(job_size + 2 * job_count, _ => u8(rng.below(256)))
  for id in 0..job_count - 2 { jobs.push(ring.push(payload_for(pattern, id))) }

  // The hole is after the second job, so the first two are moved to the very end of the ring.
  _ = ring.acknowledge(jobs.remove(2))
  if ring.relocate() != jobs[0] or ring.relocate() != jobs[1] { panic("the wrong job was moved") }
  for id in job_count - 2..=job_count { jobs.push(ring.push(payload_for(pattern, id))) }
  check(ring, pattern, jobs)
  Console.print("{ring.used_bytes()} bytes are intact")
}
