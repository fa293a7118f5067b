// Checks what the system sees of a ring: it has all of its pages once it's made, and takes no more
// as its bytes and slots are used. No claim covers this, since a page that's touched for the first
// time isn't an allocation.
import jobring { Ring, Settings }
import runtime
import tasks

const max_jobs = 2 << 20
const job_size = 64
const capacity = max_jobs * job_size + 1
const max_job_size = 16 << 20

// This is less than any of the ring's lists, the smallest of which takes 8 MiB.
const slack = 4 << 20

fn resident_bytes() -> Int {
  _ = tasks.sleep(100ms)  // The runtime's sample may be a little old.
  runtime.read(:resident) else panic("the runtime doesn't know its resident size")
}

fn main() {
  source = List.filled(max_job_size, u8(1))
  at_first = resident_bytes()
  var ring = Ring.new(Settings { capacity, max_jobs, max_job_size, timeout: 1s, max_attempts: 1 })
  at_startup = resident_bytes()

  // Use every slot, and every byte but the last.
  now = Clock.monotonic()
  for _ in 0..max_jobs { _ = ring.push(source[..job_size]) }
  for _ in 0..max_jobs / 2 {
    delivery = ring.deliver(now) else panic("a job was lost")
    _ = ring.acknowledge(delivery.job)
  }

  // This job starts at the last byte, and runs on into the spare area.
  _ = ring.push(source)
  at_last = resident_bytes()

  taken = at_startup - at_first
  promised = capacity + max_job_size + 152 * max_jobs
  grown = at_last - at_startup
  Console.print("{taken} bytes at startup, and {grown} more with {ring.count(:waiting)} jobs")
  if grown > slack { panic("the ring's memory grew after startup") }
  if (taken - promised).abs() > slack { panic("the ring's size isn't what README.md says") }
}
