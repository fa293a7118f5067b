// Times a job's whole life: it's pushed, delivered, read and acknowledged. Build this to run it,
// since a development build is many times slower.
import jobring { Handle, Ring, Settings }
import random

data Load {
  name: Str,
  capacity: Size,
  mean_size: Size,
  // Once this many jobs are in progress, or the ring is full, a random one is acknowledged.
  window: Size,
  // This many of the first jobs are never acknowledged.
  stragglers: Size = 0,
  job_count: Size = 20_000_000,
}

fn measure(load: Load) {
  var ring = Ring.new(Settings {
    capacity: load.capacity,
    max_jobs: load.window + load.stragglers,
    max_job_size: 2 * load.mean_size,
    timeout: 1h,
    max_attempts: 1,
  })

  source = List.filled(2 * load.mean_size, u8(1))
  var rng = random.new(1), working = List<Handle>(), pushed_bytes = 0
  start = Clock.monotonic()
  for number in 0..load.job_count {
    size = 1 + rng.below(source.size)
    while not offer(edit ring, source[..size]) {
      _ = ring.acknowledge(working.swap_remove(rng.below(working.size)))
    }

    delivery = ring.deliver(start) else panic("a job was just pushed")
    payload = ring.payload(delivery.job) else panic("it's in progress")
    pushed_bytes += payload.size * Int(payload[0])
    if number >= load.stragglers { working.push(delivery.job) }
  }

  nanos = F64((Clock.monotonic() - start).micros()) * 1000.0 / F64(load.job_count)
  copied = F64(ring.relocated_bytes()) / F64(pushed_bytes)
  Console.print(
    "{load.name}: {nanos.to_fixed(0)} ns a job, {copied.to_fixed(3)} bytes moved a byte"
  )
}

fn offer(edit ring: Ring, payload: [u8]) -> Bool {
  _ = ring.push(payload) catch _ { return false }
  true
}

fn main() {
  usual = Load { name: "64 in progress", capacity: 1 << 20, mean_size: 64, window: 64 }
  measure(usual)
  measure(Load { ..usual, name: "and 1,000 stragglers", stragglers: 1000 })
  measure(Load { ..usual, name: "1 MiB, kept full", window: 1 << 15 })
  measure(Load {
    ..usual,
    name: "64 MiB, kept full",
    capacity: 64 << 20,
    window: 1 << 20,
    job_count: 5_000_000,
  })

  measure(Load {
    ..usual,
    name: "64 KiB jobs",
    capacity: 64 << 20,
    mean_size: 1 << 16,
    job_count: 200_000,
  })
}
