// When a push finds room, and which jobs are moved to make it.
import jobring { Handle, Refusal, Ring, Settings }
import random
import ./helpers { at, small, text_of, usual }

// Pushes jobs of these sizes, and then acknowledges every second one. Returns the oldest.
fn leave_holes(edit ring: Ring, sizes: [Int]) -> Handle {
  var jobs = List<Handle>()
  for size in sizes { jobs.push(ring.push("x".repeat(size))) }
  for at in 1..jobs.size by 2 { _ = ring.acknowledge(jobs[at]) }
  jobs[0]
}

// Fills a ring of 16 bytes with a straggler of 4, a finished job of `pinned` bytes, and a last job.
fn pin(edit ring: Ring, pinned: Size) -> Handle {
  straggler = ring.push("slow")
  finished = ring.push("x".repeat(pinned))
  _ = ring.push("y".repeat(12 - pinned))
  _ = ring.acknowledge(finished)
  straggler
}

fn push_either_way(edit ring: Ring, size: Size) -> Handle {
  payload = "y".repeat(size)
  if each(false, true) {
    ring.push_at(payload, MonotonicTime.distant_past())
  } else {
    ring.push(payload)
  }
}

test "a refusal says which limit was met" {
  var ring = Ring.new(small)
  expect ring.push("123456789") fails :too_large
  _ = ring.push("12345678")
  _ = ring.push("12345678")
  expect ring.push("1") fails :no_room
  _ = ring.push("")
  _ = ring.push("")
  expect ring.push("") fails :too_many_jobs
  expect ring.count(:waiting) == 4
}

test "if a job meets several limits, its size comes first, then the count, and then the room" {
  var ring = Ring.new(Settings { ..usual, max_jobs: 2 })
  (_, second) = (ring.push("x".repeat(900)), ring.push("x".repeat(100)))
  expect push_either_way(edit ring, 901) fails :too_large
  expect push_either_way(edit ring, 1) fails :too_many_jobs

  expect ring.acknowledge(second)
  expect push_either_way(edit ring, 101) fails :no_room
  expect push_either_way(edit ring, 100) succeeds
}

test "a refusal can be printed" {
  expect "{Refusal.too_large}" == "the job is larger than the ring's max_job_size"
  expect "{Refusal.too_many_jobs}" == "the ring already holds max_jobs jobs"
  expect "{Refusal.no_room}" == "the ring has no room for the job"
}

test "a straggler is moved for a new job, and keeps its handle, its bytes and its turn" {
  var ring = Ring.new(small)
  straggler = pin(edit ring, 6)
  expect ring.pinned_bytes() == 6 and ring.relocated_bytes() == 0

  newcomer = ring.push("newest")
  expect ring.pinned_bytes() == 0 and ring.relocated_bytes() == 4
  expect text_of(ring, straggler) == "slow" and text_of(ring, newcomer) == "newest"
  expect ring.deliver(at(0))?.job == straggler
}

test "a job that's moved while in progress keeps its delivery and its deadline" {
  var ring = Ring.new(small)
  straggler = pin(edit ring, 6)
  delivery = try ring.deliver(at(0))
  expect ring.relocate() == straggler
  expect ring.relocate() is none
  expect ring.next_deadline() == at(10)
  expect ring.reject(delivery)
}

test "nothing is moved while fewer bytes than the threshold are unused" {
  var ring = Ring.new(Settings { ..small, relocation_threshold: 6 })
  unused = each(5, 6)
  _ = pin(edit ring, unused)
  if unused == 6 {
    expect ring.push("z") succeeds
  } else {
    expect ring.push("z") fails :no_room
    expect ring.relocate() is none
    expect ring.relocated_bytes() == 0
  }
}

test "nothing is moved for a job that wouldn't fit anyway" {
  var ring = Ring.new(small)
  _ = pin(edit ring, 6)
  expect ring.push("1234567") fails :no_room
  expect ring.relocated_bytes() == 0
}

test "a nearly empty ring has room, though too little is pinned for an early move" {
  var ring = Ring.new(usual)
  _ = leave_holes(edit ring, [1, 124, 1])
  expect ring.relocate() is none
  expect push_either_way(edit ring, 900) succeeds
  expect ring.relocated_bytes() == 1
}

test "it still has room after an early move, or once the oldest job is acknowledged" {
  var ring = Ring.new(usual)
  oldest = leave_holes(edit ring, [1, 100, 1, 100, 1])
  match each(0..3) {
    0 => {}
    1 => expect ring.relocate() == oldest
    else => expect ring.acknowledge(oldest)
  }

  expect push_either_way(edit ring, 900) succeeds
}

test "once the unused bytes reach the threshold, a push can have them all" {
  var ring = Ring.new(usual)
  _ = leave_holes(edit ring, [874, 100, 1])
  expect ring.push("y".repeat(126)) fails :no_room
  expect push_either_way(edit ring, each(50, 125)) succeeds
  expect ring.relocated_bytes() == 874
}

test "with fewer unused than that, it moves nothing, and can have all but the pinned ones" {
  var ring = Ring.new(usual)
  _ = leave_holes(edit ring, [875, 100, 1])
  expect push_either_way(edit ring, each(25, 50)) fails :no_room
  expect push_either_way(edit ring, 24) succeeds
  expect ring.relocated_bytes() == 0
}

test "with a threshold above the capacity, nothing is ever moved" {
  var ring = Ring.new(Settings { ..usual, relocation_threshold: 2000 })
  _ = leave_holes(edit ring, [1, 900, 1])
  expect ring.relocate() is none
  expect push_either_way(edit ring, 99) fails :no_room
  expect push_either_way(edit ring, 98) succeeds
  expect ring.pinned_bytes() == 900 and ring.relocated_bytes() == 0
}

test "a straggler never stops the traffic behind it, and is moved about once a lap" {
  var ring = Ring.new(Settings { ..small, capacity: 100 })
  straggler = ring.push("slow")
  var previous = ring.push("12345678")
  for _ in 0..1000 {
    next = ring.push("12345678")
    expect ring.acknowledge(previous)
    previous = next
  }

  // A lap has room for 11 or 12 jobs beside the straggler.
  expect text_of(ring, straggler) == "slow"
  expect 1000 / 12 <= ring.relocated_bytes() / 4 <= 1000 / 11
}

test "a ring that's kept full copies at most 8 bytes for each one pushed" (seed: u8) {
  var ring = Ring.new(Settings { ..small, capacity: 512, max_jobs: 512 })
  var rng = random.new(seed), held = List<Handle>(), pushed = 0
  while pushed < 5000 {
    size = 1 + rng.below(8)
    job = ring.push("x".repeat(size)) catch _ {
      expect ring.used_bytes() + size > 512 - 64
      expect ring.acknowledge(held.swap_remove(rng.below(held.size)))
      continue
    }

    held.push(job)
    pushed += size
  }

  expect 0 < ring.relocated_bytes() <= 8 * pushed
}
