// When a push finds room, as a program that imports the package sees it.
import jobring { Handle, Ring }
import ./helpers { usual }

// Pushes jobs of these sizes, and then acknowledges every second one. Returns the oldest.
fn leave_holes(edit ring: Ring, sizes: [Int]) -> Handle {
  var jobs = List<Handle>()
  for size in sizes { jobs.push(ring.push("x".repeat(size))) }
  for at in 1..jobs.size by 2 { _ = ring.acknowledge(jobs[at]) }
  jobs[0]
}

fn push_either_way(edit ring: Ring, size: Size) -> Handle {
  payload = "y".repeat(size)
  if each(false, true) {
    ring.push_at(payload, MonotonicTime.distant_past())
  } else {
    ring.push(payload)
  }
}

test "a nearly empty ring has room, though too little is pinned for an early move" {
  var ring = Ring.new(usual)
  _ = leave_holes(edit ring, [1, 124, 1])
  expect ring.relocate() is none
  expect push_either_way(edit ring, 900) succeeds
  expect ring.relocated_bytes() == 1
}

test "it still has room after an early move, or once the oldest job is acknowledged" {
  var ring = Ring.new(usual)
  oldest = leave_holes(edit ring, [1, 100, 1, 100, 1])
  match each(0..3) {
    0 => {}
    1 => expect ring.relocate() == oldest
    else => expect ring.acknowledge(oldest)
  }

  expect push_either_way(edit ring, 900) succeeds
}

test "once the unused bytes reach the threshold, a push can have them all" {
  var ring = Ring.new(usual)
  _ = leave_holes(edit ring, [874, 100, 1])
  expect ring.push("y".repeat(126)) fails :no_room
  expect push_either_way(edit ring, each(50, 125)) succeeds
  expect ring.relocated_bytes() == 874
}

test "with fewer unused than that, it moves nothing, and can have all but the pinned ones" {
  var ring = Ring.new(usual)
  _ = leave_holes(edit ring, [875, 100, 1])
  expect push_either_way(edit ring, each(25, 50)) fails :no_room
  expect push_either_way(edit ring, 24) succeeds
  expect ring.relocated_bytes() == 0
}
