// The tests that need the module's private names. The rest are in tests/, by subject.
import ./tests/helpers { at, small, text_of }

test "a repeated acknowledgment doesn't remove the job that took over the slot" {
  var ring = Ring.new(small)
  gone = ring.push("gone")
  expect ring.acknowledge(gone)
  expect not ring.acknowledge(gone)

  heir = ring.push("heir")
  expect heir.slot == gone.slot
  expect not ring.acknowledge(gone)
  expect text_of(ring, heir) == "heir" and ring.state(gone) == :acknowledged
}

test "a ring has the id that it's given" {
  var ring = Ring.new(Settings { ..small, ring_id: 7 })
  job = ring.push("job")
  expect job.ring_id.given == 7
}

test "a pause is worked out at once, however many attempts there have been" {
  forever = Duration.from_ms(Int.max_value())
  back_off = BackOff { first_pause: 1us, longest_pause: forever }
  expect back_off.pause_after(60) == (1 << 59) * 1us
  expect back_off.pause_after(each(61, 62, 64, 65, 4_294_967_295)) == forever
}

test "a job is offered again at its deadline, and ahead of the backlog" {
  var ring = Ring.new(small)
  slow = ring.push("slow")
  second = ring.push("second")
  third = ring.push("third")
  expect ring.next_deadline() is none
  expect ring.deliver(at(0)) == Delivery { job: slow, attempt: 1, serial: 0 }
  expect ring.next_deadline() == at(10)

  expect ring.deliver(at(10) - 1us)?.job == second
  expect ring.deliver(at(10)) == Delivery { job: slow, attempt: 2, serial: 2 }
  expect ring.deliver(at(10))?.job == third
}

test "a revived job's deliveries carry on from its earlier ones" {
  var ring = Ring.new(small)
  job = ring.push("job")
  for _ in 0..small.max_attempts {
    delivery = try ring.deliver(at(0))
    if each(false, true) { ring.expire(at(10)) } else { expect ring.reject(delivery) }
  }

  expect ring.revive(job)
  expect ring.deliver(at(10)) == Delivery { job, attempt: 3, serial: 2 }
  expect ring.deliver(at(20)) == Delivery { job, attempt: 4, serial: 3 }
}
