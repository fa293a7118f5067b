// Laws that take more than one call to state. The package's users can't import this file.
import ./jobring { Delivery, Handle, Ring, State }

// Once a ring is made, nothing touches the heap. test/every_call_is_listed.sh fails if a public
// function is missing here.
pub fn call_every_method(
  edit ring: Ring,
  payload: [u8],
  delivery: Delivery,
  state: State,
  now: MonotonicTime,
) {
  claim never allocates
  claim never frees

  job = delivery.job
  _ = ring.deliver(now)
  ring.expire(now)
  _ = (ring.acknowledge(job), ring.reject(delivery), ring.revive(job), ring.relocate())
  _ = (ring.first_set_aside(), ring.next_set_aside(job), ring.next_deadline())
  _ = (ring.payload(job), ring.state(job), ring.count(state))
  _ = (ring.used_bytes(), ring.pinned_bytes(), ring.relocated_bytes())
  _ = ring.push(payload)
}

// A late acknowledgment doesn't remove a newer job, even one that has taken over its slot.
pub fn acknowledge_late(edit ring: Ring, late: Handle, payload: [u8]) -> Handle {
  claim if succeeds and (old ring).state(late) == :acknowledged {
    ring.state(result) == :waiting and ring.payload(result) == some(payload)
  }

  newer = ring.push(payload)
  _ = ring.acknowledge(late)
  newer
}
