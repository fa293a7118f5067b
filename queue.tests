test "only a slot that returns out of order goes in the heap" {
  var queue = Queue.new(4)
  for slot in 0..4 { queue.push_back(Slot(slot)) }
  for slot in 0..3 { queue.remove(Slot(slot)) }
  for slot in [1, 2, 0] { queue.return_to_place(Slot(slot)) }

  for slot in 0..4 {
    expect queue.first() == Slot(slot) and queue.heap.has(Slot(slot)) == (slot == 0)
    queue.remove(Slot(slot))
  }

  expect queue.first() is none
}

type FewSlots = u32 where it < 6

// A toggle takes a slot out if it's in the queue, and otherwise returns it to its place.
type Step = send_to_back(FewSlots) | reserve_place(FewSlots) | toggle(FewSlots) | remove_first

test "a queue agrees with a plain list, in which some slots are passed over" (steps: List<Step>) {
  var queue = Queue.new(6), plain = List.filled_by(6, slot => Slot(slot))
  var is_out = [false; 6]
  for slot in plain { queue.push_back(slot) }

  for step in steps {
    match step {
      :send_to_back(slot) | :reserve_place(slot) => {
        if not is_out[slot] { queue.remove(slot) }
        is_out[slot] = step is :reserve_place(_)
        if is_out[slot] { queue.reserve_place(slot) } else { queue.push_back(slot) }
        plain.retain(other => other != slot)
        plain.push(slot)
      }
      :toggle(slot) => {
        if is_out[slot] { queue.return_to_place(slot) } else { queue.remove(slot) }
        is_out[slot] = not is_out[slot]
      }
      :remove_first => if queue.first() is some(slot) {
        queue.remove(slot)
        is_out[slot] = true
      }
    }

    expect queue.first() == plain.first_where(slot => not is_out[slot])
  }
}
