import ./tests/helpers { at }

test "only a timer that's far out of order goes in the heap" {
  later = each(0..=max_passed + 1)
  var timers = Timers.new(later + 2)
  timers.add(0, at(1))
  for slot in 1..=later { timers.add(Slot(slot), at(2)) }

  last = Slot(later + 1)
  timers.add(last, at(1))
  expect timers.heap.has(last) == (later > max_passed)
  expect timers.first() == 0
  timers.remove(0)
  expect timers.first() == last
}

test "a timer is due at its time, and not before" {
  var timers = Timers.new(1)
  expect timers.first_due(MonotonicTime.distant_future()) is none
  timers.add(0, at(5))
  expect timers.first_due(at(5) - 1us) is none and timers.first_due(at(5)) == 0
}

type FewSlots = u32 where it < 8
type Seconds = Int where 0 <= it < 5

// A toggle removes the slot's timer if it has one, and otherwise adds one for that time.
type Step = toggle(FewSlots, Seconds) | postpone(FewSlots, Seconds) | remove_first

test "timers agree with a plain list, in the order that they were added" (
  is_crowded: Bool,
  steps: List<Step>,
) {
  var timers = Timers.new(9 + max_passed), plain = List<(Slot, MonotonicTime)>()

  // These timers send every earlier one to the heap.
  if is_crowded {
    for slot in 8..=8 + max_passed {
      timers.add(Slot(slot), at(3))
      plain.push((Slot(slot), at(3)))
    }
  }

  for step in steps {
    match step {
      :toggle(slot, seconds) => if plain.find_where(entry => entry.0 == slot) is some(found) {
        timers.remove(plain.remove(found).0)
      } else {
        timers.add(slot, at(seconds))
        plain.push((slot, at(seconds)))
      }
      :postpone(slot, seconds) => if plain.find_where(entry => entry.0 == slot) is some(found) {
        timers.postpone(slot, at(seconds))
        plain[found].1 = max(plain[found].1, at(seconds))
      }
      :remove_first => if timers.first() is some(slot) {
        timers.remove(slot)
        plain.retain(entry => entry.0 != slot)
      }
    }

    expect timers.first() == plain.min_by(entry => entry.1)?.0
    expect plain.all(((slot, time)) => timers.time(slot) == time)
  }
}
