fn at(seconds: Int) -> MonotonicTime { MonotonicTime.distant_past() + seconds * 1s }

test "only a timer that's out of order goes in the heap" {
  var timers = Timers.new(5)
  for slot, seconds in [1, 2, 2, 1, 3] { timers.add(Slot(slot), at(seconds)) }
  expect List.filled_by(5, slot => timers.heap.has(Slot(slot)))
    == [false, false, false, true, false]
}

test "a timer is due at its time, and not before" {
  var timers = Timers.new(1)
  expect timers.first_due(MonotonicTime.distant_future()) is none
  timers.add(0, at(5))
  expect timers.first_due(at(5) - 1us) is none and timers.first_due(at(5)) == 0
}

type FewSlots = u32 where it < 8
type Seconds = Int where 0 <= it < 5

// A toggle removes the slot's timer if it has one, and otherwise adds one for that time.
type Step = toggle(FewSlots, Seconds) | postpone(FewSlots, Seconds) | remove_first

test "timers agree with a plain list, in the order that they were added" (steps: List<Step>) {
  var timers = Timers.new(8), plain = List<(Slot, MonotonicTime)>()
  for step in steps {
    match step {
      :toggle(slot, seconds) => if plain.find_where(entry => entry.0 == slot) is some(found) {
        timers.remove(plain.remove(found).0)
      } else {
        timers.add(slot, at(seconds))
        plain.push((slot, at(seconds)))
      }
      :postpone(slot, seconds) => if plain.find_where(entry => entry.0 == slot) is some(found) {
        timers.postpone(slot, at(seconds))
        plain[found].1 = max(plain[found].1, at(seconds))
      }
      :remove_first => if timers.first() is some(slot) {
        timers.remove(slot)
        plain.retain(entry => entry.0 != slot)
      }
    }

    expect timers.first() == plain.min_by(entry => entry.1)?.0
    expect plain.all(((slot, time)) => timers.time(slot) == time)
  }
}
