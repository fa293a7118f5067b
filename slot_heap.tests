import random
import ./tests/helpers { at }
import ./timers { Timer }

fn timer(seconds: Int, serial: Size) -> Timer { Timer { time: at(seconds), serial: u64(serial) } }

fn SlotHeap.remove_all(edit self, timers: [Timer]) -> List<Slot> {
  var slots = List<Slot>()
  while @first() is some(slot) {
    slots.push(slot)
    @remove(slot, timers)
  }

  slots
}

test "slots come out by time, and then by serial number" {
  timers = [timer(5, 3), timer(9, 0), timer(5, 1), timer(2, 2)]
  var heap = SlotHeap.new(4)
  for slot in 0..4 { heap.add(Slot(slot), timers) }
  expect heap.remove_all(timers) == [3, 2, 0, 1]
}

test "the slot that fills a gap may have to move up" {
  timers = [1, 10, 2, 11, 12, 4, 3].map(seconds => timer(seconds, 0))
  var heap = SlotHeap.new(7)
  for slot in 0..7 { heap.add(Slot(slot), timers) }
  heap.remove(3, timers)
  expect heap.slots[1] == 6
  expect heap.remove_all(timers) == [0, 2, 6, 5, 1, 4]
}

test "a heap agrees with a plain list, as slots come and go" (seed: u32) {
  var heap = SlotHeap.new(40), timers = List.filled(40, timer(0, 0)), held = List<Slot>()
  var rng = random.new(seed)
  for serial in 0..200 {
    slot = Slot(rng.below(40))
    expect heap.has(slot) == held.has(slot)
    if held.find(slot) is some(found) {
      heap.remove(held.remove(found), timers)
    } else {
      timers[slot] = timer(rng.below(12), serial)
      heap.add(slot, timers)
      held.push(slot)
    }

    expect heap.first() == held.min_by(other => timers[other].time)
  }

  expect heap.remove_all(timers) == held.sorted_by(slot => timers[slot].time)
}
