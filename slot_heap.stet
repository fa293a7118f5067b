// A binary heap of slot numbers, in order of their timers, from which any slot can be removed.
//
// The caller keeps the timers, one for each slot, and passes them to each call that needs them. It
// mustn't change the timer of a slot that's in the heap.
import ./chains { Slot, max_slots }

// Of two timers with the same time, the one with the lower turn comes first.
pub data Timer { time: MonotonicTime, turn: u64 }

pub fn Timer.is_before(self, other: Timer) -> Bool {
  @time < other.time or (@time == other.time and @turn < other.turn)
}

// `slots` has every slot once. The first `size` of them are the heap, in which the children of
// position i are at 2i + 1 and 2i + 2. `positions` says where each slot is.
pub type SlotHeap { size: Size = 0, slots: List<Slot>, positions: List<u32> }
  claim @size <= @slots.size <= max_slots and @positions.size == @slots.size
  claim every at, slot in @slots { slot < @slots.size and @positions[slot] == at }
  claim every slot, at in @positions { at < @slots.size and @slots[at] == slot }

pub spec fn SlotHeap.slot_count(self) -> Int { @slots.size }

pub fn SlotHeap.new(slot_count: Size) -> SlotHeap {
  proved require slot_count <= max_slots

  SlotHeap {
    slots: List.filled_by(slot_count, at => Slot(at)),
    positions: List.filled_by(slot_count, slot => u32(slot)),
  }
}

pub fn SlotHeap.has(self, slot: Slot) -> Bool {
  proved require slot < @slot_count()

  @positions[slot] < @size
}

// The slot whose timer comes first.
pub fn SlotHeap.first(self) -> Slot? {
  if @size > 0 { @slots[0] } else { none }
}

pub fn SlotHeap.add(edit self, slot: Slot, timers: [Timer]) {
  proved require slot < @slot_count(), not @has(slot), timers.size == @slot_count()

  last = @size
  @swap(@positions[slot], last)
  @size += 1
  @settle(last, timers)
}

pub fn SlotHeap.remove(edit self, slot: Slot, timers: [Timer]) {
  proved require slot < @slot_count(), @has(slot), timers.size == @slot_count()

  at = @positions[slot]
  @size -= 1
  @swap(at, @size)
  if at < @size { @settle(at, timers) }
}

// Moves the slot at this position up or down, to where it belongs.
fn SlotHeap.settle(edit self, start: Size, timers: [Timer]) {
  proved require start < @size, timers.size == @slot_count()

  var at = start
  while at > 0 and @is_before(at, parent_of(at), timers) {
    @swap(at, parent_of(at))
    at = parent_of(at)
  }

  while 2 * at + 1 < @size {
    left = 2 * at + 1
    child = if left + 1 < @size and @is_before(left + 1, left, timers) { left + 1 } else { left }
    if not @is_before(child, at, timers) { break }
    @swap(at, child)
    at = child
  }
}

fn SlotHeap.is_before(self, a: Size, b: Size, timers: [Timer]) -> Bool {
  proved require a < @slot_count(), b < @slot_count(), timers.size == @slot_count()

  timers[@slots[a]].is_before(timers[@slots[b]])
}

fn SlotHeap.swap(edit self, a: Size, b: Size) {
  proved require a < @slot_count(), b < @slot_count()

  @slots.swap(a, b)
  @positions[@slots[a]] = u32(a)
  @positions[@slots[b]] = u32(b)
}

fn parent_of(at: Size) -> Size { (at - 1) / 2 }
