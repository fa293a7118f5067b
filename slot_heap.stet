// A binary heap of slot numbers, in order of their keys, from which any slot can be removed.
//
// The caller keeps the keys, one for each slot, and passes them to each call that needs them. It
// mustn't change the key of a slot that's in the heap.
import ./chains { Slot, max_slots }

// `slots` has every slot once. The first `size` of them are the heap, in which the children of
// position i are at 2i + 1 and 2i + 2. `positions` says where each slot is.
pub type SlotHeap { size: Size = 0, slots: List<Slot>, positions: List<u32> }
  claim @size <= @slots.size <= max_slots and @positions.size == @slots.size
  claim every at, slot in @slots { slot < @slots.size and @positions[slot] == at }
  claim every slot, at in @positions { at < @slots.size and @slots[at] == slot }

pub spec fn SlotHeap.slot_count(self) -> Int { @slots.size }

pub spec fn SlotHeap.holds(self, slot: Int) -> Bool {
  0 <= slot < @positions.size and @positions[slot] < @size
}

// Whether no slot's key comes before its parent's.
pub spec fn SlotHeap.is_ordered_by<K: Ordered>(self, keys: [K]) -> Bool {
  keys.size == @slot_count() and every at in 1..@size { @may_follow(at, (at - 1) / 2, keys) }
}

// Whether that would be so if the slot at this position had a key that suited it.
spec fn SlotHeap.is_ordered_around<K: Ordered>(self, gap: Int, keys: [K]) -> Bool {
  keys.size == @slot_count() and every at in 1..@size {
    if (at - 1) / 2 == gap {
      gap == 0 or @may_follow(at, (gap - 1) / 2, keys)
    } else {
      at == gap or @may_follow(at, (at - 1) / 2, keys)
    }
  }
}

// Whether the key at position `a` doesn't come before the one at `b`.
spec fn SlotHeap.may_follow<K: Ordered>(self, a: Int, b: Int, keys: [K]) -> Bool {
  require 0 <= a < @slots.size, 0 <= b < @slots.size, keys.size == @slots.size

  keys[@slots[a]] >= keys[@slots[b]]
}

pub spec fn SlotHeap.differs_only_at(self, before: SlotHeap, slot: Int) -> Bool {
  @slot_count() == before.slot_count()
    and every other in 0..@slot_count() { other == slot or @holds(other) == before.holds(other) }
}

pub fn SlotHeap.new(slot_count: Size) -> SlotHeap {
  proved require slot_count <= max_slots
  claim result.slot_count() == slot_count and every slot in 0..slot_count { not result.holds(slot) }

  SlotHeap {
    slots: List.filled_by(slot_count, at => Slot(at)),
    positions: List.filled_by(slot_count, slot => u32(slot)),
  }
}

pub fn SlotHeap.has(self, slot: Slot) -> Bool {
  proved require slot < @slot_count()
  claim result == @holds(slot)

  // The heap is usually empty, and then this saves reading a position from memory.
  @size > 0 and @positions[slot] < @size
}

// The slot whose key comes first.
pub fn SlotHeap.first(self) -> Slot? {
  claim if result is some(slot) { @holds(slot) }
  claim every slot in 0..@slot_count() {
    if @holds(slot) { result is not none }
  }

  if @size > 0 { @slots[0] } else { none }
}

pub fn SlotHeap.add<K: Ordered>(edit self, slot: Slot, keys: [K]) {
  proved require slot < @slot_count(), not @holds(slot), @is_ordered_by(keys)
  claim @holds(slot) and @differs_only_at(old self, slot) and @is_ordered_by(keys)

  last = @size
  @swap(@positions[slot], last)
  @size += 1
  @settle(last, keys)
}

pub fn SlotHeap.remove<K: Ordered>(edit self, slot: Slot, keys: [K]) {
  proved require @holds(slot), @is_ordered_by(keys)
  claim not @holds(slot) and @differs_only_at(old self, slot) and @is_ordered_by(keys)

  at = @positions[slot]
  @size -= 1
  @swap(at, @size)
  if at < @size { @settle(at, keys) }
}

// Moves the slot at this position up or down, to where it belongs.
fn SlotHeap.settle<K: Ordered>(edit self, start: Size, keys: [K]) {
  proved require start < @size, @is_ordered_around(start, keys)
  claim @is_ordered_by(keys) and @size == old @size and @differs_only_at(old self, -1)

  var at = start
  while at > 0 and @is_before(at, parent_of(at), keys) {
    decreases at
    invariant at < @size and @size == old @size and @differs_only_at(old self, -1)
    invariant @is_ordered_around(at, keys)

    @swap(at, parent_of(at))
    at = parent_of(at)
  }

  while 2 * at + 1 < @size {
    decreases @size - at
    invariant at < @size and @size == old @size and @differs_only_at(old self, -1)
    invariant @is_ordered_around(at, keys) and (at == 0 or @may_follow(at, (at - 1) / 2, keys))

    left = 2 * at + 1
    child = if left + 1 < @size and @is_before(left + 1, left, keys) { left + 1 } else { left }
    if not @is_before(child, at, keys) { break }
    @swap(at, child)
    at = child
  }
}

fn SlotHeap.is_before<K: Ordered>(self, a: Size, b: Size, keys: [K]) -> Bool {
  proved require a < @slot_count(), b < @slot_count(), keys.size == @slot_count()

  keys[@slots[a]] < keys[@slots[b]]
}

fn SlotHeap.swap(edit self, a: Size, b: Size) {
  proved require a < @slot_count(), b < @slot_count()

  @slots.swap(a, b)
  @positions[@slots[a]] = u32(a)
  @positions[@slots[b]] = u32(b)
}

fn parent_of(at: Size) -> Size { (at - 1) / 2 }

// No slot in the heap comes before the first.
pub proof fn first_is_earliest<K: Ordered>(heap: SlotHeap, keys: [K]) {
  require heap.is_ordered_by(keys)
  claim every slot in 0..heap.slot_count() {
    if heap.holds(slot) { heap.first() is some(first) and keys[first] <= keys[slot] }
  }

  // Each position follows its parent, and so in the end the root.
  prove every at in 0..heap.size { heap.may_follow(at, 0, keys) }
}
