// A queue of slots, in which a slot that has stepped out can return to the place that it had.
//
// Each slot that joins the back is given the next number as its place, and the lowest is first.
// Slots that return mostly do so in order, and then they go in a chain of their own, in constant
// time. Any other goes in the heap, in logarithmic time.
import ./chains { Chains, Slot, max_slots, no_chain }
import ./slot_heap { SlotHeap, first_is_earliest }

// The two chains, each of which is in order of place.
const joined = 0
const returned = 1

// This isn't 0, so that the system provides the list's pages at startup.
const no_place = u64.max_value()

pub type Queue {
  // How many places have been given out, which is the next one's number.
  pub readonly added: u64 = 0,
  places: List<u64>,
  chains: Chains,
  heap: SlotHeap,
}
  claim @chains.slot_count == @places.size
    and @chains.chain_count() == 2
    and @heap.slot_count() == @places.size
  claim every slot in 0..@places.size {
    @chains.chain_of(slot) == no_chain
      or (joined <= @chains.chain_of(slot) <= returned and not @heap.holds(slot))
  }
  claim @heap.is_ordered_by(@places)
  claim every a in 0..@places.size {
    every b in 0..@places.size {
      if @chains.is_before(a, b) { @places[a] < @places[b] }
    }
  }
  // A slot keeps the latest place that it was given, which no other slot has.
  claim every slot, place in @places { place < @added or (place == no_place and not @has(slot)) }
  claim every a in 0..@places.size {
    every b in 0..@places.size {
      if a != b and @was_ever_placed(a) { @places[a] != @places[b] }
    }
  }

pub spec fn Queue.slot_count(self) -> Int { @places.size }

pub spec fn Queue.has(self, slot: Int) -> Bool {
  0 <= slot < @places.size and (@chains.chain_of(slot) != no_chain or @heap.holds(slot))
}

pub spec fn Queue.place(self, slot: Int) -> Int { @places.get(slot) else no_place }

pub spec fn Queue.was_ever_placed(self, slot: Int) -> Bool { @place(slot) < @added }

pub spec fn Queue.differs_only_at(self, before: Queue, slot: Int) -> Bool {
  @slot_count() == before.slot_count() and every other in 0..@slot_count() {
    other == slot or (@has(other) == before.has(other) and @place(other) == before.place(other))
  }
}

pub fn Queue.new(slot_count: Size) -> Queue {
  proved require slot_count <= max_slots
  claim result.slot_count() == slot_count and result.added == 0
  claim every slot in 0..slot_count { not result.has(slot) }

  Queue {
    places: List.filled(slot_count, no_place),
    chains: Chains.new(slot_count, 2),
    heap: SlotHeap.new(slot_count),
  }
}

pub fn Queue.first(self) -> Slot? {
  claim if result is some(slot) { @has(slot) }
  claim every other in 0..@slot_count() {
    if @has(other) {
      result is some(slot) and (slot == other or @place(slot) < @place(other))
    }
  }

  proof first_is_earliest(@heap, @places)
  @earlier(@chains.first(joined), @earlier(@chains.first(returned), @heap.first()))
}

// Gives a slot a new place, behind all the others.
pub inline fn Queue.push_back(edit self, slot: Slot) {
  proved require slot < @slot_count(), not @has(slot), @added < no_place
  claim @has(slot) and @place(slot) == old @added and @added == old @added + 1
  claim @differs_only_at(old self, slot)

  @reserve_place(slot)
  @chains.push_back(joined, slot)
}

// Gives a slot a new place, behind all the others, but leaves it out until it returns there.
pub inline fn Queue.reserve_place(edit self, slot: Slot) {
  proved require slot < @slot_count(), not @has(slot), @added < no_place
  claim not @has(slot) and @place(slot) == old @added and @added == old @added + 1
  claim @differs_only_at(old self, slot)

  @places[slot] = @added
  @added += 1
}

// Takes a slot out of the queue. Its place is kept until it's given a new one.
pub inline fn Queue.remove(edit self, slot: Slot) {
  proved require @has(slot)
  claim not @has(slot) and @place(slot) == (old self).place(slot) and @added == old @added
  claim @differs_only_at(old self, slot)

  if @heap.has(slot) { @heap.remove(slot, @places) } else { @chains.remove(slot) }
}

// Returns a slot to the place that it had.
pub fn Queue.return_to_place(edit self, slot: Slot) {
  proved require @was_ever_placed(slot), not @has(slot)
  claim @has(slot) and @place(slot) == (old self).place(slot) and @added == old @added
  claim @differs_only_at(old self, slot)

  if @chains.last(returned) is some(last) and @places[slot] < @places[last] {
    @heap.add(slot, @places)
  } else {
    @chains.push_back(returned, slot)
  }
}

fn Queue.earlier(self, a: Slot?, b: Slot?) -> Slot? {
  proved require if a is some(slot) { @has(slot) }
  proved require if b is some(slot) { @has(slot) }

  one = a else return b
  other = b else return a
  if @places[one] < @places[other] { one } else { other }
}
