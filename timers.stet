// At most one timer for each slot, kept so that the first is always at hand. Timers with the same
// time go in the order that they were added.
//
// Times mostly arrive in order, or nearly so, as when a worker reads the clock before another one
// and reaches the ring after it. A timer that belongs near the back of the chain goes there, and is
// added and removed in constant time. Any other goes in the heap, in logarithmic time.
import ./chains { Chains, Slot, max_slots, no_chain }
import ./slot_heap { SlotHeap, first_is_earliest }

// The only chain.
const in_order = 0

// How many timers a new one may pass at the back of the chain. Beyond that, the heap is as quick.
const max_passed = 8

// Of two timers with the same time, the one with the lower serial number comes first.
pub data Timer { time: MonotonicTime, serial: u64 }
Timer is Ordered

pub type Timers {
  // How many timers have been added, which is the next one's serial number.
  pub readonly added: u64 = 0,
  timers: List<Timer>,
  chain: Chains,
  heap: SlotHeap,
}
  claim @chain.slot_count == @timers.size
    and @chain.chain_count() == 1
    and @heap.slot_count() == @timers.size
  claim every slot in 0..@timers.size {
    @chain.chain_of(slot) == no_chain
      or (@chain.chain_of(slot) == in_order and not @heap.holds(slot))
  }
  claim @heap.is_ordered_by(@timers)
  claim every a in 0..@timers.size {
    every b in 0..@timers.size {
      if @chain.is_before(a, b) { @timers[a] <= @timers[b] }
    }
  }
  // No two timers have the same serial number.
  claim every slot in 0..@timers.size {
    if @has(slot) { @timers[slot].serial < @added }
  }
  claim every a in 0..@timers.size {
    every b in 0..@timers.size {
      if a != b and @has(a) and @has(b) { @timers[a].serial != @timers[b].serial }
    }
  }

pub spec fn Timers.slot_count(self) -> Int { @timers.size }

pub spec fn Timers.has(self, slot: Int) -> Bool {
  0 <= slot < @timers.size and (@chain.chain_of(slot) != no_chain or @heap.holds(slot))
}

// Whether both slots have timers, and `a`'s comes first.
pub spec fn Timers.is_before(self, a: Int, b: Int) -> Bool {
  @has(a)
    and @has(b)
    and (@timers[a].time < @timers[b].time
      or (@timers[a].time == @timers[b].time and @timers[a].serial < @timers[b].serial))
}

pub spec fn Timers.timer(self, slot: Int) -> Timer? {
  if @has(slot) { @timers[slot] } else { none }
}

pub spec fn Timers.is_due(self, slot: Int, now: MonotonicTime) -> Bool {
  @has(slot) and @timers[slot].time <= now
}

pub spec fn Timers.differs_only_at(self, before: Timers, slot: Int) -> Bool {
  @slot_count() == before.slot_count()
    and every other in 0..@slot_count() { other == slot or @timer(other) == before.timer(other) }
}

pub fn Timers.new(slot_count: Size) -> Timers {
  proved require slot_count <= max_slots
  claim result.slot_count() == slot_count and result.added == 0
  claim every slot in 0..slot_count { not result.has(slot) }

  // The list isn't filled with zeros, so that the system provides its pages now.
  Timers {
    timers: List.filled(slot_count, Timer { time: MonotonicTime.distant_past(), serial: 0 }),
    chain: Chains.new(slot_count, 1),
    heap: SlotHeap.new(slot_count),
  }
}

pub fn Timers.time(self, slot: Slot) -> MonotonicTime {
  proved require @has(slot)

  @timers[slot].time
}

// No other timer has had this serial number, or ever will.
pub fn Timers.serial(self, slot: Slot) -> u64 {
  proved require @has(slot)

  @timers[slot].serial
}

// The slot whose timer comes first.
pub fn Timers.first(self) -> Slot? {
  claim if result is some(slot) { @has(slot) }
  claim every other in 0..@slot_count() {
    if @has(other) {
      result is some(slot) and (slot == other or @is_before(slot, other))
    }
  }

  proof first_is_earliest(@heap, @timers)
  chained = @chain.first(in_order) else return @heap.first()
  heaped = @heap.first() else return chained
  if @timers[heaped] < @timers[chained] { heaped } else { chained }
}

pub fn Timers.first_time(self) -> MonotonicTime? { @timers[try @first()].time }

// The first slot, if its time is `now` or earlier.
pub fn Timers.first_due(self, now: MonotonicTime) -> Slot? {
  claim if result is some(slot) { @is_due(slot, now) and @first() == slot }
  claim every slot in 0..@slot_count() {
    if @is_due(slot, now) { result is not none }
  }

  slot = try @first()
  if @timers[slot].time <= now { slot } else { none }
}

pub inline fn Timers.add(edit self, slot: Slot, time: MonotonicTime) {
  proved require slot < @slot_count(), not @has(slot), @added < u64.max_value()
  claim @timer(slot) == Timer { time, serial: old @added } and @added == old @added + 1
  claim @differs_only_at(old self, slot)

  serial = @added
  @added += 1
  @insert(slot, Timer { time, serial })
}

pub inline fn Timers.remove(edit self, slot: Slot) {
  proved require @has(slot)
  claim not @has(slot) and @differs_only_at(old self, slot) and @added == old @added

  if @heap.has(slot) { @heap.remove(slot, @timers) } else { @chain.remove(slot) }
}

// Makes a timer's time the later of its own and this one. It keeps its serial number.
pub fn Timers.postpone(edit self, slot: Slot, time: MonotonicTime) {
  proved require @has(slot)
  claim (old self).timer(slot) is some(was)
    and @timer(slot) == Timer { ..was, time: max(was.time, time) }
  claim @differs_only_at(old self, slot) and @added == old @added

  timer = @timers[slot]
  if time <= timer.time { return }
  @remove(slot)
  @insert(slot, Timer { ..timer, time })
}

inline fn Timers.insert(edit self, slot: Slot, timer: Timer) {
  proved require slot < @slot_count(), not @has(slot), timer.serial < @added
  proved require every other in 0..@slot_count() {
    if @has(other) { @timers[other].serial != timer.serial }
  }

  claim @timer(slot) == timer and @differs_only_at(old self, slot) and @added == old @added

  @timers[slot] = timer
  var ahead = @chain.last(in_order), passed = 0
  while ahead is some(other) and timer < @timers[other] {
    decreases max_passed - passed
    invariant passed <= max_passed and if ahead is some(at) { @chain.chain_of(at) == in_order }
    invariant every later in 0..@timers.size {
      if @chain.chain_of(later) == in_order
          and (if ahead is some(at) { @chain.is_before(at, later) } else { true }) {
        timer < @timers[later]
      }
    }

    if passed == max_passed {
      @heap.add(slot, @timers)
      return
    }

    ahead = @chain.previous(other)
    passed += 1
  }

  if ahead is some(other) {
    @chain.insert_after(other, slot)
  } else {
    @chain.push_front(in_order, slot)
  }
}
