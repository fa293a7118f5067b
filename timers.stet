// At most one timer for each slot, kept so that the first is always at hand. Timers with the same
// time go in the order that they were added.
//
// Times mostly arrive in order. A timer that comes after all those in the chain goes to its back,
// and is added and removed in constant time. Any other goes in the heap, in logarithmic time.
import ./chains { Chains, Slot, max_slots, no_chain }
import ./slot_heap { SlotHeap, Timer }

// The only chain.
const in_order = 0

pub type Timers {
  // How many timers have been added, which is the next one's turn.
  pub readonly added: u64 = 0,
  timers: List<Timer>,
  chain: Chains,
  heap: SlotHeap,
}
  claim @chain.slot_count == @timers.size
    and @chain.chain_count() == 1
    and @heap.slot_count() == @timers.size

pub spec fn Timers.slot_count(self) -> Int { @timers.size }

pub spec fn Timers.has(self, slot: Int) -> Bool {
  0 <= slot < @timers.size and (@chain.chain_of(slot) != no_chain or @heap.has(Slot(slot)))
}

pub spec fn Timers.turn(self, slot: Int) -> Int {
  if @has(slot) { @timers[slot].turn } else { 0 }
}

// Whether both slots have timers, and `a`'s comes first.
pub spec fn Timers.is_before(self, a: Int, b: Int) -> Bool {
  @has(a) and @has(b) and @timers[a].is_before(@timers[b])
}

pub fn Timers.new(slot_count: Size) -> Timers {
  proved require slot_count <= max_slots

  // The list isn't filled with zeros, so that the system provides its pages now.
  Timers {
    timers: List.filled(slot_count, Timer { time: MonotonicTime.distant_past(), turn: 0 }),
    chain: Chains.new(slot_count, 1),
    heap: SlotHeap.new(slot_count),
  }
}

pub fn Timers.time(self, slot: Slot) -> MonotonicTime {
  proved require @has(slot)

  @timers[slot].time
}

// The slot whose timer comes first.
pub fn Timers.first(self) -> Slot? {
  chained = @chain.first(in_order) else return @heap.first()
  heaped = @heap.first() else return chained
  if @timers[heaped].is_before(@timers[chained]) { heaped } else { chained }
}

pub fn Timers.first_time(self) -> MonotonicTime? { @timers[try @first()].time }

// The first slot, if its time is `now` or earlier.
pub fn Timers.first_due(self, now: MonotonicTime) -> Slot? {
  slot = try @first()
  if @timers[slot].time <= now { slot } else { none }
}

pub fn Timers.add(edit self, slot: Slot, time: MonotonicTime) {
  proved require slot < @slot_count(), not @has(slot)

  turn = @added
  @added += 1
  @insert(slot, Timer { time, turn })
}

pub fn Timers.remove(edit self, slot: Slot) {
  proved require @has(slot)

  if @heap.has(slot) { @heap.remove(slot, @timers) } else { @chain.remove(slot) }
}

// Makes a timer's time the later of its own and this one. It keeps its turn.
pub fn Timers.postpone(edit self, slot: Slot, time: MonotonicTime) {
  proved require @has(slot)

  timer = @timers[slot]
  if time <= timer.time { return }
  @remove(slot)
  @insert(slot, Timer { ..timer, time })
}

fn Timers.insert(edit self, slot: Slot, timer: Timer) {
  proved require slot < @slot_count(), not @has(slot)

  @timers[slot] = timer
  if @chain.last(in_order) is some(last) and timer.is_before(@timers[last]) {
    @heap.add(slot, @timers)
  } else {
    @chain.push_back(in_order, slot)
  }
}
