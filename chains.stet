// Doubly linked lists of slot numbers, which share one fixed table of links. A slot is in at most
// one chain at a time.
//
// Each chain is a circle through a link of its own, which comes after the slots' links. So adding
// or removing a slot has no special case for either end.

pub type Slot = u32

// Links are numbered in 32 bits, and the chains need a few of those numbers for themselves.
const max_chains = 8
pub const max_slots = (1 << 32) - max_chains

data Link { previous: u32, next: u32 }

pub type Chains { slot_count: Size, links: List<Link> }

// Makes empty chains, which are numbered from 0.
pub fn Chains.new(slot_count: Size, chain_count: Size) -> Chains {
  require slot_count <= max_slots, chain_count <= max_chains

  links = List.filled_by(slot_count + chain_count, i => Link { previous: u32(i), next: u32(i) })
  Chains { slot_count, links }
}

pub fn Chains.first(self, chain: Size) -> Slot? { @slot_at(@links[@end_of(chain)].next) }

pub fn Chains.last(self, chain: Size) -> Slot? { @slot_at(@links[@end_of(chain)].previous) }

pub fn Chains.next(self, slot: Slot) -> Slot? { @slot_at(@links[slot].next) }

pub fn Chains.previous(self, slot: Slot) -> Slot? { @slot_at(@links[slot].previous) }

// Adds a slot that's in no chain, as `push_back` and `insert_after` do too.
pub fn Chains.push_front(edit self, chain: Size, slot: Slot) { @insert_after(@end_of(chain), slot) }

pub fn Chains.push_back(edit self, chain: Size, slot: Slot) {
  @insert_after(@links[@end_of(chain)].previous, slot)
}

pub fn Chains.insert_after(edit self, previous: Slot, slot: Slot) {
  next = @links[previous].next
  @links[slot] = Link { previous, next }
  @links[previous].next = slot
  @links[next].previous = slot
}

// Takes a slot out of the chain that it's in.
pub fn Chains.remove(edit self, slot: Slot) {
  Link { previous, next } = @links[slot]
  @links[previous].next = next
  @links[next].previous = previous
}

fn Chains.end_of(self, chain: Size) -> u32 { u32(@slot_count + chain) }

fn Chains.slot_at(self, link: u32) -> Slot? {
  if link < @slot_count { link } else { none }
}
