// Doubly linked lists of slot numbers, which share one fixed table of links. A slot is in at most
// one chain at a time.
//
// Each chain is a circle through a link of its own, which comes after the slots' links. So adding
// or removing a slot has no special case for either end.
//
// The claims say where each slot is by its Location, and the type's claims tie the links to those.

pub type Slot = u32

// Links are numbered in 32 bits, and the chains need a few of those numbers for themselves.
const max_chains = 8
pub const max_slots = (1 << 32) - max_chains

// With these ranges, finding a chain's own link needs no check at run time.
pub type SlotCount = Int where 0 <= it <= max_slots
type Chain = Int where 0 <= it < max_chains

data Link { previous: u32, next: u32 }

// A chain has its slots in order of rank. Ranks may have gaps, so a removal changes no other rank.
pub spec data Location { chain: Int, rank: Int }

pub const no_chain = -1

pub type Chains {
  pub readonly slot_count: SlotCount,
  links: List<Link>,
  locations: ProofOnly<List<Location>>,
}
  claim @slot_count <= @links.size <= @slot_count + max_chains and @locations.size == @links.size
  claim every end in @slot_count..@links.size { @locations[end].chain == end - @slot_count }
  // Neighbors are in the same chain, and point at each other.
  claim every at in 0..@links.size {
    @links[at].next < @links.size and @links[at].previous < @links.size
  }
  claim every a in 0..@links.size {
    every b in 0..@links.size {
      if (@locations[a].chain != no_chain and @links[a].next == b)
          or (@locations[b].chain != no_chain and @links[b].previous == a) {
        @locations[a].chain == @locations[b].chain
          and @links[a].next == b
          and @links[b].previous == a
          and (a >= @slot_count or b >= @slot_count or @locations[a].rank < @locations[b].rank)
      }
    }
  }
  // A link skips no slot of its chain.
  claim every at in 0..@links.size {
    every later in 0..@slot_count {
      if @locations[later].chain == @locations[at].chain
          and @locations[at].chain != no_chain
          and (at >= @slot_count or @locations[at].rank < @locations[later].rank) {
        @links[at].next < @slot_count and @locations[@links[at].next].rank <= @locations[later].rank
      }
    }
  }
  // No two slots have the same location.
  claim every a in 0..@slot_count {
    every b in 0..@slot_count {
      if @locations[a].chain == @locations[b].chain and @locations[b].chain != no_chain and a != b {
        @locations[a].rank != @locations[b].rank
      }
    }
  }

pub spec fn Chains.chain_count(self) -> Int { @links.size - @slot_count }

pub spec fn Chains.location(self, slot: Int) -> Location {
  if 0 <= slot < @slot_count { @locations[slot] } else { Location { chain: no_chain, rank: 0 } }
}

pub spec fn Chains.chain_of(self, slot: Int) -> Int { @location(slot).chain }

pub spec fn Chains.rank(self, slot: Int) -> Int { @location(slot).rank }

// Whether two slots are in one chain, with `a` nearer the front.
pub spec fn Chains.is_before(self, a: Int, b: Int) -> Bool {
  @chain_of(a) == @chain_of(b) and @chain_of(a) != no_chain and @rank(a) < @rank(b)
}

// Makes empty chains, which are numbered from 0.
pub fn Chains.new(slot_count: Size, chain_count: Size) -> Chains {
  require slot_count <= max_slots, chain_count <= max_chains
  claim result.slot_count == slot_count and result.chain_count() == chain_count
  claim every slot in 0..slot_count { result.chain_of(slot) == no_chain }

  links = List.filled_by(slot_count + chain_count, i => Link { previous: u32(i), next: u32(i) })
  Chains {
    slot_count,
    links,
    locations: proof_only(
      range_list(0, links.size).map(i => Location { chain: max(i - slot_count, no_chain), rank: 0 })
    ),
  }
}

pub fn Chains.first(self, chain: Size) -> Slot? {
  proved require chain < @chain_count()
  claim if result is some(slot) { @chain_of(slot) == chain }
  claim every other in 0..@slot_count {
    if @chain_of(other) == chain {
      result is some(slot) and (slot == other or @is_before(slot, other))
    }
  }

  @slot_at(@links[@end_of(chain)].next)
}

pub fn Chains.last(self, chain: Size) -> Slot? {
  proved require chain < @chain_count()
  claim if result is some(slot) { @chain_of(slot) == chain }
  claim every other in 0..@slot_count {
    if @chain_of(other) == chain {
      result is some(slot) and (slot == other or @is_before(other, slot))
    }
  }

  // The type's claims say what `next` can't skip, so look at this link from its other end.
  prove @links[@links[@end_of(chain)].previous].next == @end_of(chain)
  @slot_at(@links[@end_of(chain)].previous)
}

pub fn Chains.next(self, slot: Slot) -> Slot? {
  proved require @chain_of(slot) != no_chain
  claim if result is some(next) { @is_before(slot, next) }
  claim every other in 0..@slot_count {
    if @is_before(slot, other) {
      result is some(next) and (next == other or @is_before(next, other))
    }
  }

  @slot_at(@links[slot].next)
}

pub fn Chains.previous(self, slot: Slot) -> Slot? {
  proved require @chain_of(slot) != no_chain
  claim if result is some(previous) { @is_before(previous, slot) }
  claim every other in 0..@slot_count {
    if @is_before(other, slot) {
      result is some(previous) and (previous == other or @is_before(other, previous))
    }
  }

  prove @links[@links[slot].previous].next == slot
  @slot_at(@links[slot].previous)
}

pub fn Chains.push_front(edit self, chain: Size, slot: Slot) {
  proved require chain < @chain_count(), slot < @slot_count, @chain_of(slot) == no_chain
  claim @chain_of(slot) == chain and @differs_only_at(old self, slot)
  claim every other in 0..@slot_count {
    if other != slot and @chain_of(other) == chain { @is_before(slot, other) }
  }

  @link_after(@end_of(chain), slot)
}

pub fn Chains.push_back(edit self, chain: Size, slot: Slot) {
  proved require chain < @chain_count(), slot < @slot_count, @chain_of(slot) == no_chain
  claim @chain_of(slot) == chain and @differs_only_at(old self, slot)
  claim every other in 0..@slot_count {
    if other != slot and @chain_of(other) == chain { @is_before(other, slot) }
  }

  @link_after(@links[@end_of(chain)].previous, slot)
}

pub fn Chains.insert_after(edit self, previous: Slot, slot: Slot) {
  proved require @chain_of(previous) != no_chain, slot < @slot_count, @chain_of(slot) == no_chain
  claim @chain_of(slot) == @chain_of(previous) and @rank(slot) == @rank(previous) + 1
  claim every other in 0..@slot_count {
    if other != slot {
      @chain_of(other) == (old self).chain_of(other)
        and @rank(other)
          == (old self).rank(other) + if (old self).is_before(previous, other) { 1 } else { 0 }
    }
  }

  claim @slot_count == old @slot_count and @chain_count() == old @chain_count()

  @link_after(previous, slot)
}

// Takes a slot out of the chain that it's in.
pub fn Chains.remove(edit self, slot: Slot) {
  proved require @chain_of(slot) != no_chain
  claim @chain_of(slot) == no_chain and @differs_only_at(old self, slot)

  Link { previous, next } = @links[slot]
  @links[previous].next = next
  @links[next].previous = previous
  @locations = proof_only(@locations.with_item_at(slot, Location { chain: no_chain, rank: 0 }))
}

pub spec fn Chains.differs_only_at(self, before: Chains, slot: Int) -> Bool {
  @slot_count == before.slot_count
    and @chain_count() == before.chain_count()
    and every other in 0..@slot_count {
      other == slot or @location(other) == before.location(other)
    }
}

// `previous` is a slot, or a chain's own link.
fn Chains.link_after(edit self, previous: u32, slot: Slot) {
  proved require previous < @links.size, @locations[previous].chain != no_chain
  proved require slot < @slot_count, @chain_of(slot) == no_chain

  next = @links[previous].next
  spec Location { chain, rank } = @locations[previous]
  spec is_first = previous >= @slot_count
  @links[slot] = Link { previous, next }
  @links[previous].next = slot
  @links[next].previous = slot
  @locations = proof_only(
    @locations
      .map(location => if not is_first and location.chain == chain and location.rank > rank {
        Location { chain, rank: location.rank + 1 }
      } else {
        location
      })
      .with_item_at(slot, Location {
        chain,
        rank: if is_first { @locations[next].rank - 1 } else { rank + 1 },
      })
  )
}

fn Chains.end_of(self, chain: Chain) -> u32 {
  proved require chain < @chain_count()

  u32(@slot_count + chain)
}

fn Chains.slot_at(self, link: u32) -> Slot? {
  if link < @slot_count { link } else { none }
}
