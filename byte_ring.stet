// Stores one payload for each slot, in a ring of bytes. Payloads go in at the head, and can be
// removed in any order. This module knows nothing about the order of delivery.
//
// Going round from the oldest payload to the newest, there are payloads and the holes that removed
// ones have left. The holes are pinned: they can't be reused yet. The rest of the ring, from the
// head round to the oldest payload, is the room for new ones.
//
//     oldest                    head
//     |AAAA|......|BB|...|CCCCC|              |
//           pinned    pinned         room
//
// A payload is always in one piece. One that crosses the end of the ring runs on into a spare area
// there, and the bytes at the start that it would have wrapped onto count as its own. So no space
// is lost to padding, and the oldest payload can always be moved to the head.
import ./chains { Chains, Slot, max_slots, no_chain }

// The only chain, which has the payloads in ring order. An empty payload takes no space and pins
// none, so it's left out. That also means that a head which meets the oldest payload has no room.
const by_age = 0

data Extent { start: Size, size: Size }

pub type ByteRing {
  pub readonly capacity: Size,
  pub readonly used: Size = 0,
  pub readonly moved_bytes: Int = 0,
  bytes: List<u8>,
  extents: List<Extent>,
  order: Chains,
}
  claim @capacity <= @bytes.size
    and @order.slot_count == @extents.size
    and @order.chain_count() == 1
  // Each payload is inside `bytes`, and is in the chain unless it's empty.
  claim every slot, extent in @extents {
    extent.start <= @capacity
      and extent.size <= @bytes.size - @capacity
      and @order.chain_of(slot) == (if extent.size > 0 { by_age } else { no_chain })
      and (extent.size == 0 or extent.start < @capacity)
  }
  claim @used == @extents.sum(extent => extent.size)
  // Going round from the oldest, each payload ends before the next one starts, and within one lap.
  claim every slot, extent in @extents {
    extent.size == 0 or @offset(slot) + extent.size <= @capacity
  }
  claim every a in 0..@extents.size {
    every b in 0..@extents.size {
      if @order.is_before(a, b) { @offset(a) + @extents[a].size <= @offset(b) }
    }
  }

pub spec fn ByteRing.slot_count(self) -> Int { @extents.size }

pub spec fn ByteRing.max_payload_size(self) -> Int { @bytes.size - @capacity }

// A slot's payload, which is empty if it has none.
pub spec fn ByteRing.contents(self, slot: Int) -> [u8] {
  Extent { start, size } = @extents.get(slot) else return []
  if start + size <= @bytes.size { @bytes[start..start + size] } else { [] }
}

pub spec fn ByteRing.has_limits_of(self, other: ByteRing) -> Bool {
  @capacity == other.capacity
    and @slot_count() == other.slot_count()
    and @max_payload_size() == other.max_payload_size()
}

// How far round the ring a payload starts, from the start of the oldest one.
spec fn ByteRing.offset(self, slot: Int) -> Int {
  require 0 <= slot < @extents.size

  distance = @extents[slot].start - @tail()
  if distance < 0 { distance + @capacity } else { distance }
}

// How far round the ring it is from a payload's start to the head.
spec fn ByteRing.distance_to_head(self, slot: Int) -> Int {
  require 0 <= slot < @extents.size

  @capacity - @room() - @offset(slot)
}

// Where the oldest payload starts.
spec fn ByteRing.tail(self) -> Int {
  if @order.chain_count() == 1 and @order.first(by_age) is some(oldest) and oldest < @extents.size {
    @extents[oldest].start
  } else {
    0
  }
}

pub fn ByteRing.new(capacity: Size, max_payload_size: Size, slot_count: Size) -> ByteRing {
  proved require slot_count <= max_slots
  claim result.capacity == capacity and result.max_payload_size() == max_payload_size
  claim result.slot_count() == slot_count and result.used == 0
  claim every slot in 0..slot_count { result.contents(slot).size == 0 }

  // Neither list is filled with zeros, because the system would then put off providing its pages
  // until they're used, and could run out of memory long after startup.
  ByteRing {
    capacity,
    bytes: List.filled(capacity + max_payload_size, u8(0xff)),
    extents: List.filled(slot_count, Extent { start: capacity, size: 0 }),
    order: Chains.new(slot_count, 1),
  }
}

pub fn ByteRing.get(self, slot: Slot) -> [u8] {
  proved require slot < @slot_count()
  claim result == @contents(slot)

  Extent { start, size } = @extents[slot]
  @bytes[start..start + size]
}

// How many bytes can be added at the head.
pub fn ByteRing.room(self) -> Int {
  claim 0 <= result <= @capacity
  claim every slot, extent in @extents {
    extent.size == 0 or @offset(slot) + extent.size <= @capacity - result
  }

  oldest = @order.first(by_age) else return @capacity
  distance = @extents[oldest].start - @head()
  if distance < 0 { distance + @capacity } else { distance }
}

// How many bytes are in the holes between payloads.
pub fn ByteRing.pinned(self) -> Int {
  claim 0 <= result <= @capacity - @used
  claim if @used == 0 { result == 0 }

  proof payloads_fit(self)
  @capacity - @used - @room()
}

// Stores a payload for a slot that has none.
pub fn ByteRing.add(edit self, slot: Slot, payload: [u8]) {
  require payload.size <= @room()
  proved require slot < @slot_count(),
    @contents(slot).size == 0,
    payload.size <= @max_payload_size()
  claim @contents(slot) == payload
  claim @used == old @used + payload.size and @has_limits_of(old self)
  claim every other in 0..@slot_count() {
    other == slot or @contents(other) == (old self).contents(other)
  }

  proof payloads_fit(self)
  start = @head()
  @bytes[start..start + payload.size].copy_from(payload)
  @extents[slot] = Extent { start, size: payload.size }
  @used += payload.size
  if payload.size > 0 { @order.push_back(by_age, slot) }
}

pub fn ByteRing.remove(edit self, slot: Slot) {
  proved require slot < @slot_count()
  claim @contents(slot).size == 0 and @used == old @used - (old self).contents(slot).size
  claim @has_limits_of(old self) and @room() >= old @room()
  claim every other in 0..@slot_count() {
    other == slot or @contents(other) == (old self).contents(other)
  }

  size = @extents[slot].size
  @extents[slot].size = 0
  @used -= size
  if size > 0 { @order.remove(slot) }
}

// Moves the oldest payload to the head, which turns the hole behind it into room. Returns its slot.
//
// This needs no room of its own. The head is just before the oldest payload, so what doesn't fit
// in the room lands on that payload's old bytes, and on nothing else.
pub fn ByteRing.move_oldest(edit self) -> Slot {
  proved require @room() < @capacity
  claim @moved_bytes == old @moved_bytes + @contents(result).size
  claim (old self).offset(result) == 0 and @room() >= old @room()
  claim every slot, extent in @extents {
    extent.size == 0
      or @distance_to_head(slot)
        == @contents(result).size
          + if slot == result { 0 } else { (old self).distance_to_head(slot) }
  }

  claim @contents(result).size > 0 and @used == old @used and @has_limits_of(old self)
  claim every slot in 0..@slot_count() { @contents(slot) == (old self).contents(slot) }

  slot = @order.first(by_age) else never
  Extent { start, size } = @extents[slot]
  head = @head()
  @bytes.copy_items(start, head, size)
  @extents[slot].start = head
  @moved_bytes = @moved_bytes.checked_add(size) else panic("2^63 bytes have been moved")

  @order.remove(slot)
  @order.push_back(by_age, slot)
  slot
}

// Moves payloads, oldest first, until there's this much room.
pub fn ByteRing.make_room(edit self, size: Size) {
  proved require size <= @capacity - @used
  claim @moved_bytes - old @moved_bytes <= @used
  claim (@moved_bytes > old @moved_bytes) == (size > old @room())
  claim size <= @room() and @used == old @used and @has_limits_of(old self)
  claim every slot in 0..@slot_count() { @contents(slot) == (old self).contents(slot) }

  // The sizes of the payloads that haven't been moved yet. The others lie just behind the head,
  // with no holes between them, so none of those is the oldest until all the holes are gone.
  spec var left = @extents.map(extent => extent.size)
  while size > @room() {
    decreases left.sum()

    // No size is negative, so that total can't fall for ever.
    invariant left.size == @slot_count() and every size_left in left { size_left >= 0 }
    invariant @moved_bytes - old @moved_bytes == @used - left.sum()
    invariant if @moved_bytes > old @moved_bytes {
      size > old @room()
    } else {
      identical(self, old self)
    }

    invariant every slot, extent in @extents {
      left[slot] == extent.size
        or (extent.size > 0 and @distance_to_head(slot) <= @used - left.sum())
    }

    moved = @move_oldest()
    spec left = left.with_item_at(moved, 0)
  }
}

// The head isn't stored, so removing the newest payload frees its space at once.
fn ByteRing.head(self) -> Size {
  newest = @order.last(by_age) else return 0
  end = @extents[newest].start + @extents[newest].size
  if end >= @capacity { end - @capacity } else { end }
}

// The payloads and the room together take no more than the capacity.
proof fn payloads_fit(ring: ByteRing) {
  claim ring.used + ring.room() <= ring.capacity

  end = ring.capacity - ring.room()
  slots = range_list(0, ring.slot_count())
  no_byte_is_shared(ring, end)
  sum_same(slots, slot => ring.bytes_before(slot, end), slot => ring.contents(slot).size)
}

// How many of a payload's bytes are at offsets below `end`.
spec fn ByteRing.bytes_before(self, slot: Int, end: Int) -> Int {
  if 0 <= slot < @extents.size { max(0, min(end - @offset(slot), @extents[slot].size)) } else { 0 }
}

// At most one payload has the byte before `end`, so each step back takes at most 1 from the total.
proof fn no_byte_is_shared(ring: ByteRing, end: Int) {
  require end >= 0
  decreases end
  claim range_list(0, ring.slot_count()).sum(slot => ring.bytes_before(slot, end)) <= end

  slots = range_list(0, ring.slot_count())
  if end == 0 { return }

  no_byte_is_shared(ring, end - 1)
  if slots.find_where(slot => ring.bytes_before(slot, end) != ring.bytes_before(slot, end - 1))
      is some(owner) {
    sum_differs_at(
      slots,
      owner,
      slot => ring.bytes_before(slot, end),
      slot => ring.bytes_before(slot, end - 1),
    )
  }
}
