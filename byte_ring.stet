// Stores one payload for each slot, in a ring of bytes. Payloads go in at the head, and can be
// removed in any order. This module knows nothing about whose turn it is.
//
// Going round from the oldest payload to the newest, there are payloads and the holes that removed
// ones have left. The holes are pinned: they can't be reused yet. The rest of the ring, from the
// head round to the oldest payload, is the room for new ones.
//
//     oldest                    head
//     |AAAA|......|BB|...|CCCCC|              |
//           pinned    pinned         room
//
// A payload is always in one piece. One that crosses the end of the ring runs on into a spare area
// there, and the bytes at the start that it would have wrapped onto count as its own. So no space
// is lost to padding, and the oldest payload can always be moved to the head.
import ./chains { Chains, Slot }

// The only chain, which has the payloads in ring order. An empty payload takes no space and pins
// none, so it's left out. That also means that a head which meets the oldest payload has no room.
const by_age = 0

data Extent { start: Size, size: Size }

pub type ByteRing {
  pub readonly capacity: Size,
  pub readonly used: Size = 0,
  pub readonly moved_bytes: Int = 0,
  bytes: List<u8>,
  extents: List<Extent>,
  order: Chains,
}
  claim every extent in @extents { extent.start + extent.size <= @bytes.size }

pub spec fn ByteRing.slot_count(self) -> Int { @extents.size }

pub fn ByteRing.new(capacity: Size, max_payload_size: Size, slot_count: Size) -> ByteRing {
  // Neither list is filled with zeros, because the system would then put off providing its pages
  // until they're used, and could run out of memory long after startup.
  ByteRing {
    capacity,
    bytes: List.filled(capacity + max_payload_size, u8(0xff)),
    extents: List.filled(slot_count, Extent { start: capacity, size: 0 }),
    order: Chains.new(slot_count, 1),
  }
}

pub fn ByteRing.get(self, slot: Slot) -> [u8] {
  Extent { start, size } = @extents[slot]
  @bytes[start..start + size]
}

// How many bytes can be added at the head.
pub fn ByteRing.room(self) -> Int {
  oldest = @order.first(by_age) else return @capacity
  distance = @extents[oldest].start - @head()
  if distance < 0 { distance + @capacity } else { distance }
}

// How many bytes are in the holes between payloads.
pub fn ByteRing.pinned(self) -> Int { @capacity - @used - @room() }

// Stores a payload for a slot that has none.
pub fn ByteRing.add(edit self, slot: Slot, payload: [u8]) {
  require payload.size <= @room()

  start = @head()
  @bytes[start..start + payload.size].copy_from(payload)
  @extents[slot] = Extent { start, size: payload.size }
  @used += payload.size
  if payload.size > 0 { @order.push_back(by_age, slot) }
}

pub fn ByteRing.remove(edit self, slot: Slot) {
  size = @extents[slot].size
  @used -= size
  if size > 0 { @order.remove(slot) }
}

// Moves the oldest payload to the head, which turns the hole behind it into room. Returns its slot.
//
// This needs no room of its own. The head is just before the oldest payload, so what doesn't fit
// in the room lands on that payload's old bytes, and on nothing else.
pub fn ByteRing.move_oldest(edit self) -> Slot {
  slot = @order.first(by_age) else panic("only called when there are payloads")
  Extent { start, size } = @extents[slot]
  head = @head()
  @bytes.copy_items(start, head, size)
  @extents[slot].start = head
  @moved_bytes += size

  @order.remove(slot)
  @order.push_back(by_age, slot)
  slot
}

// The head isn't stored, so removing the newest payload frees its space at once.
fn ByteRing.head(self) -> Size {
  newest = @order.last(by_age) else return 0
  end = @extents[newest].start + @extents[newest].size
  if end >= @capacity { end - @capacity } else { end }
}
