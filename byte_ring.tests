test "a hole is pinned until the payloads on one side of it have gone" {
  var ring = ByteRing.new(10, 4, 3)
  ring.add(0, "aa")
  ring.add(1, "bbb")
  ring.add(2, "c")
  ring.remove(1)
  expect (ring.used, ring.pinned(), ring.room()) == (3, 3, 4)

  is_oldest = each(true, false)
  ring.remove(if is_oldest { 0 } else { 2 })
  expect ring.pinned() == 0 and ring.room() == if is_oldest { 9 } else { 8 }
}

test "a payload that crosses the end is in one piece, and wastes nothing" {
  var ring = ByteRing.new(10, 6, 3)
  ring.add(0, "aaaaaa")
  ring.add(1, "bb")
  ring.remove(0)
  ring.add(0, "cdefg")
  ring.add(2, "hij")
  expect ring.room() == 0 and ring.pinned() == 0
  expect [ring.get(1), ring.get(0), ring.get(2)].map(bytes => bytes.utf8_lossy())
    == ["bb", "cdefg", "hij"]
}

test "an empty payload fits in a full ring, and pins nothing" {
  var ring = ByteRing.new(4, 4, 3)
  ring.add(0, "")
  ring.add(1, "aaaa")
  ring.add(2, "")
  expect ring.room() == 0 and ring.get(2).is_empty()
  ring.remove(1)
  expect ring.room() == 4
}

test "a payload can be moved onto part of itself" {
  var ring = ByteRing.new(10, 6, 3)
  ring.add(0, "abcdef")
  ring.add(1, "x")
  ring.add(2, "y")
  ring.remove(1)
  expect ring.room() == 2

  for _ in 0..20 {
    expect ring.move_oldest() == 0
    expect ring.move_oldest() == 2
    expect ring.room() == 3 and ring.get(0) == "abcdef".bytes and ring.get(2) == "y".bytes
  }
}

type FewSlots = u32 where it < 5
type SmallSize = Int where 0 <= it <= 6

// A toggle removes the slot's payload if it has one, and otherwise adds one of that size.
type Step = toggle(FewSlots, SmallSize) | move_oldest

test "no payload is ever overwritten" (spare: SmallSize, steps: List<Step>) {
  var ring = ByteRing.new(6 + spare, 6, 5), stored = Map<Slot, List<u8>>()
  for number, step in steps {
    match step {
      :toggle(slot, size) => if stored.swap_remove(slot) is not none {
        ring.remove(slot)
      } else if size <= ring.room() {
        payload = List.filled_by(size, i => u8.wrap(number * 7 + i))
        ring.add(slot, payload)
        stored[slot] = payload
      }
      :move_oldest => if ring.used > 0 { _ = ring.move_oldest() }
    }

    expect stored.all((slot, payload) => ring.get(slot) == payload)
    expect ring.used == stored.values().sum(payload => payload.size) and ring.pinned() >= 0
  }
}
