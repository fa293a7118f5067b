type FewSlots = u32 where it < 5
type FewChains = Int where 0 <= it < 2

type Step =
  | push_front(FewChains, FewSlots)
  | push_back(FewChains, FewSlots)
  | insert_after(FewSlots, FewSlots)
  | remove(FewSlots)

fn walk(start: Slot?, step: fn(Slot) -> Slot?) -> List<Slot> {
  var slots = List<Slot>(), at = start
  while at is some(slot) {
    slots.push(slot)
    at = step(slot)
  }

  slots
}

test "chains agree with plain lists, read from either end" (steps: List<Step>) {
  var chains = Chains.new(5, 2), lists = List.filled(2, List<Slot>())
  for step in steps {
    match step {
      :push_front(chain, slot) => if not lists.any(list => list.has(slot)) {
        chains.push_front(chain, slot)
        lists[chain].insert(0, slot)
      }
      :push_back(chain, slot) => if not lists.any(list => list.has(slot)) {
        chains.push_back(chain, slot)
        lists[chain].push(slot)
      }
      :insert_after(previous, slot) => if not lists.any(list => list.has(slot)) {
        for edit list in lists {
          at = list.find(previous) else continue
          chains.insert_after(previous, slot)
          list.insert(at + 1, slot)
        }
      }
      :remove(slot) => for edit list in lists {
        at = list.find(slot) else continue
        chains.remove(slot)
        _ = list.remove(at)
      }
    }

    for chain, list in lists {
      expect walk(chains.first(chain), slot => chains.next(slot)) == list
      expect walk(chains.last(chain), slot => chains.previous(slot)) == list.reversed()
    }
  }
}
