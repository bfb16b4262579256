type Member = u32 where it < 40
type Step = toggle(Member, u8) | remove_first(Bool)

// A member's heap is the lowest bit of its number.
test "the first member has the lowest key, whichever others have come and gone" (
  steps: List<Step>,
) {
  var heaps = Heaps.new(), members = Map<u32, Int>()
  for step in List.filled_by(30, at => Step.toggle(Member(at), u8(at * 7 % 30))) + steps {
    (member, key) = match step {
      :toggle(toggled, rank) => (toggled, Int(rank) * 40 + toggled)
      :remove_first(is_odd) => (heaps.first(if is_odd { 1 } else { 0 }) else continue, 0)
    }

    if members.swap_remove(member) is none {
      heaps.push(member % 2, member, key)
      members[member] = key
    } else {
      heaps.remove(member % 2, member)
    }

    for heap in 0..3 {
      entries = members.entry_list().filter(entry => entry.key % 2 == heap)
      expect heaps.first(u32(heap)) == entries.min_by(entry => entry.value)?.key
    }
  }
}
