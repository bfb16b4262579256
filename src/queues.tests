type Member = u32 where it < 10
type Step = toggle(Member) | forget(Member)

// A member's queue is the lowest bit of its number.
test "a queue has those that aren't away, and the earliest-placed is first" (steps: List<Step>) {
  var queues = Queues.new(), placed = List<u32>(), present = Set<u32>()
  for now, step in steps {
    match step {
      :toggle(member) => if present.has(member) {
        queues.step_away(member % 2, member)
        present.swap_remove(member)
      } else {
        queues.enter(member % 2, member, now)
        present.add(member)
        placed.push_unique(member)
      }
      :forget(member) => if not present.has(member) {
        queues.forget(member)
        placed.retain(other => other != member)
      }
    }

    for queue in 0..3 {
      members = placed.filter(member => member % 2 == queue and present.has(member))
      expect queues.first(u32(queue)) == members.first()
      expect queues.members(u32(queue)).sorted() == members.sorted()
    }
  }
}
