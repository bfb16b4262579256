type Slot = u32 where it < 5
type Step = insert(u8) | remove(Slot)

test "it agrees with a Map, and grows only when every slot is in use" (steps: List<Step>) {
  var slots = Slots<u8>.new(), model = Map<u32, u8>(), most = 0
  for step in steps {
    match step {
      :insert(value) => {
        slot = slots.insert(value)
        expect not model.has(slot)
        model[slot] = value
      }
      :remove(slot) => expect slots.remove(slot) == model.swap_remove(slot)
    }

    most = max(most, model.size)
    expect slots.items.size == most
    for slot in 0..=most { expect slots.get(u32(slot)) == model.get(u32(slot)) }
  }
}
