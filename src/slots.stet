// Keeps values under small numbers, and reuses the number that was freed most recently.

pub type Slots<T: Owned> { items: List<T?> = [], vacant: List<u32> = [] }
  claim @items.size <= 1 << 32
  claim every slot in @vacant { slot < @items.size and @items[slot] is none }
  claim every slot in 0..@items.size { @items[slot] is not none or @vacant.has(u32(slot)) }
  claim every j in 0..@vacant.size {
    every i in 0..j { @vacant[i] != @vacant[j] }
  }

pub fn Slots.new() -> Slots<T> {
  claim every slot: u32 { result.get(slot) is none }

  Slots {}
}

pub fn Slots.get(self, slot: u32) -> edit T? {
  edit item = try @items.get(slot)
  try item
}

pub fn Slots.insert(edit self, take value: T) -> u32 {
  claim (old self).get(result) is none and identical(@get(result), some(old value))
  claim every other: u32 {
    other == result or identical(@get(other), (old self).get(other))
  }

  if @vacant.pop() is some(slot) {
    @items[slot] = value
    return slot
  }

  slot = u32.of(@items.size) else out_of_slots(self)
  @items.push(value)
  slot
}

pub fn Slots.remove(edit self, slot: u32) -> T? {
  claim identical(result, (old self).get(slot)) and @get(slot) is none
  claim every other: u32 {
    other == slot or identical(@get(other), (old self).get(other))
  }

  claim if result is none { identical(self, old self) }

  edit item = try @items.get(slot)
  value = try item.take()
  @vacant.push(slot)
  value
}

// A claim that allows this panic allows it only when there's no free number at all.
pub fn out_of_slots<T: Owned>(slots: Slots<T>) -> never {
  proved require every slot: u32 { slots.get(slot) is not none }

  panic("all 2^32 slots are in use")
}
