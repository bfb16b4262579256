// Keeps values under small numbers, and reuses the number that was freed most recently.

pub type Slots<T: Owned> { items: List<T?> = [], vacant: List<u32> = [] }

pub fn Slots.new() -> Slots<T> { Slots {} }

pub fn Slots.get(self, slot: u32) -> edit T? {
  edit item = try @items.get(slot)
  try item
}

pub fn Slots.insert(edit self, take value: T) -> u32 {
  if @vacant.pop() is some(slot) {
    @items[slot] = value
    return slot
  }

  slot = u32.of(@items.size) else panic("all 2^32 slots are in use")
  @items.push(value)
  slot
}

pub fn Slots.remove(edit self, slot: u32) -> T? {
  edit item = try @items.get(slot)
  value = try item.take()
  @vacant.push(slot)
  value
}
