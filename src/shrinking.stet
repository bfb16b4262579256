// Gives a collection's room back as it empties. It would otherwise keep room for the most that it
// has ever held.

// Anyone may read the items, but only `change` can change them, so no change goes unnoticed.
pub type Shrinking<T: Shrinkable> {
  pub readonly items: T,
  peak: Size = 0,  // The most that it has held since it was last shrunk.
}

pub fn Shrinking.new(take empty: T) -> Shrinking<T> { Shrinking { items: empty } }

// Makes a change, which mustn't both grow the collection and then take much of it away, since only
// the size that it leaves is seen.
pub inline fn Shrinking.change(edit self, make_change: fn(edit T)) {
  old_size = @items.item_count()
  make_change(edit @items)
  size = @items.item_count()
  if size > old_size { @peak = max(@peak, size) }
  if size < old_size and @has_room_to_free(size) {
    @items.free_spare_room()
    @peak = size
  }
}

// Waiting until three quarters have gone keeps a removal's average time constant.
fn Shrinking.has_room_to_free(self, size: Size) -> Bool {
  size < @peak / 4 or (size == 0 and T.is_freed_when_empty)
}

pub trait Shrinkable: Owned {
  // Whether even the room for a few items is given back when the last one goes. That costs an
  // allocation each time that the collection is used again.
  const is_freed_when_empty: Bool = false

  item_count(self) -> Size
  free_spare_room(edit self)
}

// The lists are heaps. Each client has one that it seldom uses, so a little room in each adds up.
pub List<T: Owned> is Shrinkable {
  is_freed_when_empty = true

  fn item_count(self) -> Size { @size }
  fn free_spare_room(edit self) { @shrink_to_fit() }
}

pub Set<K: Key + Owned> is Shrinkable {
  fn item_count(self) -> Size { @size }
  fn free_spare_room(edit self) { @shrink_to_fit() }
}

pub Map<K: Key + Owned, V: Owned> is Shrinkable {
  fn item_count(self) -> Size { @size }
  fn free_spare_room(edit self) { @shrink_to_fit() }
}
