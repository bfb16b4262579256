// Counts the room that a real collection would have, and the items that shrinking it would copy.
type Tally { size: Size = 0, room: Size = 0, copied: Int = 0 }

Tally is Shrinkable {
  fn item_count(self) -> Size { @size }

  fn free_spare_room(edit self) {
    @room = @size
    @copied += @size
  }
}

test "a table's room follows its size, and its removals pay for shrinking it" (targets: List<u8>) {
  var table = Shrinking.new(Tally {}), removed = 0
  for target in targets {
    while table.items.size < target {
      table.change(tally => {
        tally.size += 1
        tally.room = max(tally.room, tally.size)
      })
    }

    while table.items.size > target {
      table.change(tally => { tally.size -= 1 })
      removed += 1
      Tally { size, room, copied } = table.items
      expect room < 4 * (size + 1) and 3 * copied <= removed
    }
  }
}

test "a list is shrunk when its only item goes, and a set isn't" {
  var list = Shrinking.new(List<Int>()), set = Shrinking.new(Set<Int>())
  list.change(items => items.push(1))
  list.change(items => items.clear())
  set.change(items => { items.add(1) })
  set.change(items => items.clear())
  expect list.peak == 0 and set.peak == 1
}
