test "a table's room follows its size, and its removals pay for shrinking it" (targets: List<u8>) {
  var peak = Peak.new(), size = 0, room = 0, removed = 0, copied = 0
  for target in targets {
    while size < target {
      size += 1
      room = max(room, size)
      peak.raise_to(size)
    }

    while size > target {
      size -= 1
      removed += 1
      if peak.needs_shrinking(size) {
        room = size
        copied += size
      }

      expect room < 4 * (size + 1) and 3 * copied <= removed
    }
  }
}
