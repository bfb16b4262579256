// Says when to shrink a table, which would otherwise keep room for the most that it has ever held.

// The most that a table has held since it was last shrunk.
pub type Peak { size: Size = 0 }

pub fn Peak.new() -> Peak { Peak {} }

// Notes a table's size after it has grown.
pub fn Peak.raise_to(edit self, size: Size) { @size = max(@size, size) }

// Notes a table's size after a removal, and returns whether the caller has to shrink it now.
// Waiting until three quarters have gone keeps a removal's average time constant.
pub fn Peak.needs_shrinking(edit self, size: Size) -> Bool {
  if size >= @size / 4 { return false }
  @size = size
  true
}
