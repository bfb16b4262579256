// A process's table of open descriptors.

// Stands for whatever the supervisor opened. Only the host knows what the number means.
pub type File = distinct u64

// The number by which a process refers to a File.
pub type Descriptor = distinct u32

// Holds the descriptors from `first` up to, but not including, `end`.
pub type Table {
  pub readonly first: u32,
  pub readonly end: u32,
  files: List<File?> = [],
  gaps: Heap<Size> = Heap(),
}
  claim @files.is_empty() or @first + @files.size <= @end
  claim every gap in @gaps.items() {
    gap < @files.size and @files[gap] is none and @gaps.items().count(other => other == gap) == 1
  }
  claim every at in 0..@files.size { @files[at] is not none or @gaps.items().has(at) }
  claim is_heap(@gaps.items(), is_lower)

pub fn Table.new(first: u32, end: u32) -> Table {
  claim every descriptor: Descriptor { result.get(descriptor) is none }

  Table { first, end }
}

pub fn Table.get(self, descriptor: Descriptor) -> File? { try @files.get(Int(descriptor) - @first) }

// Gives the file the lowest free descriptor, or returns none if the table is full.
pub fn Table.install(edit self, file: File) -> Descriptor? {
  claim if result is some(new) {
    (old self).get(new) is none and @get(new) == file
  } else {
    identical(self, old self)
  }

  claim every other: Descriptor { other == result or @get(other) == (old self).get(other) }
  claim if result is some(new) { @first <= Int(new) < @end }
  claim every free: Descriptor {
    if @first <= Int(free) < @end and (old self).get(free) is none {
      result is some(new) and Int(new) <= Int(free)
    }
  }

  if @gaps.pop(is_lower) is some(gap) {
    @files[gap] = file
    return Descriptor(@first + gap)
  }

  next = @first + @files.size
  if next >= @end { return none }
  @files.push(file)
  Descriptor(next)
}

pub fn Table.close(edit self, descriptor: Descriptor) -> File? {
  claim result == (old self).get(descriptor) and @get(descriptor) is none
  claim every other: Descriptor { other == descriptor or @get(other) == (old self).get(other) }

  file = try @get(descriptor)
  at = Int(descriptor) - @first
  @files[at] = none
  @gaps.push(at, is_lower)
  file
}

// The open files, in the order of their descriptors.
pub fn Table.open_files(self) -> List<File> {
  claim result == @files_below(1 << 32)

  proof lists_in_order(self, 1 << 32)
  @files.filter_map(file => file)
}

fn is_lower(a: Size, b: Size) -> Bool { a < b }

// What `get` finds under each descriptor below a limit, in order.
pub spec fn Table.files_below(self, limit: Int) -> [File] {
  decreases limit

  if not (0 < limit <= 1 << 32) { return [] }
  lower = @files_below(limit - 1)
  if @get(Descriptor(limit - 1)) is some(file) { lower + [file] } else { lower }
}

proof fn lists_in_order(table: Table, limit: Int) {
  require 0 <= limit <= 1 << 32

  spec count = min(max(limit - table.first, 0), table.files.size)
  claim table.files_below(limit) == table.files[..count].filter_map(file => file)

  decreases limit

  if limit > 0 { lists_in_order(table, limit - 1) }
}
