// Copies a system call's arguments out of its caller's memory.

pub const register_count = 6

pub type Registers = [u64; register_count]
pub type Position = Int where 0 <= it < register_count

// What a register holds. Every kind but `value` is an address in the caller's memory.
pub type Kind =
  | value
  | string             // Ends at a zero byte, which isn't copied.
  | buffer(Position)   // Has as many bytes as the register at this position says.
  | record(u32)        // Always has this many bytes.
  | nullable(Pointer)  // Is null if the register is 0, and is otherwise copied as usual.

// The kinds that can be nullable.
pub type Pointer = string | buffer(Position) | record(u32)

// The kinds of a call's arguments, in order.
pub type Signature = List<Kind> where it.size <= register_count

pub type CopyError = bad_address | too_large

CopyError is Shown {
  fn text(self) -> Text {
    match self {
      :bad_address => "an argument reaches outside the caller's memory"
      :too_large => "the arguments have more bytes than max_request_bytes allows"
    }
  }
}

type Slot = unused | value(u64) | null | span(u32, u32)

// A copy of a call's arguments. It keeps neither the addresses that it was copied from, nor the
// registers that the signature leaves out. An address inside a record is kept, but not followed.
pub type Arguments { slots: [Slot; register_count], copied: List<u8> }
  claim every slot in @slots {
    if slot is :span(from, to) { from <= to <= @copied.size }
  }

// Returns a `value` argument, or none if the argument at this position is of another kind.
pub fn Arguments.value(self, position: Position) -> u64? {
  if @slots[position] is :value(value) { value } else { none }
}

// Returns what an address pointed to, or none if this argument is null or wasn't an address.
pub fn Arguments.bytes(self, position: Position) -> [u8]? {
  if @slots[position] is :span(from, to) { @copied[from..to] } else { none }
}

// Whether the argument at this position is nullable, and its register was 0. If so, it has neither
// a value nor bytes.
pub fn Arguments.is_null(self, position: Position) -> Bool { @slots[position] is :null }

// The number of bytes that were copied, for all the arguments together.
pub fn Arguments.size(self) -> Size { @copied.size }

// Copies the arguments, or fails for the first one that's out of reach or passes max_bytes.
pub fn copy_in(
  signature: Signature,
  registers: Registers,
  memory: [u8],
  max_bytes: u32,
) -> Arguments fails CopyError {
  claim if succeeds {
    result.size() <= max_bytes and result.is_copy_of(signature, registers, memory)
  }

  claim if succeeds { result.size() == total_size(signature, registers, memory) }
  claim if fails :bad_address { not are_in_reach(signature, registers, memory) }
  claim if fails :too_large { total_size(signature, registers, memory) > max_bytes }

  var slots = [Slot.unused; register_count], copied = List<u8>()
  for position, kind in signature {
    invariant copied.size == total_size(signature[..position], registers, memory)
    invariant every at in 0..position {
      slot_holds(slots[at], copied, signature[at], at, registers, memory)
    }

    register = registers[position]
    room = max_bytes - copied.size
    source = match kind {
      :value => {
        slots[position] = :value(register)
        continue
      }
      :nullable(_) if register == 0 => {
        slots[position] = :null
        continue
      }
      :string | :nullable(:string) => string_at(memory, register, room)
      :buffer(size_position) | :nullable(:buffer(size_position)) =>
        bytes_at(memory, register, registers[size_position], room)
      :record(size) | :nullable(:record(size)) => bytes_at(memory, register, size, room)
    }

    slots[position] = :span(u32(copied.size), u32(copied.size + source.size))
    copied.extend(source)
  }

  Arguments { slots, copied }
}

// Looks no further than the room allows, so a caller can't make it scan the whole of its memory.
fn string_at(memory: [u8], address: u64, room: Size) -> [u8] {
  claim if succeeds {
    result.size <= room and is_string_at(result, memory, address)
  }

  claim if succeeds { result.size == string_size(memory, address) }
  claim if fails :bad_address { not ends_in(memory, address) }
  claim if fails :too_large { string_size(memory, address) > room }

  if address >= memory.size { fail CopyError.bad_address }
  window = memory[Int(address)..].first_items(room + 1)
  size = window.find(0) else {
    fail if window.size > room { CopyError.too_large } else { CopyError.bad_address }
  }

  window[..size]
}

fn bytes_at(memory: [u8], address: u64, size: u64, room: Size) -> [u8] {
  claim if succeeds {
    result.size <= room and result.size == size and is_at(result, memory, address)
  }

  if size > room { fail CopyError.too_large }

  // Callers pass any address at all with an empty buffer.
  if size == 0 { return memory[..0] }
  if address > memory.size - Int(size) { fail CopyError.bad_address }
  memory[Int(address)..Int(address) + Int(size)]
}

// The claims are written in terms of these definitions, which are never compiled.

pub spec fn Arguments.is_copy_of(
  self,
  signature: Signature,
  registers: Registers,
  memory: [u8],
) -> Bool {
  every at in 0..register_count {
    is_null = signature.get(at) is some(marked) and is_null_pointer(marked, registers[at])
    @is_null(at) == is_null and match signature.get(at) {
      none => @value(at) is none and @bytes(at) is none
      some(_) if is_null => @value(at) is none and @bytes(at) is none
      some(:value) => @value(at) == registers[at] and @bytes(at) is none
      some(kind) => @value(at) is none
        and @bytes(at) is some(bytes)
        and is_pointed_to(bytes, kind, registers[at], registers, memory)
    }
  }
}

// Every argument that isn't null lies inside the caller's memory.
pub spec fn are_in_reach(kinds: [Kind], registers: Registers, memory: [u8]) -> Bool {
  kinds.size <= register_count and every at, kind in kinds {
    size = size_of(kind, registers[at], registers, memory)
    is_null_pointer(kind, registers[at])
      or if kind is :string | :nullable(:string) {
        ends_in(memory, registers[at])
      } else {
        size == 0 or registers[at] + size <= memory.size
      }
  }
}

// How many bytes the arguments ask for, whether or not they're in reach.
pub spec fn total_size(kinds: [Kind], registers: Registers, memory: [u8]) -> Int {
  claim result >= 0

  last = kinds.size - 1
  if not (0 <= last < register_count) { return 0 }
  total_size(kinds[..last], registers, memory)
    + size_of(kinds[last], registers[last], registers, memory)
}

spec fn is_null_pointer(kind: Kind, register: Int) -> Bool {
  kind is :nullable(_) and register == 0
}

spec fn size_of(kind: Kind, address: Int, registers: Registers, memory: [u8]) -> Int {
  if is_null_pointer(kind, address) { return 0 }
  match kind {
    :value => 0
    :string | :nullable(:string) => string_size(memory, address)
    :buffer(size_position) | :nullable(:buffer(size_position)) => registers[size_position]
    :record(size) | :nullable(:record(size)) => size
  }
}

// A string that has no zero byte runs to the end of the memory.
spec fn string_size(memory: [u8], address: Int) -> Int {
  if not (0 <= address < memory.size) { return 0 }
  memory[address..].find_where(byte => byte == 0) else (memory.size - address)
}

spec fn ends_in(memory: [u8], address: Int) -> Bool {
  0 <= address and address + string_size(memory, address) < memory.size
}

spec fn slot_holds(
  slot: Slot,
  copied: [u8],
  kind: Kind,
  at: Int,
  registers: Registers,
  memory: [u8],
) -> Bool {
  0 <= at < register_count and match slot {
    :unused => false
    :null => is_null_pointer(kind, registers[at])
    :value(value) => kind is :value and value == registers[at]
    :span(from, to) => from <= to <= copied.size
      and not is_null_pointer(kind, registers[at])
      and is_pointed_to(copied[from..to], kind, registers[at], registers, memory)
  }
}

spec fn is_pointed_to(
  bytes: [u8],
  kind: Kind,
  address: Int,
  registers: Registers,
  memory: [u8],
) -> Bool {
  match kind {
    :value => false
    :string | :nullable(:string) => is_string_at(bytes, memory, address)
    :buffer(size_position) | :nullable(:buffer(size_position)) =>
      bytes.size == registers[size_position] and is_at(bytes, memory, address)
    :record(size) | :nullable(:record(size)) => bytes.size == size and is_at(bytes, memory, address)
  }
}

spec fn is_string_at(bytes: [u8], memory: [u8], address: Int) -> Bool {
  is_at(bytes, memory, address) and not bytes.has(0) and memory.get(address + bytes.size) == 0
}

spec fn is_at(bytes: [u8], memory: [u8], address: Int) -> Bool {
  bytes.size == 0
    or (0 <= address <= memory.size - bytes.size and bytes == memory[address..address + bytes.size])
}
