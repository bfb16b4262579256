test "a table may have no room at all" {
  var table = Table.new(3, each(0, 3))
  expect table.install(File(1)) is none
}

test "the highest descriptors don't wrap around" {
  var table = Table.new(u32.max_value() - 1, u32.max_value())
  expect table.install(File(1)) == Descriptor(u32.max_value() - 1)
  expect table.install(File(2)) is none
}

type Number = u32 where it < 9
type Step = install(File) | close(Number)

test "it agrees with a Map that's searched for its lowest free number" (steps: List<Step>) {
  var table = Table.new(2, 7), model = Map<u32, File>()
  usable: List<u32> = [2, 3, 4, 5, 6]
  for step in steps {
    match step {
      :install(file) => {
        free = usable.filter(number => not model.has(number)).first()
        expect table.install(file) == free.map(number => Descriptor(number))
        if free is some(number) { model[number] = file }
      }
      :close(number) => expect table.close(Descriptor(number)) == model.swap_remove(number)
    }

    for number in 0..9 {
      expect table.get(Descriptor(number)) == model.get(u32(number))
    }

    expect table.open_files() == usable.filter_map(number => model.get(number))
  }
}
