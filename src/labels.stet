// Converts between a message's labels and the bitmap that an index keeps them in. A bit means
// nothing without its own index's table, so the rest of the program only handles names.
import ./identity { InvalidField }
import ./marks { Label }

// `names[bit]` is the label that a bit stands for, and `bits` is the reverse.
pub type LabelTable { pub readonly names: List<Label> = [], bits: Map<Label, Size> = Map() }
  claim every bit, name in @names { @bits.get(name) == bit }
  claim every name, bit in @bits { bit < @names.size and @names[bit] == name }

// Gives each label a bit, in alphabetical order.
pub fn LabelTable.new(labels: Set<Label>) -> LabelTable {
  claim every label in labels { result.names.has(label) }

  var table = LabelTable {}
  for label in labels.keys().sorted() { table.add(label) }
  table
}

fn LabelTable.add(edit self, label: Label) {
  if @bits.has(label) { return }
  @bits[label] = @names.size
  @names.push(label)
}

// Whether each bit that's set has a name.
pub spec fn is_named(bitmap: [u8], names: [Label]) -> Bool {
  opaque

  every bit in names.size..bitmap.size * 8 { not has_bit(bitmap, bit) }
}

// Whether the names of the bits that are set are exactly these labels.
pub spec fn stands_for(bitmap: [u8], names: [Label], labels: Set<Label>) -> Bool {
  opaque

  claim if result { is_named(bitmap, names) }

  is_named(bitmap, names) and every label: Label {
    labels.has(label) == any bit in 0..names.size { has_bit(bitmap, bit) and names[bit] == label }
  }
}

spec fn has_bit(bitmap: [u8], bit: Int) -> Bool {
  0 <= bit < bitmap.size * 8 and (bitmap[bit / 8] >> (bit % 8)) & 1 == 1
}

// Returns the shortest bitmap for these labels, which must all be in the table.
pub fn LabelTable.pack(self, labels: Set<Label>) -> List<u8> {
  // A bit is set exactly when the message has the label that it stands for.
  claim every bit: Size {
    is_set(result, bit) == (bit < @names.size and labels.has(@names[bit]))
  }

  claim every label in labels { @names.has(label) }
  claim stands_for(result, @names, labels)

  var bitmap = List<u8>()
  for label in labels {
    invariant every bit: Size {
      is_set(bitmap, bit)
        == (bit < @names.size and labels.has(@names[bit]) and not _rest.has(@names[bit]))
    }

    set(edit bitmap, @bits.get(label) else panic("the table was made without this label"))
  }

  bitmap
}

// Returns the labels in a bitmap. Fails if it has a bit with no name, rather than guess at one.
pub fn unpack(names: [Label], bitmap: [u8]) -> Set<Label> {
  claim fails == any bit in names.size..bitmap.size * 8 { is_set(bitmap, bit) }
  claim if succeeds {
    every label: Label {
      result.has(label) == any bit in 0..names.size { is_set(bitmap, bit) and names[bit] == label }
    }
  }

  claim succeeds == is_named(bitmap, names)
  claim if succeeds { stands_for(bitmap, names, result) }

  var labels = Set<Label>()
  for bit in 0..bitmap.size * 8 {
    if is_set(bitmap, bit) { labels.add(names.get(bit) else fail InvalidField {}) }
  }

  labels
}

fn is_set(bitmap: [u8], bit: Size) -> Bool {
  claim result == has_bit(bitmap, bit)

  bitmap.get(bit / 8) is some(byte) and (byte >> (bit % 8)) & 1 == 1
}

fn set(edit bitmap: List<u8>, bit: Size) {
  claim every other: Size {
    is_set(bitmap, other) == (other == bit or is_set(old bitmap, other))
  }

  bitmap.grow_to(bit / 8 + 1, 0)
  bitmap[bit / 8] |= u8(1) << (bit % 8)
}

test "a label's bit moves when the labels before it change" {
  labels = Set.of<Label>(["work"])
  expect LabelTable(Set.of(["work", "home"])).pack(labels) == [0b10]
  expect LabelTable(labels).pack(labels) == [0b01]
}

test "a bit with no name is refused" { expect unpack(["home"], [0b10]) fails InvalidField {} }
