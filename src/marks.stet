// The flags and custom labels that a message can have.
import ./identity { InvalidField }

pub table Flag | bit: u8 {
  seen         | 1
  answered     | 2
  flagged      | 4
  draft        | 8
}

// Any one bit of the flags, including those that have no name yet.
type FlagMask = u8 where it is 1 | 2 | 4 | 8 | 16 | 32 | 64 | 128

pub type Label = Text where it.size > 0

pub data Marks { flags: u8 = 0, labels: Set<Label> = Set() }

pub type Edit = set_flags(u8) | clear_flags(u8) | add_label(Label) | remove_label(Label)

// Whether the last of these edits to name the flag sets it, or none if none of them names it.
spec fn last_word_on_flag(edits: [Edit], mask: u8) -> Bool? {
  match try edits.last() {
    :set_flags(bits) if bits & mask != 0 => true
    :clear_flags(bits) if bits & mask != 0 => false
    else => last_word_on_flag(edits[..edits.size - 1], mask)
  }
}

spec fn last_word_on_label(edits: [Edit], label: Label) -> Bool? {
  match try edits.last() {
    :add_label(name) if name == label => true
    :remove_label(name) if name == label => false
    else => last_word_on_label(edits[..edits.size - 1], label)
  }
}

// Whether each flag and label is as the last edit to name it says, or as it was if none does.
pub spec fn Marks.follows(self, was: Marks, edits: [Edit]) -> Bool {
  (every mask: FlagMask {
    (@flags & mask != 0) == (last_word_on_flag(edits, mask) else (was.flags & mask != 0))
  })
    and every label: Label {
      @labels.has(label) == (last_word_on_label(edits, label) else was.labels.has(label))
    }
}

pub fn Marks.apply(edit self, change: Edit) {
  claim @follows(old self, [change])

  match change {
    :set_flags(bits) => @flags |= bits
    :clear_flags(bits) => @flags &= ~bits
    :add_label(label) => @labels.add(label)
    :remove_label(label) => _ = @labels.swap_remove(label)
  }
}

// Returns the fewest edits that turn these marks into the wanted ones.
pub fn Marks.edits_to(self, wanted: Marks) -> List<Edit> {
  var edits = List<Edit>()
  if wanted.flags & ~@flags != 0 { edits.push(:set_flags(wanted.flags & ~@flags)) }
  if @flags & ~wanted.flags != 0 { edits.push(:clear_flags(@flags & ~wanted.flags)) }
  for label in wanted.labels {
    if not @labels.has(label) { edits.push(:add_label(label)) }
  }

  for label in @labels {
    if not wanted.labels.has(label) { edits.push(:remove_label(label)) }
  }

  edits
}

pub fn parse_label(bytes: [u8]) -> Label {
  name = bytes.utf8() else fail InvalidField {}
  Label.of(name) else fail InvalidField {}
}

test "an edit changes only what it names, and repeating it changes nothing more" {
  var marks = Marks { flags: 0b0011, labels: Set.of(["work", "Work"]) }
  for _ in 0..2 {
    marks.apply(:set_flags(0b0110))
    marks.apply(:clear_flags(0b1001))
    marks.apply(:add_label("tax"))
    marks.apply(:remove_label("work"))
    expect marks == Marks { flags: 0b0110, labels: Set.of(["Work", "tax"]) }
  }
}
