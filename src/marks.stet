// The flags and custom labels that a message can have.
import ./identity { InvalidField }

pub table Flag | bit: u8 {
  seen         | 1
  answered     | 2
  flagged      | 4
  draft        | 8
}

pub type Label = Text where it.size > 0

pub data Marks { flags: u8 = 0, labels: Set<Label> = Set() }

pub type Edit = set_flags(u8) | clear_flags(u8) | add_label(Label) | remove_label(Label)

pub fn Marks.apply(edit self, change: Edit) {
  match change {
    :set_flags(bits) => @flags |= bits
    :clear_flags(bits) => @flags &= ~bits
    :add_label(label) => @labels.add(label)
    :remove_label(label) => _ = @labels.swap_remove(label)
  }
}

pub fn parse_label(bytes: [u8]) -> Label {
  name = bytes.utf8() else fail InvalidField {}
  Label.of(name) else fail InvalidField {}
}

test "an edit changes only what it names, and repeating it changes nothing more" {
  var marks = Marks { flags: 0b0011, labels: Set.of(["work", "Work"]) }
  for _ in 0..2 {
    marks.apply(:set_flags(0b0110))
    marks.apply(:clear_flags(0b1001))
    marks.apply(:add_label("tax"))
    marks.apply(:remove_label("work"))
    expect marks == Marks { flags: 0b0110, labels: Set.of(["Work", "tax"]) }
  }
}
