// The flags and custom labels that a message can have.
import ./identity { InvalidField }

pub table Flag | bit: u8 {
  seen         | 1
  answered     | 2
  flagged      | 4
  draft        | 8
}

// Any one bit of the flags, including those that have no name yet.
type FlagMask = u8 where it is 1 | 2 | 4 | 8 | 16 | 32 | 64 | 128

pub type Label = Text where it.size > 0

pub data Marks { flags: u8 = 0, labels: Set<Label> = Set() }

pub type Edit = set_flags(u8) | clear_flags(u8) | add_label(Label) | remove_label(Label)

// Whether the last of these edits to name the flag sets it, or none if none of them names it.
spec fn last_word_on_flag(edits: [Edit], mask: u8) -> Bool? {
  match try edits.last() {
    :set_flags(bits) if bits & mask != 0 => true
    :clear_flags(bits) if bits & mask != 0 => false
    else => last_word_on_flag(edits[..edits.size - 1], mask)
  }
}

spec fn last_word_on_label(edits: [Edit], label: Label) -> Bool? {
  match try edits.last() {
    :add_label(name) if name == label => true
    :remove_label(name) if name == label => false
    else => last_word_on_label(edits[..edits.size - 1], label)
  }
}

// Whether each flag and label is as the last edit to name it says, or as it was if none does.
pub spec fn Marks.follows(self, was: Marks, edits: [Edit]) -> Bool {
  (every mask: FlagMask {
    (@flags & mask != 0) == (last_word_on_flag(edits, mask) else (was.flags & mask != 0))
  })
    and every label: Label {
      @labels.has(label) == (last_word_on_label(edits, label) else was.labels.has(label))
    }
}

// Whether making the edit would change nothing.
pub spec fn Marks.agrees_with(self, step: Edit) -> Bool {
  match step {
    :set_flags(bits) => bits & ~@flags == 0
    :clear_flags(bits) => bits & @flags == 0
    :add_label(label) => @labels.has(label)
    :remove_label(label) => not @labels.has(label)
  }
}

spec fn names_flag(step: Edit, mask: u8) -> Bool {
  match step {
    :set_flags(bits) | :clear_flags(bits) => bits & mask != 0
    else => false
  }
}

// Whether a mend names each flag and label that wouldn't be as it is here after these edits.
pub spec fn Marks.is_mended_by(self, was: Marks, edits: [Edit], mends: [Edit]) -> Bool {
  (every mask: FlagMask {
    (@flags & mask != 0) == (last_word_on_flag(edits, mask) else (was.flags & mask != 0))
      or any step in mends { names_flag(step, mask) }
  })
    and every label: Label {
      @labels.has(label) == (last_word_on_label(edits, label) else was.labels.has(label))
        or mends.has(:add_label(label))
        or mends.has(:remove_label(label))
    }
}

pub fn Marks.apply(edit self, change: Edit) {
  claim @follows(old self, [change])

  match change {
    :set_flags(bits) => @flags |= bits
    :clear_flags(bits) => @flags &= ~bits
    :add_label(label) => @labels.add(label)
    :remove_label(label) => _ = @labels.swap_remove(label)
  }
}

// Returns the fewest edits that turn these marks into the wanted ones.
pub fn Marks.edits_to(self, wanted: Marks) -> List<Edit> {
  claim every step in result { wanted.agrees_with(step) }
  claim if self == wanted { result.is_empty() }
  claim wanted.is_mended_by(self, [], result)

  var edits = flag_edits(@flags, wanted.flags)
  for label in wanted.labels {
    invariant every done in wanted.labels {
      _rest.has(done) or @labels.has(done) or edits.has(:add_label(done))
    }

    if not @labels.has(label) { edits.push(:add_label(label)) }
  }

  for label in @labels {
    invariant every done in @labels {
      _rest.has(done) or wanted.labels.has(done) or edits.has(:remove_label(done))
    }

    if not wanted.labels.has(label) { edits.push(:remove_label(label)) }
  }

  edits
}

fn flag_edits(flags: u8, wanted: u8) -> List<Edit> {
  claim every mask: FlagMask {
    (flags & mask != 0) == (wanted & mask != 0) or any step in result { names_flag(step, mask) }
  }

  var edits = List<Edit>()
  if wanted & ~flags != 0 { edits.push(:set_flags(wanted & ~flags)) }
  if flags & ~wanted != 0 { edits.push(:clear_flags(flags & ~wanted)) }
  edits
}

pub fn parse_label(bytes: [u8]) -> Label {
  name = bytes.utf8() else fail InvalidField {}
  Label.of(name) else fail InvalidField {}
}

// Edits that agree with some marks leave each flag and label that they name as those have it.
proof fn agreeing_words(now: Marks, edits: [Edit], mends: [Edit]) {
  require every step in mends { now.agrees_with(step) }
  claim every mask: FlagMask {
    last_word_on_flag(edits + mends, mask)
      == if any step in mends { names_flag(step, mask) } {
        some(now.flags & mask != 0)
      } else {
        last_word_on_flag(edits, mask)
      }
  }

  claim every label: Label {
    last_word_on_label(edits + mends, label)
      == if mends.has(:add_label(label)) or mends.has(:remove_label(label)) {
        some(now.labels.has(label))
      } else {
        last_word_on_label(edits, label)
      }
  }

  if mends.size > 0 { agreeing_words(now, edits, mends[..mends.size - 1]) }
}

// Edits lead to only one set of marks.
pub proof fn one_outcome(a: Marks, b: Marks, was: Marks, edits: [Edit]) {
  claim if a.follows(was, edits) and b.follows(was, edits) { a == b }

  if a.follows(was, edits) and b.follows(was, edits) {
    prove [1, 2, 4, 8, 16, 32, 64, 128].all(mask => (a.flags & mask != 0) == (b.flags & mask != 0))
  }
}

proof fn joined_words(first: [Edit], second: [Edit]) {
  claim every mask: FlagMask {
    last_word_on_flag(first + second, mask)
      == (last_word_on_flag(second, mask) else last_word_on_flag(first, mask))
  }

  claim every label: Label {
    last_word_on_label(first + second, label)
      == (last_word_on_label(second, label) else last_word_on_label(first, label))
  }

  if second.size > 0 { joined_words(first, second[..second.size - 1]) }
}

// Mends that put right two runs of edits, and that agree with some marks, lead to those marks.
pub proof fn mends_restore(now: Marks, first: [Edit], second: [Edit], mends: [Edit]) {
  require now.is_mended_by(Marks {}, first, mends), now.is_mended_by(now, second, mends)
  require every step in mends { now.agrees_with(step) }
  claim now.follows(Marks {}, first + second + mends)

  joined_words(first, second)
  agreeing_words(now, first + second, mends)
}

test "an edit changes only what it names, and repeating it changes nothing more" {
  var marks = Marks { flags: 0b0011, labels: Set.of(["work", "Work"]) }
  for _ in 0..2 {
    marks.apply(:set_flags(0b0110))
    marks.apply(:clear_flags(0b1001))
    marks.apply(:add_label("tax"))
    marks.apply(:remove_label("work"))
    expect marks == Marks { flags: 0b0110, labels: Set.of(["Work", "tax"]) }
  }
}
