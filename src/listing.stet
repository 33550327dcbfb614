// Shows an index to a person.
import codec
import printf
import ./index { Index }
import ./marks { Flag, Label }

const shown_id_size = 6

// Each message has a line with its number, the start of its id, its flags and its labels.
pub fn of(saved: Index) -> Text {
  var text = "generation {saved.counter.generation}, next number {saved.counter.next}\n"
  for id, entry in saved.entries {
    text.add("{entry.number} {codec.hex(id[..shown_id_size])}")
    for flag in Flag.all {
      if entry.marks.flags & flag.bit != 0 { text.add(" {flag.name}") }
    }

    for label in entry.marks.labels.keys().sorted() { text.add(" {quoted(label)}") }
    text.push('\n')
  }

  text
}

// A mailbox's user chose the name, so it mustn't be able to fake a line or control the terminal.
fn quoted(label: Label) -> Text {
  escaped = label.replace("\\", "\\\\").replace("\"", "\\\"")
  "\"{printf.replace_control_chars(escaped)}\""
}

expect quoted("a \"b\"\\\n") == `"a \"b\"\\` + "\u{fffd}\""
