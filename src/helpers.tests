// Helpers that several modules' tests share.
import io
import ./identity { Binding, Counter, Generation, MessageId, Number }
import ./index { Entry, Index }
import ./journal { Action, Change }
import ./mailbox { Mailbox }
import ./records { Condition, FileKind, MailboxId, Span }
import ./repair
import ./store { Store }

pub const ours: MailboxId = [7; 16]

// Returns a made-up id, for a test that has no real store.
pub fn id_of(name: u8) -> MessageId { [name; 32] }

// Returns the bytes of a file that has a record for each payload.
pub fn records_of(kind: FileKind, payloads: [List<u8>]) -> List<u8> {
  var bytes = List<u8>()
  for payload in payloads {
    bytes.append(records.encode(kind, ours, bytes.size, payload))
  }

  bytes
}

// Saves such a file, and opens it.
pub fn file_of(kind: FileKind, payloads: [List<u8>]) -> io.File {
  io.save("file", records_of(kind, payloads))
  io.open("file")
}

pub fn binding(generation: Generation, number: Number, name: u8) -> Binding {
  Binding { generation, number, id: id_of(name) }
}

// Returns a healthy mailbox in generation 5, with a message for each letter, numbered from 1.
pub fn healthy(names: Str) -> Mailbox {
  counter = Counter { generation: 5, next: names.size + 1 }
  size = 100 * names.size
  var stored = Store { counter, condition: Condition { size, intact_end: size } }
  var saved = Index { counter, store_size: size }
  for at, name in names.bytes {
    span = Span { offset: 100 * at, size: 100 }
    stored.messages[id_of(name)] = span
    stored.bindings.push(binding(5, at + 1, name))
    saved.entries[id_of(name)] = Entry { number: at + 1, span }
  }

  Mailbox { store: stored, index: saved }
}

pub fn add_change(edit files: Mailbox, message: Binding, action: Action) {
  offset = files.journal.condition.size
  files.journal.changes.push(Change { offset, message, action })
  files.journal.condition = Condition { size: offset + 100, intact_end: offset + 100 }
}

// Leaves the mailbox as a repair with --new-generation would.
pub fn raise(edit files: Mailbox, now: Moment) {
  made = repair.plan(files, now, true)
  payload = made.store_payload else panic("a raise is always stored")
  span = Span { offset: files.store.condition.size, size: records.header_size + payload.size }
  files.store.add(records.Record { span, digest: [0; 32], payload })
  files.store.condition.size += span.size
  files.store.condition.intact_end += span.size
  files.index = made.index
}
