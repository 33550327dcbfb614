// Makes a small mailbox as a crash might leave it, to try the other commands on. Its index is
// behind its journal, and its last delivery is torn.
import io
import sha256
import ./identity { Binding, Counter }
import ./index { Entry, Index }
import ./journal { Action }
import ./marks { Edit, Flag }
import ./records { FileKind, MailboxId, Span }
import ./store

const generation = 1
const torn_bytes = 10

type Draft { id: MailboxId, store: List<u8> = [], journal: List<u8> = [], index: Index }

// Fails unless the folder is new or empty, so that it can't overwrite real mail.
pub fn create(path: Path) {
  folder = io.Folder.open_or_create(path)
  _lock = folder.lock()
  if not folder.list_names().is_empty() { fail io.error(path, :not_empty) }

  var id: MailboxId = [0; 16]
  id[..].copy_from(Random.bytes(16))
  draft = crashed_mailbox(id)
  folder.save_new(FileKind.store.name, draft.store)
  folder.save_new(FileKind.journal.name, draft.journal)
  folder.save_new(FileKind.index.name, records.encode(:index, id, 0, draft.index.payload()))
}

fn crashed_mailbox(id: MailboxId) -> Draft {
  counter = Counter { generation, next: 1 }
  var draft = Draft { id, index: Index { counter } }
  _ = draft.add_to_store(store.numbering_payload(counter, []))
  offer = draft.deliver("Half price today")
  flight = draft.deliver("Your flight")
  minutes = draft.deliver("Minutes")
  draft.record_and_index(offer, :add_label("adverts"))
  draft.record_and_index(flight, :add_label("travel"))

  // Nothing else is labeled "adverts", so the repair moves "travel" from bit 1 to bit 0.
  draft.record(offer, :delete)
  draft.record(flight, :mark(:set_flags(Flag.seen.bit)))
  draft.record(minutes, :mark(:add_label("work")))
  _ = draft.add_to_store(store.message_payload(generation, 4, "Subject: Lunch?\r\n\r\n"))
  draft.store.truncate(draft.store.size - torn_bytes)
  draft
}

fn Draft.deliver(edit self, subject: Str) -> Binding {
  number = @index.counter.next
  payload = store.message_payload(generation, number, "Subject: {subject}\r\n\r\n")
  id = sha256.sha256(payload)
  span = @add_to_store(payload)
  @index.entries[id] = Entry { number, span }
  @index.counter.next += 1
  @index.store_size = @store.size
  Binding { generation, number, id }
}

fn Draft.add_to_store(edit self, payload: [u8]) -> Span {
  record = records.encode(:store, @id, @store.size, payload)
  span = Span { offset: @store.size, size: record.size }
  @store.append(record)
  span
}

fn Draft.record(edit self, message: Binding, action: Action) {
  @journal.append(records.encode(:journal, @id, @journal.size, journal.payload(message, action)))
}

fn Draft.record_and_index(edit self, message: Binding, step: Edit) {
  @record(message, :mark(step))
  edit entry = @index.entries.get(message.id) else panic("it has been delivered")
  entry.marks.apply(step)
  @index.journal_size = @journal.size
}
