// Plays the mail server for the mailbox in box/, as FORMAT.md says, and damages its files.
import sha256
import server/scenarios { read_file_bytes, write_file }
import ./helpers { ours }
import ./identity { Binding, Counter, Generation, Number }
import ./index { Entry, Index }
import ./journal { Action }
import ./records { FileKind, Span }
import ./store

pub fn contents(kind: FileKind) -> List<u8> { read_file_bytes("box/{kind.name}") else [] }

pub fn truncate(kind: FileKind, size: Size) {
  write_file("box/{kind.name}", contents(kind)[..size])
}

pub fn flip(kind: FileKind, offset: Size) {
  var bytes = contents(kind)
  bytes[offset] ^= 1
  write_file("box/{kind.name}", bytes)
}

pub fn append(kind: FileKind, payload: [u8]) {
  before = contents(kind)
  write_file("box/{kind.name}", before + records.encode(kind, ours, before.size, payload))
}

pub fn current_index() -> Index { index.parse(contents(:index)[records.header_size..]) }

fn save_index(fresh: Index) {
  write_file("box/index", records.encode(:index, ours, 0, fresh.payload()))
}

pub fn create(generation: Generation) {
  counter = Counter { generation, next: 1 }
  append(:store, store.numbering_payload(counter, []))
  save_index(Index { counter, store_size: contents(:store).size })
}

// Returns what a client is told.
pub fn deliver(text: Str) -> Binding {
  var fresh = current_index()
  Counter { generation, next: number } = copy fresh.counter
  payload = store.message_payload(generation, number, text)
  id = sha256.sha256(payload)
  span = Span { offset: contents(:store).size, size: records.header_size + payload.size }
  append(:store, payload)

  fresh.entries[id] = Entry { number, span }
  fresh.counter.next += 1
  fresh.store_size = span.offset + span.size
  save_index(fresh)
  Binding { generation, number, id }
}

pub fn record_change(number: Number, action: Action) {
  current = current_index()
  for id, entry in current.entries {
    if entry.number != number { continue }
    message = Binding { generation: current.counter.generation, number, id }
    append(:journal, journal.payload(message, action))
  }
}
