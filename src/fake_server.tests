// Plays the mail server for the mailbox in box/, as FORMAT.md says, and damages its files.
import io
import sha256
import server/scenarios { main_host, read_file_bytes, remove_file, run_command, write_file }
import ./helpers { ours }
import ./identity { Binding, Counter, Generation, MessageId, Number }
import ./index { Entry, Index }
import ./journal { Action }
import ./marks { Label }
import ./records { FileKind, MailboxId, Span }
import ./store

pub fn contents(kind: FileKind) -> List<u8> { read_file_bytes("box/{kind.name}") else [] }

// Returns each file in a folder, by its name.
pub fn files_in(path: Path) -> Map<Text, List<u8>> {
  main_host().run_function(() => {
    if not io.exists(path) { return Map<Text, List<u8>>() }
    entries = io.list(path).filter(entry => entry.stat.kind == :file)
    Map.of(entries, entry => (entry.name, io.read("{path}/{entry.name}")))
  })
}

pub fn truncate(kind: FileKind, size: Size) {
  write_file("box/{kind.name}", contents(kind)[..size])
}

// Tears the file's last record, by cutting off one byte.
pub fn tear(kind: FileKind) { truncate(kind, contents(kind).size - 1) }

pub fn overwrite(kind: FileKind, offset: Size, text: Str) {
  var bytes = contents(kind)
  bytes[offset..offset + text.size].copy_from(text)
  write_file("box/{kind.name}", bytes)
}

pub fn flip(kind: FileKind, offset: Size) {
  var bytes = contents(kind)
  bytes[offset] ^= 1
  write_file("box/{kind.name}", bytes)
}

// A sample has an id of its own.
fn mailbox_id() -> MailboxId { records.parse_header(contents(:index), 0)?.mailbox else ours }

pub fn append(kind: FileKind, payload: [u8]) {
  before = contents(kind)
  write_file("box/{kind.name}", before + records.encode(kind, mailbox_id(), before.size, payload))
}

pub fn current_index() -> Index { index.parse(contents(:index)[records.header_size..]) }

// A repair would never choose these bits. The order is reversed, and every other name is unused.
fn label_names(fresh: Index) -> List<Label> {
  used = Set.of(fresh.entries.values().flat_map(entry => entry.marks.labels.keys()))
  var names = List<Label>()
  for label in used.keys().sorted().reversed() { names.extend([Label("unused {label}"), label]) }
  names
}

// This follows FORMAT.md by itself, so that it doesn't share a mistake with the program's writer.
fn save_index(fresh: Index) {
  names = label_names(fresh)
  Counter { generation, next } = fresh.counter
  var out = numbers([generation, next, fresh.store_size, fresh.journal_size, names.size])
  for name in names { out.append(concat([numbers([name.size]), name])) }

  out.append(numbers([fresh.entries.size]))
  for id, entry in fresh.entries {
    var bitmap = List.filled(names.size.ceil_div(8), u8(0))
    for bit, name in names {
      if entry.marks.labels.has(name) { bitmap[bit / 8] |= u8(1) << (bit % 8) }
    }

    out.append(concat([numbers([entry.number]), id, numbers([entry.span.offset, entry.span.size])]))
    out.append(concat([[entry.marks.flags], numbers([bitmap.size]), bitmap]))
  }

  for id in fresh.deleted { out.extend(id) }
  write_file("box/index", records.encode(:index, mailbox_id(), 0, out))
}

fn numbers(values: [Int]) -> List<u8> {
  var out = List<u8>()
  for value in values { out.put_le64(u64(value)) }
  out
}

pub fn create(generation: Generation) {
  counter = Counter { generation, next: 1 }
  append(:store, store.numbering_payload(counter, []))
  save_index(Index { counter, store_size: contents(:store).size })
}

// Returns what a client is told.
pub fn deliver(text: Str) -> Binding {
  var fresh = current_index()
  Counter { generation, next: number } = copy fresh.counter
  payload = store.message_payload(generation, number, text)
  id = sha256.sha256(payload)
  span = Span { offset: contents(:store).size, size: records.header_size + payload.size }
  append(:store, payload)

  fresh.entries[id] = Entry { number, span }
  fresh.counter.next += 1
  fresh.store_size = span.offset + span.size
  save_index(fresh)
  Binding { generation, number, id }
}

pub fn record_change(number: Number, action: Action) {
  current = current_index()
  for id, entry in current.entries {
    if entry.number != number { continue }
    message = Binding { generation: current.counter.generation, number, id }
    append(:journal, journal.payload(message, action))
  }
}

// Reads the intact journal record that these bytes start with, and returns its size too.
pub fn read_change(bytes: [u8]) -> (Size, Binding, Action) {
  size = records.header_size + Size(bytes.load_le64(20))
  payload = bytes[records.header_size..size]
  var id: MessageId = [0; 32]
  id[..].copy_from(payload[16..48])
  action: Action = match payload[48] {
    1 => :mark(:set_flags(payload[49]))
    2 => :mark(:clear_flags(payload[49]))
    3 => :mark(:add_label(Label(payload[49..].utf8_lossy())))
    4 => :mark(:remove_label(Label(payload[49..].utf8_lossy())))
    else => :delete
  }

  (generation, number) = (Generation(payload.load_le64(0)), Number(payload.load_le64(8)))
  (size, Binding { generation, number, id }, action)
}

// Replaces the index with one that has the changes which were recorded since it was written.
pub fn catch_up(changes: [(Number, Action)]) {
  var fresh = current_index()
  ids = Map.of_pairs(fresh.entries.map((id, entry) => (entry.number, id)))
  for (number, action) in changes {
    id = ids[number]
    match action {
      :mark(step) => fresh.entries[id].marks.apply(step)
      :delete => {
        _ = fresh.entries.swap_remove(id)
        fresh.deleted.add(id)
      }
    }
  }

  fresh.journal_size = contents(:journal).size
  save_index(fresh)
}

// Leaves changes in the index alone, as a repair that didn't restore them would have.
pub fn leave_in_index(changes: [(Number, Action)]) { catch_up(changes) }

// Leaves the files as a repair does if it's stopped once it has added to the store.
pub fn stop_repair(command: Str) {
  before = ["journal", "index"].map(name => (name, read_file_bytes("box/{name}")))
  _ = run_command(command)
  for (name, had) in before {
    if had is some(bytes) {
      write_file("box/{name}", bytes)
    } else if read_file_bytes("box/{name}") is not none {
      remove_file("box/{name}")
    }
  }
}
