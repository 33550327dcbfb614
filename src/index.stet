// The index: each message's number, place and marks, as of a known point in the other two files.
import cursor
import io
import ./identity { Counter, InvalidField, MessageId, Number, UnknownRecord }
import ./labels { LabelTable }
import ./marks { Label, Marks }
import ./records { MailboxId, Span }

pub data Entry { number: Number, span: Span, marks: Marks = Marks {} }

// `deleted` keeps each deletion in force even if its journal record is damaged later.
pub data Index {
  counter: Counter,
  store_size: Size = 0,
  journal_size: Size = 0,
  entries: Map<MessageId, Entry> = Map(),
  deleted: Set<MessageId> = Set(),
}

// Returns none if the index is damaged.
pub fn load(file: io.File, mailbox: MailboxId) -> Index? {
  var found: Index? = none
  _ = records.scan(file, :index, mailbox, record => {
    unknown = UnknownRecord { file: :index, offset: record.span.offset }
    if record.span.offset > 0 { fail unknown }
    found = parse(record.payload) catch _ { fail unknown }
  })

  found
}

pub fn Index.numbers(self) -> List<(Number, MessageId)> {
  claim every pair: (Number, MessageId) {
    result.has(pair) == (@entries.get(pair.1)?.number == pair.0)
  }

  @entries.map((id, entry) => (entry.number, id))
}

pub fn Index.label_table(self) -> LabelTable {
  var used = Set<Label>()
  for _, entry in @entries { used.add_all(entry.marks.labels) }
  LabelTable(used)
}

pub fn Index.payload(self) -> List<u8> {
  var out = List<u8>()
  identity.put_counter(edit out, @counter)
  put_size(edit out, @store_size)
  put_size(edit out, @journal_size)

  table = @label_table()
  put_size(edit out, table.names.size)
  for name in table.names { put_sized_bytes(edit out, name) }

  put_size(edit out, @entries.size)
  for id, entry in @entries {
    out.put_le64(u64(entry.number))
    out.extend(id)
    put_size(edit out, entry.span.offset)
    put_size(edit out, entry.span.size)
    out.push(entry.marks.flags)
    put_sized_bytes(edit out, table.pack(entry.marks.labels))
  }

  for id in @deleted { out.extend(id) }
  out
}

pub fn parse(payload: [u8]) -> Index {
  var input = cursor.new(payload)
  var found = Index { counter: identity.read_counter(edit input) }
  found.store_size = read_size(edit input)
  found.journal_size = read_size(edit input)

  var names = List<Label>()
  label_count = read_size(edit input)
  for _ in 0..label_count {
    size = read_size(edit input)
    names.push(marks.parse_label(input.bytes(size)))
  }

  entry_count = read_size(edit input)
  for _ in 0..entry_count {
    (id, entry) = read_entry(edit input, names)
    if found.entries.has(id) { fail InvalidField {} }
    found.entries[id] = entry
  }

  while not input.is_at_end() { found.deleted.add(identity.read_id(edit input)) }
  found
}

fn read_entry(edit input: cursor.Cursor, names: [Label]) -> (MessageId, Entry) {
  number = identity.read_number(edit input)
  id = identity.read_id(edit input)
  offset = read_size(edit input)
  span = Span { offset, size: read_size(edit input) }
  flags = input.u8()
  bitmap_size = read_size(edit input)
  bitmap = input.bytes(bitmap_size)
  (id, Entry { number, span, marks: Marks { flags, labels: labels.unpack(names, bitmap) } })
}

fn read_size(edit input: cursor.Cursor) -> Size { Size.of(input.le64()) else fail InvalidField {} }

fn put_size(edit out: List<u8>, size: Size) { out.put_le64(u64(size)) }

fn put_sized_bytes(edit out: List<u8>, bytes: [u8]) {
  put_size(edit out, bytes.size)
  out.extend(bytes)
}
