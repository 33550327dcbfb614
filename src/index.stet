// The index: each message's number, place and marks, as of a known point in the other two files.
part proofs/index

import cursor
import io
import ./identity { Counter, InvalidField, MessageId, Number, UnknownRecord, int_bytes }
import ./labels { LabelTable }
import ./marks { Label, Marks }
import ./records { MailboxId, Span }

pub data Entry { number: Number, span: Span, marks: Marks = Marks {} }

// An entry as it's stored, with a bitmap in place of its labels.
data Row { number: Number, id: MessageId, span: Span, flags: u8, bitmap: List<u8> }

// `deleted` keeps each deletion in force even if its journal record is damaged later.
pub data Index {
  counter: Counter,
  store_size: Size = 0,
  journal_size: Size = 0,
  entries: Map<MessageId, Entry> = Map(),
  deleted: Set<MessageId> = Set(),
}

// Returns none if the index is damaged.
pub fn load(file: io.File, mailbox: MailboxId) -> Index? {
  var found: Index? = none
  _ = records.scan(file, :index, mailbox, record => {
    unknown = UnknownRecord { file: :index, offset: record.span.offset }
    if record.span.offset > 0 { fail unknown }
    found = parse(record.payload) catch _ { fail unknown }
  })

  found
}

pub fn Index.numbers(self) -> List<(Number, MessageId)> {
  claim every pair: (Number, MessageId) {
    result.has(pair) == (@entries.get(pair.1)?.number == pair.0)
  }

  @entries.map((id, entry) => (entry.number, id))
}

pub fn Index.label_table(self) -> LabelTable {
  claim every _, entry in @entries {
    every label in entry.marks.labels { result.names.has(label) }
  }

  var used = Set<Label>()
  for _, entry in @entries { used.add_all(entry.marks.labels) }
  LabelTable(used)
}

// An index reads back as it was written, with each message's labels under their own names.
pub proof fn reads_back(written: Index) {
  claim if written.payload() returns payload { parse(payload) == written }
}

pub fn Index.payload(self) -> List<u8> {
  claim any layout: Layout { layout.encodes(self, result) }

  var out = List<u8>()
  identity.put_counter(edit out, @counter)
  identity.put_int(edit out, @store_size)
  identity.put_int(edit out, @journal_size)
  table = @label_table()
  put_names(edit out, table.names)
  rows = put_entries(edit out, table, @entries)
  put_ids(edit out, @deleted.keys())
  prove Layout { names: table.names, rows }.encodes(self, out)
  out
}

pub fn parse(payload: [u8]) -> Index {
  // It doesn't matter who wrote the index, or which bits they chose.
  claim every layout: Layout {
    every written: Index {
      if layout.encodes(written, payload) { succeeds and result == written }
    }
  }

  var input = cursor.new(payload)
  counter = identity.read_counter(edit input)
  store_size = read_size(edit input)
  journal_size = read_size(edit input)
  names = read_names(edit input)
  entries = read_entries(edit input, names)
  Index { counter, store_size, journal_size, entries, deleted: Set.of(read_ids(edit input)) }
}

fn put_names(edit out: List<u8>, names: [Label]) {
  claim out == old out + names_bytes(names)

  identity.put_int(edit out, names.size)
  for at, name in names {
    invariant out == old out + int_bytes(names.size) + names[..at].flat_map(name_bytes)

    put_sized(edit out, name)
  }
}

fn read_names(edit input: cursor.Cursor) -> List<Label> {
  claim every names: List<Label> {
    if (old input.rest).starts_with(names_bytes(names)) {
      succeeds and result == names and old input.rest == names_bytes(names) + input.rest
    }
  }

  count = read_size(edit input)
  var found = List<Label>()
  for at in 0..count {
    invariant every names: List<Label> {
      if (old input.rest).starts_with(names_bytes(names)) {
        count == names.size
          and found == names[..at]
          and old input.rest == int_bytes(count) + names[..at].flat_map(name_bytes) + input.rest
      }
    }

    found.push(read_name(edit input))
  }

  found
}

fn read_name(edit input: cursor.Cursor) -> Label {
  claim every name: Label {
    if (old input.rest).starts_with(name_bytes(name)) {
      succeeds and result == name and old input.rest == name_bytes(name) + input.rest
    }
  }

  marks.parse_label(read_sized(edit input))
}

fn put_entries(
  edit out: List<u8>,
  table: LabelTable,
  entries: Map<MessageId, Entry>,
) -> ProofOnly<List<Row>> {
  claim out == old out + rows_bytes(result) and rows_hold(result, table.names, entries)

  identity.put_int(edit out, entries.size)
  spec var rows = List<Row>()
  for at in 0..entries.size {
    invariant rows.size == at
      and out == old out + int_bytes(entries.size) + rows.flat_map(row_bytes)

    entry = entries.value_at(at)
    row = Row {
      number: entry.number,
      id: entries.key_at(at),
      span: entry.span,
      flags: entry.marks.flags,
      bitmap: table.pack(entry.marks.labels),
    }

    put_row(edit out, row)
    spec rows = rows + [row]
  }

  proof_only(rows)
}

fn read_entries(edit input: cursor.Cursor, names: [Label]) -> Map<MessageId, Entry> {
  claim every rows: List<Row> {
    if (old input.rest).starts_with(rows_bytes(rows)) and are_readable(rows, names) {
      succeeds
        and rows_hold(rows, names, result)
        and old input.rest == rows_bytes(rows) + input.rest
    }
  }

  count = read_size(edit input)
  var found = Map<MessageId, Entry>()
  for at in 0..count {
    invariant found.size == at
    invariant every rows: List<Row> {
      if (old input.rest).starts_with(rows_bytes(rows)) and are_readable(rows, names) {
        count == rows.size
          and old input.rest == int_bytes(count) + rows[..at].flat_map(row_bytes) + input.rest
          and rows_hold(rows[..at], names, found)
      }
    }

    (id, entry) = read_entry(edit input, names)
    prove every rows: List<Row> {
      if (old input.rest).starts_with(rows_bytes(rows)) and are_readable(rows, names) {
        rows[at].holds(names, id, entry) and every pair in found.entry_list() { pair.key != id }
      }
    }

    if found.has(id) { fail InvalidField {} }
    found[id] = entry
  }

  found
}

fn put_row(edit out: List<u8>, row: Row) {
  claim out == old out + row_bytes(row)

  identity.put_int(edit out, row.number)
  out.extend(row.id)
  identity.put_int(edit out, row.span.offset)
  identity.put_int(edit out, row.span.size)
  out.push(row.flags)
  put_sized(edit out, row.bitmap)
}

fn read_entry(edit input: cursor.Cursor, names: [Label]) -> (MessageId, Entry) {
  claim every row: Row {
    if (old input.rest).starts_with(row_bytes(row)) and labels.is_named(row.bitmap, names) {
      succeeds
        and row.holds(names, result.0, result.1)
        and old input.rest == row_bytes(row) + input.rest
    }
  }

  number = identity.read_number(edit input)
  id = identity.read_id(edit input)
  offset = read_size(edit input)
  span = Span { offset, size: read_size(edit input) }
  flags = input.u8()
  bitmap = read_sized(edit input)
  (id, Entry { number, span, marks: Marks { flags, labels: labels.unpack(names, bitmap) } })
}

fn put_ids(edit out: List<u8>, ids: [MessageId]) {
  claim out == old out + ids_bytes(ids)

  for id in ids { out.extend(id) }
}

fn read_ids(edit input: cursor.Cursor) -> List<MessageId> {
  claim every ids: List<MessageId> {
    if old input.rest == ids_bytes(ids) { succeeds and result == ids }
  }

  var found = List<MessageId>()
  while not input.is_at_end() {
    invariant every ids: List<MessageId> {
      if old input.rest == ids_bytes(ids) {
        found.size <= ids.size
          and found == ids[..found.size]
          and input.rest == ids_bytes(ids[found.size..])
      }
    }

    found.push(identity.read_id(edit input))
  }

  found
}

fn put_sized(edit out: List<u8>, bytes: [u8]) {
  claim out == old out + sized_bytes(bytes)

  identity.put_int(edit out, bytes.size)
  out.extend(bytes)
}

fn read_sized(edit input: cursor.Cursor) -> [u8] {
  claim every bytes: List<u8> {
    if (old input.rest).starts_with(sized_bytes(bytes)) {
      succeeds and result == bytes and old input.rest == sized_bytes(bytes) + input.rest
    }
  }

  size = read_size(edit input)
  input.bytes(size)
}

fn read_size(edit input: cursor.Cursor) -> Size {
  claim every size: Size {
    if (old input.rest).starts_with(int_bytes(size)) {
      succeeds and result == size and old input.rest == int_bytes(size) + input.rest
    }
  }

  Size.of(identity.read_int(edit input)) else fail InvalidField {}
}
