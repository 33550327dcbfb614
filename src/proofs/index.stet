// An index's payload as FORMAT.md gives it, for the claims on its writer and its reader.
part of index

// What a writer is free to choose: which name each bit has, and how long each bitmap is.
data Layout { names: List<Label>, rows: List<Row> }

// Whether this payload holds the index, in this layout.
spec fn Layout.encodes(self, written: Index, payload: [u8]) -> Bool {
  rows_hold(@rows, @names, written.entries)
    and payload
      == identity.counter_bytes(written.counter)
        + int_bytes(written.store_size)
        + int_bytes(written.journal_size)
        + names_bytes(@names)
        + rows_bytes(@rows)
        + ids_bytes(written.deleted.keys())
}

spec fn rows_hold(rows: [Row], names: [Label], entries: Map<MessageId, Entry>) -> Bool {
  rows.size == entries.size
    and every at, pair in entries.entry_list() { rows[at].holds(names, pair.key, pair.value) }
}

spec fn are_readable(rows: [Row], names: [Label]) -> Bool {
  every at, row in rows {
    labels.is_named(row.bitmap, names) and every earlier in 0..at { rows[earlier].id != row.id }
  }
}

proof fn written_rows_are_readable(rows: [Row], names: [Label], entries: Map<MessageId, Entry>) {
  about rows_hold(rows, names, entries)
  claim if rows_hold(rows, names, entries) { are_readable(rows, names) }
}

proof fn rows_have_one_meaning(
  rows: [Row],
  names: [Label],
  a: Map<MessageId, Entry>,
  b: Map<MessageId, Entry>,
) {
  about rows_hold(rows, names, a), rows_hold(rows, names, b)
  claim if rows_hold(rows, names, a) and rows_hold(rows, names, b) { a == b }
}

spec fn Row.holds(self, names: [Label], id: MessageId, entry: Entry) -> Bool {
  @number == entry.number
    and @id == id
    and @span == entry.span
    and @flags == entry.marks.flags
    and labels.stands_for(@bitmap, names, entry.marks.labels)
}

spec fn sized_bytes(bytes: [u8]) -> List<u8> { int_bytes(bytes.size) + bytes }

spec fn name_bytes(name: Label) -> List<u8> { sized_bytes(name.bytes) }

spec fn names_bytes(names: [Label]) -> List<u8> {
  int_bytes(names.size) + names.flat_map(name_bytes)
}

spec fn row_bytes(row: Row) -> List<u8> {
  int_bytes(row.number)
    + row.id[..]
    + int_bytes(row.span.offset)
    + int_bytes(row.span.size)
    + [row.flags]
    + sized_bytes(row.bitmap)
}

spec fn rows_bytes(rows: [Row]) -> List<u8> { int_bytes(rows.size) + rows.flat_map(row_bytes) }

spec fn ids_bytes(ids: [MessageId]) -> List<u8> { ids.flat_map(id => id[..]) }
