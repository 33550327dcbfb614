// What a crash can do to a mailbox's files.
import server/scenarios { read_file_bytes, remove_file, write_file }
import ../fake_server { append, contents, current_index, truncate }
import ../identity { Counter }
import ../records { FileKind }
import ../store
import ./model { Snapshot, World, written_at }

// Each number wraps around, so that any value picks something.
pub type Harm =
  | unharmed
  | changed(u16)             // This byte of the file is changed.
  | last_record_changed(u8)  // This byte of its last record is changed.
  | cut(u16)                 // It loses its last byte, and this many more.
  | last_record_gone
  | removed
  | stale(u8)                  // This one of the earlier indexes is back, counting from 0.
  | last_record_wiped(u8, u8)  // This byte of the last record is zeroed, and this many more.
  | records_gone(u8)           // It loses its last record and this many more, but not its first.

// How far a delivery had got. A torn one leaves this many bytes.
pub type Delivery = idle | torn(u8) | unindexed

pub data Crash {
  delivery: Delivery = :idle,
  store: Harm = :unharmed,
  journal: Harm = :unharmed,
  index: Harm = :unharmed,
  is_first_repair_stopped: Bool = false,
}

// Returns the files that the crash has harmed.
pub fn inflict(edit world: World, crash: Crash) -> Set<FileKind> {
  var harmed = Set<FileKind>()
  start_delivery(edit world, crash.delivery)
  if harm_file(edit world, :store, crash.store) or crash.delivery is :torn(_) { harmed.add(:store) }
  if harm_file(edit world, :journal, crash.journal) { harmed.add(:journal) }
  if harm_file(edit world, :index, crash.index) { harmed.add(:index) }
  harmed
}

fn start_delivery(edit world: World, delivery: Delivery) {
  if delivery == :idle { return }
  (text, offset) = (world.next_text(), contents(:store).size)
  Counter { generation, next } = current_index().counter
  append(:store, store.message_payload(generation, next, text))
  record = written_at(:store, offset, Counter { generation, next: next + 1 })
  if delivery is :torn(left) { truncate(:store, offset + Int(left) % record.bytes.size) }
  world.note_message(text, record)
}

// Returns whether it did anything. Only an index can be stale, and a store isn't removed.
pub fn harm_file(edit world: World, kind: FileKind, harm: Harm) -> Bool {
  path = "box/{kind.name}"
  var bytes = contents(kind)
  last = bytes.find_last_bytes(kind.magic) else 0
  match harm {
    :changed(at) if bytes.size > 0 => bytes[Int(at) % bytes.size] +%= 1
    :last_record_changed(at) if bytes.size > 0 => bytes[last + Int(at) % (bytes.size - last)] +%= 1
    :last_record_wiped(at, more) if bytes.size > 0 => {
      start = last + Int(at) % (bytes.size - last)
      bytes[start..min(start + more + 1, bytes.size)].fill(0)
      if bytes == contents(kind) { return false }
    }
    :cut(at) if bytes.size > 0 => bytes.truncate(bytes.size - 1 - Int(at) % bytes.size)
    :last_record_gone if bytes.size > 0 => bytes.truncate(last)
    :records_gone(more) if last > 0 => for _ in 0..=more % 8 {
      if bytes.find_last_bytes(kind.magic) is some(start) and start > 0 { bytes.truncate(start) }
    }
    :stale(at) if kind == :index => {
      world.indexed = world.old_indexes[Int(at) % world.old_indexes.size]
      bytes = world.indexed.bytes
    }
    :removed if kind != :store and read_file_bytes(path) is not none => {}
    else => return false
  }

  if harm == :removed { remove_file(path) } else { write_file(path, bytes) }
  if kind == :index and harm is not :stale(_) { world.indexed = Snapshot {} }
  if kind == :journal { world.was_journal_harmed = true }
  true
}
