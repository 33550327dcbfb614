// Carries out a compaction in a mailbox's folder. The caller has to hold the folder's lock.
import file_details
import io
import ./compaction { Compaction }
import ./disk { staged_name, unfinished_name }
import ./journal
import ./mailbox { Mailbox }
import ./records { FileKind, MailboxId, Span }

const damaged_folder = "damaged"

spec fn is_temporary(name: Str) -> Bool {
  name == ".reindex-new"
    or name == ".reindex-store"
    or name == ".reindex-journal"
    or name == ".reindex-index"
}

// No index is right for both the old files and the new, so there's none while they're replaced.
// The store goes first, since the old one may need the old journal to show that a raise was used.
pub fn commit(folder: io.Folder, id: MailboxId, files: Mailbox, plan: Compaction) {
  // The three files are only touched once all the rest is on the disk, and then in this order.
  claim before io.Folder.remove(path: name, durable: is_durable) {
    is_durable and (is_temporary(name) or (name == "index" and prepare returned _))
  }

  claim before io.Folder.rename(from: source, to: name, durable: is_durable) {
    is_durable
      and io.Folder.remove(path: "index") returned _
      and ((source == ".reindex-store" and name == "store")
        or (source == ".reindex-journal"
          and name == "journal"
          and io.Folder.rename(to: "store") returned _)
        or (source == ".reindex-index"
          and name == "index"
          and io.Folder.rename(to: "journal") returned _))
  }

  claim if succeeds { io.Folder.rename(to: "index") returned _ }

  // Nothing else is written under its own name, so nothing that was set aside is overwritten.
  claim before io.Folder.stage(at: name) { is_temporary(name) }
  claim before io.Folder.stage_with(at: name) { is_temporary(name) }
  claim before io.Folder.make_folders(path: name) { is_temporary(name) }
  claim before file_details.set_metadata(path: name) { is_temporary(name) }
  claim before io.Folder.rename_new(from: source) { is_temporary(source) }
  claim never uses files except [
    files.read,
    io.Folder.stage,
    io.Folder.stage_with,
    io.Folder.make_folders,
    file_details.set_metadata,
    io.Folder.rename_new,
    io.Folder.sync,
    io.Folder.remove,
    io.Folder.rename,
  ]

  prepare(folder, id, files, plan) catch failure {
    // If the disk is full, the server needs the room back. The first failure is the one to report.
    clear_leftovers(folder) catch _ {}
    fail failure
  }

  folder.remove(FileKind.index.name)
  folder.rename(staged_name(:store), FileKind.store.name)
  folder.rename(staged_name(:journal), FileKind.journal.name)
  folder.rename(staged_name(:index), FileKind.index.name)
}

// Removes whatever an interrupted compaction left half made. There has to be an index, since a
// repair may otherwise need the new store to identify the mailbox. The first removal syncs its
// name.
pub fn clear_leftovers(folder: io.Folder) {
  claim before io.Folder.remove(path: name) { is_temporary(name) }
  claim never uses files except [io.Folder.remove]

  folder.remove(unfinished_name)
  for kind in FileKind.all { folder.remove(staged_name(kind)) }
}

// Does all that takes room on the disk, and leaves the three files as they are.
fn prepare(folder: io.Folder, id: MailboxId, files: Mailbox, plan: Compaction) {
  claim if succeeds {
    stage_store returned _ and stage(kind: :journal) returned _ and stage(kind: :index) returned _
  }

  claim if succeeds {
    set_aside(kind: :store, damage: files.store.condition.damage) returned _
      and set_aside(kind: :journal, damage: files.journal.condition.damage) returned _
  }

  stage_store(folder, id, files, plan)
  stage(folder, :journal, journal.encode(id, 0, plan.changes))
  stage(folder, :index, records.encode(:index, id, 0, plan.index.payload()))
  for kind in FileKind.all { check_owner(folder, kind) }

  set_aside(folder, :store, files.store.condition.damage)
  set_aside(folder, :journal, files.journal.condition.damage)
  check_size(folder, :store, files.store.condition.size)
  check_size(folder, :journal, files.journal.condition.size)
}

fn stage(folder: io.Folder, kind: FileKind, bytes: [u8]) {
  folder.stage(kind.name, bytes, at: staged_name(kind))
}

fn stage_store(folder: io.Folder, id: MailboxId, files: Mailbox, plan: Compaction) {
  source = folder.open(FileKind.store.name)
  folder.stage_with(FileKind.store.name, at: staged_name(:store), fill: add => {
    add(records.encode(:store, id, 0, plan.opening))
    for message, entry in plan.index.entries {
      span = files.store.messages.get(message) else panic("every remaining message is stored")
      add(records.moved(source, :store, id, span, message, entry.span.offset))
    }

    if plan.closing is some(payload) {
      offset = plan.index.store_size - records.header_size - payload.size
      add(records.encode(:store, id, offset, payload))
    }
  })
}

// Only root can give a file away, and the server may not be able to use one that's someone else's.
fn check_owner(folder: io.Folder, kind: FileKind) {
  had = file_details.metadata_of(folder.open(kind.name))
  made = file_details.metadata_of(folder.open(staged_name(kind)))
  if (made.user, made.group) != (had.user, had.group) { fail folder.error(kind.name, :denied) }
}

// What a server has added without taking the lock would be lost with the old file.
fn check_size(folder: io.Folder, kind: FileKind, size: Size) {
  if folder.open(kind.name).size() != size { fail folder.error(kind.name, :changed) }
}

// Each stretch only gets its name once it's whole, since nothing there is ever removed.
fn set_aside(folder: io.Folder, kind: FileKind, damage: [Span]) {
  if damage.is_empty() { return }
  if not folder.exists(damaged_folder) { make_damaged_folder(folder) }
  source = folder.open(kind.name)
  for span in damage {
    folder.stage_with(FileKind.store.name, at: unfinished_name, durable: false, fill: add => {
      source.read_with(at: span.offset, max_bytes: span.size, f: chunk => add(chunk))
    })

    folder.sync(unfinished_name)
    name = free_name(folder, "{damaged_folder}/{kind.name}-{span.offset}")
    folder.rename_new(unfinished_name, name, durable: false)
  }

  folder.sync(damaged_folder)
}

fn make_damaged_folder(folder: io.Folder) {
  stored = file_details.metadata_of(folder.open(FileKind.store.name))
  folder.make_folders(unfinished_name, mode: 0o700)
  file_details.set_metadata(folder, unfinished_name, 0o700, user: stored.user, group: stored.group)
  folder.rename_new(unfinished_name, damaged_folder)
}

fn free_name(folder: io.Folder, wanted: Str) -> Text {
  var name = Text(wanted), count = 1
  while folder.stat(name) is not none {
    count += 1
    name = "{wanted}.{count}"
  }

  name
}
