// Reads a mailbox's folder, and carries out a repair in it.
import file_details
import io
import ./index { Index }
import ./journal
import ./mailbox { Mailbox }
import ./records { FileKind, MailboxId }
import ./repair { Plan }
import ./store

pub const unfinished_name = ".reindex-new"

// Where a compaction writes a file's replacement.
pub table staged_name(kind: FileKind) -> Str {
  :store   => ".reindex-store"
  :journal => ".reindex-journal"
  :index   => ".reindex-index"
}

// Reasons to leave a mailbox as it is, since any index that was written could do harm.
pub type Refusal = no_store | unreadable_store | unidentified | mixed | wrong_format(FileKind)

pub fn Refusal.explanation(self) -> Text {
  match self {
    :no_store => "there's no store"
    :unreadable_store => "the store has no intact record"
    :unidentified => "none of the files starts with an intact header"
    :mixed => "the files belong to different mailboxes"
    :wrong_format(kind) => "the {kind.name} is another kind of file, or another version"
  }
}

// The caller has to hold the folder's lock.
pub fn load(folder: io.Folder) -> (MailboxId, Mailbox) {
  store_file = open(folder, FileKind.store.name) else fail Refusal.no_store
  id = identify(folder)
  var files = Mailbox { store: store.load(store_file, id) }
  if files.store.condition.intact_end == 0 { fail Refusal.unreadable_store }

  match open(folder, FileKind.journal.name) {
    some(file) => files.journal = journal.load(file, id)
    none => files.missing.push(:journal)
  }

  match open(folder, FileKind.index.name) {
    some(file) => files.index = index.load(file, id)
    none => files.missing.push(:index)
  }

  (id, files)
}

// Returns none if the index is missing or damaged. It's replaced atomically, so this only needs the
// lock if there's none, since a compaction may be about to put it back.
pub fn load_index(folder: io.Folder) -> Index? {
  if open(folder, FileKind.index.name) is some(file) { return index.load(file, identify(folder)) }
  _lock = folder.lock(shared: true)
  index.load(try open(folder, FileKind.index.name), identify(folder))
}

spec fn may_create(files: Mailbox, plan: Plan, name: Str) -> Bool {
  (name == "index" and files.missing.has(:index))
    or (name == "journal" and files.missing.has(:journal) and not plan.changes.is_empty())
}

// The index is saved last, so that it never speaks of anything that isn't safely on the disk.
pub fn commit(folder: io.Folder, id: MailboxId, files: Mailbox, plan: Plan) {
  claim before io.Folder.save(path: name, data: bytes, durable: is_durable) {
    name == "index" and is_durable and bytes == records.encode(:index, id, 0, plan.index.payload())
  }

  claim before io.Folder.remove(path: name) { name == ".reindex-new" }
  claim before io.Folder.create_new(path: name) { name == ".reindex-new" }
  claim before file_details.set_metadata(path: name) { name == ".reindex-new" }
  claim before io.Folder.rename_new(from: source, to: name) {
    source == ".reindex-new" and may_create(files, plan, name)
  }

  claim before io.Folder.open_appender(_, name) {
    name == "store" or (name == "journal" and not plan.changes.is_empty())
  }

  claim before io.Appender.add(appender, bytes) {
    last io.Folder.open_appender(_, name) returned _
      and if name == "store" {
        plan.store_payload is some(payload)
          and appender.size == files.store.condition.size
          and bytes == files.store.addition(id, payload)
      } else {
        bytes == journal.encode(id, appender.size, plan.changes)
      }
  }

  claim before io.Folder.save(_) {
    (plan.store_payload is none or append(kind: :store) returned _)
      and (plan.changes.is_empty() or append(kind: :journal) returned _)
  }

  claim before io.Folder.save(_) {
    io.Folder.sync(_, "store") returned _ and io.Folder.sync(_, "journal") returned _
  }

  claim if succeeds { io.Folder.save returned _ }
  claim never uses files except [
    io.Folder.sync,
    io.Folder.remove,
    io.Folder.create_new,
    io.Folder.rename_new,
    file_details.metadata_of,
    file_details.set_metadata,
    io.Folder.save,
    io.Folder.open_appender,
    io.Appender.add,
    io.Appender.sync,
  ]

  folder.sync(FileKind.store.name)
  folder.sync(FileKind.journal.name)
  if plan.store_payload is some(payload) {
    append(folder, :store, files.store.condition.size, files.store.addition(id, payload))
  }

  if not plan.changes.is_empty() {
    if files.missing.has(:journal) { create_empty(folder, :journal) }
    end = files.journal.condition.size
    append(folder, :journal, end, journal.encode(id, end, plan.changes))
  }

  if files.missing.has(:index) { create_empty(folder, :index) }
  folder.save(FileKind.index.name, records.encode(:index, id, 0, plan.index.payload()))
}

// It gets the store's owner and permissions, which a save then keeps. It has to be writable. It
// only gets its name once it has those, since a rerun would take it as it is.
fn create_empty(folder: io.Folder, kind: FileKind) {
  folder.remove(unfinished_name)
  file = folder.create_new(unfinished_name, replacing: FileKind.store.name)
  mode = (file_details.metadata_of(file).mode & 0o777) | 0o200
  file_details.set_metadata(folder, unfinished_name, mode)
  folder.rename_new(unfinished_name, kind.name)
}

fn append(folder: io.Folder, kind: FileKind, offset: Size, bytes: [u8]) {
  claim before io.Folder.open_appender(_, name) { name == kind.name }
  claim before io.Appender.sync(_) { io.Appender.add returned _ }
  claim if succeeds { io.Appender.sync returned _ }

  var appender = folder.open_appender(kind.name)
  if appender.size != offset { fail appender.file.error(:changed) }
  appender.add(bytes)
  appender.sync()
}

// Returns the mailbox id that the files' first headers agree on. It isn't searched for further in,
// where a message's text could supply a false one.
fn identify(folder: io.Folder) -> MailboxId {
  var found: MailboxId? = none
  for kind in FileKind.all {
    header = first_header(folder, kind.name) else continue
    if header.magic[..] != kind.magic.bytes { fail Refusal.wrong_format(kind) }
    if found is some(other) and other != header.mailbox { fail Refusal.mixed }
    found = header.mailbox
  }

  // A compaction may have been stopped after it had removed the only one, which was the index's.
  found else first_header(folder, staged_name(:store))?.mailbox else fail Refusal.unidentified
}

fn first_header(folder: io.Folder, name: Str) -> records.Header? {
  file = try open(folder, name)
  records.parse_header(try file.read_exact(0, records.header_size), 0)
}

fn open(folder: io.Folder, name: Str) -> io.File? {
  file = folder.open(name) catch io.Error { reason: :missing, .. } { return none }
  file
}
