// Runs a mailbox through a generated life of deliveries, changes, crashes and repairs, and checks
// the rules in NOTES.md against what its clients were told.
import server/scenarios { read_file_bytes, remove_file, run_command, wait, write_file }
import ./fake_server { append, contents, create, current_index, deliver, record_change, truncate }
import ./index { Index }
import ./journal
import ./main
import ./records { FileKind }
import ./store

type Name = home | tax | work

type Step =
  | deliver
  | delete(u8)
  | label(u8, Name, Bool)
  | flag_seen(u8, Bool)
  | crash(Crash)
  | one_fault(FileKind, Harm)

// A number picks a byte of the file, or one of the earlier indexes.
type Harm = unharmed | changed(u16) | cut(u16) | last_record_gone | removed | stale(u8)
type Delivery = idle | torn(u8) | unindexed
data Crash { delivery: Delivery, store: Harm, journal: Harm, index: Harm }

// The bytes that were added to a file. They're intact as long as they're still there.
data Written { kind: FileKind, offset: Size, bytes: List<u8> }

fn written(kind: FileKind, write: fn()) -> Written {
  offset = contents(kind).size
  write()
  Written { kind, offset, bytes: copy contents(kind)[offset..] }
}

fn Written.is_intact(self) -> Bool {
  contents(@kind).slice(@offset, @offset + @bytes.size) == @bytes[..]
}

data Mail {
  record: Written,
  deletion: Written? = none,
  is_indexed_as_deleted: Bool = false,
  is_seen: Bool = false,
  labels: Set<Text> = Set(),
  labels_ever: Set<Text> = Set(),
}

// A message is known by its text, which is unique, and not by the program's id for it.
type World {
  first_record: List<u8>,
  mail: Map<Text, Mail> = Map(),
  told: Map<(Int, Int), Text> = Map(),
  generation: Int = 5,
  old_indexes: List<List<u8>> = [],
  was_journal_harmed: Bool = false,
}

// What a client would download: each number, and the text that the index leads to.
fn served(current: Index) -> List<(Int, Text)> {
  stored = contents(:store)
  current.entries.map((_, entry) => {
    start = entry.span.offset
    (
      Int(entry.number),
      stored[start + store.min_message_size..start + entry.span.size].utf8_lossy(),
    )
  })
}

fn World.sync_clients(edit self) {
  current = current_index()
  expect current.counter.generation >= @generation
  @generation = current.counter.generation
  for (number, text) in served(current) {
    expect @told.get_or_insert((@generation, number), text) == text
  }

  expect @told.all((key, _) => key.0 != @generation or key.1 < current.counter.next)
  @old_indexes.push(contents(:index))
}

fn World.change(edit self, pick: u8, action: journal.Action) {
  live = served(current_index()).filter(((_, text)) => @mail[text].deletion is none)
  if live.is_empty() { return }
  (number, text) = live[Int(pick) % live.size]
  record = written(:journal, () => record_change(number, action))
  edit mail = @mail[text]
  match action {
    :delete => mail.deletion = record
    :mark(:set_flags(_)) => mail.is_seen = true
    :mark(:clear_flags(_)) => mail.is_seen = false
    :mark(:remove_label(name)) => _ = mail.labels.swap_remove(name)
    :mark(:add_label(name)) => {
      mail.labels.add(name)
      mail.labels_ever.add(name)
    }
  }
}

fn World.deliver(edit self, delivery: Delivery?) {
  text = "mail {@mail.size}."
  next = current_index().counter
  record = written(:store, () => {
    if delivery is none {
      _ = deliver(text)
    } else {
      append(:store, store.message_payload(next.generation, next.next, text))
    }
  })

  if delivery is some(:torn(at)) {
    truncate(:store, record.offset + Int(at) % record.bytes.size)
  }

  @mail[text] = Mail { record }
}

// Returns whether it did anything. Only an index can be stale, and a store isn't removed.
fn World.harm(self, kind: FileKind, harm: Harm) -> Bool {
  path = "box/{kind.name}"
  var bytes = contents(kind)
  match harm {
    :changed(at) if bytes.size > 0 => bytes[Int(at) % bytes.size] +%= 1
    :cut(at) if bytes.size > 0 => bytes.truncate(bytes.size - 1 - Int(at) % bytes.size)
    :last_record_gone if bytes.size > 0 => bytes.truncate(bytes.find_last_bytes(kind.magic) else 0)
    :stale(at) if kind == :index => bytes = @old_indexes[Int(at) % @old_indexes.size]
    :removed if kind != :store and read_file_bytes(path) is not none => {
      remove_file(path)
      return true
    }
    else => return false
  }

  write_file(path, bytes)
  true
}

// Returns false if the mailbox is beyond repair.
fn World.crash_and_repair(edit self, crash: Crash) -> Bool {
  first_record = Written { kind: :store, offset: 0, bytes: @first_record }
  if crash.delivery != :idle { @deliver(crash.delivery) }
  is_store_harmed = @harm(:store, crash.store) or crash.delivery is :torn(_)
  if @harm(:journal, crash.journal) { @was_journal_harmed = true }
  is_index_harmed = @harm(:index, crash.index)

  // README.md asks for the option in these cases, in which both copies may be silently out of date.
  is_rolled_back = is_index_harmed
    and (crash.store is :cut(_) | :last_record_gone
      or (crash.index is :stale(_) and is_store_harmed))
  (stored, journaled) = (contents(:store), contents(:journal))
  wait(1s)
  outcome = run_command(if is_rolled_back { "repair box --new-generation" } else { "repair box" })
  expect contents(:store).starts_with(stored) and contents(:journal) == journaled
  if outcome.exit_code == 2 {
    expect not first_record.is_intact()
    return false
  }

  // A deleted message can come back once both records of that are gone, and may need a number.
  fresh = current_index()
  is_raised = fresh.counter.generation != @generation
  if is_raised { expect outcome.exit_code == 1 }
  if not (is_index_harmed and (is_store_harmed or @was_journal_harmed)) { expect not is_raised }

  @check_messages(fresh, is_index_harmed)
  @sync_clients()
  true
}

fn World.check_messages(edit self, fresh: Index, is_index_harmed: Bool) {
  listed = served(fresh).map(((_, text)) => text)
  expect listed.all(text => @mail.has(text)) and Set.of(listed).size == listed.size
  for text, edit mail in @mail {
    is_deleted = (mail.deletion is some(record) and record.is_intact())
      or (mail.is_indexed_as_deleted and not is_index_harmed)
    if is_deleted or not mail.record.is_intact() {
      expect not listed.has(text)
    } else if mail.deletion is none {
      expect listed.has(text)
    }

    mail.is_indexed_as_deleted = is_deleted
    at = listed.find(text) else continue
    marks = fresh.entries.values()[at].marks
    labels = Set.of(marks.labels.map(label => Text(label)))
    expect mail.labels_ever.has_all(labels)
    if not @was_journal_harmed {
      expect labels == mail.labels and (marks.flags == 1) == mail.is_seen
    }
  }
}

fn live_through(steps: [Step]) {
  var world = World { first_record: written(:store, () => create(5)).bytes }
  for _ in 0..3 {
    world.deliver(none)
    world.sync_clients()
  }

  quiet = Crash { delivery: :idle, store: :unharmed, journal: :unharmed, index: :unharmed }
  for step in steps + [:crash(quiet)] {
    var crash: Crash? = none
    match step {
      :deliver => {
        world.deliver(none)
        world.sync_clients()
      }
      :delete(pick) => world.change(pick, :delete)
      :label(pick, name, true) => world.change(pick, :mark(:add_label(name.name)))
      :label(pick, name, false) => world.change(pick, :mark(:remove_label(name.name)))
      :flag_seen(pick, true) => world.change(pick, :mark(:set_flags(1)))
      :flag_seen(pick, false) => world.change(pick, :mark(:clear_flags(1)))
      :crash(faults) => crash = faults
      :one_fault(:store, harm) => crash = Crash { ..quiet, store: harm }
      :one_fault(:journal, harm) => crash = Crash { ..quiet, journal: harm }
      :one_fault(:index, harm) => crash = Crash { ..quiet, index: harm }
    }

    if crash is some(faults) and not world.crash_and_repair(faults) { return }
  }
}

test "the rules hold through any history" (steps: List<Step>) with scenarios {
  set_time_limit(120s)
  scenarios.run(
    main.main,
    autostart: false,
    files: [("box/journal", "")],
    () => live_through(steps),
  )
}
