// The histories' model: what has been written to a mailbox, what its clients were told, and what a
// fresh index should hold. It follows FORMAT.md by itself, and uses none of the program's rules.
import ../fake_server {
  catch_up, contents, create, current_index, deliver, read_change, record_change,
}
import ../identity { Counter, Generation, Number }
import ../index { Entry, Index }
import ../journal { Action }
import ../marks { Label }
import ../records { FileKind }

// Where the fields of a store's record start. Its head is all that's before the text or the list.
pub const size_at = 20
pub const digest_at = 28
pub const type_at = 64
pub const generation_at = 65
pub const number_at = 73
pub const head_size = 81

// A record that was added to a file, and the counter that it gives. A message or a change gives
// the one just past its number.
pub data Written { kind: FileKind, offset: Size, bytes: List<u8>, counter: Counter }

// Returns the record that has just been added at this offset.
pub fn written_at(kind: FileKind, offset: Size, counter: Counter) -> Written {
  Written { kind, offset, bytes: copy contents(kind)[offset..], counter }
}

// Reads an intact record that the program has written to the store.
pub fn read_stored(offset: Size) -> Written {
  bytes = copy contents(:store)[offset..]
  size = type_at + Size(bytes.load_le64(size_at))
  number = Number(bytes.load_le64(number_at))
  counter = Counter { generation: Generation(bytes.load_le64(generation_at)), next: number }
  var record = Written { kind: :store, offset, bytes: copy bytes[..size], counter }
  if not record.is_numbering() { record.counter.next += 1 }
  record
}

pub fn Written.end(self) -> Size { @offset + @bytes.size }

pub fn Written.is_intact(self) -> Bool { contents(@kind).slice(@offset, @end()) == @bytes[..] }

pub fn Written.is_numbering(self) -> Bool { @bytes[type_at] == 2 }

// A message is known by its text, which is unique, and not by the program's id for it.
pub data Change { text: Text, action: Action, record: Written }

// A run of bytes that belongs to no intact record.
pub data Stretch { offset: Size, bytes: List<u8> }

// What a client should see of a message.
pub data State { is_deleted: Bool = false, flags: u8 = 0, labels: Set<Label> = Set() }

pub fn State.apply(edit self, action: Action) {
  match action {
    :delete => @is_deleted = true
    :mark(:set_flags(bits)) => @flags |= bits
    :mark(:clear_flags(bits)) => @flags -= @flags & bits
    :mark(:add_label(name)) => @labels.add(name)
    :mark(:remove_label(name)) => @labels.retain(label => label != name)
  }
}

// `wanted` has every change that was made, whether or not a file still has it.
pub data Mail { record: Written, wanted: State = State {} }

// An index that was once in place, and what it should hold. An empty one stands for a lost index.
pub data Snapshot {
  bytes: List<u8> = [],
  counter: Counter? = none,
  store_size: Size = 0,
  journal_size: Size = 0,
  states: Map<Text, State> = Map(),
}

pub data World {
  stored: List<Written>,         // Each record that the store was given, intact or not.
  journaled: List<Change> = [],  // The same for the journal.
  mail: Map<Text, Mail> = Map(),
  told: Map<(Int, Int), Text> = Map(),  // What each generation and number means to clients.
  told_counter: Counter,
  indexed: Snapshot = Snapshot {},
  old_indexes: List<Snapshot> = [],
  unindexed_changes: List<(Number, Action)> = [],
  was_journal_harmed: Bool = false,
  ending: Text,  // How each message's text ends.
}

// Creates an empty mailbox.
pub fn World.new(generation: Generation, ending: Str) -> World {
  create(generation)
  counter = Counter { generation, next: 1 }
  World { stored: [written_at(:store, 0, counter)], told_counter: counter, ending }
}

// What a client would download: each entry, and the text that it leads to.
pub fn served(current: Index) -> List<(Text, Entry)> {
  stored = contents(:store)
  current.entries.map((_, entry) => {
    start = entry.span.offset
    (stored[start + head_size..start + entry.span.size].utf8_lossy(), entry)
  })
}

// Tells clients what the index says, which mustn't contradict anything that they were told before.
pub fn World.sync_clients(edit self) {
  current = current_index()
  expect not current.counter.is_behind(@told_counter)
  @told_counter = current.counter
  generation = current.counter.generation
  for (text, entry) in served(current) {
    expect @told.get_or_insert((generation, entry.number), text) == text
  }

  expect @told.all((key, _) => key.0 != generation or key.1 < current.counter.next)
  @indexed.bytes = contents(:index)
  @indexed.counter = current.counter
  @indexed.store_size = contents(:store).size
  @old_indexes.push(@indexed)
}

pub fn World.next_text(self) -> Text { "mail {@mail.size}{@ending}" }

pub fn World.deliver(edit self) {
  (text, offset) = (@next_text(), contents(:store).size)
  _ = deliver(text)
  @note_message(text, written_at(:store, offset, current_index().counter))
  @indexed.states[text] = State {}
  @sync_clients()
}

pub fn World.note_message(edit self, text: Text, record: Written) {
  @stored.push(record)
  @mail[text] = Mail { record }
}

// Has the server record a change to the message that `pick` picks, if any is left.
pub fn World.change(edit self, pick: u8, action: Action) {
  live = served(current_index())
    .filter(((_, entry)) => not @unindexed_changes.has((entry.number, :delete)))
  if live.is_empty() { return }
  (text, entry) = live[Int(pick) % live.size]
  offset = contents(:journal).size
  record_change(entry.number, action)
  record = written_at(:journal, offset, Counter { ..@told_counter, next: entry.number + 1 })
  @journaled.push(Change { text, action, record })
  @unindexed_changes.push((entry.number, action))
  @mail[text].wanted.apply(action)
}

pub fn World.catch_up(edit self) {
  catch_up(@unindexed_changes)
  for (number, action) in @unindexed_changes {
    @indexed.states[@told[(@told_counter.generation, number)]].apply(action)
  }

  @note_journal_indexed()
  @sync_clients()
}

pub fn World.note_journal_indexed(edit self) {
  @unindexed_changes.clear()
  @indexed.journal_size = contents(:journal).size
}

// Reads the changes that the program has written to the journal, from this offset on.
pub fn World.read_journal(self, from: Size) -> List<Change> {
  bytes = contents(:journal)
  var found = List<Change>(), offset = from
  while offset < bytes.size {
    (size, message, action) = read_change(bytes[offset..])
    text = @mail.keys().first_where(text => @mail[text].record.bytes.contains(message.id))
      else panic("a change is for a message that was delivered")
    expect (@told.get((message.generation, message.number)) else text) == text
    counter = Counter { generation: message.generation, next: message.number + 1 }
    record = Written { kind: :journal, offset, bytes: copy bytes[offset..offset + size], counter }
    found.push(Change { text, action, record })
    offset += size
  }

  found
}

pub fn World.intact_records(self, kind: FileKind) -> List<Written> {
  added = if kind == :store { copy @stored } else { @journaled.map(change => change.record) }
  added.filter(record => record.is_intact())
}

pub fn World.intact_changes(self, text: Text) -> List<Change> {
  @journaled.filter(change => change.text == text and change.record.is_intact())
}

pub fn World.is_stored(self, text: Text) -> Bool { @mail[text].record.is_intact() }

pub fn World.damage(self, kind: FileKind) -> List<Stretch> {
  bytes = contents(kind)
  var found = List<Stretch>(), end = 0
  for record in @intact_records(kind).sorted_by(record => record.offset) {
    if record.offset > end {
      found.push(Stretch { offset: end, bytes: copy bytes[end..record.offset] })
    }

    end = record.end()
  }

  if bytes.size > end {
    found.push(Stretch { offset: end, bytes: copy bytes[end..] })
  }

  found
}

// Whether the store was given a later generation than clients have, by a repair that was stopped.
pub fn World.has_stopped_raise(self) -> Bool {
  @stored.any(record => record.counter.generation > @told_counter.generation)
}

// Works out what a fresh index should hold, from the old one and the records that are left.
pub fn World.recover_states(edit self) {
  var states = Map<Text, State>()
  for text, _ in @mail {
    var state = @indexed.states.get(text) else State {}
    indexed_size = if @indexed.states.has(text) { @indexed.journal_size } else { 0 }
    for Change { action, record, .. } in @intact_changes(text) {
      if record.offset >= indexed_size or action == :delete { state.apply(action) }
    }

    if state.is_deleted or @is_stored(text) { states[text] = state }
  }

  @indexed.states = states
}

// Returns the messages that the index should list, in the order that they came.
pub fn World.live(self) -> List<Text> {
  @indexed.states.keys().filter(text => not @indexed.states[text].is_deleted)
}
