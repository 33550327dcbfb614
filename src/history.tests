// Runs a mailbox through a generated life of deliveries, changes, crashes, repairs and compactions,
// and checks the rules in NOTES.md against what its clients were told.
import random
import server/scenarios {
  CommandResult, read_file_bytes, remove_file, run_command, wait, write_file,
}
import ./fake_server { contents, current_index, files_in, stop_repair }
import ./history/harms { Crash, Delivery, Harm }
import ./history/model { Change, State, World, head_size, read_stored, served, type_at, written_at }
import ./identity { Generation }
import ./index { Index }
import ./journal { Action }
import ./main
import ./marks { Label }
import ./records { FileKind }

// The last three end as a journal record starts, so the next record can complete a torn one.
const label_names: List<Label> = ["home", "work", "Work", "work ", "été"]
  + List.filled_by(15, i => Label("list {i}"))
  + [Label("SPAM"), Label("5 MB"), Label("MBJ1\u{7}")]

// The first number picks a message. `label` adds or removes a run of `label_names`. `rot` changes a
// byte of the journal, which goes unnoticed until the next repair. `raise_deleting` and
// `crash_deleting` repair with --delete. The server carries on after `stop_raise`.
type Step =
  | deliver
  | delete(u8)
  | label(u8, Run, Bool)
  | flag(u8, u8, Bool)
  | catch_up
  | rot(u16)
  | raise
  | compact
  | crash(Crash)
  | one_fault(FileKind, Harm)
  | raise_deleting(u8)
  | crash_deleting(u8, Crash)
  | stop_raise

data Run { first: u8, more: u8 }

// Whether the files have all lost the counter that clients were told, and are just as a crash might
// have left them before then. No program could tell, so the operator has to.
fn World.looks_like_earlier_crash(self) -> Bool {
  intact = @intact_records(:store)
  last = intact.last() else return false
  stored = intact
      .map(record => record.counter)
      .max_by(counter => (counter.generation, counter.next))
    else return false
  is_journal_ahead = @intact_records(:journal).any(record => {
    stored.is_behind(record.counter) and (@indexed.counter else stored).is_behind(record.counter)
  })

  if is_journal_ahead { return false }
  ends_cleanly = last.end() == contents(:store).size
  stored.is_behind(@told_counter) and match @indexed.counter {
    none => ends_cleanly
    some(saved) => saved.is_behind(@told_counter) and (ends_cleanly or not saved.is_behind(stored))
  }
}

// Whether the index is from before the store was cut, and a numbering from after that is damaged,
// in a place where the index has no message. That passes for damage which the index knew of.
fn World.has_lost_trace_of_cut(self) -> Bool {
  saved = @indexed.counter else return false
  @stored.any(record => {
    is_on_message = @indexed.states.any((text, state) => {
      message = @mail[text].record
      not state.is_deleted and 0 <= record.offset - message.offset < message.bytes.size
    })

    is_lost_numbering = record.is_numbering() and not record.is_intact()
    is_lost_numbering
      and saved.is_behind(record.counter)
      and record.offset < @indexed.store_size
      and not is_on_message
  })
}

// Whether the index or any intact record still has the generation that clients were told.
fn World.has_trace_of_generation(self) -> Bool {
  @indexed.counter?.generation == @told_counter.generation
    or (@intact_records(:store) + @intact_records(:journal)).any(
      record => record.counter.generation == @told_counter.generation
    )
}

fn World.is_damaged_after_its_mail(self) -> Bool {
  intact = @mail.values().filter(mail => mail.record.is_intact())
  @damage(:store).any(damage => intact.all(mail => mail.record.offset < damage.offset))
}

// Picks a number that clients know, and returns it with its message, unless a repair refuses it.
fn World.accepted_number(self, pick: u8) -> (Int, Text)? {
  known = @told.keys().filter(((generation, _)) => generation == @told_counter.generation)
  if known.is_empty() { return none }
  key = known[Int(pick) % known.size]
  (number, text) = (key.1, @told[key])
  is_intact = @mail[text].record.is_intact()
  dry_run = run_command("repair box -n --delete {number}")
  must_refuse = @indexed.counter is none and @is_damaged_after_its_mail()
  if dry_run.exit_code != 2 {
    expect not must_refuse
    if is_intact { return (number, text) }

    // A delivery that has left no trace after a raise makes this look like the raise's rerun.
    expect @looks_like_earlier_crash()
    expect @told.any((earlier, other) => earlier.1 == number and @mail[other].wanted.is_deleted)
    return none
  }

  before = files_in("box")
  expect run_command("repair box --delete {number}") == dry_run and files_in("box") == before

  // Unless it's deleted, an intact message isn't said to be missing.
  if is_intact and not @indexed.states[text].is_deleted {
    expect not dry_run.stderr.contains("no intact message")
  }

  if must_refuse { return none }

  // Otherwise only a later numbering can put an intact message's number in doubt, and not if the
  // index is from after it and has the message.
  numberings = @stored.count(record => record.is_numbering())
  is_listed = is_intact
    and @indexed.bytes == @old_indexes[@old_indexes.size - 1].bytes
    and not @indexed.states[text].is_deleted
    and not @has_stopped_raise()
  expect not is_intact or (numberings > 1 and not is_listed) or not @stored[0].is_intact()
  none
}

fn repair_command(wants_new_generation: Bool) -> Text {
  if wants_new_generation { "repair box --new-generation" } else { "repair box" }
}

// Returns where a repair has added a numbering to a store of this size, after any separator.
fn added_numbering_at(size: Size) -> Size? {
  if (try contents(:store).get(size)) == 0 { size + 1 } else { size }
}

// Returns the exit code. `pick` picks a message to delete.
fn World.repair(edit self, wants_new_generation: Bool, pick: u8? = none) -> Int {
  (stored, journaled) = (contents(:store), contents(:journal))
  @recover_states()
  var command = repair_command(wants_new_generation)
  var deleted = Set<Text>(), lines = List<Text>()
  named = if pick is some(at) { @accepted_number(at) } else { none }
  if named is some((number, text)) {
    command.add(" --delete {number}")
    if not @indexed.states[text].is_deleted {
      deleted.add(text)
      lines.push("deleted: message {number}")
      @indexed.states[text].apply(:delete)
      @mail[text].wanted.apply(:delete)
    }
  }

  unjournaled = @unjournaled()
  wait(1s)
  CommandResult { exit_code, stdout, .. } = run_command(command)
  expect contents(:store).starts_with(stored) and contents(:journal).starts_with(journaled)
  if exit_code == 2 {
    expect contents(:journal) == journaled
    return exit_code
  }

  fresh = current_index()
  if added_numbering_at(stored.size) is some(at) {
    @stored.push(written_at(:store, at, fresh.counter))
  }

  changed = unjournaled.union(@upset_by_record_across(journaled.size))
  added = @read_journal(from: journaled.size)
  expect Set.of(added.map(change => change.text)) == changed
  @journaled.append(added)
  expect stdout.lines().filter(line => line.starts_with("deleted:")).map(line => Text(line))
    == lines
  restored = changed.difference(deleted)
  count = restored.size.with_noun("message", "messages")
  expect stdout.contains("changes restored for {count}\n") == (restored.size > 0)
  for (generation, number), text in @told {
    is_reported = stdout.contains("lost: message {number} of generation {generation}\n")
    if is_reported { expect not @indexed.states.has(text) }
  }

  @note_journal_indexed()
  @check_messages(fresh)
  @check_without_index(fresh)

  // Another repair would keep the generation and the mail, even if it's given the same number.
  again = run_command("repair box -n")
  totals =
    stdout.lines().first_where(line => line.contains("next number")) else panic("it has totals")
  expect again.stdout.contains("{totals}\ngeneration {fresh.counter.generation} kept\n")
  if named is some((number, _)) {
    expect run_command("repair box -n --delete {number}") == again
  }

  exit_code
}

// Repairs a copy of the mailbox that has lost its index, which has to serve the same mail.
fn World.check_without_index(self, fresh: Index) {
  for kind in [FileKind.store, :journal] { write_file("spare/{kind.name}", contents(kind)) }
  if run_command("repair spare").exit_code == 2 {
    expect not @stored[0].is_intact()
    return
  }

  bytes = read_file_bytes("spare/index") else panic("the repair has saved it")
  remove_file("spare/index")
  rebuilt = index.parse(bytes[records.header_size..])
  expect rebuilt.entries.map((id, entry) => (id, entry.marks))
    == fresh.entries.map((id, entry) => (id, entry.marks))
}

// Stops a repair once it has added to the store, so that clients hear nothing of it.
fn World.stop_repair(edit self, wants_new_generation: Bool) {
  wait(1s)
  size = contents(:store).size
  stop_repair(repair_command(wants_new_generation))
  if added_numbering_at(size) is some(at) { @stored.push(read_stored(at)) }
}

// Returns false if the mailbox is beyond repair.
fn World.crash_and_repair(edit self, crash: Crash, pick: u8? = none) -> Bool {
  deleted = @indexed.states.keys().filter(text => @indexed.states[text].is_deleted)
  listed = served(current_index()).map(((text, _)) => text)
  harmed = harms.inflict(edit self, crash)
  (is_store_harmed, is_index_harmed) = (harmed.has(:store), harmed.has(:index))
  has_stopped_raise = @has_stopped_raise()

  // With a stale index, a wiped numbering is as good as cut off.
  is_stale = crash.index is :stale(_)
  is_cut = crash.store is :cut(_) | :last_record_gone | :records_gone(_)
    or (is_stale and crash.store is :last_record_wiped(_, _))
    or @has_lost_trace_of_cut()
  wants_new_generation = is_cut and @looks_like_earlier_crash()
  if crash.is_first_repair_stopped { @stop_repair(wants_new_generation) }

  // README.md says not to delete by a number from a generation that has left no trace.
  is_hidden = is_cut or (is_stale and crash.is_first_repair_stopped)
  exit_code = @repair(
    wants_new_generation,
    pick: if is_hidden and not @has_trace_of_generation() { none } else { pick },
  )
  if exit_code == 2 {
    expect not @stored[0].is_intact()
    return false
  }

  // A deleted message can come back once both records of that are gone, and may need a number.
  fresh = current_index()
  is_any_back = served(fresh).any(((text, _)) => deleted.has(text))
  is_raised = fresh.counter.generation != @told_counter.generation
  if is_raised { expect exit_code == 1 }
  if exit_code == 1 { expect is_raised or is_index_harmed }
  if is_raised {
    expect has_stopped_raise or (is_index_harmed and (is_store_harmed or is_any_back))
  }

  // A lost message isn't passed over if the journal names it.
  if listed.any(text => @is_missed_by_journal(text)) { expect exit_code != 0 }
  @sync_clients()
  true
}

// Whether a message is gone from the store, and the journal has a change to it but no deletion.
fn World.is_missed_by_journal(self, text: Text) -> Bool {
  not @indexed.states.has(text) and not @intact_changes(text).is_empty()
}

// Returns the intact messages that the journal alone would get wrong.
fn World.unjournaled(self) -> Set<Text> {
  var wrong = Set<Text>()
  for text, state in @indexed.states {
    var journaled = State {}
    for change in @intact_changes(text) { journaled.apply(change.action) }
    is_right = if state.is_deleted { journaled.is_deleted } else { journaled == state }
    if @mail[text].record.is_intact() and not is_right { wrong.add(text) }
  }

  wrong
}

// Returns the messages that a change would get wrong, if it was torn here and has been completed.
fn World.upset_by_record_across(self, offset: Size) -> Set<Text> {
  var upset = Set<Text>()
  for text, state in @indexed.states {
    for Change { action, record, .. } in @intact_changes(text) {
      if not record.offset < offset < record.end() { continue }
      var changed = copy state
      changed.apply(action)
      if changed != state and not state.is_deleted { upset.add(text) }
    }
  }

  upset
}

fn World.check_messages(self, fresh: Index) {
  listed = served(fresh)
  live = @indexed.states.keys().filter(text => not @indexed.states[text].is_deleted)
  expect listed.map(((text, _)) => text).sorted() == live.sorted()
  for (text, entry) in listed {
    state = State { flags: entry.marks.flags, labels: entry.marks.labels }
    expect state == @indexed.states[text]
    if not @was_journal_harmed { expect state == @mail[text].wanted }
  }
}

fn World.raise(edit self, pick: u8?) {
  expect @repair(wants_new_generation: true, pick: pick) == 1
  expect current_index().counter.generation > @told_counter.generation
  @sync_clients()
}

fn World.compact(edit self) {
  (before, aside) = (files_in("box"), files_in("box/damaged"))
  damage = @damage(:store) + @damage(:journal)
  var after = copy self
  after.recover_states()
  wanted = after.compacted_changes()

  // A restored change can be the very bytes of the lost one, which then seems to be intact too.
  intact = @intact_records(:journal)
  is_needed = not damage.is_empty()
    or after.indexed.states.any(
      (text, state) => state.is_deleted and @mail[text].record.is_intact()
    )
    or wanted.size < Set.of(intact.map(record => record.offset)).size

  exit_code = run_command("compact box").exit_code
  if exit_code == 2 {
    expect files_in("box") == before and files_in("box/damaged") == aside
    expect @repair(wants_new_generation: false) != 0 or contents(:journal) != before["journal"]
    @sync_clients()
    return
  }

  expect exit_code == 0 and (files_in("box") != before) == is_needed
  kept = files_in("box/damaged")
  expect aside.all((name, bytes) => kept.get(name) == bytes)
  expect kept.values().sorted() == (aside.values() + damage.map(stretch => stretch.bytes)).sorted()
  if not is_needed { return }

  self = after
  @read_compacted_store()
  @read_compacted_journal(wanted)
  expect current_index().counter == @told_counter
  @check_messages(current_index())
  @check_without_index(current_index())

  // README.md says not to mix an index from before a compaction with the files from after it.
  @old_indexes.clear()
  @sync_clients()
}

// Returns what a compacted journal has to hold.
fn World.compacted_changes(self) -> Set<(Text, Action)> {
  var wanted = Set<(Text, Action)>()
  for text, state in @indexed.states {
    if state.is_deleted {
      if not @intact_changes(text).is_empty() { wanted.add((text, :delete)) }

      continue
    }

    if state.flags != 0 { wanted.add((text, :mark(:set_flags(state.flags)))) }
    for label in state.labels { wanted.add((text, :mark(:add_label(label)))) }
  }

  wanted
}

// The store has to be all records, with just the remaining messages, in the order that they came.
fn World.read_compacted_store(edit self) {
  var texts = List<Text>(), offset: Size = 0
  @stored.clear()
  while offset < contents(:store).size {
    record = read_stored(offset)
    if not record.is_numbering() {
      text = record.bytes[head_size..].utf8_lossy()
      expect record.bytes[type_at..] == @mail[text].record.bytes[type_at..]
      texts.push(text)
      @mail[text].record = record
    }

    @stored.push(record)
    offset = record.end()
  }

  expect texts == @live()
}

fn World.read_compacted_journal(edit self, wanted: Set<(Text, Action)>) {
  @journaled = @read_journal(from: 0)
  @note_journal_indexed()
  expect @journaled.size == wanted.size
  expect Set.of(@journaled.map(change => (change.text, change.action))) == wanted
}

// Returns false if the mailbox is beyond repair.
fn World.take_step(edit self, step: Step) -> Bool {
  match step {
    :deliver => @deliver()
    :delete(pick) => @change(pick, :delete)
    :label(pick, run, is_added) => for i in 0..=Int(run.more) % label_names.size {
      name = label_names[(run.first + i) % label_names.size]
      @change(pick, :mark(if is_added { :add_label(name) } else { :remove_label(name) }))
    }
    :flag(pick, bits, true) => @change(pick, :mark(:set_flags(bits)))
    :flag(pick, bits, false) => @change(pick, :mark(:clear_flags(bits)))
    :catch_up => @catch_up()
    :rot(at) => _ = harms.harm_file(edit self, :journal, :changed(at))
    :raise => @raise(pick: none)
    :raise_deleting(pick) => @raise(pick)
    :stop_raise => @stop_repair(wants_new_generation: true)
    :compact => @compact()
    :crash(faults) => return @crash_and_repair(faults)
    :crash_deleting(pick, faults) => return @crash_and_repair(faults, pick)
    :one_fault(:store, harm) => return @crash_and_repair(Crash { store: harm })
    :one_fault(:journal, harm) => return @crash_and_repair(Crash { journal: harm })
    :one_fault(:index, harm) => return @crash_and_repair(Crash { index: harm })
  }

  true
}

// Every history starts with three deliveries, and ends with a repair.
fn live_through(steps: [Step], generation: Generation = 5, ending: Str = ".") {
  scenarios.run(main.main, autostart: false, files: [("box/journal", "")], () => {
    var world = World(generation, ending)
    for _ in 0..3 { world.deliver() }
    for step in steps + [:crash(Crash {})] {
      if not world.take_step(step) { return }
    }
  })
}

test "the rules hold through any history" (steps: List<Step>) with scenarios {
  set_time_limit(120s)
  live_through(steps)
}

fn one_of<T: Copy>(edit rng: random.Rng, items: [T]) -> T { items[rng.below(items.size)] }

// Generated steps soon ruin the store, so these only harm the part that's been added lately.
fn crash_near_end(edit rng: random.Rng) -> Crash {
  (byte, old_index) = (u8(rng.below(256)), u8(rng.below(256)))
  Crash {
    delivery: one_of<Delivery>(edit rng, [:idle, :idle, :torn(byte), :unindexed]),
    store: one_of<Harm>(edit rng, [
      :unharmed,
      :last_record_changed(byte),
      :last_record_changed(byte % 82),
      :cut(byte),
      :last_record_gone,
    ]),
    index: one_of<Harm>(edit rng, [:unharmed, :unharmed, :removed, :stale(old_index)]),
  }
}

test "the rules hold through a long run of crashes" (seed: Int) with scenarios {
  set_time_limit(120s)
  var rng = random.new(seed), steps = List<Step>()
  for _ in 0..8 {
    pick = u8(rng.below(256))
    steps.push(:deliver)
    steps.push(one_of<Step>(edit rng, [
      :deliver,
      :delete(pick),
      :flag(pick, pick, true),
      :catch_up,
      :raise,
    ]))
    for _ in 0..=rng.below(2) { steps.push(:crash(crash_near_end(edit rng))) }
  }

  live_through(steps)
}

test "the rules hold when the journal keeps losing changes" (seed: Int) with scenarios {
  set_time_limit(120s)
  var rng = random.new(seed), steps = List<Step>()
  for _ in 0..6 {
    for _ in 0..4 {
      (pick, bits, is_on) = (u8(rng.below(256)), u8(rng.below(256)), rng.below(2) == 0)
      run = Run { first: bits % 4, more: bits % 3 }
      change = one_of<Step>(edit rng, [:flag(pick, bits, is_on), :label(pick, run, is_on)])
      steps.push(one_of<Step>(edit rng, [change, change, change, :deliver, :delete(pick)]))
    }

    at = u16(rng.below(1 << 16))
    journal = one_of<Harm>(edit rng, [:changed(at), :cut(at), :cut(at % 500), :removed])
    crash = if rng.below(4) == 0 { crash_near_end(edit rng) } else { Crash {} }
    steps.push(one_of<Step>(edit rng, [:catch_up, :catch_up, :raise, :deliver]))
    steps.push(:crash(Crash { ..crash, journal }))
  }

  live_through(steps)
}

test "the rules hold through crashes between compactions" (seed: Int) with scenarios {
  set_time_limit(120s)
  var rng = random.new(seed), steps = List<Step>()
  for _ in 0..5 {
    for _ in 0..4 {
      (pick, bits, is_on) = (u8(rng.below(256)), u8(rng.below(256)), rng.below(3) > 0)
      run = Run { first: bits % 4, more: bits % 3 }
      change = one_of<Step>(edit rng, [:flag(pick, bits, is_on), :label(pick, run, is_on)])
      steps.push(one_of<Step>(edit rng, [change, change, :deliver, :deliver, :delete(pick)]))
    }

    at = u16(rng.below(1 << 16))
    steps.push(one_of<Step>(edit rng, [
      :catch_up,
      :raise,
      :rot(at),
      :one_fault(:store, :changed(at)),
    ]))
    steps.push(:compact)
    steps.push(one_of<Step>(edit rng, [
      :crash(crash_near_end(edit rng)),
      :crash(Crash { store: :changed(at), index: :removed }),
      :one_fault(:journal, :cut(at)),
    ]))
  }

  live_through(steps)
}

test "the rules hold when repairs delete messages" (seed: Int) with scenarios {
  set_time_limit(120s)
  var rng = random.new(seed), steps = List<Step>()
  for _ in 0..6 {
    (pick, at) = (u8(rng.below(256)), u16(rng.below(1 << 16)))
    steps.push(:deliver)
    steps.push(one_of<Step>(edit rng, [:deliver, :delete(pick), :flag(pick, 1, true), :compact]))
    steps.push(one_of<Step>(edit rng, [:deliver, :catch_up, :raise, :raise_deleting(pick)]))
    journal = one_of<Harm>(edit rng, [:unharmed, :unharmed, :changed(at), :cut(at), :removed])
    steps.push(:crash_deleting(u8(rng.below(256)), Crash { ..crash_near_end(edit rng), journal }))
  }

  live_through(steps)
}

test "a repair deletes the message that clients mean, or none, just after a raise" with scenarios {
  set_time_limit(120s)
  later = each<List<Step>>([], [:raise], [:compact], [:deliver], [:flag(0, 1, true)])
  crash = Crash {
    store: each<Harm>(:unharmed, :last_record_changed(64), :last_record_changed(83), :cut(0)),
    index: each<Harm>(:unharmed, :removed, :stale(2)),
  }

  live_through([Step.delete(0), :raise] + later + [Step.crash_deleting(each(0, 1), crash)])
}

test "a repair deletes the message that clients mean, however a raise is wiped" (seed: Int)
    with scenarios {
  set_time_limit(120s)
  var rng = random.new(seed), steps = List<Step>()
  for _ in 0..4 {
    (pick, at, more) = (u8(rng.below(256)), u8(rng.below(256)), u8(rng.below(256)))
    steps.extend([:deliver, :deliver, :delete(pick), :raise])
    crash = Crash {
      store: one_of<Harm>(edit rng, [
        :last_record_changed(at),
        :last_record_wiped(at, more),
        :last_record_wiped(at % 20, more),
      ]),
      journal: one_of<Harm>(edit rng, [:unharmed, :removed]),
      index: one_of<Harm>(edit rng, [:unharmed, :removed, :changed(at), :stale(at)]),
      is_first_repair_stopped: rng.below(2) == 0,
    }

    steps.push(:crash_deleting(u8(rng.below(256)), crash))
  }

  live_through(steps)
}

test "the rules hold when the server carries on after a stopped raise" (seed: Int) with scenarios {
  set_time_limit(120s)
  var rng = random.new(seed), steps = List<Step>()
  for _ in 0..4 {
    steps.push(:deliver)
    for _ in 0..6 {
      pick = u8(rng.below(256))
      steps.push(one_of<Step>(edit rng, [
        :stop_raise,
        :stop_raise,
        :deliver,
        :deliver,
        :delete(pick),
        :delete(pick),
        :flag(pick, 1, true),
        one_of<Step>(edit rng, [:raise, :compact, :catch_up]),
      ]))
    }

    (pick, at) = (u8(rng.below(256)), u16(rng.below(1 << 16)))
    crash = one_of<Crash>(edit rng, [
      Crash {},
      Crash { index: :removed },
      Crash { store: :changed(at), index: :removed },
      crash_near_end(edit rng),
    ])
    steps.push(one_of<Step>(edit rng, [:crash(crash), :crash_deleting(pick, crash)]))
  }

  live_through(steps)
}

test "a number that was only in a damaged numbering isn't said to be no message's" with scenarios {
  crash = Crash { store: :changed(400), index: each<Harm>(:removed, :stale(2)) }
  live_through([:delete(0), :raise, :deliver, :crash_deleting(0, crash)])
}

test "a lost message's number doesn't pass for a deleted one's from before a raise" with scenarios {
  live_through([
    :raise_deleting(2),
    :deliver,
    :one_fault(:store, :cut(0)),
    :crash_deleting(2, Crash {}),
  ])
}

test "a lost message's number doesn't delete the one that had it before a raise" with scenarios {
  crash = Crash { delivery: each<Delivery>(:idle, :torn(70)), index: :removed }
  live_through([
    :delete(0),
    :raise,
    :deliver,
    :one_fault(:store, :cut(0)),
    :crash_deleting(2, crash),
  ])
}

test "a delivery that has left no trace after a raise costs no other message" with scenarios {
  crash = Crash { store: :last_record_gone, index: :removed }
  live_through([:raise_deleting(2), :deliver, :crash_deleting(2, crash)])
}

test "a change that's restored just where it was leaves nothing to compact" with scenarios {
  live_through([:flag(0, 1, true), :catch_up, :one_fault(:journal, :removed), :compact])
}

test "the rules hold when a compacted store loses any record, and the index too" with scenarios {
  set_time_limit(120s)
  earlier =
    each<List<Step>>([], [:raise], [:raise, :raise], [:crash(Crash { delivery: :torn(70) })])
  crash = Crash { store: :changed(u16(each(0..4) * 88 + 70)), index: :removed }
  live_through(
    earlier + [:flag(0, 1, true), :delete(each(1, 2)), :compact, :crash(crash), :deliver],
    generation: each(5, 1 << 60),
  )
}

test "the rules hold when a compacted store is cut between any two records" with scenarios {
  set_time_limit(120s)
  earlier =
    each<List<Step>>([], [:raise], [:raise, :deliver], [:crash(Crash { delivery: :torn(70) })])
  changes: List<Step> = [:flag(each(0, 1, 2), 1, true), :delete(each(0, 2))]
  later = each<List<Step>>([], [:deliver, :flag(2, 1, true)])
  crash = Crash { store: :records_gone(u8(each(0..4))), index: each<Harm>(:removed, :stale(0)) }
  live_through(earlier + changes + [Step.compact] + later + [Step.crash(crash)])
}

// Nothing is cut here, since only the clock can make up for a numbering that has left no trace.
test "the rules hold in generations that are ahead of the clock" (seed: Int) with scenarios {
  set_time_limit(120s)
  var rng = random.new(seed), steps = List<Step>()
  for _ in 0..8 {
    steps.push(one_of<Step>(edit rng, [:deliver, :raise]))
    for _ in 0..=rng.below(3) {
      harm: Harm = :last_record_changed(u8(rng.below(256)))
      steps.push(:crash(Crash { ..crash_near_end(edit rng), store: harm }))
    }
  }

  live_through(steps, generation: 1 << 60)
}

test "marks that the server has indexed outlast the journal, as their bits move" with scenarios {
  live_through([
    :label(0, Run { first: 0, more: 19 }, true),
    :label(1, Run { first: 7, more: 9 }, true),
    :flag(1, 0b1111, true),
    :flag(1, 0b0101, false),
    :catch_up,
    :label(0, Run { first: 2, more: 6 }, false),
    :one_fault(:journal, each<Harm>(:unharmed, :removed, :cut(900), :changed(3800))),
    :delete(0),
  ])
}

test "the rules hold when the next record may complete a torn change" with scenarios {
  set_time_limit(120s)
  is_on = each(true, false)
  first = each<u8?>(none, 20, 21, 22)
  changes = [not is_on, is_on].map(is_set => match first {
    some(at) => Step.label(0, Run { first: at, more: 0 }, is_set)
    none => Step.flag(0, 'M', is_set)
  })

  // Another message's flag is lost too if it rots, so then there's always something to restore.
  live_through(
    [Step.flag(1, 1, true), changes[0], :catch_up]
      + each<List<Step>>([], [:rot(0)])
      + [changes[1]]
      + each<List<Step>>([], [:catch_up])
      + [Step.one_fault(:journal, :cut(u16(each(0..6))))]
  )
}

// These end as a record of the store starts, so the next record could complete a torn message.
const endings: List<Text> = ["M", "MB", "MBS1\u{7}"]

test "the rules hold when the next record may complete a torn message" with scenarios {
  set_time_limit(120s)
  ending = each(endings)
  earlier = each<List<Step>>([], [:raise, :deliver], [:delete(2), :catch_up])
  crash = Crash {
    delivery: each<Delivery>(:idle, :unindexed),
    store: :cut(u16(ending.size - 1)),
    journal: each<Harm>(:unharmed, :removed),
    index: each<Harm>(:unharmed, :removed, :stale(2)),
    is_first_repair_stopped: each(false, true),
  }

  live_through(earlier + [:crash(crash), :compact, :deliver], ending: ending)
}

test "the rules hold when the store's end keeps losing a few bytes" (seed: Int) with scenarios {
  set_time_limit(120s)
  var rng = random.new(seed), steps = List<Step>()
  ending = one_of(edit rng, endings)
  for _ in 0..6 {
    (pick, at) = (u8(rng.below(256)), u16(ending.size - 1))
    label: Step = :label(pick, Run { first: 20, more: 0 }, true)
    steps.push(:deliver)
    steps.push(one_of<Step>(edit rng, [:deliver, :delete(pick), label, label, :raise]))
    crash = Crash {
      ..crash_near_end(edit rng),
      store: one_of<Harm>(edit rng, [:cut(at), :cut(at), :cut(0)]),
      journal: one_of<Harm>(edit rng, [:unharmed, :cut(0)]),
    }

    steps.push(one_of<Step>(edit rng, [:crash(crash), :crash_deleting(pick, crash)]))
  }

  live_through(steps, ending: ending)
}

// Generated steps seldom aim at the store's end and at a recent index together.
test "the rules hold when the store's end and the index are both harmed" with scenarios {
  set_time_limit(120s)
  earlier =
    each<List<Step>>([], [:raise], [:raise, :deliver], [:crash(Crash { delivery: :torn(70) })])
  crash = Crash {
    delivery: each<Delivery>(:idle, :torn(10), :torn(85), :unindexed),
    store: each<Harm>(:unharmed, :last_record_changed(70), :cut(0), :cut(100), :last_record_gone),
    index: each<Harm>(:removed, :stale(0), :stale(1), :stale(2), :stale(3)),
  }

  live_through(earlier + [:crash(crash), :one_fault(:index, :removed), :deliver])
}

test "the rules hold when only the journal remembers a delivery" with scenarios {
  set_time_limit(120s)
  pick = u8(each(1..5))
  crash = Crash {
    store: :cut(u16(each(0..8) * 40)),
    index: each<Harm>(:removed, :stale(1), :stale(2), :stale(3)),
  }

  live_through([:deliver, :deliver, :flag(pick, 1, true), :crash(crash), :deliver])
}

test "an index from before the store was cut doesn't vouch for a later delivery" with scenarios {
  live_through(
    List.filled<Step>(4, :deliver) + [
      :one_fault(:store, :cut(527)),
      :deliver,
      :crash(Crash { store: :last_record_changed(82), index: :stale(6) }),
      :deliver,
    ]
  )
}

test "a stale index doesn't undo a repair whose numbering is damaged" with scenarios {
  set_time_limit(120s)
  earlier = each<List<Step>>(
    [:raise],
    [:crash(Crash { delivery: :torn(30), index: :removed })],
    List.filled<Step>(4, :deliver) + [:one_fault(:store, :cut(527))],
  )
  crash = Crash { store: :last_record_changed(u8(each(0..=81))), index: :stale(2) }
  live_through(earlier + [:crash(crash)])
}

test "one changed byte doesn't make a delivery pass for a numbering" with scenarios {
  delivery = each<Delivery>(:idle, :unindexed)
  live_through([:crash(Crash { delivery, store: :last_record_changed(u8(each(0..=81))) })])
}

test "a current index isn't doubted for a numbering that was damaged before it" with scenarios {
  live_through([
    :raise,
    :one_fault(:store, :last_record_changed(u8(each(64..=81)))),
    :one_fault(:store, each<Harm>(:last_record_gone, :cut(0), :last_record_changed(20))),
  ])
}
