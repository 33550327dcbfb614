// Runs a history's repairs, and checks each against the model.
import server/scenarios { read_file_bytes, remove_file, run_command, wait, write_file }
import ../fake_server { contents, current_index, files_in, stop_repair }
import ../index { Index }
import ../records { FileKind }
import ./harms { Crash }
import ./limits
import ./model { Change, State, World, read_stored, served, written_at }

// A message to delete, and the number that clients know it by.
data Target { number: Int, text: Text }

// `pick` picks a message to delete. Returns false if the mailbox is beyond repair.
pub fn crash_and_repair(edit world: World, crash: Crash, pick: u8? = none) -> Bool {
  deleted = world.indexed.states.keys().filter(text => world.indexed.states[text].is_deleted)
  listed = served(current_index()).map(((text, _)) => text)
  harmed = harms.inflict(edit world, crash)
  had_stopped_raise = world.has_stopped_raise()

  wants_new_generation = limits.has_gone_back_unseen(world, crash)
  if crash.is_first_repair_stopped { stop(edit world, wants_new_generation) }
  safe_pick = if limits.has_traceless_raise(world, crash) { none } else { pick }
  exit_code = repair(edit world, wants_new_generation, safe_pick)
  if exit_code == 2 {
    expect limits.may_be_beyond_repair(world)
    return false
  }

  // Each new generation is reported, and an old one only if the index was harmed.
  fresh = current_index()
  is_raised = fresh.counter.generation != world.told_counter.generation
  if is_raised { expect exit_code == 1 }
  if exit_code == 1 { expect is_raised or harmed.has(:index) }

  // Either the store or the index is enough to keep the generation.
  if is_raised and not had_stopped_raise {
    expect harmed.has(:index) and (harmed.has(:store) or limits.has_revived(fresh, deleted))
  }

  // A lost message isn't passed over if the journal names it.
  if listed.any(text => is_missed_by_journal(world, text)) { expect exit_code != 0 }
  world.sync_clients()
  true
}

pub fn raise(edit world: World, pick: u8? = none) {
  expect repair(edit world, wants_new_generation: true, pick: pick) == 1
  expect current_index().counter.generation > world.told_counter.generation
  world.sync_clients()
}

// Stops a repair once it has added to the store, so that clients hear nothing of it.
pub fn stop(edit world: World, wants_new_generation: Bool) {
  wait(1s)
  size = contents(:store).size
  stop_repair(command(wants_new_generation))
  if added_numbering_at(size) is some(offset) { world.stored.push(read_stored(offset)) }
}

// `pick` picks a message to delete, unless its number is refused. Returns the exit code.
pub fn repair(edit world: World, wants_new_generation: Bool, pick: u8? = none) -> Int {
  world.recover_states()
  target = accepted_target(world, pick)
  deleted = note_deletion(edit world, target)
  unjournaled = unjournaled_messages(world)

  (stored, journaled) = (contents(:store), contents(:journal))
  wait(1s)
  outcome = run_command(command(wants_new_generation, target))
  expect contents(:store).starts_with(stored) and contents(:journal).starts_with(journaled)
  if outcome.exit_code == 2 {
    expect contents(:journal) == journaled
    return 2
  }

  changed = unjournaled.union(upset_by_change_across(world, journaled.size))
  expect note_additions(edit world, stored.size, journaled.size) == changed
  check_report(world, outcome.stdout, changed, deleted)
  check_index(world)
  check_rerun(outcome.stdout, target)
  outcome.exit_code
}

fn command(wants_new_generation: Bool = false, target: Target? = none) -> Text {
  var line = "repair box"
  if wants_new_generation { line.add(" --new-generation") }
  if target is some(Target { number, .. }) { line.add(" --delete {number}") }
  line
}

// Picks a message that clients know. Returns none if a repair wouldn't delete it.
fn accepted_target(world: World, pick: u8?) -> Target? {
  at = try pick
  known = world.told.keys().filter(((generation, _)) => generation == world.told_counter.generation)
  if known.is_empty() { return none }
  key = known[Int(at) % known.size]
  target = Target { number: key.1, text: world.told[key] }

  before = files_in("box")
  dry_run = run_command("{command(target: target)} -n")
  is_refused = dry_run.exit_code == 2
  if is_refused {
    expect run_command(command(target: target)) == dry_run
    check_refusal(world, target, dry_run.stderr)
  } else {
    expect not must_refuse_numbers(world)
    expect world.is_stored(target.text) or limits.passes_for_rerun(world, target.number)
  }

  expect files_in("box") == before
  if is_refused or not world.is_stored(target.text) { none } else { target }
}

// Without an index, any damage after the last message may have been a raise.
fn must_refuse_numbers(world: World) -> Bool {
  if world.indexed.counter is not none { return false }
  intact = world.mail.values().filter(mail => mail.record.is_intact())
  world.damage(:store).any(damage => intact.all(mail => mail.record.offset < damage.offset))
}

// A stored message isn't said to be missing, and its number isn't refused without a reason.
fn check_refusal(world: World, target: Target, error: Str) {
  if not world.is_stored(target.text) { return }
  expect not error.contains("no intact message")
    or limits.may_have_forgotten_number(world, target.text)
  expect must_refuse_numbers(world)
    or limits.may_doubt_number(world, target.text)
    or limits.may_be_beyond_repair(world)
}

// Returns the target, unless it was deleted already.
fn note_deletion(edit world: World, target: Target?) -> List<Target> {
  doomed = target else return []
  if world.indexed.states[doomed.text].is_deleted { return [] }
  world.indexed.states[doomed.text].apply(:delete)
  world.mail[doomed.text].wanted.apply(:delete)
  [doomed]
}

// Takes note of what a repair has added to files of these sizes. Returns the messages that it has
// added changes for.
fn note_additions(edit world: World, store_size: Size, journal_size: Size) -> Set<Text> {
  if added_numbering_at(store_size) is some(offset) {
    world.stored.push(written_at(:store, offset, current_index().counter))
  }

  added = world.read_journal(from: journal_size)
  world.journaled.extend(added)
  world.note_journal_indexed()
  Set.of(added.map(change => change.text))
}

// Returns where a repair has added a numbering to a store of this size, after any separator.
fn added_numbering_at(size: Size) -> Size? {
  if (try contents(:store).get(size)) == 0 { size + 1 } else { size }
}

// Returns the intact messages that the journal alone would get wrong.
fn unjournaled_messages(world: World) -> Set<Text> {
  var wrong = Set<Text>()
  for text, state in world.indexed.states {
    var journaled = State {}
    for change in world.intact_changes(text) { journaled.apply(change.action) }
    is_right = if state.is_deleted { journaled.is_deleted } else { journaled == state }
    if world.is_stored(text) and not is_right { wrong.add(text) }
  }

  wrong
}

// Returns the messages that a change would get wrong, if it was torn here and has been completed.
fn upset_by_change_across(world: World, offset: Size) -> Set<Text> {
  var upset = Set<Text>()
  for text, state in world.indexed.states {
    for Change { action, record, .. } in world.intact_changes(text) {
      if not record.offset < offset < record.end() { continue }
      var changed = copy state
      changed.apply(action)
      if changed != state and not state.is_deleted { upset.add(text) }
    }
  }

  upset
}

// Whether a message is gone from the store, and the journal has a change to it but no deletion.
fn is_missed_by_journal(world: World, text: Text) -> Bool {
  not world.indexed.states.has(text) and not world.intact_changes(text).is_empty()
}

// The report lists what was deleted, counts the other changed messages as restored, and doesn't
// call a message lost that isn't.
fn check_report(world: World, report: Str, changed: Set<Text>, deleted: [Target]) {
  expect report.lines().filter(line => line.starts_with("deleted:")).map(line => Text(line))
    == deleted.map(target => "deleted: message {target.number}")

  restored = changed.difference(Set.of(deleted.map(target => target.text)))
  count = restored.size.with_noun("message", "messages")
  expect report.contains("changes restored for {count}\n") == (restored.size > 0)

  for (generation, number), text in world.told {
    is_reported = report.contains("lost: message {number} of generation {generation}\n")
    if is_reported { expect not world.indexed.states.has(text) }
  }
}

// The index has the model's mail, and so does one that's rebuilt without it.
pub fn check_index(world: World) {
  fresh = current_index()
  listed = served(fresh)
  expect listed.map(((text, _)) => text).sorted() == world.live().sorted()
  for (text, entry) in listed {
    state = State { flags: entry.marks.flags, labels: entry.marks.labels }
    expect state == world.indexed.states[text]
    if not world.was_journal_harmed { expect state == world.mail[text].wanted }
  }

  check_without_index(world, fresh)
}

// Repairs a copy of the mailbox that has lost its index, which has to serve the same mail.
fn check_without_index(world: World, fresh: Index) {
  for kind in [FileKind.store, :journal] { write_file("spare/{kind.name}", contents(kind)) }
  if run_command("repair spare").exit_code == 2 {
    expect limits.may_be_beyond_repair(world)
    return
  }

  bytes = read_file_bytes("spare/index") else panic("the repair has saved it")
  remove_file("spare/index")
  rebuilt = index.parse(bytes[records.header_size..])
  expect rebuilt.entries.map((id, entry) => (id, entry.marks))
    == fresh.entries.map((id, entry) => (id, entry.marks))
}

// Another repair would keep the generation and the mail, even if it's given the same number.
fn check_rerun(report: Str, target: Target?) {
  again = run_command("{command()} -n")
  totals =
    report.lines().first_where(line => line.contains("next number")) else panic("it has totals")
  expect again.stdout.contains("{totals}\ngeneration {current_index().counter.generation} kept\n")
  if target is not none { expect run_command("{command(target: target)} -n") == again }
}
