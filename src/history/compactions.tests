// Runs a history's compactions, and checks each against the model.
import server/scenarios { run_command }
import ../fake_server { contents, current_index, files_in }
import ../journal { Action }
import ./model { World, head_size, read_stored, type_at }
import ./repairs

pub fn compact(edit world: World) {
  (before, aside) = (files_in("box"), files_in("box/damaged"))
  damage = (world.damage(:store) + world.damage(:journal)).map(stretch => stretch.bytes)
  var after = copy world
  after.recover_states()
  wanted = compacted_changes(after)
  is_needed = not damage.is_empty() or has_deleted_mail(after) or wanted.size < change_count(after)

  // It's only refused if a repair has something to report or to restore.
  exit_code = run_command("compact box").exit_code
  if exit_code == 2 {
    expect files_in("box") == before and files_in("box/damaged") == aside
    expect repairs.repair(edit world, wants_new_generation: false) != 0
      or contents(:journal) != before["journal"]
    world.sync_clients()
    return
  }

  expect exit_code == 0 and (files_in("box") != before) == is_needed
  kept = files_in("box/damaged")
  expect aside.all((name, bytes) => kept.get(name) == bytes)
  expect kept.values().sorted() == (aside.values() + damage).sorted()
  if not is_needed { return }

  world = after
  read_compacted_store(edit world)
  read_compacted_journal(edit world, wanted)
  expect current_index().counter == world.told_counter
  repairs.check_index(world)

  // README.md says not to mix an index from before a compaction with the files from after it.
  world.old_indexes.clear()
  world.sync_clients()
}

fn has_deleted_mail(world: World) -> Bool {
  world.indexed.states.any((text, state) => state.is_deleted and world.is_stored(text))
}

// A restored change can be the very bytes of the lost one, which then seems to be intact too.
fn change_count(world: World) -> Size {
  Set.of(world.intact_records(:journal).map(record => record.offset)).size
}

// Returns what a compacted journal has to hold.
fn compacted_changes(world: World) -> Set<(Text, Action)> {
  var wanted = Set<(Text, Action)>()
  for text, state in world.indexed.states {
    if state.is_deleted {
      if not world.intact_changes(text).is_empty() { wanted.add((text, :delete)) }

      continue
    }

    if state.flags != 0 { wanted.add((text, :mark(:set_flags(state.flags)))) }
    for label in state.labels { wanted.add((text, :mark(:add_label(label)))) }
  }

  wanted
}

// The store has to be all records, with just the remaining messages, in the order that they came.
fn read_compacted_store(edit world: World) {
  var texts = List<Text>(), offset: Size = 0
  world.stored.clear()
  while offset < contents(:store).size {
    record = read_stored(offset)
    if not record.is_numbering() {
      text = record.bytes[head_size..].utf8_lossy()
      expect record.bytes[type_at..] == world.mail[text].record.bytes[type_at..]
      texts.push(text)
      world.mail[text].record = record
    }

    world.stored.push(record)
    offset = record.end()
  }

  expect texts == world.live()
}

fn read_compacted_journal(edit world: World, wanted: Set<(Text, Action)>) {
  world.journaled = world.read_journal(from: 0)
  world.note_journal_indexed()
  expect world.journaled.size == wanted.size
  expect Set.of(world.journaled.map(change => (change.text, change.action))) == wanted
}
