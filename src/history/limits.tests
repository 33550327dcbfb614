// The limits that README.md gives, as the model sees them. A history is only excused from a check
// by one of these, and each says what it excuses.
import ../fake_server { contents }
import ../index { Index }
import ./harms { Crash }
import ./model { World, served }

// Files that have gone back in time together can look healthy. This excuses a repair from raising
// the generation by itself, so the history passes --new-generation.
pub fn has_gone_back_unseen(world: World, crash: Crash) -> Bool {
  is_as_good_as_cut(world, crash) and looks_like_earlier_crash(world)
}

// A raise that has left no trace can't be allowed for. This excuses a repair from deleting the
// right message, so the history passes no --delete.
pub fn has_traceless_raise(world: World, crash: Crash) -> Bool {
  // A stopped repair's numbering hides the remains of an earlier one, which are no longer last.
  is_covered = crash.index is :stale(_) and crash.is_first_repair_stopped
  (is_as_good_as_cut(world, crash) or is_covered) and not has_trace_of_generation(world)
}

// A delivery that has left no trace after a raise makes deleting its number look like the raise's
// rerun. This excuses a repair from refusing the number, if a deleted message once had it.
pub fn passes_for_rerun(world: World, number: Int) -> Bool {
  looks_like_earlier_crash(world)
    and world.told.any((key, text) => key.1 == number and world.mail[text].wanted.is_deleted)
}

// The only record of a deleted message's number may have been damaged. This excuses a repair for
// saying that no intact message has the number.
pub fn may_have_forgotten_number(world: World, text: Text) -> Bool {
  world.indexed.states[text].is_deleted
}

// There may be no telling which generation a number is from. This excuses a repair for refusing a
// stored message's number. It takes a later numbering, and no index from after it that lists the
// message.
pub fn may_doubt_number(world: World, text: Text) -> Bool {
  is_listed = world.indexed.bytes == world.old_indexes[world.old_indexes.size - 1].bytes
    and not world.indexed.states[text].is_deleted
    and not world.has_stopped_raise()
  world.stored.count(record => record.is_numbering()) > 1 and not is_listed
}

// A mailbox needs an intact record in its store, and a file that starts with an intact header. This
// excuses a repair for refusing it altogether.
pub fn may_be_beyond_repair(world: World) -> Bool { not world.stored[0].is_intact() }

// A deleted message comes back once both records of its deletion are gone. This excuses a raise
// when the index is harmed and the store isn't, since the message may need a number.
pub fn has_revived(fresh: Index, deleted: [Text]) -> Bool {
  served(fresh).any(((text, _)) => deleted.has(text))
}

// Whether the store has been cut, or damaged in a way that a stale index makes just as hard to see.
fn is_as_good_as_cut(world: World, crash: Crash) -> Bool {
  crash.store is :cut(_) | :last_record_gone | :records_gone(_)
    or (crash.index is :stale(_) and crash.store is :last_record_wiped(_, _))
    or has_lost_trace_of_cut(world)
}

// Whether the files have all lost the counter that clients were told, and are just as a crash might
// have left them before then. No program could tell, so the operator has to.
fn looks_like_earlier_crash(world: World) -> Bool {
  intact = world.intact_records(:store)
  last = intact.last() else return false
  stored = intact
      .map(record => record.counter)
      .max_by(counter => (counter.generation, counter.next))
    else return false
  is_journal_ahead = world.intact_records(:journal).any(record => {
    stored.is_behind(record.counter)
      and (world.indexed.counter else stored).is_behind(record.counter)
  })

  if is_journal_ahead { return false }
  ends_cleanly = last.end() == contents(:store).size
  stored.is_behind(world.told_counter) and match world.indexed.counter {
    none => ends_cleanly
    some(saved) =>
      saved.is_behind(world.told_counter) and (ends_cleanly or not saved.is_behind(stored))
  }
}

// Whether the index is from before the store was cut, and a numbering from after that is damaged,
// in a place where the index has no message. That passes for damage which the index knew of.
fn has_lost_trace_of_cut(world: World) -> Bool {
  saved = world.indexed.counter else return false
  world.stored.any(record => {
    is_on_message = world.indexed.states.any((text, state) => {
      message = world.mail[text].record
      not state.is_deleted and 0 <= record.offset - message.offset < message.bytes.size
    })

    is_lost_numbering = record.is_numbering() and not record.is_intact()
    is_lost_numbering
      and saved.is_behind(record.counter)
      and record.offset < world.indexed.store_size
      and not is_on_message
  })
}

// Whether the index or any intact record still has the generation that clients were told.
fn has_trace_of_generation(world: World) -> Bool {
  world.indexed.counter?.generation == world.told_counter.generation
    or (world.intact_records(:store) + world.intact_records(:journal)).any(
      record => record.counter.generation == world.told_counter.generation
    )
}
