// Reconciles the three files. This works out what a repair will write, and touches no file.
part orphans, restoring, proofs/repair, proofs/restoring

import ./identity { Binding, Generation, MessageId, Number }
import ./index { Entry, Index }
import ./journal { Action, Change, Journal }
import ./mailbox { Mailbox }
import ./marks { Edit, Marks }
import ./numbering { Numbering, Obstacle }
import ./records
import ./store { Store }

pub data Plan {
  index: Index,
  obstacle: Obstacle?,  // Why the generation is raised, or none if it's kept.
  store_payload: List<u8>?,  // A numbering to add to the store, before the index is saved.
  changes: List<(Binding, Action)>,  // Changes to add to the journal, also before that.
  newly_deleted: Map<Number, MessageId>,  // The targets that weren't deleted already.
}

// Whether the old index or an intact journal record says that the message was deleted.
pub spec fn was_deleted(saved: Index?, changes: [Change], id: MessageId) -> Bool {
  (saved is some(known) and known.deleted.has(id))
    or any change in changes { change.message.id == id and change.action is :delete }
}

// The edits to a message that the old index doesn't have yet, in the order that they were made.
pub spec fn new_edits(saved: Index?, changes: [Change], id: MessageId) -> [Edit] {
  last = changes.last() else return []
  earlier = new_edits(saved, changes[..changes.size - 1], id)
  is_indexed = saved is some(known) and known.entries.has(id) and last.offset < known.journal_size
  if last.message.id == id and last.action is :mark(step) and not is_indexed {
    earlier + [step]
  } else {
    earlier
  }
}

spec fn old_marks(saved: Index?, id: MessageId) -> Marks {
  known = saved else return Marks {}
  known.entries.get(id)?.marks else Marks {}
}

pub spec fn is_up_to_date(saved: Index?, changes: [Change], id: MessageId, now: Marks) -> Bool {
  now.follows(old_marks(saved, id), new_edits(saved, changes, id))
}

// Whether the store alone gives the index's counter, and the number of each of its messages.
pub spec fn has_copy(stored: Store, fresh: Index) -> Bool {
  stored.condition.intact_end >= stored.condition.size
    and stored.counter == fresh.counter
    and every id, entry in fresh.entries {
      stored.bindings.has(Binding {
        generation: fresh.counter.generation,
        number: entry.number,
        id,
      })
    }
}

// The numbering that the store lacks, if any. It's the fresh index's, with any orphans.
spec fn lacking_numbering(
  files: Mailbox,
  fresh: Index,
  targets: Map<Number, MessageId>,
) -> List<u8>? {
  extra = orphans_for_store(files, fresh.counter.generation, targets)
  if has_copy(files.store, fresh) and extra.is_empty() { return none }
  store.numbering_bytes(fresh.counter, fresh.numbers() + extra)
}

// `targets` are the messages that the operator wants deleted, by the numbers that were given.
pub fn plan(
  files: Mailbox,
  now: Moment,
  wants_new_generation: Bool,
  targets: Map<Number, MessageId> = Map(),
) -> Plan {
  // A number that any file gives in the fresh index's generation still means the same message, or
  // nothing, and is never given out again.
  claim if succeeds {
    counter = result.index.counter
    every known: Binding {
      if files.states(known) and known.generation >= counter.generation {
        known.generation == counter.generation
          and known.number < counter.next
          and every id, entry in result.index.entries {
            (entry.number == known.number) == (id == known.id)
          }
      }
    }
  }

  // No two messages share a number, and the next delivery won't take one that's in use.
  claim if succeeds {
    every id, entry in result.index.entries {
      entry.number < result.index.counter.next and every other_id, other in result.index.entries {
        other.number != entry.number or other_id == id
      }
    }
  }

  // The counter never goes back, and the generation goes up exactly when the plan says so.
  claim if succeeds {
    not result.index.counter.is_behind(files.store.counter)
      and (if files.index is some(saved) { not result.index.counter.is_behind(saved.counter) })
      and (result.obstacle is not none) == files.is_older_than(result.index.counter.generation)
  }

  // It's only kept if the files agree with each other.
  claim if succeeds and result.obstacle is none {
    numbering.safe_counter(files) == result.index.counter
      and numbering.all_agree(files.bindings(), result.index.counter)
  }

  // The numbers of messages that were destroyed at the store's end aren't given out again.
  claim if succeeds and result.obstacle is none {
    numbering.is_past_damage(result.index.counter, files)
  }

  // Nor are the generations of numberings that were destroyed.
  claim if succeeds and result.obstacle is not none {
    numbering.is_past_lost_raises(result.index.counter.generation, files, now)
  }

  // The generation is raised on request, and is otherwise kept if it can be.
  claim if succeeds and wants_new_generation { result.obstacle is not none }
  claim if not wants_new_generation
      and numbering.can_preserve(
        files,
        live_messages(files.store, deleted_messages(files.index, files.journal.changes))
          .filter(id => not targets.values().has(id)),
      ) {
    succeeds and result.obstacle is none
  }

  // It's only refused if the generations have run out.
  claim if numbering.has_generations_left(files) { succeeds }

  // It lists exactly the stored messages that aren't deleted or targets, and remembers the others.
  claim if succeeds {
    every id: MessageId {
      is_deleted = was_deleted(files.index, files.journal.changes, id) or targets.values().has(id)
      result.index.entries.has(id) == (files.store.messages.has(id) and not is_deleted)
        and result.index.deleted.has(id) == is_deleted
    }
  }

  // It reports just the targets that weren't deleted already.
  claim if succeeds {
    every number: Number {
      every id: MessageId {
        (result.newly_deleted.get(number) == id)
          == (targets.get(number) == id and not was_deleted(files.index, files.journal.changes, id))
      }
    }
  }

  // A target's number only stays in use if the files already give it to a message that stays.
  claim if succeeds {
    every id, entry in result.index.entries {
      if targets.has(entry.number) {
        generation = result.index.counter.generation
        files.states(Binding { generation, number: entry.number, id })
      }
    }
  }

  // Each number leads to its own message's bytes.
  claim if succeeds {
    every id, entry in result.index.entries { files.store.messages.get(id) == entry.span }
  }

  // Each flag and label is as the journal's latest new edit to it says, or else as it was.
  claim if succeeds {
    every id, entry in result.index.entries {
      is_up_to_date(files.index, files.journal.changes, id, entry.marks)
    }
  }

  // Changes are restored exactly when the journal has no copy of all that, and then it has.
  claim if succeeds {
    has_journal_copy(changes_after(files.journal, result.changes), files.store, result.index)
  }

  claim if succeeds and has_journal_copy(files.journal.changes, files.store, result.index) {
    result.changes.is_empty()
  }

  // None of them deletes mail that's listed, changes a mark, or mentions a number that's new. Nor
  // can one pass for the server's having used the fresh index's generation.
  claim if succeeds {
    every (message, action) in result.changes {
      is_in_force(result.index, message.id, action)
        and is_safe_name(files, result.index, targets, message)
    }
  }

  // The next repair will take up the journal where this one leaves off.
  claim if succeeds {
    result.index.journal_size == files.journal.condition.size + journal.records_size(result.changes)
  }

  // A numbering is added to the store exactly when it lacks one.
  claim if succeeds {
    result.store_payload == lacking_numbering(files, result.index, targets)
  }

  // The index gives the size that the store will have.
  claim if succeeds {
    result.index.store_size == match result.store_payload {
      some(payload) => files.store.size_with(payload)
      none => files.store.condition.size
    }
  }

  var deleted = deleted_messages(files.index, files.journal.changes)
  newly_deleted = targets.filter((_, id) => not deleted.has(id))
  deleted.extend(targets.values())
  live = live_messages(files.store, deleted)
  (chosen, obstacle) =
    choose_numbering(files, live, now, wants_new_generation, Set.of(targets.keys()))
  var fresh = Index {
    counter: chosen.counter,
    store_size: files.store.condition.size,
    journal_size: files.journal.condition.size,
    entries: make_entries(files, live, chosen),
    deleted,
  }

  // The other two files have to hold a copy of all that, in case this index is lost in its turn.
  store_payload = numbering_to_add(files, fresh, targets)
  if store_payload is some(payload) { fresh.store_size = files.store.size_with(payload) }

  // With no old index and nothing to delete, the journal can't lack anything.
  is_from_journal = files.index is none and targets.is_empty()
  changes = if is_from_journal { [] } else { lost_changes(files, fresh, targets) }
  fresh.journal_size += journal.encoded_size(changes)
  Plan { index: fresh, obstacle, store_payload, changes, newly_deleted }
}

pub fn deleted_messages(saved: Index?, changes: [Change]) -> Set<MessageId> {
  claim every id: MessageId { result.has(id) == was_deleted(saved, changes, id) }

  var deleted = if saved is some(known) { copy known.deleted } else { Set<MessageId>() }
  for change in changes {
    if change.action is :delete { deleted.add(change.message.id) }
  }

  deleted
}

pub fn live_messages(stored: Store, deleted: Set<MessageId>) -> List<MessageId> {
  claim every id: MessageId {
    result.has(id) == (stored.messages.has(id) and not deleted.has(id))
  }

  stored.messages.keys().filter(id => not deleted.has(id))
}

fn choose_numbering(
  files: Mailbox,
  live: [MessageId],
  now: Moment,
  wants_new_generation: Bool,
  skipped: Set<Number>,
) -> (Numbering, Obstacle?) {
  claim if succeeds {
    (chosen, obstacle) = result
    chosen.honors_all(files)
      and chosen.is_unambiguous()
      and not chosen.counter.is_behind(files.store.counter)
      and (if files.index is some(saved) { not chosen.counter.is_behind(saved.counter) })
      and (obstacle is not none) == files.is_older_than(chosen.counter.generation)
  }

  claim if numbering.can_preserve(files, live) and not wants_new_generation {
    succeeds and result.1 is none
  }

  claim if succeeds {
    every id, number in result.0.numbers {
      if skipped.has(number) {
        files.states(Binding { generation: result.0.counter.generation, number, id })
      }
    }
  }

  claim if numbering.has_generations_left(files) { succeeds }
  claim if wants_new_generation and succeeds { result.1 is not none }
  claim if succeeds and result.1 is none {
    numbering.safe_counter(files) == result.0.counter
      and numbering.all_agree(files.bindings(), result.0.counter)
  }

  claim if succeeds and result.1 is none { numbering.is_past_damage(result.0.counter, files) }
  claim if succeeds and result.1 is not none {
    numbering.is_past_lost_raises(result.0.counter.generation, files, now)
  }

  if wants_new_generation {
    return (numbering.renumber(files, live, now, skipped), :requested)
  }

  kept = numbering.preserve(files, live) catch obstacle {
    return (numbering.renumber(files, live, now, skipped), obstacle)
  }

  (kept, none)
}

fn make_entries(files: Mailbox, live: [MessageId], chosen: Numbering) -> Map<MessageId, Entry> {
  claim every id: MessageId { result.has(id) == live.has(id) }
  claim every id, entry in result {
    chosen.numbers.get(id) == entry.number and files.store.messages.get(id) == entry.span
  }

  claim every id, entry in result {
    is_up_to_date(files.index, files.journal.changes, id, entry.marks)
  }

  marked = current_marks(files.index, files.journal.changes)
  var entries = Map<MessageId, Entry>()
  for id in live {
    entries[id] = Entry {
      number: chosen.numbers.get(id) else panic("every live message is numbered"),
      span: files.store.messages.get(id) else panic("every live message is stored"),
      marks: marked.get(id) else Marks {},
    }
  }

  entries
}

// Returns the old index's marks, brought up to date from the journal.
fn current_marks(saved: Index?, changes: [Change]) -> Map<MessageId, Marks> {
  claim every id: MessageId {
    is_up_to_date(saved, changes, id, result.get(id) else Marks {})
  }

  var marked = Map<MessageId, Marks>()
  if saved is some(known) {
    for id, entry in known.entries { marked[id] = entry.marks }
  }

  prove every id: MessageId {
    identical(marked.get(id) else Marks {}, old_marks(saved, id))
  }

  for at, change in changes {
    invariant every id: MessageId {
      is_up_to_date(saved, changes[..at], id, marked.get(id) else Marks {})
    }

    if change.action is :mark(step) and not is_in_index(saved, change) {
      marked.get_or_insert(change.message.id, Marks {}).apply(step)
    }
  }

  marked
}

// Whether the old index already reflects this change. Making it again could undo a later one whose
// record has since been damaged.
fn is_in_index(saved: Index?, change: Change) -> Bool {
  known = saved else return false
  change.offset < known.journal_size and known.entries.has(change.message.id)
}

fn numbering_to_add(files: Mailbox, fresh: Index, targets: Map<Number, MessageId>) -> List<u8>? {
  claim result == lacking_numbering(files, fresh, targets)

  extra = orphans_for_store(files, fresh.counter.generation, targets)
  if tells_numbering(files.store, fresh) and extra.is_empty() { return none }
  store.numbering_payload(fresh.counter, fresh.numbers() + extra)
}

// Whether the numbering could be recovered from the store alone.
fn tells_numbering(stored: Store, fresh: Index) -> Bool {
  claim result == has_copy(stored, fresh)

  if stored.has_damaged_end() or stored.counter != fresh.counter { return false }
  generation = fresh.counter.generation
  var current = Set<Binding>()
  for at, binding in stored.bindings {
    invariant every known: Binding {
      current.has(known) == (known.generation == generation and stored.bindings[..at].has(known))
    }

    if binding.generation == generation { current.add(binding) }
  }

  fresh.entries.all((id, entry) => current.has(Binding { generation, number: entry.number, id }))
}
