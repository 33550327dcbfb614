// Works out what a compaction will write, and touches no file.
part proofs/compaction

import ./identity { Binding, Counter, MessageId }
import ./index { Index }
import ./journal { Action, Change }
import ./mailbox { Mailbox }
import ./marks
import ./numbering
import ./outcome { Outcome }
import ./records { Span }
import ./repair
import ./store { Store }

// The new store has the numbering `opening`, the index's messages, and then any `closing` one.
pub data Compaction {
  index: Index,
  opening: List<u8>,
  closing: List<u8>?,
  changes: List<(Binding, Action)>,  // All of the new journal.
  removed: List<Span>,               // Where the old store has deleted messages.
}

pub data NeedsRepair {}

pub fn Compaction.is_needed(self, files: Mailbox) -> Bool {
  not @removed.is_empty()
    or not files.store.condition.damage.is_empty()
    or @changes.size < files.journal.changes.size
    or not files.journal.condition.damage.is_empty()
}

// Whether two indexes differ only in where things are in the files.
spec fn looks_the_same(before: Index, after: Index) -> Bool {
  after.counter == before.counter
    and after.deleted == before.deleted
    and after.entries.keys() == before.entries.keys()
    and every id, entry in after.entries {
      before.entries.get(id) is some(was)
        and was.number == entry.number
        and was.marks == entry.marks
    }
}

pub fn plan(files: Mailbox, now: Moment) -> Compaction {
  // It goes ahead exactly when the index is intact, and a repair would find no loss and add
  // nothing.
  claim if repair.plan(files, now, false) returns repaired {
    succeeds
      == (files.index is not none
        and Outcome(files, repaired).verdict == :kept
        and repair.has_copy(files.store, repaired.index)
        and repair.has_journal_copy(files.journal.changes, files.store, repaired.index))
  }

  // Clients get just what that repair would have given them.
  claim if succeeds {
    repair.plan(files, now, false) returns repaired and looks_the_same(repaired.index, result.index)
  }

  // A message is only left out if it was deleted, and one that stays is still whole.
  claim if succeeds {
    every id, span in files.store.messages {
      if repair.was_deleted(files.index, files.journal.changes, id) {
        not result.index.entries.has(id) and result.index.deleted.has(id)
      } else {
        result.index.entries.get(id)?.span.size == span.size
      }
    }
  }

  // The new journal gives each message's marks by itself, and keeps each deletion that it had.
  claim if succeeds {
    every id, entry in result.index.entries {
      repair.is_up_to_date(none, repair.as_changes(result.changes), id, entry.marks)
    }
  }

  claim if succeeds {
    every change in files.journal.changes {
      if result.index.deleted.has(change.message.id) {
        repair.was_deleted(none, repair.as_changes(result.changes), change.message.id)
      }
    }
  }

  // It says nothing that the index doesn't, and mentions no number that the old journal didn't.
  claim if succeeds {
    every (message, action) in result.changes {
      repair.is_in_force(result.index, message.id, action)
        and any change in files.journal.changes { change.message == message }
    }
  }

  claim if succeeds {
    result.index.journal_size == journal.records_size(result.changes)
  }

  repaired = repair.plan(files, now, false)
  if not is_settled(files, repaired) { fail NeedsRepair {} }

  prove every id, span in files.store.messages {
    repair.was_deleted(files.index, files.journal.changes, id)
      or repaired.index.entries.get(id)?.span == span
  }

  var fresh = take repaired.index
  changes = changes_to_keep(files.journal.changes, fresh)

  // A raise that nobody has used is still reported if the index is lost, so it has to stay a raise.
  opening = store.numbering_payload(files.before_unused_raise() else fresh.counter, [])
  closing = if messages_tell_numbering(files.store, fresh) {
    none
  } else {
    some(store.numbering_payload(fresh.counter, fresh.numbers()))
  }

  var end = records.header_size + opening.size
  for _, edit entry in fresh.entries {
    entry.span.offset = end
    end += entry.span.size
  }

  if closing is some(payload) { end += records.header_size + payload.size }
  fresh.store_size = end
  fresh.journal_size = journal.encoded_size(changes)
  removed = fresh.deleted.filter_map(id => files.store.messages.get(id))
  Compaction { index: fresh, opening, closing, changes, removed }
}

// Whether the operator has seen every loss, and the store and the journal can do without the index.
fn is_settled(files: Mailbox, repaired: repair.Plan) -> Bool {
  files.index is not none
    and Outcome(files, repaired).verdict == :kept
    and repaired.store_payload is none
    and repaired.changes.is_empty()
}

// Returns the fewest changes that give the index's marks, and its deletions of the messages that
// the journal names. Each names its message as the journal last did.
fn changes_to_keep(changes: [Change], fresh: Index) -> List<(Binding, Action)> {
  claim every id, entry in fresh.entries {
    repair.is_up_to_date(none, repair.as_changes(result), id, entry.marks)
  }

  claim every change in changes {
    if fresh.deleted.has(change.message.id) {
      repair.was_deleted(none, repair.as_changes(result), change.message.id)
    }
  }

  claim every (message, action) in result {
    repair.is_in_force(fresh, message.id, action)
      and any change in changes { change.message == message }
  }

  names = last_names(changes)
  deletions = names.keys().filter(id => fresh.deleted.has(id)).map(id => (id, Action.delete))
  added = deletions + repair.lost_edits([], fresh)
  kept = added.map(((id, action)) => {
    (names.get(id) else panic("its marks came from the journal"), action)
  })

  proof repair.gives_marks(fresh, added, kept)
  kept
}

fn last_names(changes: [Change]) -> Map<MessageId, Binding> {
  claim every change in changes { result.has(change.message.id) }
  claim every id, message in result {
    message.id == id and any change in changes { change.message == message }
  }

  var names = Map<MessageId, Binding>()
  for change in changes { names[change.message.id] = change.message }
  names
}

// Whether the remaining messages' own records give their numbers, and the last gives the counter.
// The opening numbering can't be relied on for that, since a repair trusts any store whose end is
// intact.
fn messages_tell_numbering(stored: Store, fresh: Index) -> Bool {
  if fresh.entries.is_empty() { return false }
  Counter { generation, next } = fresh.counter
  fresh.entries.value_at(fresh.entries.size - 1).number + 1 == next
    and stored.bindings.all(
      known => known.generation == generation or not fresh.entries.has(known.id)
    )
}
