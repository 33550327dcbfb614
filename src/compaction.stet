// Works out what a compaction will write, and touches no file.
import ./identity { Binding, Counter, MessageId }
import ./index { Index }
import ./journal { Action, Change }
import ./mailbox { Mailbox }
import ./marks { Marks }
import ./records { Span }
import ./repair
import ./report
import ./store { Store }

// The new store has the numbering `opening`, the index's messages, and then any `closing` one.
pub data Compaction {
  index: Index,
  opening: List<u8>,
  closing: List<u8>?,
  changes: List<(Binding, Action)>,  // All of the new journal.
  removed: List<Span>,               // Where the old store has deleted messages.
}

pub data NeedsRepair {}

pub fn Compaction.is_needed(self, files: Mailbox) -> Bool {
  not @removed.is_empty()
    or not files.store.condition.damage.is_empty()
    or @changes.size < files.journal.changes.size
    or not files.journal.condition.damage.is_empty()
}

pub fn plan(files: Mailbox, now: Moment) -> Compaction {
  repaired = repair.plan(files, now, false)
  if not is_settled(files, repaired) { fail NeedsRepair {} }

  var fresh = take repaired.index
  changes = changes_to_keep(files.journal.changes, fresh)

  // A raise that nobody has used is still reported if the index is lost, so it has to stay a raise.
  opening = store.numbering_payload(files.before_unused_raise() else fresh.counter, [])
  closing = if messages_tell_numbering(files.store, fresh) {
    none
  } else {
    some(store.numbering_payload(fresh.counter, fresh.numbers()))
  }

  var end = records.header_size + opening.size
  for _, edit entry in fresh.entries {
    entry.span.offset = end
    end += entry.span.size
  }

  if closing is some(payload) { end += records.header_size + payload.size }
  fresh.store_size = end
  fresh.journal_size = journal.encoded_size(changes)
  removed = fresh.deleted.filter_map(id => files.store.messages.get(id))
  Compaction { index: fresh, opening, closing, changes, removed }
}

// Whether the operator has seen every loss, and the store and the journal can do without the index.
fn is_settled(files: Mailbox, repaired: repair.Plan) -> Bool {
  files.index is not none
    and report.describe(files, repaired).verdict == :kept
    and repaired.store_payload is none
    and repaired.restored.is_empty()
}

// Returns the fewest changes that give the index's marks, and its deletions of the messages that
// the journal names. Each names its message as the journal last did.
fn changes_to_keep(changes: [Change], fresh: Index) -> List<(Binding, Action)> {
  var named = Map<MessageId, Binding>()
  for change in changes { named[change.message.id] = change.message }

  var kept = List<(Binding, Action)>()
  for id, message in named {
    if fresh.deleted.has(id) {
      kept.push((message, :delete))
    } else if fresh.entries.get(id) is some(entry) {
      for step in Marks {}.edits_to(entry.marks) { kept.push((message, :mark(step))) }
    }
  }

  kept
}

// Whether the remaining messages' own records give their numbers, and the last gives the counter.
// The opening numbering can't be relied on for that, since a repair trusts any store whose end is
// intact.
fn messages_tell_numbering(stored: Store, fresh: Index) -> Bool {
  if fresh.entries.is_empty() { return false }
  Counter { generation, next } = fresh.counter
  fresh.entries.value_at(fresh.entries.size - 1).number + 1 == next
    and stored.bindings.all(
      known => known.generation == generation or not fresh.entries.has(known.id)
    )
}
