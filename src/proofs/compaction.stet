// A rule about a repair that follows a compaction. Nothing here is ever run.
part of compaction

// Whether this is what's read from a store that holds just the index's messages and numbering.
spec fn is_compacted(stored: Store, files: Mailbox, fresh: Index) -> Bool {
  repair.has_copy(stored, fresh)
    and (every id: MessageId { stored.messages.has(id) == fresh.entries.has(id) })
    and every known in stored.bindings { files.states(known) }
}

// Whether a repair keeps the generation, with the same counter, messages, numbers and marks.
spec fn serves_the_same(repaired: repair.Plan, fresh: Index) -> Bool {
  repaired.obstacle is none
    and repaired.index.counter == fresh.counter
    and (every id: MessageId { repaired.index.entries.has(id) == fresh.entries.has(id) })
    and every id, entry in repaired.index.entries {
      fresh.entries.get(id) is some(was) and was.number == entry.number and was.marks == entry.marks
    }
}

// Whether a store and a journal give all that by themselves.
spec fn can_rebuild(left: Mailbox, fresh: Index) -> Bool {
  left.index is none
    and repair.has_copy(left.store, fresh)
    and numbering.all_agree(left.bindings(), fresh.counter)
    and (every id: MessageId {
      fresh.entries.has(id)
        == (left.store.messages.has(id) and not repair.was_deleted(none, left.journal.changes, id))
    })
    and every id, entry in fresh.entries {
      repair.is_up_to_date(none, left.journal.changes, id, entry.marks)
    }
}

proof fn fewer_agree(all: [Binding], fewer: [Binding], counter: Counter) {
  require numbering.all_agree(all, counter), every known in fewer { all.has(known) }
  claim numbering.all_agree(fewer, counter)
}

fn rebuild(left: Mailbox, fresh: Index, now: Moment) -> repair.Plan {
  claim if can_rebuild(left, fresh) { succeeds and serves_the_same(result, fresh) }

  live = repair.live_messages(left.store, repair.deleted_messages(none, left.journal.changes))
  _ = left.bindings()
  prove if can_rebuild(left, fresh) { numbering.can_preserve(left, live) }

  repaired = repair.plan(left, now, false)
  prove every id, entry in repaired.index.entries {
    if can_rebuild(left, fresh) and fresh.entries.get(id) is some(was) { was.marks == entry.marks }
  } by {
    marks.one_outcome(
      fresh.entries.get(id)?.marks else marks.Marks {},
      entry.marks,
      marks.Marks {},
      repair.new_edits(none, left.journal.changes, id),
    )
  }

  repaired
}

// Wherever a compaction stops, each of the other two files is the old one or the new. With no
// index, a repair then gives clients what the compaction would have.
pub fn cannot_be_noticed(
  files: Mailbox,
  stored: Store,
  has_new_journal: Bool,
  now: Moment,
  later: Moment,
) -> (Index, repair.Plan?) {
  claim if succeeds and (identical(stored, files.store) or is_compacted(stored, files, result.0)) {
    result.1 is some(second) and serves_the_same(second, result.0)
  }

  first = plan(files, now)
  var left = Mailbox { store: stored, journal: files.journal }
  if has_new_journal {
    left.journal.changes =
      first.changes.map(((message, action)) => Change { offset: 0, message, action })
  }

  spec is_left = identical(stored, files.store) or is_compacted(stored, files, first.index)
  (stated, still_stated) = (files.bindings(), left.bindings())
  prove numbering.all_agree(stated, first.index.counter)
  prove if is_left { repair.has_copy(stored, first.index) }
  prove every known: Binding {
    if is_left and left.states(known) { files.states(known) }
  }

  prove if is_left { numbering.all_agree(still_stated, first.index.counter) } by {
    fewer_agree(stated, still_stated, first.index.counter)
  }

  prove every change in left.journal.changes {
    if change.action is :delete { first.index.deleted.has(change.message.id) }
  }

  prove every id in first.index.deleted { not first.index.entries.has(id) }
  prove every id in first.index.deleted {
    if files.store.messages.has(id) { repair.was_deleted(none, files.journal.changes, id) }
  }

  prove every id in first.index.deleted {
    if files.store.messages.has(id) { repair.was_deleted(none, left.journal.changes, id) }
  }

  prove every id: MessageId {
    first.index.entries.has(id)
      == (files.store.messages.has(id) and not first.index.deleted.has(id))
  }

  prove every id, entry in first.index.entries {
    repair.is_up_to_date(none, left.journal.changes, id, entry.marks)
  }

  prove if is_left { can_rebuild(left, first.index) }
  second = rebuild(left, first.index, later) catch _ { return (first.index, none) }
  (first.index, second)
}
