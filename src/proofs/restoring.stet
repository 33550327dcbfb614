// Why the restored changes are enough. Nothing here is ever run.
part of repair

spec fn edits_among(changes: [(MessageId, Action)], id: MessageId) -> [Edit] {
  opaque

  claim every step: Edit { result.has(step) == changes.has((id, :mark(step))) }

  last = changes.last() else return []
  earlier = edits_among(changes[..changes.size - 1], id)
  if last.0 == id and last.1 is :mark(step) { earlier + [step] } else { earlier }
}

// Whether `mends` name all that these changes get wrong about a message.
spec fn is_mended(
  now: Marks,
  was: Marks,
  changes: [Change],
  id: MessageId,
  mends: [(MessageId, Action)],
) -> Bool {
  now.is_mended_by(was, new_edits(none, changes, id), edits_among(mends, id))
}

proof fn more_mends(
  now: Marks,
  was: Marks,
  changes: [Change],
  id: MessageId,
  a: [(MessageId, Action)],
  b: [(MessageId, Action)],
) {
  about is_mended(now, was, changes, id, a + b)
  claim if is_mended(now, was, changes, id, a) or is_mended(now, was, changes, id, b) {
    is_mended(now, was, changes, id, a + b)
  }
}

spec fn is_lost_deletion(files: Mailbox, fresh: Index, id: MessageId) -> Bool {
  fresh.deleted.has(id)
    and files.store.messages.has(id)
    and not was_deleted(none, files.journal.changes, id)
}

proof fn edits_are_joined(first: [Change], second: [Change], id: MessageId) {
  claim new_edits(none, first + second, id)
    == new_edits(none, first, id) + new_edits(none, second, id)

  if second.size > 0 { edits_are_joined(first, second[..second.size - 1], id) }
}

proof fn edits_are_kept(
  added: [(MessageId, Action)],
  restored: [(Binding, Action)],
  id: MessageId,
) {
  require added == restored.map(((message, action)) => (message.id, action))
  claim new_edits(none, as_changes(restored), id) == edits_among(added, id)

  if added.size > 0 {
    edits_are_kept(added[..added.size - 1], restored[..restored.size - 1], id)
  }
}

proof fn restores(
  journaled: Journal,
  stored: Store,
  fresh: Index,
  added: [(MessageId, Action)],
  restored: [(Binding, Action)],
) {
  require added == restored.map(((message, action)) => (message.id, action)), added.size > 0
  require every (id, action) in added { is_in_force(fresh, id, action) }
  require every id, entry in fresh.entries {
    is_mended(entry.marks, Marks {}, journaled.changes, id, added)
  }

  require every id, entry in fresh.entries {
    is_mended(entry.marks, entry.marks, completed_changes(journaled), id, added)
  }

  require every id in fresh.deleted {
    if stored.messages.has(id) {
      was_deleted(none, journaled.changes, id) or added.has((id, :delete))
    }
  }

  claim has_journal_copy(changes_after(journaled, restored), stored, fresh)

  prove every id, entry in fresh.entries {
    is_up_to_date(none, changes_after(journaled, restored), id, entry.marks)
  } by {
    edits_are_joined(journaled.changes, completed_changes(journaled), id)
    edits_are_joined(journaled.changes + completed_changes(journaled), as_changes(restored), id)
    edits_are_kept(added, restored, id)
    marks.mends_restore(
      entry.marks,
      new_edits(none, journaled.changes, id),
      new_edits(none, completed_changes(journaled), id),
      edits_among(added, id),
    )
  }
}

// What would restore the marks to an empty journal gives them by itself.
pub proof fn gives_marks(fresh: Index, added: [(MessageId, Action)], written: [(Binding, Action)]) {
  require added == written.map(((message, action)) => (message.id, action))
  require every (id, action) in added { is_in_force(fresh, id, action) }
  require every id, entry in fresh.entries { is_mended(entry.marks, Marks {}, [], id, added) }
  claim every id, entry in fresh.entries {
    is_up_to_date(none, as_changes(written), id, entry.marks)
  }

  prove every id, entry in fresh.entries {
    is_up_to_date(none, as_changes(written), id, entry.marks)
  } by {
    edits_are_kept(added, written, id)
    marks.mends_restore(entry.marks, [], [], edits_among(added, id))
  }
}
