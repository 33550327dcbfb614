// Works out what a repair adds to the journal, so that nothing is left in the index alone.
// That includes the deletions that the operator asks for.
part of repair

// Whether these changes alone give the index's marks, and its deletions of the stored messages.
pub spec fn has_journal_copy(changes: [Change], stored: Store, fresh: Index) -> Bool {
  (every id, entry in fresh.entries { is_up_to_date(none, changes, id, entry.marks) })
    and every id in fresh.deleted {
      if stored.messages.has(id) { was_deleted(none, changes, id) }
    }
}

// The changes that a journal has once these are added to it, leaving aside the new ones' offsets.
spec fn changes_after(journaled: Journal, restored: [(Binding, Action)]) -> [Change] {
  if restored.is_empty() { return journaled.changes }
  journaled.changes + completed_changes(journaled) + as_changes(restored)
}

spec fn completed_changes(journaled: Journal) -> [Change] {
  if journaled.completable is some(change) { [change] } else { [] }
}

pub spec fn as_changes(restored: [(Binding, Action)]) -> [Change] {
  restored.map(((message, action)) => Change { offset: 0, message, action })
}

// Whether the change only says what the index already does.
pub spec fn is_in_force(fresh: Index, id: MessageId, action: Action) -> Bool {
  match action {
    :mark(step) => fresh.entries.get(id) is some(entry) and entry.marks.agrees_with(step)
    :delete => fresh.deleted.has(id)
  }
}

// Returns the changes that the journal lacks, if it's to give what the fresh index does by itself.
// Each one only states what that index has, so making some of them, or all twice, does no harm.
fn lost_changes(
  files: Mailbox,
  fresh: Index,
  targets: Map<Number, MessageId>,
) -> List<(Binding, Action)> {
  claim has_journal_copy(changes_after(files.journal, result), files.store, fresh)
  claim if has_journal_copy(files.journal.changes, files.store, fresh) { result.is_empty() }
  claim every (message, action) in result { is_in_force(fresh, message.id, action) }
  claim every (message, _) in result { is_safe_name(files, fresh, targets, message) }

  lost = lost_edits(files.journal.changes, fresh) + lost_deletions(files, fresh)
  if lost.is_empty() { return [] }

  names = safe_names(files, fresh, targets)
  added = undo_completable(files.journal, fresh) + lost
  restored = added.map(((id, action)) => {
    (names.get(id) else panic("every stored message was delivered"), action)
  })

  proof restores(files.journal, files.store, fresh, added, restored)
  restored
}

// Returns how an added change names each message, which is as it was delivered unless it has an
// orphan. A number from a later numbering would pass for the server's having used that generation.
fn safe_names(
  files: Mailbox,
  fresh: Index,
  targets: Map<Number, MessageId>,
) -> Map<MessageId, Binding> {
  claim every id, name in result { name.id == id and is_safe_name(files, fresh, targets, name) }

  var names = files.store.deliveries()
  for orphan in orphans_for_journal(files, fresh.counter.generation, targets) {
    names[orphan.id] = orphan
  }

  names
}

// The first change that's added may complete a torn one, which the fresh index goes without.
fn undo_completable(journaled: Journal, fresh: Index) -> List<(MessageId, Action)> {
  claim every (id, action) in result { is_in_force(fresh, id, action) }
  claim every id, entry in fresh.entries {
    is_mended(entry.marks, entry.marks, completed_changes(journaled), id, result)
  }

  some(Change { message, action: :mark(step), .. }) = journaled.completable else return []
  entry = fresh.entries.get(message.id) else return []
  var completed = copy entry.marks
  completed.apply(step)
  mends_for(message.id, completed, entry.marks)
}

// Returns the edits that these changes lack, if they're to give the index's marks.
pub fn lost_edits(changes: [Change], fresh: Index) -> List<(MessageId, Action)> {
  claim every (id, action) in result { is_in_force(fresh, id, action) }
  claim every id, entry in fresh.entries { is_mended(entry.marks, Marks {}, changes, id, result) }

  claim if every id, entry in fresh.entries { is_up_to_date(none, changes, id, entry.marks) } {
    result.is_empty()
  }

  journaled = current_marks(none, changes)
  var lost = List<(MessageId, Action)>()
  for id, entry in fresh.entries {
    invariant every done, known in fresh.entries {
      _rest.has(done) or is_mended(known.marks, Marks {}, changes, done, lost)
    }

    invariant every (done, action) in lost { is_in_force(fresh, done, action) }
    invariant if every other, known in fresh.entries {
      is_up_to_date(none, changes, other, known.marks)
    } {
      lost.is_empty()
    }

    unmarked = Marks {}
    had = journaled.get(id) else unmarked
    proof marks.one_outcome(had, entry.marks, Marks {}, new_edits(none, changes, id))
    mends = mends_for(id, had, entry.marks)
    prove is_mended(entry.marks, Marks {}, changes, id, mends)
    lost.append(mends)
  }

  lost
}

fn mends_for(id: MessageId, had: Marks, wanted: Marks) -> List<(MessageId, Action)> {
  claim every (other, action) in result {
    other == id and action is :mark(step) and wanted.agrees_with(step)
  }

  claim if had == wanted { result.is_empty() }
  claim wanted.is_mended_by(had, [], edits_among(result, id))

  had.edits_to(wanted).map(step => (id, Action.mark(step)))
}

fn lost_deletions(files: Mailbox, fresh: Index) -> List<(MessageId, Action)> {
  claim every (id, action) in result { action == :delete and is_lost_deletion(files, fresh, id) }
  claim every id in fresh.deleted {
    if is_lost_deletion(files, fresh, id) { result.has((id, :delete)) }
  }

  journaled = deleted_messages(none, files.journal.changes)
  var lost = List<(MessageId, Action)>()
  for id in fresh.deleted {
    if files.store.messages.has(id) and not journaled.has(id) { lost.push((id, :delete)) }
  }

  lost
}
