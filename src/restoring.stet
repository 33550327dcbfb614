// Works out what a repair adds to the journal, so that nothing is left in the index alone.
part of repair

// Returns the changes that the journal lacks, if it's to give what the fresh index does by itself.
// Each one only states what that index has, so making some of them, or all twice, does no harm.
fn lost_changes(files: Mailbox, fresh: Index) -> List<(Binding, Action)> {
  // Then the fresh index comes from the journal alone.
  if files.index is none { return [] }

  lost = lost_edits(files.journal.changes, fresh) + lost_deletions(files, fresh)
  if lost.is_empty() { return [] }

  // A number from a later numbering would pass for the server's having used that generation.
  delivered = files.store.deliveries()
  (undo_completable(files.journal, fresh) + lost).map(((id, action)) => {
    (delivered.get(id) else panic("every stored message was delivered"), action)
  })
}

// The first change that's added may complete a torn one, which the fresh index goes without.
fn undo_completable(journaled: Journal, fresh: Index) -> List<(MessageId, Action)> {
  some(Change { message, action: :mark(step), .. }) = journaled.completable else return []
  entry = fresh.entries.get(message.id) else return []
  var completed = copy entry.marks
  completed.apply(step)
  completed.edits_to(entry.marks).map(undo => (message.id, Action.mark(undo)))
}

fn lost_edits(changes: [Change], fresh: Index) -> List<(MessageId, Action)> {
  journaled = current_marks(none, changes)
  unmarked = Marks {}
  var lost = List<(MessageId, Action)>()
  for id, entry in fresh.entries {
    for step in (journaled.get(id) else unmarked).edits_to(entry.marks) {
      lost.push((id, :mark(step)))
    }
  }

  lost
}

fn lost_deletions(files: Mailbox, fresh: Index) -> List<(MessageId, Action)> {
  journaled = deleted_messages(none, files.journal.changes)
  var lost = List<(MessageId, Action)>()
  for id in fresh.deleted {
    // A torn message counts if the repair's own numbering is about to complete it.
    is_stored = files.store.messages.has(id) or files.store.completable?.id == id
    if is_stored and not journaled.has(id) { lost.push((id, :delete)) }
  }

  lost
}
