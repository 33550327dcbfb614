// Tells the operator what a repair found and decided, or what a compaction removes.
import ./compaction { Compaction }
import ./identity { Binding, MessageId }
import ./index { Index }
import ./journal { Change }
import ./mailbox { Mailbox }
import ./records { Condition, FileKind, Span }
import ./repair { Plan }

pub table Verdict  | exit_code: u8 {
  kept             | 0
  raised           | 1
  kept_with_losses | 3
}

pub data Report { text: Text = "", verdict: Verdict = :kept }

pub fn describe(files: Mailbox, plan: Plan) -> Report {
  claim if plan.obstacle is not none { result.verdict == :raised }

  var report = Report {}
  report.add_file(:store, files.store.condition, files.index?.store_size else 0)
  if files.missing.has(:journal) {
    report.add_loss("journal: missing")
  } else {
    report.add_file(:journal, files.journal.condition, files.index?.journal_size else 0)
  }

  changed = Set.of(plan.changes.map(((message, _)) => message.id))
  restored = changed.difference(Set.of(plan.newly_deleted.values())).size
  if restored > 0 {
    report.add("journal: changes restored for {restored.with_noun("message", "messages")}")
  }

  for _, lost in lost_messages(files, plan) {
    report.add_loss("lost: message {lost.number} of generation {lost.generation}")
  }

  if files.index is none {
    report.add(if files.missing.has(:index) { "index: missing" } else { "index: damaged" })
  }

  for number in plan.newly_deleted.keys().sorted() { report.add("deleted: message {number}") }

  counter = plan.index.counter
  report.add_totals(plan.index)
  if reason_for_raising(files, plan) is some(reason) {
    report.add("generation raised to {counter.generation}, since {reason}")
    report.add("clients must download everything again")
    report.verdict = :raised
  } else {
    report.add("generation {counter.generation} kept")
    report.add("clients can keep the numbers that they have from it")
  }

  report
}

pub fn describe_compaction(files: Mailbox, plan: Compaction) -> Report {
  var report = Report {}
  if not plan.removed.is_empty() {
    messages = plan.removed.size.with_noun("deleted message", "deleted messages")
    report.add("store: {messages} removed, {bytes(total_size(plan.removed))}")
  }

  report.add_set_aside(:store, files.store.condition)
  if plan.changes.size < files.journal.changes.size {
    changes = files.journal.changes.size.with_noun("change", "changes")
    report.add("journal: {changes} reduced to {plan.changes.size.with_commas()}")
  }

  report.add_set_aside(:journal, files.journal.condition)
  if not plan.is_needed(files) { report.add("nothing to compact") }
  report.add_totals(plan.index)
  report.add("generation {plan.index.counter.generation} kept")
  report
}

// Returns the messages that are neither stored nor deleted, and that no repair has left out before.
fn lost_messages(files: Mailbox, plan: Plan) -> Map<MessageId, Binding> {
  var lost = Map<MessageId, Binding>(), seen = files.store.reached
  if files.index is some(saved) {
    if seen.is_behind(saved.counter) { seen = saved.counter }
    for id, entry in saved.entries {
      if not is_gone(plan.index, id) { continue }
      lost[id] = Binding { generation: saved.counter.generation, number: entry.number, id }
    }
  }

  // The journal's other messages were cut off. That raises the generation, unless the store is a
  // compacted one, whose opening numbering still counts them.
  if plan.obstacle is not none { return lost }
  for Change { message, .. } in files.journal.changes {
    is_unseen = (message.generation, message.number) >= (seen.generation, seen.next)
    if is_unseen and is_gone(plan.index, message.id) { lost[message.id] = message }
  }

  lost
}

fn is_gone(fresh: Index, id: MessageId) -> Bool {
  not fresh.entries.has(id) and not fresh.deleted.has(id)
}

fn reason_for_raising(files: Mailbox, plan: Plan) -> Str? {
  if plan.obstacle is some(obstacle) { return obstacle.explanation }
  generation = plan.index.counter.generation
  if files.index is some(saved) {
    if saved.counter.generation == generation { return none }
    return "an earlier repair raised it, but the index is from before that"
  }

  if files.before_unused_raise() is none { return none }
  "an earlier repair raised it, and may not have finished"
}

// `indexed_size` is how much of the file the old index took account of.
fn Report.add_file(edit self, kind: FileKind, condition: Condition, indexed_size: Size) {
  for span in condition.damage {
    line = "{kind.name}: {bytes(span.size)} damaged at offset {span.offset}"
    if span.offset + span.size > indexed_size { @add_loss(line) } else { @add(line) }
  }

  if condition.size < indexed_size {
    @add_loss("{kind.name}: {bytes(indexed_size - condition.size)} missing from the end")
  }
}

fn Report.add_set_aside(edit self, kind: FileKind, condition: Condition) {
  if condition.damage.is_empty() { return }
  damaged = total_size(condition.damage).with_noun("damaged byte", "damaged bytes")
  @add("{kind.name}: {damaged} set aside")
}

fn Report.add_totals(edit self, fresh: Index) {
  messages = fresh.entries.size.with_noun("message", "messages")
  @add("{messages}, {fresh.deleted.size.with_commas()} deleted, next number {fresh.counter.next}")
}

fn Report.add(edit self, line: Str) { @text.add("{line}\n") }

fn Report.add_loss(edit self, line: Str) {
  @add(line)
  @verdict = :kept_with_losses
}

fn total_size(spans: [Span]) -> Int { spans.sum(span => span.size) }

fn bytes(count: Int) -> Text { count.with_noun("byte", "bytes") }
