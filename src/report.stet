// Tells the operator what a repair found and decided, or what a compaction removes.
import ./compaction { Compaction }
import ./index { Index }
import ./mailbox { Mailbox }
import ./outcome { Outcome }
import ./records { Condition, FileKind, Span }
import ./repair { Plan }

data Report { text: Text = "" }

pub fn describe_repair(files: Mailbox, plan: Plan, outcome: Outcome) -> Text {
  var report = Report {}
  report.add_file(:store, files.store.condition, files.index?.store_size else 0)
  if files.missing.has(:journal) {
    report.add("journal: missing")
  } else {
    report.add_file(:journal, files.journal.condition, files.index?.journal_size else 0)
  }

  changed = Set.of(plan.changes.map(((message, _)) => message.id))
  restored = changed.difference(Set.of(plan.newly_deleted.values())).size
  if restored > 0 {
    report.add("journal: changes restored for {restored.with_noun("message", "messages")}")
  }

  for lost in outcome.lost {
    report.add("lost: message {lost.number} of generation {lost.generation}")
  }

  if files.index is none {
    report.add(if files.missing.has(:index) { "index: missing" } else { "index: damaged" })
  }

  for number in plan.newly_deleted.keys().sorted() { report.add("deleted: message {number}") }

  counter = plan.index.counter
  report.add_totals(plan.index)
  if outcome.reason_for_raising is some(reason) {
    report.add("generation raised to {counter.generation}, since {reason}")
    report.add("clients must download everything again")
  } else {
    report.add("generation {counter.generation} kept")
    report.add("clients can keep the numbers that they have from it")
  }

  report.text
}

pub fn describe_compaction(files: Mailbox, plan: Compaction) -> Text {
  var report = Report {}
  if not plan.removed.is_empty() {
    messages = plan.removed.size.with_noun("deleted message", "deleted messages")
    report.add("store: {messages} removed, {bytes(total_size(plan.removed))}")
  }

  report.add_set_aside(:store, files.store.condition)
  if plan.changes.size < files.journal.changes.size {
    changes = files.journal.changes.size.with_noun("change", "changes")
    report.add("journal: {changes} reduced to {plan.changes.size.with_commas()}")
  }

  report.add_set_aside(:journal, files.journal.condition)
  if not plan.is_needed(files) { report.add("nothing to compact") }
  report.add_totals(plan.index)
  report.add("generation {plan.index.counter.generation} kept")
  report.text
}

// `indexed_size` is how much of the file the old index took account of.
fn Report.add_file(edit self, kind: FileKind, condition: Condition, indexed_size: Size) {
  for span in condition.damage {
    @add("{kind.name}: {bytes(span.size)} damaged at offset {span.offset}")
  }

  if condition.size < indexed_size {
    @add("{kind.name}: {bytes(indexed_size - condition.size)} missing from the end")
  }
}

fn Report.add_set_aside(edit self, kind: FileKind, condition: Condition) {
  if condition.damage.is_empty() { return }
  damaged = total_size(condition.damage).with_noun("damaged byte", "damaged bytes")
  @add("{kind.name}: {damaged} set aside")
}

fn Report.add_totals(edit self, fresh: Index) {
  messages = fresh.entries.size.with_noun("message", "messages")
  @add("{messages}, {fresh.deleted.size.with_commas()} deleted, next number {fresh.counter.next}")
}

fn Report.add(edit self, line: Str) { @text.add("{line}\n") }

fn total_size(spans: [Span]) -> Int { spans.sum(span => span.size) }

fn bytes(count: Int) -> Text { count.with_noun("byte", "bytes") }
