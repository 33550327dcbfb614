// Decides what a repair means for clients: what has been lost, and whether they keep their numbers.
import ./identity { Binding, MessageId }
import ./index { Index }
import ./journal { Change }
import ./mailbox { Mailbox }
import ./records { Condition }
import ./repair { Plan }

pub table Verdict  | exit_code: u8 {
  kept             | 0
  raised           | 1
  kept_with_losses | 3
}

pub data Outcome {
  verdict: Verdict,
  lost: List<Binding>,
  // It may be an earlier repair's raise, which clients haven't heard of.
  reason_for_raising: Text?,
}

pub fn Outcome.new(files: Mailbox, plan: Plan) -> Outcome {
  claim if plan.obstacle is not none { result.verdict == :raised }
  claim (result.verdict == :raised) == (result.reason_for_raising is not none)

  lost = lost_messages(files, plan).values()
  reason = reason_for_raising(files, plan)
  verdict: Verdict = if reason is not none {
    :raised
  } else if not lost.is_empty() or has_lost_bytes(files) {
    :kept_with_losses
  } else {
    :kept
  }

  Outcome { verdict, lost, reason_for_raising: reason }
}

fn has_lost_bytes(files: Mailbox) -> Bool {
  files.missing.has(:journal)
    or has_new_damage(files.store.condition, files.index?.store_size else 0)
    or has_new_damage(files.journal.condition, files.index?.journal_size else 0)
}

// Whether a file is shorter than the old index says, or has damage beyond that size.
fn has_new_damage(condition: Condition, indexed_size: Size) -> Bool {
  condition.size < indexed_size
    or condition.damage.any(span => span.offset + span.size > indexed_size)
}

// Returns the messages that are neither stored nor deleted, and that no repair has left out before.
fn lost_messages(files: Mailbox, plan: Plan) -> Map<MessageId, Binding> {
  var lost = Map<MessageId, Binding>(), seen = files.store.reached
  if files.index is some(saved) {
    if seen.is_behind(saved.counter) { seen = saved.counter }
    for id, entry in saved.entries {
      if not is_gone(plan.index, id) { continue }
      lost[id] = Binding { generation: saved.counter.generation, number: entry.number, id }
    }
  }

  // The journal's other messages were cut off. That raises the generation, unless the store is a
  // compacted one, whose opening numbering still counts them.
  if plan.obstacle is not none { return lost }
  for Change { message, .. } in files.journal.changes {
    is_unseen = (message.generation, message.number) >= (seen.generation, seen.next)
    if is_unseen and is_gone(plan.index, message.id) { lost[message.id] = message }
  }

  lost
}

fn is_gone(fresh: Index, id: MessageId) -> Bool {
  not fresh.entries.has(id) and not fresh.deleted.has(id)
}

fn reason_for_raising(files: Mailbox, plan: Plan) -> Str? {
  if plan.obstacle is some(obstacle) { return obstacle.explanation }
  generation = plan.index.counter.generation
  if files.index is some(saved) {
    if saved.counter.generation == generation { return none }
    return "an earlier repair raised it, but the index is from before that"
  }

  if files.before_unused_raise() is none { return none }
  "an earlier repair raised it, and may not have finished"
}
