// Works out which messages the operator means by the numbers that a repair is to delete.
import ./identity { Binding, Generation, MessageId, Number }
import ./mailbox { Mailbox }
import ./numbering
import ./repair

pub table Reason | explanation: Str {
  unknown        | "no intact message has that number"
  conflict       | "the files disagree about which message has that number"
  renumbered     | "the numbers may have changed, so repair without --delete, and find its new one"
}

// `number` is as text, since the operator may give one that's too large for any message.
pub data CannotDelete { number: Text, reason: Reason }

// Returns the stored message that each number means to clients, which may be deleted already.
pub fn find_messages(files: Mailbox, numbers: Set<Number>) -> Map<Number, MessageId> {
  var found = Map<Number, MessageId>()
  if numbers.is_empty() { return found }

  used = files.used_generation()
  told = max(used, files.index?.counter.generation else used)
  is_raise_lost = numbering.has_damaged_raise(files, told)
  deleted = repair.deleted_messages(files.index, files.journal.changes)
  mentions = files.bindings()
    .filter(known => known.generation >= used and numbers.has(known.number))
    .group_by(known => known.number)

  for number in numbers.keys().sorted() {
    if is_raise_lost {
      fail CannotDelete { number: "{number}", reason: :renumbered }
    }

    found[number] = one_meaning(files, deleted, told, mentions.get(number) else []) catch reason {
      fail CannotDelete { number: "{number}", reason }
    }
  }

  found
}

// `mentions` are all of one number. Clients have had the generation `told`, and may have a later
// one.
fn one_meaning(
  files: Mailbox,
  deleted: Set<MessageId>,
  told: Generation,
  mentions: [Binding],
) -> MessageId fails Reason {
  current = mentions.filter(known => known.generation >= told)
  if current.is_empty() {
    // The same command may have deleted it and raised the generation, and been stopped at the end.
    gone =
      mentions.first_where(known => deleted.has(known.id) and files.store.messages.has(known.id))
    return gone?.id else fail Reason.unknown
  }

  meant = current.first_where(known => known.generation == told) else fail Reason.renumbered
  if current.first_where(known => known.id != meant.id) is some(other) {
    fail if other.generation == told { Reason.conflict } else { Reason.renumbered }
  }

  if not files.store.messages.has(meant.id) { fail Reason.unknown }
  meant.id
}
