// Works out which messages the operator means by the numbers that a repair is to delete.
import ./identity { Binding, Generation, MessageId, Number }
import ./mailbox { Mailbox }
import ./numbering
import ./repair

pub table Reason | explanation: Str {
  unknown        | "no intact message has that number"
  conflict       | "the files disagree about which message has that number"
  renumbered     | "the numbers may have changed, so repair without --delete, and find its new one"
}

// `number` is as text, since the operator may give one that's too large for any message.
pub data CannotDelete { number: Text, reason: Reason }

// What the files show about the generation that a number is from.
data Evidence {
  told: Generation,  // Clients have had this one, and may have any up to the latest.
  latest: Generation,
  left_out: Set<MessageId>,  // The stored messages that a raise has just left without a number.
  deleted: Set<MessageId>,
}

// Returns the stored message that each number means to clients, which may be deleted already.
pub fn find_messages(files: Mailbox, numbers: Set<Number>) -> Map<Number, MessageId> {
  var found = Map<Number, MessageId>()
  if numbers.is_empty() { return found }

  used = files.used_generation()
  evidence = Evidence {
    told: max(used, files.index?.counter.generation else used),
    latest: files.latest_generation(),
    left_out: left_out_by_raise(files),
    deleted: repair.deleted_messages(files.index, files.journal.changes),
  }

  is_raise_lost = numbering.has_damaged_raise(files, evidence.told)
  mentions = files.bindings()
    .filter(known => known.generation >= used and numbers.has(known.number))
    .group_by(known => known.number)

  for number in numbers.keys().sorted() {
    if is_raise_lost {
      fail CannotDelete { number: "{number}", reason: :renumbered }
    }

    id = evidence.one_meaning(mentions.get(number) else []) catch reason {
      fail CannotDelete { number: "{number}", reason }
    }

    if not files.store.messages.has(id) {
      fail CannotDelete { number: "{number}", reason: :unknown }
    }

    found[number] = id
  }

  found
}

// `mentions` are all of one number. If the latest generation doesn't have it, it may only mean a
// message that was left out, as it is when the same command has raised the generation and stopped.
fn Evidence.one_meaning(self, mentions: [Binding]) -> MessageId fails Reason {
  current = mentions.filter(known => known.generation >= @told)
  if current.is_empty() {
    gone = mentions.first_where(known => @left_out.has(known.id) and @deleted.has(known.id))
    return gone?.id else fail Reason.unknown
  }

  meant = current.first_where(known => known.generation == @told) else fail Reason.renumbered
  if current.first_where(known => known.id != meant.id) is some(other) {
    fail if other.generation == @told { Reason.conflict } else { Reason.renumbered }
  }

  is_current = current.any(known => known.generation == @latest)
  if not is_current and not @left_out.has(meant.id) { fail Reason.renumbered }
  meant.id
}

// Returns nothing if a number may have been given out since the raise. It could be a lost
// message's, whatever it meant before.
fn left_out_by_raise(files: Mailbox) -> Set<MessageId> {
  counter = numbering.safe_counter(files) else return Set()
  listed = files.store.bindings.filter(known => known.generation == counter.generation)
  highest = listed.map(known => Int(known.number)).max() else 0
  if counter != files.store.counter or counter.next != highest + 1 { return Set() }
  Set.of(files.store.messages.keys()).difference(Set.of(listed.map(known => known.id)))
}
