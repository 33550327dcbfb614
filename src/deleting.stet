// Works out which messages the operator means by the numbers that a repair is to delete.
part proofs/deleting

import ./identity { Binding, Generation, MessageId, Number }
import ./index { Index }
import ./mailbox { Mailbox }
import ./numbering
import ./repair

pub table Reason | explanation: Str {
  unknown        | "no intact message has that number"
  conflict       | "the files disagree about which message has that number"
  renumbered     | "the numbers may have changed, so repair without --delete, and find its new one"
}

// `number` is as text, since the operator may give one that's too large for any message.
pub data CannotDelete { number: Text, reason: Reason }

// What the files show about the generation that a number is from.
data Evidence {
  told: Generation,  // Clients have had this one, and may have any up to the latest.
  latest: Generation,
  left_out: Set<MessageId>,  // The stored messages that a raise has just left without a number.
  deleted: Set<MessageId>,
  has_lost_numbers: Bool,  // No file says what number some message has in the `told` generation.
}

// Whether the index, a delivery or a change shows that clients have moved on from this generation.
spec fn is_superseded(files: Mailbox, generation: Generation) -> Bool {
  (files.index is some(saved) and saved.counter.generation > generation)
    or files.has_use_after(generation)
}

// Whether the message has had this number, and no other has it in a generation that clients may
// have.
pub spec fn is_meant(files: Mailbox, number: Number, id: MessageId) -> Bool {
  files.store.messages.has(id)
    and (any known: Binding {
      files.states(known) and known.number == number and known.id == id
    })
    and every known: Binding {
      if files.states(known) and known.number == number and known.id != id {
        is_superseded(files, known.generation)
      }
    }
}

// Whether the files give this number to a stored message in this generation, and to no other.
spec fn is_plain(files: Mailbox, generation: Generation, number: Number) -> Bool {
  any meant: Binding {
    files.states(meant)
      and meant.generation == generation
      and meant.number == number
      and files.store.messages.has(meant.id)
      and every known: Binding {
        if files.states(known) and known.generation == generation and known.number == number {
          known.id == meant.id
        }
      }
  }
}

// Returns the stored message that each number means to clients, which may be deleted already.
pub fn find_messages(files: Mailbox, numbers: Set<Number>) -> Map<Number, MessageId> {
  claim if succeeds {
    every number in numbers { result.has(number) }
  }

  claim if succeeds {
    every number, id in result { numbers.has(number) and is_meant(files, number, id) }
  }

  // Without an index, the numbering that clients have may be in any damage that no delivery
  // follows.
  claim if succeeds and not numbers.is_empty() and files.index is none {
    every damage in files.store.condition.damage {
      any _, span in files.store.messages { span.offset > damage.offset }
    }
  }

  claim if numbers.is_empty() { succeeds }
  claim if files.index is some(saved)
      and saved.counter.generation == files.latest_generation()
      and files.store.damaged_numberings.is_empty()
      and every number in numbers { is_plain(files, saved.counter.generation, number) } {
    succeeds
  }

  var found = Map<Number, MessageId>()
  if numbers.is_empty() { return found }

  used = files.used_generation()
  told = max(used, files.index?.counter.generation else used)
  deleted = repair.deleted_messages(files.index, files.journal.changes)
  evidence = Evidence {
    told,
    latest: files.latest_generation(),
    left_out: left_out_by_raise(files),
    has_lost_numbers: has_lost_numbers(files, told, deleted),
    deleted,
  }

  is_raise_hidden = numbering.may_hide_raise(files, evidence.told)
  spec is_settled = files.index?.counter.generation == evidence.latest
  prove if is_settled { evidence.told == evidence.latest }
  prove every known: Binding {
    if files.states(known) { known.generation <= evidence.latest }
  }

  mentions = mentions_of(files, numbers, used)
  rising = numbers.keys().sorted()
  for at, number in rising {
    invariant every done in rising[..at] { found.has(done) }
    invariant every done, id in found { numbers.has(done) and is_meant(files, done, id) }

    prove if is_settled and is_plain(files, evidence.told, number) {
      mentions.get(number) is some(stated) and any meant in stated {
        meant.generation == evidence.told
          and files.store.messages.has(meant.id)
          and every known in stated { known.generation < evidence.told or known.id == meant.id }
      }
    }

    if is_raise_hidden {
      fail CannotDelete { number: "{number}", reason: :renumbered }
    }

    id = evidence.one_meaning(mentions.get(number) else []) catch reason {
      fail CannotDelete { number: "{number}", reason }
    }

    if not files.store.messages.has(id) {
      fail CannotDelete { number: "{number}", reason: :unknown }
    }

    prove is_meant(files, number, id)
    found[number] = id
  }

  found
}

// Returns what the files say about each of the numbers, from a generation on.
fn mentions_of(
  files: Mailbox,
  numbers: Set<Number>,
  from: Generation,
) -> Map<Number, List<Binding>> {
  claim every number, mentions in result {
    every known in mentions { files.states(known) and known.number == number }
  }

  claim every known: Binding {
    if files.states(known) and known.generation >= from and numbers.has(known.number) {
      result.get(known.number) is some(mentions) and mentions.has(known)
    }
  }

  files.bindings()
    .filter(known => known.generation >= from and numbers.has(known.number))
    .group_by(known => known.number)
}

// `mentions` are all of one number. If the latest generation doesn't have it, it may only mean a
// message that was left out, as it is when the same command has raised the generation and stopped.
fn Evidence.one_meaning(self, mentions: [Binding]) -> MessageId fails Reason {
  claim if succeeds {
    (any known in mentions { known.id == result })
      and every known in mentions { known.generation < @told or known.id == result }
  }

  claim if @told == @latest and any meant in mentions {
    meant.generation == @told
      and every known in mentions { known.generation < @told or known.id == meant.id }
  } {
    succeeds and any known in mentions { known.generation == @told and known.id == result }
  }

  current = mentions.filter(known => known.generation >= @told)
  if current.is_empty() {
    gone = mentions.first_where(known => @left_out.has(known.id) and @deleted.has(known.id))
    return gone?.id else fail if @has_lost_numbers { Reason.renumbered } else { Reason.unknown }
  }

  meant = current.first_where(known => known.generation == @told) else fail Reason.renumbered
  if current.first_where(known => known.id != meant.id) is some(other) {
    fail if other.generation == @told { Reason.conflict } else { Reason.renumbered }
  }

  is_current = current.any(known => known.generation == @latest)
  if not is_current and not @left_out.has(meant.id) { fail Reason.renumbered }
  meant.id
}

fn has_lost_numbers(files: Mailbox, generation: Generation, deleted: Set<MessageId>) -> Bool {
  if files.index?.counter.generation == generation { return false }
  stated = files.bindings().filter(known => known.generation == generation)
  numbered = Set.of(stated.map(known => known.id))
  repair.live_messages(files.store, deleted).any(id => not numbered.has(id))
}

// Returns nothing if a number may have been given out since the raise. It could be a lost
// message's, whatever it meant before.
fn left_out_by_raise(files: Mailbox) -> Set<MessageId> {
  counter = numbering.safe_counter(files) else return Set()
  listed = files.store.bindings.filter(known => known.generation == counter.generation)
  highest = listed.map(known => Int(known.number)).max() else 0
  if counter != files.store.counter or counter.next != highest + 1 { return Set() }
  Set.of(files.store.messages.keys()).difference(Set.of(listed.map(known => known.id)))
}
