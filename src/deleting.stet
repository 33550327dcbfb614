// Works out which messages the operator means by the numbers that a repair is to delete.
part proofs/deleting

import ./identity { Binding, Generation, MessageId, Number }
import ./index { Index }
import ./mailbox { Mailbox }
import ./numbering
import ./repair
import ./store { Store }

pub table Reason | explanation: Str {
  unknown        | "no intact message has that number"
  conflict       | "the files disagree about which message has that number"
  renumbered     | "the numbers may have changed, so repair without --delete, and find its new one"
}

// `number` is as text, since the operator may give one that's too large for any message.
pub data CannotDelete { number: Text, reason: Reason }

// All that the files show about some numbers. Clients have one of the generations from
// `oldest_held` to `latest`, and those only differ if a raise may not have finished.
data Evidence {
  stored: read Store,
  mentions: Map<Number, List<Binding>>,  // What each has meant since the server last wrote.
  oldest_held: Generation,
  latest: Generation,
  may_hide_raise: Bool,  // Clients may have a still later generation, whose numbering is damaged.
  has_lost_numbers: Bool,  // No file says what number some message has in `oldest_held`.
  left_out: Set<MessageId>,  // The stored messages that a raise has just left without a number.
  deleted: Set<MessageId>,
}

// Whether the index, a delivery or a change shows that clients have moved on from this generation.
spec fn is_superseded(files: Mailbox, generation: Generation) -> Bool {
  (files.index is some(saved) and saved.counter.generation > generation)
    or files.has_use_after(generation)
}

// Whether the message has had this number, and no other has it in a generation that clients may
// have.
pub spec fn is_meant(files: Mailbox, number: Number, id: MessageId) -> Bool {
  files.store.messages.has(id)
    and (any known: Binding {
      files.states(known) and known.number == number and known.id == id
    })
    and every known: Binding {
      if files.states(known) and known.number == number and known.id != id {
        is_superseded(files, known.generation)
      }
    }
}

// Whether the files give this number to a stored message in this generation, and to no other.
spec fn is_plain(files: Mailbox, generation: Generation, number: Number) -> Bool {
  any meant: Binding {
    files.states(meant)
      and meant.generation == generation
      and meant.number == number
      and files.store.messages.has(meant.id)
      and every known: Binding {
        if files.states(known) and known.generation == generation and known.number == number {
          known.id == meant.id
        }
      }
  }
}

// Returns the stored message that each number means to clients, which may be deleted already.
pub fn find_messages(files: Mailbox, numbers: Set<Number>) -> Map<Number, MessageId> {
  claim if succeeds {
    every number in numbers { result.has(number) }
  }

  claim if succeeds {
    every number, id in result { numbers.has(number) and is_meant(files, number, id) }
  }

  // Without an index, the numbering that clients have may be in any damage that no delivery
  // follows.
  claim if succeeds and not numbers.is_empty() and files.index is none {
    every damage in files.store.condition.damage {
      any _, span in files.store.messages { span.offset > damage.offset }
    }
  }

  claim if numbers.is_empty() { succeeds }
  claim if files.index is some(saved)
      and saved.counter.generation == files.latest_generation()
      and files.store.damaged_numberings.is_empty()
      and every number in numbers { is_plain(files, saved.counter.generation, number) } {
    succeeds
  }

  var found = Map<Number, MessageId>()
  rising = numbers.keys().sorted()
  lowest = rising.first() else return found

  // A hidden raise puts every number in doubt. Otherwise each is judged by itself.
  evidence = Evidence(files, numbers)
  if evidence.may_hide_raise {
    fail CannotDelete { number: "{lowest}", reason: :renumbered }
  }

  for at, number in rising {
    invariant every done in rising[..at] { found.has(done) }
    invariant every done, id in found { numbers.has(done) and is_meant(files, done, id) }

    prove if evidence.oldest_held == evidence.latest and is_plain(files, evidence.latest, number) {
      evidence.is_clear(number)
    }

    id = evidence.meaning(number) catch reason { fail CannotDelete { number: "{number}", reason } }
    prove is_meant(files, number, id)
    found[number] = id
  }

  found
}

fn Evidence.new(files: Mailbox, numbers: Set<Number>) -> Evidence {
  claim identical(result.stored, files.store)
  claim every number, stated in result.mentions {
    every known in stated {
      files.states(known) and known.number == number and known.generation <= result.latest
    }
  }

  claim every known: Binding {
    if files.states(known)
        and known.generation >= result.oldest_held
        and numbers.has(known.number) {
      result.mentions.get(known.number) is some(stated) and stated.has(known)
    }
  }

  // Clients have moved on to the index's generation even if the server has written nothing in it.
  // The numbers from before it still matter then, since the same command may be run again.
  last_written = files.used_generation()
  oldest_held = max(last_written, files.index?.counter.generation else last_written)
  deleted = repair.deleted_messages(files.index, files.journal.changes)
  Evidence {
    stored: files.store,
    mentions: mentions_of(files, numbers, from: last_written),
    oldest_held,
    latest: files.latest_generation(),
    may_hide_raise: may_hide_raise(files, oldest_held),
    has_lost_numbers: has_lost_numbers(files, oldest_held, deleted),
    left_out: left_out_by_raise(files),
    deleted,
  }
}

// Whether there's just one generation that clients can have, and the number has one meaning in it.
spec fn Evidence.is_clear(self, number: Number) -> Bool {
  @oldest_held == @latest and @mentions.get(number) is some(stated) and any meant in stated {
    meant.generation == @latest
      and @stored.messages.has(meant.id)
      and every known in stated { known.generation < @latest or known.id == meant.id }
  }
}

fn Evidence.meaning(self, number: Number) -> MessageId fails Reason {
  claim if succeeds {
    @stored.messages.has(result)
      and @mentions.get(number) is some(stated)
      and (any known in stated { known.id == result })
      and every known in stated { known.generation < @oldest_held or known.id == result }
  }

  claim if @is_clear(number) { succeeds }

  mentions = @mentions.get(number) else []
  held = mentions.filter(known => known.generation >= @oldest_held)
  if held.is_empty() {
    // A deleted message answers to its old number until the server uses the raise that left it out.
    gone = mentions.first_where(known => @left_out.has(known.id) and @deleted.has(known.id))
    if gone is some(known) and @stored.messages.has(known.id) { return known.id }

    // A number that no file gives may be one that was lost with its numbering.
    fail if @has_lost_numbers { Reason.renumbered } else { Reason.unknown }
  }

  // Clients may not know a number that only an unfinished raise gives.
  meant = held.first_where(known => known.generation == @oldest_held) else fail Reason.renumbered

  // No other message may have it, in that generation or in any later one.
  if held.first_where(known => known.id != meant.id) is some(other) {
    fail if other.generation == @oldest_held { Reason.conflict } else { Reason.renumbered }
  }

  // The message has to have it still, unless the raise left it out, as a stopped --delete does.
  is_current = held.any(known => known.generation == @latest)
  if not is_current and not @left_out.has(meant.id) { fail Reason.renumbered }

  // A message that's been damaged or compacted away can't be deleted.
  if not @stored.messages.has(meant.id) { fail Reason.unknown }
  meant.id
}

// Returns what the files say about each of the numbers, from a generation on.
fn mentions_of(
  files: Mailbox,
  numbers: Set<Number>,
  from: Generation,
) -> Map<Number, List<Binding>> {
  claim every number, mentions in result {
    every known in mentions { files.states(known) and known.number == number }
  }

  claim every known: Binding {
    if files.states(known) and known.generation >= from and numbers.has(known.number) {
      result.get(known.number) is some(mentions) and mentions.has(known)
    }
  }

  files.bindings()
    .filter(known => known.generation >= from and numbers.has(known.number))
    .group_by(known => known.number)
}

// Whether damage may hide a raise from this generation. Without an index, only a later delivery
// rules that out, whatever the damage looks like.
fn may_hide_raise(files: Mailbox, generation: Generation) -> Bool {
  saved = files.index else return files.store.has_damage_after_messages()
  files.store.damaged_numberings.any(lost => {
    numbering.is_newer_than_index(lost, files.store, saved) and lost.generation != u64(generation)
  })
}

fn has_lost_numbers(files: Mailbox, generation: Generation, deleted: Set<MessageId>) -> Bool {
  if files.index?.counter.generation == generation { return false }
  stated = files.bindings().filter(known => known.generation == generation)
  numbered = Set.of(stated.map(known => known.id))
  repair.live_messages(files.store, deleted).any(id => not numbered.has(id))
}

// Returns nothing if a number may have been given out since the raise. It could be a lost
// message's, whatever it meant before.
fn left_out_by_raise(files: Mailbox) -> Set<MessageId> {
  counter = numbering.safe_counter(files) else return Set()
  listed = files.store.bindings.filter(known => known.generation == counter.generation)
  highest = listed.map(known => Int(known.number)).max() else 0
  if counter != files.store.counter or counter.next != highest + 1 { return Set() }
  Set.of(files.store.messages.keys()).difference(Set.of(listed.map(known => known.id)))
}
