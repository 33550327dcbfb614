// Decides whether clients can keep the message numbers that they remember.
import ./identity { Binding, Counter, Generation, MessageId, Number }
import ./index { Index }
import ./mailbox { Mailbox }
import ./store { DamagedNumbering, Store }

pub data Numbering { counter: Counter, numbers: Map<MessageId, Number> }

// Why the numbering can't be preserved.
pub table Obstacle | explanation: Str {
  requested        | "--new-generation was given"
  unknown_next     | "there's no telling which numbers have been given out"
  conflict         | "the files disagree about a message's number"
  unnumbered       | "a message has no number in the latest generation"
  returned         | "a message is back that clients were told had gone"
}

pub data NoGenerationLeft {}

// Whether a client that remembers this binding is safe. Either it will see a later generation, or
// its number means the same message as before, or nothing, and won't be given out again.
pub spec fn Numbering.honors(self, known: Binding) -> Bool {
  if known.generation != @counter.generation { return known.generation < @counter.generation }
  known.number < @counter.next
    and every id, number in @numbers { (number == known.number) == (id == known.id) }
}

pub spec fn Numbering.honors_all(self, files: Mailbox) -> Bool {
  every known: Binding {
    if files.states(known) { @honors(known) }
  }
}

// Whether each message has a number to itself, which the next delivery won't take.
pub spec fn Numbering.is_unambiguous(self) -> Bool {
  every id, number in @numbers {
    number < @counter.next
      and every other_id, other in @numbers { other != number or other_id == id }
  }
}

// Whether no binding is beyond the counter, and no two in its generation contradict each other.
pub spec fn all_agree(bindings: [Binding], counter: Counter) -> Bool {
  every a in bindings {
    a.generation < counter.generation
      or (a.generation == counter.generation and a.number < counter.next and every b in bindings {
        b.generation != a.generation or (a.number == b.number) == (a.id == b.id)
      })
  }
}

// Whether a counter is past every number that the journal mentions.
spec fn covers_journal(counter: Counter, files: Mailbox) -> Bool {
  every change in files.journal.changes {
    (change.message.generation, change.message.number) < (counter.generation, counter.next)
  }
}

// Whether a counter leaves a number for each message that the store's damaged end could have held.
// Only an index that's as far on as the other files can say where those numbers start.
pub spec fn is_past_damage(counter: Counter, files: Mailbox) -> Bool {
  damaged = files.store.condition.size - files.store.condition.intact_end
  damaged <= 0
    or (files.index is some(saved)
      and not saved.counter.is_behind(files.store.counter)
      and covers_journal(saved.counter, files)
      and counter.generation == saved.counter.generation
      and (counter.next - saved.counter.next) * 81 >= damaged)
}

// Whether a raised generation is also above those of earlier raises that the files have lost. If
// the clock is no help, it leaves one for each offset at which a damaged numbering could start.
pub spec fn is_past_lost_raises(generation: Generation, files: Mailbox, now: Moment) -> Bool {
  generation >= now.ms()
    and (now.ms() > files.latest_generation()
      or generation > files.store.counter.generation + files.store.damaged_end().size)
}

// Whether there's still a generation to raise to, after one for each damaged byte.
pub spec fn has_generations_left(files: Mailbox) -> Bool {
  files.latest_generation() + files.store.damaged_end().size < 1 << 62
}

// Whether the files agree on a number for each live message, and on which numbers are still free.
pub spec fn can_preserve(files: Mailbox, live: [MessageId]) -> Bool {
  counter = safe_counter(files) else return false
  all_agree(files.bindings(), counter) and every id in live {
    any known in files.bindings() {
      known.id == id and known.generation == counter.generation and not was_dropped(files, known)
    }
  }
}

// Returns the numbering that clients already have, with a number for each of the `live` messages.
pub fn preserve(files: Mailbox, live: [MessageId]) -> Numbering fails Obstacle {
  claim if succeeds { result.honors_all(files) }

  claim if succeeds {
    result.is_unambiguous() and every id in live { result.numbers.has(id) }
  }

  claim if succeeds { safe_counter(files) == result.counter }
  claim if succeeds { all_agree(files.bindings(), result.counter) }
  claim if can_preserve(files, live) { succeeds }
  claim if succeeds {
    every id, number in result.numbers {
      files.states(Binding { generation: result.counter.generation, number, id })
    }
  }

  counter = safe_counter(files) else fail Obstacle.unknown_next
  numbers = agreed_numbers(files.bindings(), counter)
  for id in live {
    number = numbers.get(id) else fail Obstacle.unnumbered
    if was_dropped(files, Binding { generation: counter.generation, number, id }) {
      fail Obstacle.returned
    }
  }

  Numbering { counter, numbers }
}

// Numbers the `live` messages from 1, in a new generation. None gets a number in `skipped`, so that
// a repair which deletes by those numbers can be run again without deleting other messages.
pub fn renumber(
  files: Mailbox,
  live: [MessageId],
  now: Moment,
  skipped: Set<Number> = Set(),
) -> Numbering {
  claim if succeeds {
    result.honors_all(files) and files.is_older_than(result.counter.generation)
  }

  claim if succeeds {
    result.is_unambiguous() and every id in live { result.numbers.has(id) }
  }

  claim if succeeds { is_past_lost_raises(result.counter.generation, files, now) }
  claim if has_generations_left(files) { succeeds }
  claim if succeeds {
    every _, number in result.numbers { not skipped.has(number) }
  }

  // The time is used whenever it will do, since a later raise could fall below one that ran ahead.
  latest = files.latest_generation()
  latest_lost = files.store.counter.generation + files.store.damaged_end().size
  earliest = if now.ms() > latest { now.ms() } else { max(latest, latest_lost) + 1 }
  generation = Generation.of(earliest) else fail NoGenerationLeft {}
  var numbers = Map<MessageId, Number>(), next: Number = 1
  for id in live {
    while skipped.has(next) { next += 1 }
    numbers[id] = next
    next += 1
  }

  Numbering { counter: Counter { generation, next }, numbers }
}

// Returns a counter that's past every number that a client may know, if one can be worked out.
// The store and the index each have a counter, and the later one holds if its file is whole.
pub fn safe_counter(files: Mailbox) -> Counter? {
  claim if result is some(counter) { not counter.is_behind(files.store.counter) }
  claim if result is some(counter) and files.index is some(saved) {
    not counter.is_behind(saved.counter)
  }

  claim if result is some(counter) { is_past_damage(counter, files) }

  // Either a store whose end is intact, or an index that nothing shows to be stale, is enough.
  claim if files.store.condition.intact_end == files.store.condition.size
      and files.store.damaged_numberings.is_empty() {
    result is not none
  }

  claim if files.index is some(saved)
      and not saved.counter.is_behind(files.store.counter)
      and covers_journal(saved.counter, files)
      and files.store.damaged_numberings.is_empty()
      and saved.counter.next + files.store.condition.size <= 1 << 62 {
    result is not none
  }

  // A generation isn't kept if what's left of a newer numbering gives another.
  claim if result is some(counter)
      and files.store.has_damaged_end()
      and files.index is some(saved) {
    every lost in files.store.damaged_numberings {
      lost.offset < saved.store_size or lost.generation == counter.generation
    }
  }

  if files.index is some(saved) and not saved.counter.is_behind(files.store.counter) {
    if files.store.has_damaged_end() and files.journal.is_ahead_of(saved.counter) { return none }
    if files.store.damaged_numberings.any(lost => is_newer_than_index(lost, files.store, saved)) {
      return none
    }

    // In case the index is stale, this skips as many numbers as the damaged end could have held.
    // The size in the index doesn't excuse any of it, since the store may have been cut since.
    next = try Number.of(saved.counter.next + room_for_messages(files.store.damaged_end().size))
    return Counter { ..saved.counter, next }
  }

  if files.store.has_damaged_end() { none } else { files.store.counter }
}

fn room_for_messages(bytes: Size) -> Size { bytes.ceil_div(store.min_message_size) }

// Whether this numbering is newer than the index, and isn't one that a repair with that index could
// have written. If the index has another message in its place, the store was cut in between.
pub fn is_newer_than_index(lost: DamagedNumbering, stored: Store, saved: Index) -> Bool {
  is_same_generation = lost.generation == u64(saved.counter.generation)
  next = saved.counter.next + room_for_messages(max(lost.offset - stored.condition.intact_end, 0))
  if is_same_generation and u64(saved.counter.next) <= lost.next <= u64(next) { return false }

  lost.offset >= saved.store_size or saved.entries.any((_, entry) => {
    // A message whose type is damaged reads like a numbering, with its own number as the next.
    is_this_message = is_same_generation and lost.next == u64(entry.number)
    0 <= lost.offset - entry.span.offset < entry.span.size and not is_this_message
  })
}

// Returns the numbers that the bindings give in the counter's generation.
fn agreed_numbers(bindings: [Binding], counter: Counter) -> Map<MessageId, Number> fails Obstacle {
  claim if succeeds {
    numbering = Numbering { counter, numbers: result }
    numbering.is_unambiguous() and every known in bindings { numbering.honors(known) }
  }

  claim if succeeds {
    every known in bindings {
      if known.generation == counter.generation { result.get(known.id) == known.number }
    }
  }

  claim if succeeds {
    every id, number in result {
      bindings.has(Binding { generation: counter.generation, number, id })
    }
  }

  claim succeeds == all_agree(bindings, counter)

  var numbers = Map<MessageId, Number>(), owners = Map<Number, MessageId>()
  for at, Binding { generation, number, id } in bindings {
    invariant every held, owner in owners { numbers.get(owner) == held }
    invariant every owner, held in numbers {
      held < counter.next
        and owners.get(held) == owner
        and bindings[..at].has(Binding { generation: counter.generation, number: held, id: owner })
    }

    invariant every known in bindings[..at] {
      known.generation < counter.generation
        or (known.generation == counter.generation and numbers.get(known.id) == known.number)
    }

    if generation < counter.generation { continue }

    // A binding beyond the counter shows that the counter's file has lost its latest writes.
    if generation > counter.generation or number >= counter.next { fail Obstacle.unknown_next }
    if numbers.get(id) is some(known) {
      if known == number { continue }
      fail Obstacle.conflict
    }

    if owners.has(number) { fail Obstacle.conflict }
    numbers[id] = number
    owners[number] = id
  }

  numbers
}

// Whether an earlier repair left this message out. Clients only ask for numbers above those that
// they've seen, so they'd never notice it under its old number.
fn was_dropped(files: Mailbox, message: Binding) -> Bool {
  saved = files.index else return false
  saved.counter.generation == message.generation
    and message.number < saved.counter.next
    and not saved.entries.has(message.id)
}
