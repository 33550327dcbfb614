// What could be read of a mailbox's three files.
import ./identity { Binding, Counter, Generation }
import ./index { Index }
import ./journal { Journal }
import ./records { FileKind }
import ./store { Store }

// `index` is none if it's missing or damaged.
pub data Mailbox {
  store: Store,
  journal: Journal = Journal {},
  index: Index? = none,
  missing: List<FileKind> = [],
}

// Whether any of the files says that this number means this message.
pub spec fn Mailbox.states(self, known: Binding) -> Bool {
  @store.bindings.has(known)
    or @journal.states(known)
    or (@index is some(saved)
      and saved.counter.generation == known.generation
      and saved.entries.get(known.id)?.number == known.number)
}

// Whether the files only mention earlier generations.
pub spec fn Mailbox.is_older_than(self, generation: Generation) -> Bool {
  @store.counter.generation < generation
    and (if @index is some(saved) { saved.counter.generation < generation })
    and every known: Binding {
      if @states(known) { known.generation < generation }
    }
}

pub fn Mailbox.bindings(self) -> List<Binding> {
  claim every known: Binding { result.has(known) == @states(known) }

  stated = @store.bindings + @journal.bindings()
  saved = @index else return stated
  generation = saved.counter.generation
  stated + saved.entries.map((id, entry) => Binding { generation, number: entry.number, id })
}

// Returns the latest generation that any of the files mentions.
pub fn Mailbox.latest_generation(self) -> Generation {
  claim not @is_older_than(result)
  claim every later: Generation {
    if later > result { @is_older_than(later) }
  }

  var latest = @store.counter.generation
  if @index is some(saved) { latest = max(latest, saved.counter.generation) }
  stated = @bindings()
  for binding in stated { latest = max(latest, binding.generation) }
  prove every binding in stated { binding.generation <= latest }
  latest
}

// Whether the store or the journal shows that the server has used a later generation than this.
pub spec fn Mailbox.has_use_after(self, generation: Generation) -> Bool {
  (@store.raised_from is none and @store.counter.generation > generation)
    or (any change in @journal.changes { change.message.generation > generation })
    or (@journal.completable is some(torn) and torn.message.generation > generation)
    or any known in @store.bindings {
      @store.is_delivery(known) and @store.messages.has(known.id) and known.generation > generation
    }
}

// Returns the latest generation that the server is known to have used, by a delivery or a change.
// Clients may never have been told of a later one, since the repair that raised it may not have
// finished. The completable change counts, so that a repair which deletes a number and completes
// that change reads the number as its rerun will.
pub fn Mailbox.used_generation(self) -> Generation {
  claim every earlier: Generation {
    if earlier < result { @has_use_after(earlier) }
  }

  claim not @is_older_than(result)

  max(@store.used_generation(), @journal.used_generation(counts_completable: true))
}

// Returns the counter from before the store's last raise, if the server hasn't used that raise. A
// repair that finds no index then reports the raise again.
//
// This is `used_generation`'s question, asked of one generation, so `raised_from` answers for the
// store. The completable change is left out on purpose: counting it would turn such a report into
// "kept", and a raise that's reported once too often does no harm.
pub fn Mailbox.before_unused_raise(self) -> Counter? {
  earlier = try @store.raised_from
  is_used = @journal.used_generation(counts_completable: false) >= @store.counter.generation
  if is_used { none } else { earlier }
}
