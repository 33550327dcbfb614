// What could be read of a mailbox's three files.
import ./identity { Binding, Counter, Generation }
import ./index { Index }
import ./journal { Journal }
import ./records { FileKind }
import ./store { Store }

// `index` is none if it's missing or damaged.
pub data Mailbox {
  store: Store,
  journal: Journal = Journal {},
  index: Index? = none,
  missing: List<FileKind> = [],
}

// Whether any of the files says that this number means this message. A torn change counts if
// the next one would complete it, or that would spring a new number on the next repair.
pub spec fn Mailbox.states(self, known: Binding) -> Bool {
  @store.bindings.has(known)
    or @journal.changes.any(change => change.message == known)
    or @journal.completable?.message == known
    or (@index is some(saved)
      and saved.counter.generation == known.generation
      and saved.entries.get(known.id)?.number == known.number)
}

// Whether the files only mention earlier generations.
pub spec fn Mailbox.is_older_than(self, generation: Generation) -> Bool {
  @store.counter.generation < generation
    and (if @index is some(saved) { saved.counter.generation < generation })
    and every known: Binding {
      if @states(known) { known.generation < generation }
    }
}

pub fn Mailbox.bindings(self) -> List<Binding> {
  claim every known: Binding { result.has(known) == @states(known) }

  var stated = @store.bindings + @journal.changes.map(change => change.message)
  if @journal.completable is some(change) { stated.push(change.message) }
  saved = @index else return stated
  generation = saved.counter.generation
  stated + saved.entries.map((id, entry) => Binding { generation, number: entry.number, id })
}

// Returns the latest generation that any of the files mentions.
pub fn Mailbox.latest_generation(self) -> Generation {
  claim not @is_older_than(result)
  claim every later: Generation {
    if later > result { @is_older_than(later) }
  }

  var latest = @store.counter.generation
  if @index is some(saved) { latest = max(latest, saved.counter.generation) }
  stated = @bindings()
  for binding in stated { latest = max(latest, binding.generation) }
  prove every binding in stated { binding.generation <= latest }
  latest
}

// Returns the counter from before the store's last raise, unless the server has made a delivery or
// a change in the raised generation.
pub fn Mailbox.before_unused_raise(self) -> Counter? {
  earlier = try @store.raised_from
  generation = @store.counter.generation
  if @journal.changes.any(change => change.message.generation == generation) { return none }
  earlier
}

// Whether the store or the journal shows that the server has used a later generation than this.
pub spec fn Mailbox.has_use_after(self, generation: Generation) -> Bool {
  (@store.raised_from is none and @store.counter.generation > generation)
    or (any change in @journal.changes { change.message.generation > generation })
    or (@journal.completable is some(torn) and torn.message.generation > generation)
    or any known in @store.bindings {
      @store.is_delivery(known) and @store.messages.has(known.id) and known.generation > generation
    }
}

// Returns the latest generation that the server is known to have used. Clients may never have been
// told of a later one, since the repair that raised it may not have finished.
pub fn Mailbox.used_generation(self) -> Generation {
  claim every earlier: Generation {
    if earlier < result { @has_use_after(earlier) }
  }

  claim not @is_older_than(result)

  var used = @store.counter.generation
  if @store.raised_from is not none {
    delivered = @store.deliveries().values()
    intact = delivered.filter(known => @store.messages.has(known.id))
    used = intact.map(known => known.generation).max() else 1
    prove every known in intact { @store.is_delivery(known) and @store.bindings.has(known) }
  }

  if @journal.completable is some(torn) { used = max(used, torn.message.generation) }

  for change in @journal.changes { used = max(used, change.message.generation) }

  used
}
