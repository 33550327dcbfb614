// What could be read of a mailbox's three files.
import ./identity { Binding, Generation }
import ./index { Index }
import ./journal { Journal }
import ./store { Store }

// `index` is none if it's missing or damaged.
pub data Mailbox { store: Store, journal: Journal = Journal {}, index: Index? = none }

// Returns every statement, in any of the files, about what a number means.
pub fn Mailbox.bindings(self) -> List<Binding> {
  claim every binding in @store.bindings { result.has(binding) }
  claim every change in @journal.changes { result.has(change.message) }
  claim if @index is some(saved) {
    every id, entry in saved.entries {
      result.has(Binding { generation: saved.counter.generation, number: entry.number, id })
    }
  }

  stated = @store.bindings + @journal.changes.map(change => change.message)
  saved = @index else return stated
  generation = saved.counter.generation
  stated + saved.entries.map((id, entry) => Binding { generation, number: entry.number, id })
}

// Returns the latest generation that any of the files mentions.
pub fn Mailbox.latest_generation(self) -> Generation {
  claim result >= @store.counter.generation
  claim if @index is some(saved) { result >= saved.counter.generation }
  claim every binding in @bindings() { result >= binding.generation }

  var latest = @store.counter.generation
  if @index is some(saved) { latest = max(latest, saved.counter.generation) }
  for binding in @bindings() { latest = max(latest, binding.generation) }
  latest
}
