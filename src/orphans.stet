// An orphan is a target's number that the old index has and the store lacks, as when a raise's
// numbering is damaged. It has to outlast that index, or the same command would be refused the next
// time. The store gets it if its generation goes on, since a change in that generation would pass
// for the server's. Otherwise the journal gets it, as the number in the target's deletion.
part of repair

spec fn is_orphan(files: Mailbox, targets: Map<Number, MessageId>, known: Binding) -> Bool {
  targets.get(known.number) == known.id
    and files.index is some(saved)
    and saved.counter.generation == known.generation
    and saved.entries.get(known.id)?.number == known.number
    and not files.store.bindings.has(known)
}

// Whether a change that a repair adds may name its message like this. It mentions no new number,
// and can't pass for the server's having used the fresh index's generation.
spec fn is_safe_name(
  files: Mailbox,
  fresh: Index,
  targets: Map<Number, MessageId>,
  name: Binding,
) -> Bool {
  files.store.is_delivery(name)
    or (is_orphan(files, targets, name) and name.generation < fresh.counter.generation)
}

fn orphans_for_store(
  files: Mailbox,
  generation: Generation,
  targets: Map<Number, MessageId>,
) -> List<(Number, MessageId)> {
  claim every pair: (Number, MessageId) {
    result.has(pair)
      == is_orphan(files, targets, Binding { generation, number: pair.0, id: pair.1 })
  }

  if files.index?.counter.generation != generation { return [] }
  orphans(files, targets).map(known => (known.number, known.id))
}

fn orphans_for_journal(
  files: Mailbox,
  generation: Generation,
  targets: Map<Number, MessageId>,
) -> List<Binding> {
  claim every known: Binding {
    result.has(known) == (is_orphan(files, targets, known) and known.generation < generation)
  }

  is_over = files.index is some(saved) and saved.counter.generation < generation
  if is_over { orphans(files, targets) } else { [] }
}

fn orphans(files: Mailbox, targets: Map<Number, MessageId>) -> List<Binding> {
  claim every known: Binding { result.has(known) == is_orphan(files, targets, known) }

  saved = files.index else return []
  stored = Set.of(files.store.bindings.filter(known => targets.has(known.number)))
  targets
    .map((number, id) => Binding { generation: saved.counter.generation, number, id })
    .filter(known => saved.entries.get(known.id)?.number == known.number and not stored.has(known))
}
