// A rule about a repair that deletes by number. Nothing here is ever run.
part of deleting

pub fn deletes_no_other(
  files: Mailbox,
  numbers: Set<Number>,
  now: Moment,
  wants_new_generation: Bool,
) -> Index {
  // A stored message is only left out if it was deleted, or if one of the numbers means it.
  claim if succeeds {
    every id, _ in files.store.messages {
      result.entries.has(id)
        or repair.was_deleted(files.index, files.journal.changes, id)
        or any number in numbers { is_meant(files, number, id) }
    }
  }

  // Afterwards no message has any of the numbers, even if the generation was raised.
  claim if succeeds {
    every _, entry in result.entries { not numbers.has(entry.number) }
  }

  targets = find_messages(files, numbers)
  fresh = repair.plan(files, now, wants_new_generation, targets).index
  prove not is_superseded(files, fresh.counter.generation)
  prove every id, entry in fresh.entries {
    if targets.get(entry.number) is some(meant) { meant == id }
  }

  prove every _, id in targets { targets.values().has(id) and not fresh.entries.has(id) }
  fresh
}
