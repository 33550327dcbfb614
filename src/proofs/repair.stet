// A rule about two repairs in a row. Nothing here is ever run.
part of repair

// If a repair's index is lost, the next repair still honors it, whatever is left of the journal.
pub fn outlasts_its_index(
  files: Mailbox,
  journal: Journal,
  now: Moment,
  later: Moment,
  wants_new_generation: Bool,
) -> (Index, Index) {
  claim if succeeds {
    (first, second) = result
    not second.counter.is_behind(first.counter) and every id, entry in first.entries {
      second.counter.generation > first.counter.generation
        or every other_id, other in second.entries {
          (other.number == entry.number) == (other_id == id)
        }
    }
  }

  claim succeeds or fails numbering.NoGenerationLeft

  first = plan(files, now, wants_new_generation)
  var stored = copy files.store
  if first.store_payload is some(payload) {
    span = records.Span { offset: stored.condition.size, size: records.header_size + payload.size }
    stored.add(records.Record { span, digest: [0; 32], payload })
    stored.condition.size = first.index.store_size
    stored.condition.intact_end = first.index.store_size
  }

  prove has_copy(stored, first.index)
  left = Mailbox { store: stored, journal }
  (first.index, plan(left, later, false).index)
}
