import ./helpers { add_change, binding, healthy, id_of, raise }
import ./marks { Edit }

const now = Moment.from_ms(9000)

fn numbering(generation: Int, next: Int, numbers: [(Int, u8)] = []) -> List<u8> {
  counter = Counter { generation, next }
  store.numbering_payload(
    counter,
    numbers.map(((number, name)) => (identity.Number(number), id_of(name))),
  )
}

test "the remaining messages close up, and keep their numbers" {
  var files = healthy("abc")
  add_change(edit files, binding(5, 2, 'b'), :delete)
  made = plan(files, now)
  expect made.index.entries.map((id, entry) => (id, Int(entry.number), Int(entry.span.offset)))
    == [(id_of('a'), 1, 81), (id_of('c'), 3, 181)]
  expect made.opening == numbering(5, 4) and made.closing is none and made.index.store_size == 281
  expect made.removed == [Span { offset: 100, size: 100 }] and made.index.deleted.has(id_of('b'))
}

test "the store still ends with its counter when the last message is removed" {
  var files = healthy("ab")
  add_change(edit files, binding(5, 2, 'b'), :delete)
  made = plan(files, now)
  expect made.closing == numbering(5, 3, [(1, 'a')]) and made.index.store_size == 81 + 100 + 121
}

test "a raise keeps its numbering, and stays a raise until the server has used it" {
  var files = healthy("abc")
  add_change(edit files, binding(5, 1, 'a'), :delete)
  raise(edit files, now)
  closing = numbering(9000, 3, [(1, 'b'), (2, 'c')])
  expect plan(files, now).opening == numbering(5, 4) and plan(files, now).closing == closing

  // This change is dropped, so the store has to show that the generation is in use.
  add_change(edit files, binding(9000, 1, 'b'), :mark(:clear_flags(1)))
  expect plan(files, now).opening == numbering(9000, 3) and plan(files, now).closing == closing
}

test "the journal keeps one change for a deletion, for the flags and for each label" {
  var files = healthy("abc")
  (a, b, c) = (binding(5, 1, 'a'), binding(5, 2, 'b'), binding(5, 3, 'c'))
  for step in [Edit.set_flags(0x81), :add_label("junk"), :set_flags(6), :add_label("tax")] {
    for message in [a, b, c] { add_change(edit files, message, :mark(step)) }
  }

  for _ in 0..2 { add_change(edit files, a, :delete) }
  add_change(edit files, b, :mark(:clear_flags(2)))
  for step in [Edit.clear_flags(0xff), :remove_label("junk"), :remove_label("tax")] {
    add_change(edit files, c, :mark(step))
  }

  expect plan(files, now).changes == [
    (a, Action.delete),
    (b, :mark(:set_flags(0x85))),
    (b, :mark(:add_label("junk"))),
    (b, :mark(:add_label("tax"))),
  ]
}

test "a message that isn't stored only keeps a deletion, if the journal names it at all" {
  var files = healthy("")
  files.store.counter.next = 4
  files.index = Index { counter: files.store.counter, deleted: Set.of([id_of('a'), id_of('b')]) }
  add_change(edit files, binding(5, 1, 'a'), :mark(:set_flags(1)))
  add_change(edit files, binding(5, 3, 'c'), :mark(:set_flags(1)))
  made = plan(files, now)
  expect made.changes == [(binding(5, 1, 'a'), Action.delete)]
  expect made.index.deleted.size == 2 and made.removed.is_empty()
}
