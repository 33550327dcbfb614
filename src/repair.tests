import ./helpers { add_change, binding, healthy, id_of }
import ./identity { Counter }

const now = Moment.from_ms(9000)

fn numbers(made: Plan) -> List<(Char, Int)> {
  made.index.entries.map((id, entry) => (Char(id[0]), Int(entry.number)))
}

fn marks_of(made: Plan, name: u8) -> Marks? { made.index.entries.get(id_of(name))?.marks }

test "a healthy mailbox gets the index that it had" {
  files = healthy("abc")
  made = plan(files, now, false)
  expect files.index == made.index and made.obstacle is none and made.store_payload is none
}

test "a deletion follows its message into a new generation, and not its number" {
  var files = healthy("abc")
  add_change(edit files, binding(5, 1, 'a'), :delete)
  expect numbers(plan(files, now, false)) == [('b', 2), ('c', 3)]

  raised = plan(files, now, true)
  expect raised.obstacle == :requested and numbers(raised) == [('b', 1), ('c', 2)]
  expect numbers(plan(Mailbox { ..files, index: raised.index }, now, false)) == numbers(raised)
}

test "a deletion outlasts its journal record" {
  var files = healthy("ab")
  add_change(edit files, binding(5, 1, 'a'), :delete)
  without_journal = Mailbox { store: files.store, index: plan(files, now, false).index }
  expect numbers(plan(without_journal, now, false)) == [('b', 2)]
}

test "marks are replayed in order, with or without an index or a new generation" {
  var files = healthy("ab")
  if each(true, false) { files.index = none }
  add_change(edit files, binding(5, 1, 'a'), :mark(:add_label("home")))
  add_change(edit files, binding(5, 2, 'b'), :mark(:set_flags(3)))
  add_change(edit files, binding(5, 1, 'a'), :mark(:add_label("work")))
  add_change(edit files, binding(5, 1, 'a'), :mark(:remove_label("home")))
  made = plan(files, now, each(true, false))
  expect marks_of(made, 'a') == Marks { labels: Set.of(["work"]) }
  expect marks_of(made, 'b') == Marks { flags: 3 }
}

test "a change isn't made again when the one that undid it has been damaged" {
  var files = healthy("a")
  add_change(edit files, binding(5, 1, 'a'), :mark(:add_label("junk")))
  add_change(edit files, binding(5, 1, 'a'), :mark(:remove_label("junk")))
  files.index = plan(files, now, false).index
  _ = files.journal.changes.pop()
  expect marks_of(plan(files, now, false), 'a') == Marks {}
}

test "a message that comes back gets its marks from the whole journal" {
  var files = healthy("a")
  add_change(edit files, binding(5, 1, 'a'), :mark(:set_flags(1)))
  files.index = plan(Mailbox { ..files, store: healthy("").store }, now, false).index
  made = plan(files, now, false)
  expect made.obstacle == :returned and marks_of(made, 'a') == Marks { flags: 1 }
}

test "the store is told the numbering when it has lost track of it" {
  var files = healthy("ab")
  if each(true, false) { files.store.counter.next = 2 } else { _ = files.store.bindings.pop() }
  made = plan(files, now, false)
  counter = Counter { generation: 5, next: 3 }
  payload = store.numbering_payload(counter, [(1, id_of('a')), (2, id_of('b'))])
  expect made.obstacle is none and made.store_payload == payload
  expect made.index.store_size == 200 + records.header_size + payload.size
}

fn targets(pairs: [(Number, u8)]) -> Map<Number, MessageId> {
  Map.of(pairs, ((number, name)) => (number, id_of(name)))
}

test "a named message is deleted as if by its user, unless it already was" {
  var files = healthy("abc")
  if each(true, false) { files.index = none }
  add_change(edit files, binding(5, 1, 'a'), :delete)
  made = plan(files, now, false, targets([(1, 'a'), (3, 'c')]))
  expect made.changes == [(binding(5, 3, 'c'), Action.delete)]
    and made.newly_deleted == targets([(3, 'c')])

  add_change(edit files, binding(5, 3, 'c'), :delete)
  expect made.index == Index { ..plan(files, now, false).index, journal_size: 100 + 113 }
}

test "a raise gives no message a number that was named" {
  var files = healthy("abcde")
  add_change(edit files, binding(5, 1, 'a'), :delete)
  made = plan(files, now, true, targets([(1, 'a'), (2, 'b'), (4, 'd')]))
  expect numbers(made) == [('c', 3), ('e', 5)] and made.index.counter.next == 6

  last = plan(files, now, true, targets([(5, 'e')]))
  expect numbers(last) == [('b', 1), ('c', 2), ('d', 3)] and last.index.counter.next == 4
}

test "a message that's back doesn't raise the generation if it's named" {
  var files = healthy("ab")
  if edit files.index is some(saved) { _ = saved.entries.swap_remove(id_of('b')) }
  expect plan(files, now, false).obstacle == :returned
  expect plan(files, now, false, targets([(2, 'b')])).obstacle is none
}

test "a named number that only the index has is recorded, though nothing else needs a numbering" {
  var files = healthy("abc")
  files.store.bindings[1] = binding(4, 7, 'b')
  kept = plan(files, now, false, targets([(2, 'b')]))
  listed: List<(Number, MessageId)> = [(1, id_of('a')), (3, id_of('c')), (2, id_of('b'))]
  expect kept.store_payload == store.numbering_payload(kept.index.counter, listed)
  expect kept.changes == [(binding(4, 7, 'b'), Action.delete)]

  raised = plan(files, now, true, targets([(2, 'b')]))
  expect raised.store_payload
    == store.numbering_payload(raised.index.counter, raised.index.numbers())
  expect raised.changes == [(binding(5, 2, 'b'), Action.delete)]
}
