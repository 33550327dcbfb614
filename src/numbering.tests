import ./helpers { add_change, binding, healthy, id_of }
import ./journal { Action, Change }

fn preserve_all(files: Mailbox) -> Numbering { preserve(files, files.store.messages.keys()) }

fn numbering(generation: Generation, next: Number, numbers: [(u8, Number)]) -> Numbering {
  Numbering {
    counter: Counter { generation, next },
    numbers: Map.of(numbers, ((name, number)) => (id_of(name), number)),
  }
}

test "a whole store keeps its numbers, whether the index is current, stale or gone" {
  files = Mailbox { ..healthy("ab"), index: each(healthy("ab").index, healthy("a").index, none) }
  expect preserve_all(files) == numbering(5, 3, [('a', 1), ('b', 2)])
}

test "the index keeps a lost message's number from being given out again" {
  files = Mailbox { ..healthy("a"), index: healthy("abc").index }
  expect preserve_all(files).counter == Counter { generation: 5, next: 4 }
}

test "a torn end retires as many numbers as it could have held" {
  (torn, next) = each((1, 4), (81, 4), (82, 5), (810, 13))
  var files = healthy("ab")
  files.store.condition.size += torn
  if edit files.index is some(saved) { saved.store_size = each(200, 5000) }
  expect preserve_all(files) == numbering(5, next, [('a', 1), ('b', 2)])
}

test "a torn end without a current index may hide any number" {
  var files = Mailbox { ..healthy("ab"), index: each(healthy("a").index, none) }
  files.store.condition.size += 1
  expect preserve_all(files) fails Obstacle.unknown_next
}

test "a damaged numbering shows that the index is stale, unless the index would have led to it" {
  var files = healthy("ab")
  files.store.condition.size += 810
  files.store.damaged_numberings = [DamagedNumbering { offset: 281, generation: 5, next: 4 }]
  expect preserve_all(files).counter == Counter { generation: 5, next: 13 }

  edit lost = files.store.damaged_numberings[0]
  if each(true, false) { lost.next = 5 } else { lost.generation = each(u64(4), 6) }
  expect preserve_all(files) fails Obstacle.unknown_next
}

test "the journal can show that both other files have lost writes" {
  var files = healthy("ab")
  add_change(edit files, each(binding(5, 3, 'c'), binding(6, 1, 'a')), :delete)
  expect preserve_all(files) fails Obstacle.unknown_next
}

test "a torn change's number is no obstacle if the store's torn end retires it" {
  var files = healthy("ab")
  (message, action) = (binding(5, 3, 'c'), Action.mark(:add_label("SPAM")))
  files.journal.completable = Change { offset: 0, message, action }
  expect preserve_all(files) fails Obstacle.unknown_next

  files.store.condition.size += 1
  expect preserve_all(files).counter == Counter { generation: 5, next: 4 }

  files.journal.completable = none
  add_change(edit files, message, action)
  expect preserve_all(files) fails Obstacle.unknown_next
}

test "two messages with one number, or one message with two, is a conflict" {
  expect preserve_all(Mailbox { ..healthy("ab"), index: healthy("ac").index }) fails :conflict

  var files = Mailbox { ..healthy("a"), index: none }
  files.store.counter.next = 3
  add_change(edit files, binding(5, 2, 'a'), :mark(:set_flags(1)))
  expect preserve_all(files) fails :conflict
}

test "an earlier generation's numbers don't count" {
  var files = healthy("ab")
  add_change(edit files, binding(4, each(1, 9), 'b'), :mark(:set_flags(1)))
  expect preserve_all(files) == numbering(5, 3, [('a', 1), ('b', 2)])

  files.index = none
  files.store.bindings[0].generation = 4
  expect preserve_all(files) fails :unnumbered
}

test "a message that comes back can't have its old number" {
  var files = healthy("ab")
  if edit files.index is some(saved) { _ = saved.entries.swap_remove(id_of('a')) }
  expect preserve_all(files) fails :returned
}

test "skipped numbers can't run past the last one" {
  var files = healthy("ab")
  if edit files.index is some(saved) { saved.counter.next = 1 << 62 }
  files.store.condition.size += 1
  expect preserve_all(files) fails :unknown_next
}

test "a new generation follows the clock, unless the clock is behind" {
  (ms, generation) = each((9000, 9000), (5, 6), (-1, 6))
  expect renumber(healthy("abc"), [id_of('a'), id_of('c')], Moment.from_ms(ms))
    == numbering(generation, 3, [('a', 1), ('c', 2)])
}

test "the last generation can't be raised" {
  var files = healthy("a")
  add_change(edit files, binding(1 << 62, 1, 'a'), :delete)
  expect renumber(files, [], Moment.epoch()) fails NoGenerationLeft {}
}
