import ./helpers { add_change, binding, healthy, id_of, raise }
import ./journal { Change }
import ./records { Span }
import ./store { DamagedNumbering }

// Returns the name of the message that a number means, or why it can't be deleted.
fn meaning(files: Mailbox, number: Number) -> Text {
  found = find_messages(files, Set.of([number])) catch refusal { return refusal.reason.name }
  "{Char(found[number][0])}"
}

fn meanings(files: Mailbox) -> Text { [1, 2, 3, 4].map(number => meaning(files, number)).join(" ") }

// In generation 5, a to d are 1 to 4. Then b is deleted, and generation 9000 has the rest as 1
// to 3.
fn renumbered() -> Mailbox {
  var files = healthy("abcd")
  add_change(edit files, binding(5, 2, 'b'), :delete)
  raise(edit files, Moment.from_ms(9000))
  files
}

test "a number means its stored message, deleted or not, with or without an index" {
  var files = healthy("abc")
  add_change(edit files, binding(5, 1, 'a'), :delete)
  if each(true, false) { files.index = none }
  expect meanings(files) == "a b c unknown"

  for name in "ab".bytes { _ = files.store.messages.swap_remove(id_of(name)) }
  expect meanings(files) == "unknown unknown c unknown"
}

test "the lowest number that can't be deleted is the one that's reported" {
  expect find_messages(healthy("abc"), Set.of([9, 2, 7])) fails CannotDelete {
    number: "7",
    reason: :unknown,
  }
}

test "a number that the files disagree about is refused, and no other" {
  var files = healthy("abc")
  add_change(edit files, binding(5, 2, 'z'), :mark(:set_flags(1)))
  expect meanings(files) == "a conflict c unknown"
}

test "the numbers are the new ones once the index or a change shows that a raise finished" {
  var files = renumbered()
  if each(true, false) {
    add_change(edit files, binding(9000, 1, 'a'), :mark(:set_flags(1)))
    files.index = each(none, healthy("abcd").index)
  }

  expect meanings(files) == "a c d unknown"
}

test "a number that an unfinished raise has changed the meaning of is refused" {
  var files = renumbered()
  if each(true, false) { raise(edit files, Moment.from_ms(9500)) }
  files.index = each(none, healthy("abcd").index)
  expect meanings(files) == "a renumbered renumbered renumbered"
}

test "an unfinished raise that left a message out doesn't put its number in doubt" {
  var files = healthy("abc")
  raise(edit files, Moment.from_ms(9000))
  files.store.bindings.retain(known => known != binding(9000, 2, 'b'))
  files.index = each(none, healthy("abc").index)
  expect meanings(files) == "a b c unknown"

  // Then the raise may have finished, and been followed by deliveries that are lost.
  if each(true, false) { files.store.counter.next += 1 } else { files.store.condition.size += 80 }
  expect meanings(files) == "a renumbered c unknown"
}

test "a number that only an unfinished raise gives is refused" {
  var files = renumbered()
  files.index = none
  _ = files.store.messages.swap_remove(id_of('c'))
  files.store.bindings.retain(known => known != binding(5, 3, 'c'))
  expect meaning(files, 3) == "renumbered"
}

test "a deleted message answers to its old number until the server uses the new ones" {
  var files = healthy("ab")
  add_change(edit files, binding(5, 2, 'b'), :delete)
  raise(edit files, Moment.from_ms(9000))
  expect meaning(files, 2) == "b"

  match each(0..4) {
    0 => add_change(edit files, binding(9000, 1, 'a'), :mark(:set_flags(1)))
    1 => _ = files.store.messages.swap_remove(id_of('b'))
    // Number 2 may have gone to a message that was torn, with or without a repair since.
    2 => if edit files.index is some(saved) { saved.counter.next = 3 }
    else => files.store.condition.size += 80
  }

  expect meaning(files, 2) == "unknown"
}

test "no number is trusted if the numbering of a later generation is damaged" {
  var files = healthy("abc")
  files.store.condition.size += 161
  files.store.damaged_numberings = [DamagedNumbering { offset: 300, generation: 5, next: 9 }]
  expect meaning(files, 2) == "b"

  files.store.damaged_numberings[0].generation = 9000
  expect meaning(files, 2) == "renumbered"
}

test "a damaged numbering that the index has seen casts no doubt" {
  var files = healthy("abc")
  files.store.damaged_numberings = [DamagedNumbering { offset: 300, generation: 4, next: 4 }]
  files.store.condition.size += 161
  if edit files.index is some(saved) { saved.store_size += 161 }
  expect meaning(files, 2) == "b"
}

test "without an index, no number is trusted if any damage comes after the last message" {
  var files = healthy("abc")
  files.index = none
  add_change(edit files, binding(5, 3, 'c'), :delete)
  _ = files.store.messages.swap_remove(id_of('b'))
  files.store.condition.damage = [Span { offset: 100, size: 100 }]
  expect meanings(files) == "a unknown c unknown"

  files.store.condition.damage.push(Span { offset: 300, size: 1 })
  expect meanings(files) == "renumbered renumbered renumbered renumbered"
}

test "a torn change that could be completed shows that clients have its generation" {
  var files = renumbered()
  files.index = none
  message = binding(9000, 1, 'a')
  files.journal.completable = Change { offset: 100, message, action: :mark(:add_label("SPAM")) }
  expect meanings(files) == "a c d unknown"
}
