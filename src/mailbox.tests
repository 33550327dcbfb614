import ./helpers { add_change, binding, healthy, raise }
import ./journal { Action, Change }

test "a torn change shows that a raise was used, but only an intact one stops its being reported" {
  var files = healthy("ab")
  raise(edit files, Moment.from_ms(9000))
  earlier = Counter { generation: 5, next: 3 }
  expect files.used_generation() == 5 and files.before_unused_raise() == earlier

  (message, action) = (binding(9000, 1, 'a'), Action.mark(:add_label("SPAM")))
  files.journal.completable = Change { offset: 0, message, action }
  expect files.used_generation() == 9000 and files.before_unused_raise() == earlier

  files.journal.completable = none
  add_change(edit files, message, action)
  expect files.used_generation() == 9000 and files.before_unused_raise() is none
}
