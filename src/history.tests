// Runs a mailbox through histories of deliveries, changes, crashes, repairs and compactions, and
// checks the rules in NOTES.md against what its clients were told. The model and the checks are in
// history/, where steps.tests is the place to start.
import server/scenarios
import ./history/dice { Dice }
import ./history/harms { Crash, Delivery, Harm }
import ./history/model { digest_at, generation_at, head_size, size_at, type_at }
import ./history/steps {
  Run, Step, completable_label, completable_labels, live_through, plain_labels,
}

const message_size = head_size + 7  // A record whose text is like "mail 0."

// A byte that's well inside each of these fields of a record.
const in_mailbox_id = 10
const in_digest = digest_at + 27
const in_generation = generation_at + 5

const ahead_of_clock = 1 << 60  // A generation that the time won't reach.

// Brings back the index from the third delivery, which is just before a history's own steps.
const starting_index: Harm = :stale(2)

// Each leaves the store with another kind of end.
const pasts: List<List<Step>> = [
  [],
  [:raise],
  [:raise, :deliver],
  [:crash(Crash { delivery: :torn(in_generation) })],
]

// Leaves only the first of seven messages, so that later records lie where old indexes have mail.
const lose_six_messages =
  List.filled(4, Step.deliver) + [Step.one_fault(:store, :cut(6 * message_size - 1))]

// These end as a record of the store starts, so the next record could complete a torn message.
const endings: List<Text> = ["M", "MB", "MBS1\u{7}"]

test "the rules hold through any history" (steps: List<Step>) with scenarios {
  set_time_limit(120s)
  live_through(steps)
}

// Crashes that harm the store and the index.

test "the rules hold through a long run of crashes" (seed: Int) with scenarios {
  set_time_limit(120s)
  var dice = Dice(seed), steps = List<Step>()
  for _ in 0..8 {
    pick = dice.byte()
    steps.push(:deliver)
    steps.push(dice.one_of<Step>([
      :deliver,
      :delete(pick),
      :flag(pick, pick, true),
      :catch_up,
      :raise,
    ]))
    for _ in 0..dice.one_to(2) { steps.push(:crash(dice.crash_near_end())) }
  }

  live_through(steps)
}

// Nothing is cut here, since only the clock can make up for a numbering that has left no trace.
test "the rules hold in generations that are ahead of the clock" (seed: Int) with scenarios {
  set_time_limit(120s)
  var dice = Dice(seed), steps = List<Step>()
  for _ in 0..8 {
    steps.push(dice.one_of<Step>([:deliver, :raise]))
    for _ in 0..dice.one_to(3) {
      harm: Harm = :last_record_changed(dice.byte())
      steps.push(:crash(Crash { ..dice.crash_near_end(), store: harm }))
    }
  }

  live_through(steps, generation: ahead_of_clock)
}

// Generated steps seldom aim at the store's end and at a recent index together.
test "the rules hold when the store's end and the index are both harmed" with scenarios {
  set_time_limit(120s)
  earlier = each(pasts)

  // The longer cut takes a whole message, and the end of the record before it.
  crash = Crash {
    delivery: each<Delivery>(:idle, :torn(in_mailbox_id), :torn(head_size + 4), :unindexed),
    store: each<Harm>(
      :unharmed,
      :last_record_changed(in_generation),
      :cut(0),
      :cut(message_size + 12),
      :last_record_gone,
    ),
    index: each<Harm>(:removed, :stale(0), :stale(1), :stale(2), :stale(3)),
  }

  live_through(earlier + [:crash(crash), :one_fault(:index, :removed), :deliver])
}

test "the rules hold when only the journal remembers a delivery" with scenarios {
  set_time_limit(120s)
  pick = u8(each(1..5))

  // Each cut is about half a message longer than the last, so they reach four messages.
  crash = Crash {
    store: :cut(u16(each(0..8) * 40)),
    index: each<Harm>(:removed, :stale(1), :stale(2), :stale(3)),
  }

  live_through([:deliver, :deliver, :flag(pick, 1, true), :crash(crash), :deliver])
}

test "the rules hold when the server carries on after a stopped raise" (seed: Int) with scenarios {
  set_time_limit(120s)
  var dice = Dice(seed), steps = List<Step>()
  for _ in 0..4 {
    steps.push(:deliver)
    for _ in 0..6 {
      pick = dice.byte()
      steps.push(dice.one_of<Step>([
        :stop_raise,
        :stop_raise,
        :deliver,
        :deliver,
        :delete(pick),
        :delete(pick),
        :flag(pick, 1, true),
        dice.one_of<Step>([:raise, :compact, :catch_up]),
      ]))
    }

    (pick, at) = (dice.byte(), dice.offset())
    crash = dice.one_of<Crash>([
      Crash {},
      Crash { index: :removed },
      Crash { store: :changed(at), index: :removed },
      dice.crash_near_end(),
    ])
    steps.push(dice.maybe_deleting(pick, crash))
  }

  live_through(steps)
}

test "an index from before the store was cut doesn't vouch for a later delivery" with scenarios {
  // The stale index is the one that had all seven messages.
  live_through(
    lose_six_messages + [
      :deliver,
      :crash(Crash { store: :last_record_changed(head_size + 1), index: :stale(6) }),
      :deliver,
    ]
  )
}

test "a stale index doesn't undo a repair whose numbering is damaged" with scenarios {
  set_time_limit(120s)
  earlier = each<List<Step>>(
    [:raise],
    [:crash(Crash { delivery: :torn(digest_at + 2), index: :removed })],
    lose_six_messages,
  )
  crash = Crash { store: :last_record_changed(u8(each(0..=head_size))), index: starting_index }
  live_through(earlier + [:crash(crash)])
}

test "one changed byte doesn't make a delivery pass for a numbering" with scenarios {
  delivery = each<Delivery>(:idle, :unindexed)
  live_through([:crash(Crash { delivery, store: :last_record_changed(u8(each(0..=head_size))) })])
}

test "a current index isn't doubted for a numbering that was damaged before it" with scenarios {
  live_through([
    :raise,
    :one_fault(:store, :last_record_changed(u8(each(type_at..=head_size)))),
    :one_fault(:store, each<Harm>(:last_record_gone, :cut(0), :last_record_changed(size_at))),
  ])
}

// Changes that the journal loses.

test "the rules hold when the journal keeps losing changes" (seed: Int) with scenarios {
  set_time_limit(120s)
  var dice = Dice(seed), steps = List<Step>()
  for _ in 0..6 {
    steps.append(dice.traffic(deliveries: 1, is_on: [true, false]))

    // The shorter cut only takes the last few changes, which are about 115 bytes each.
    at = dice.offset()
    journal = dice.one_of<Harm>([:changed(at), :cut(at), :cut(at % 500), :removed])
    crash = if dice.one_in(4) { dice.crash_near_end() } else { Crash {} }
    steps.push(dice.one_of<Step>([:catch_up, :catch_up, :raise, :deliver]))
    steps.push(:crash(Crash { ..crash, journal }))
  }

  live_through(steps)
}

test "marks that the server has indexed outlast the journal, as their bits move" with scenarios {
  // The index has the journal's first 3,797 bytes, and lacks its last 829. So the cut takes a
  // change that the index has, and the changed byte is in the first one that it lacks.
  harm = each<Harm>(:unharmed, :removed, :cut(900), :changed(3800))
  live_through([
    :label(0, Run { first: 0, more: u8(plain_labels.size - 1) }, true),
    :label(1, Run { first: 7, more: 9 }, true),
    :flag(1, 0b1111, true),
    :flag(1, 0b0101, false),
    :catch_up,
    :label(0, Run { first: 2, more: 6 }, false),
    :one_fault(:journal, harm),
    :delete(0),
  ])
}

// Torn records that the next one would complete.

test "the rules hold when the next record may complete a torn change" with scenarios {
  set_time_limit(120s)
  is_on = each(true, false)
  label = each([none] + List.filled_by(completable_labels.size, at => some(completable_label(at))))
  changes = [not is_on, is_on].map(is_set => match label {
    some(run) => Step.label(0, run, is_set)
    none => Step.flag(0, 'M', is_set)  // These flags are the byte that a record starts with.
  })

  // Another message's flag is lost too if it rots, so then there's always something to restore.
  live_through(
    [Step.flag(1, 1, true), changes[0], :catch_up]
      + each<List<Step>>([], [:rot(0)])
      + [changes[1]]
      + each<List<Step>>([], [:catch_up])
      + [Step.one_fault(:journal, :cut(u16(each(0..6))))]
  )
}

test "the rules hold when the next record may complete a torn message" with scenarios {
  set_time_limit(120s)
  ending = each(endings)
  earlier = each<List<Step>>([], [:raise, :deliver], [:delete(2), :catch_up])
  crash = Crash {
    delivery: each<Delivery>(:idle, :unindexed),
    store: :cut(u16(ending.size - 1)),
    journal: each<Harm>(:unharmed, :removed),
    index: each<Harm>(:unharmed, :removed, starting_index),
    is_first_repair_stopped: each(false, true),
  }

  live_through(earlier + [:crash(crash), :compact, :deliver], ending: ending)
}

test "the rules hold when the store's end keeps losing a few bytes" (seed: Int) with scenarios {
  set_time_limit(120s)
  var dice = Dice(seed), steps = List<Step>()
  ending = dice.one_of(endings)
  for _ in 0..6 {
    (pick, at) = (dice.byte(), u16(ending.size - 1))
    label: Step = :label(pick, completable_label(0), true)
    steps.push(:deliver)
    steps.push(dice.one_of<Step>([:deliver, :delete(pick), label, label, :raise]))
    crash = Crash {
      ..dice.crash_near_end(),
      store: dice.one_of<Harm>([:cut(at), :cut(at), :cut(0)]),
      journal: dice.one_of<Harm>([:unharmed, :cut(0)]),
    }

    steps.push(dice.maybe_deleting(pick, crash))
  }

  live_through(steps, ending: ending)
}

// Deleting by number.

test "the rules hold when repairs delete messages" (seed: Int) with scenarios {
  set_time_limit(120s)
  var dice = Dice(seed), steps = List<Step>()
  for _ in 0..6 {
    (pick, at) = (dice.byte(), dice.offset())
    steps.push(:deliver)
    steps.push(dice.one_of<Step>([:deliver, :delete(pick), :flag(pick, 1, true), :compact]))
    steps.push(dice.one_of<Step>([:deliver, :catch_up, :raise, :raise_deleting(pick)]))
    journal = dice.one_of<Harm>([:unharmed, :unharmed, :changed(at), :cut(at), :removed])
    steps.push(:crash_deleting(dice.byte(), Crash { ..dice.crash_near_end(), journal }))
  }

  live_through(steps)
}

test "a repair deletes the message that clients mean, or none, just after a raise" with scenarios {
  set_time_limit(120s)
  later = each<List<Step>>([], [:raise], [:compact], [:deliver], [:flag(0, 1, true)])
  crash = Crash {
    store: each<Harm>(
      :unharmed,
      :last_record_changed(type_at),
      :last_record_changed(head_size + 2),
      :cut(0),
    ),
    index: each<Harm>(:unharmed, :removed, starting_index),
  }

  live_through([Step.delete(0), :raise] + later + [Step.crash_deleting(each(0, 1), crash)])
}

test "a repair deletes the message that clients mean, however a raise is wiped" (seed: Int)
    with scenarios {
  set_time_limit(120s)
  var dice = Dice(seed), steps = List<Step>()
  for _ in 0..4 {
    (pick, at, more) = (dice.byte(), dice.byte(), dice.byte())
    steps.extend([:deliver, :deliver, :delete(pick), :raise])
    crash = Crash {
      store: dice.one_of<Harm>([
        :last_record_changed(at),
        :last_record_wiped(at, more),
        :last_record_wiped(at % size_at, more),
      ]),
      journal: dice.one_of<Harm>([:unharmed, :removed]),
      index: dice.one_of<Harm>([:unharmed, :removed, :changed(at), :stale(at)]),
      is_first_repair_stopped: dice.one_in(2),
    }

    steps.push(:crash_deleting(dice.byte(), crash))
  }

  live_through(steps)
}

test "a number that was only in a damaged numbering isn't said to be no message's" with scenarios {
  // The raise's numbering comes after the opening one and three messages.
  in_raise = head_size + 3 * message_size + in_digest
  crash = Crash { store: :changed(u16(in_raise)), index: each<Harm>(:removed, starting_index) }
  live_through([:delete(0), :raise, :deliver, :crash_deleting(0, crash)])
}

test "a lost message's number doesn't pass for a deleted one's from before a raise" with scenarios {
  live_through([
    :raise_deleting(2),
    :deliver,
    :one_fault(:store, :cut(0)),
    :crash_deleting(2, Crash {}),
  ])
}

test "a lost message's number doesn't delete the one that had it before a raise" with scenarios {
  crash = Crash { delivery: each<Delivery>(:idle, :torn(in_generation)), index: :removed }
  live_through([
    :delete(0),
    :raise,
    :deliver,
    :one_fault(:store, :cut(0)),
    :crash_deleting(2, crash),
  ])
}

test "a delivery that has left no trace after a raise costs no other message" with scenarios {
  crash = Crash { store: :last_record_gone, index: :removed }
  live_through([:raise_deleting(2), :deliver, :crash_deleting(2, crash)])
}

// Compactions.

test "the rules hold through crashes between compactions" (seed: Int) with scenarios {
  set_time_limit(120s)
  var dice = Dice(seed), steps = List<Step>()
  for _ in 0..5 {
    steps.append(dice.traffic(deliveries: 2, is_on: [false, true, true]))
    at = dice.offset()
    steps.push(dice.one_of<Step>([:catch_up, :raise, :rot(at), :one_fault(:store, :changed(at))]))
    steps.push(:compact)
    steps.push(dice.one_of<Step>([
      :crash(dice.crash_near_end()),
      :crash(Crash { store: :changed(at), index: :removed }),
      :one_fault(:journal, :cut(at)),
    ]))
  }

  live_through(steps)
}

test "a change that's restored just where it was leaves nothing to compact" with scenarios {
  live_through([:flag(0, 1, true), :catch_up, :one_fault(:journal, :removed), :compact])
}

test "the rules hold when a compacted store loses any record, and the index too" with scenarios {
  set_time_limit(120s)
  earlier = each<List<Step>>(
    [],
    [:raise],
    [:raise, :raise],
    [:crash(Crash { delivery: :torn(in_generation) })],
  )
  crash = Crash { store: :changed(u16(each(0..4) * message_size + in_generation)), index: :removed }
  live_through(
    earlier + [:flag(0, 1, true), :delete(each(1, 2)), :compact, :crash(crash), :deliver],
    generation: each(5, ahead_of_clock),
  )
}

test "the rules hold when a compacted store is cut between any two records" with scenarios {
  set_time_limit(120s)
  earlier = each(pasts)
  changes: List<Step> = [:flag(each(0, 1, 2), 1, true), :delete(each(0, 2))]
  later = each<List<Step>>([], [:deliver, :flag(2, 1, true)])
  crash = Crash { store: :records_gone(u8(each(0..4))), index: each<Harm>(:removed, :stale(0)) }
  live_through(earlier + changes + [Step.compact] + later + [Step.crash(crash)])
}
