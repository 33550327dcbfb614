// Runs a mailbox through a generated life of deliveries, changes, crashes, repairs and compactions,
// and checks the rules in NOTES.md against what its clients were told.
import random
import server/scenarios { run_command }
import ./fake_server { contents, current_index, files_in }
import ./history/harms { Crash, Delivery, Harm }
import ./history/model { World, head_size, read_stored, type_at }
import ./history/repairs { crash_and_repair }
import ./identity { Generation }
import ./journal { Action }
import ./main
import ./marks { Label }
import ./records { FileKind }

// The last three end as a journal record starts, so the next record can complete a torn one.
const label_names: List<Label> = ["home", "work", "Work", "work ", "été"]
  + List.filled_by(15, i => Label("list {i}"))
  + [Label("SPAM"), Label("5 MB"), Label("MBJ1\u{7}")]

// The first number picks a message. `label` adds or removes a run of `label_names`. `rot` changes a
// byte of the journal, which goes unnoticed until the next repair. `raise_deleting` and
// `crash_deleting` repair with --delete. The server carries on after `stop_raise`.
type Step =
  | deliver
  | delete(u8)
  | label(u8, Run, Bool)
  | flag(u8, u8, Bool)
  | catch_up
  | rot(u16)
  | raise
  | compact
  | crash(Crash)
  | one_fault(FileKind, Harm)
  | raise_deleting(u8)
  | crash_deleting(u8, Crash)
  | stop_raise

data Run { first: u8, more: u8 }

fn World.compact(edit self) {
  (before, aside) = (files_in("box"), files_in("box/damaged"))
  damage = @damage(:store) + @damage(:journal)
  var after = copy self
  after.recover_states()
  wanted = after.compacted_changes()

  // A restored change can be the very bytes of the lost one, which then seems to be intact too.
  intact = @intact_records(:journal)
  is_needed = not damage.is_empty()
    or after.indexed.states.any(
      (text, state) => state.is_deleted and @mail[text].record.is_intact()
    )
    or wanted.size < Set.of(intact.map(record => record.offset)).size

  exit_code = run_command("compact box").exit_code
  if exit_code == 2 {
    expect files_in("box") == before and files_in("box/damaged") == aside
    expect repairs.repair(edit self, wants_new_generation: false) != 0
      or contents(:journal) != before["journal"]
    @sync_clients()
    return
  }

  expect exit_code == 0 and (files_in("box") != before) == is_needed
  kept = files_in("box/damaged")
  expect aside.all((name, bytes) => kept.get(name) == bytes)
  expect kept.values().sorted() == (aside.values() + damage.map(stretch => stretch.bytes)).sorted()
  if not is_needed { return }

  self = after
  @read_compacted_store()
  @read_compacted_journal(wanted)
  expect current_index().counter == @told_counter
  repairs.check_index(self)

  // README.md says not to mix an index from before a compaction with the files from after it.
  @old_indexes.clear()
  @sync_clients()
}

// Returns what a compacted journal has to hold.
fn World.compacted_changes(self) -> Set<(Text, Action)> {
  var wanted = Set<(Text, Action)>()
  for text, state in @indexed.states {
    if state.is_deleted {
      if not @intact_changes(text).is_empty() { wanted.add((text, :delete)) }

      continue
    }

    if state.flags != 0 { wanted.add((text, :mark(:set_flags(state.flags)))) }
    for label in state.labels { wanted.add((text, :mark(:add_label(label)))) }
  }

  wanted
}

// The store has to be all records, with just the remaining messages, in the order that they came.
fn World.read_compacted_store(edit self) {
  var texts = List<Text>(), offset: Size = 0
  @stored.clear()
  while offset < contents(:store).size {
    record = read_stored(offset)
    if not record.is_numbering() {
      text = record.bytes[head_size..].utf8_lossy()
      expect record.bytes[type_at..] == @mail[text].record.bytes[type_at..]
      texts.push(text)
      @mail[text].record = record
    }

    @stored.push(record)
    offset = record.end()
  }

  expect texts == @live()
}

fn World.read_compacted_journal(edit self, wanted: Set<(Text, Action)>) {
  @journaled = @read_journal(from: 0)
  @note_journal_indexed()
  expect @journaled.size == wanted.size
  expect Set.of(@journaled.map(change => (change.text, change.action))) == wanted
}

// Returns false if the mailbox is beyond repair.
fn World.take_step(edit self, step: Step) -> Bool {
  match step {
    :deliver => @deliver()
    :delete(pick) => @change(pick, :delete)
    :label(pick, run, is_added) => for i in 0..=Int(run.more) % label_names.size {
      name = label_names[(run.first + i) % label_names.size]
      @change(pick, :mark(if is_added { :add_label(name) } else { :remove_label(name) }))
    }
    :flag(pick, bits, true) => @change(pick, :mark(:set_flags(bits)))
    :flag(pick, bits, false) => @change(pick, :mark(:clear_flags(bits)))
    :catch_up => @catch_up()
    :rot(at) => _ = harms.harm_file(edit self, :journal, :changed(at))
    :raise => repairs.raise(edit self)
    :raise_deleting(pick) => repairs.raise(edit self, pick)
    :stop_raise => repairs.stop(edit self, wants_new_generation: true)
    :compact => @compact()
    :crash(faults) => return crash_and_repair(edit self, faults)
    :crash_deleting(pick, faults) => return crash_and_repair(edit self, faults, pick)
    :one_fault(:store, harm) => return crash_and_repair(edit self, Crash { store: harm })
    :one_fault(:journal, harm) => return crash_and_repair(edit self, Crash { journal: harm })
    :one_fault(:index, harm) => return crash_and_repair(edit self, Crash { index: harm })
  }

  true
}

// Every history starts with three deliveries, and ends with a repair.
fn live_through(steps: [Step], generation: Generation = 5, ending: Str = ".") {
  scenarios.run(main.main, autostart: false, files: [("box/journal", "")], () => {
    var world = World(generation, ending)
    for _ in 0..3 { world.deliver() }
    for step in steps + [:crash(Crash {})] {
      if not world.take_step(step) { return }
    }
  })
}

test "the rules hold through any history" (steps: List<Step>) with scenarios {
  set_time_limit(120s)
  live_through(steps)
}

fn one_of<T: Copy>(edit rng: random.Rng, items: [T]) -> T { items[rng.below(items.size)] }

// Generated steps soon ruin the store, so these only harm the part that's been added lately.
fn crash_near_end(edit rng: random.Rng) -> Crash {
  (byte, old_index) = (u8(rng.below(256)), u8(rng.below(256)))
  Crash {
    delivery: one_of<Delivery>(edit rng, [:idle, :idle, :torn(byte), :unindexed]),
    store: one_of<Harm>(edit rng, [
      :unharmed,
      :last_record_changed(byte),
      :last_record_changed(byte % 82),
      :cut(byte),
      :last_record_gone,
    ]),
    index: one_of<Harm>(edit rng, [:unharmed, :unharmed, :removed, :stale(old_index)]),
  }
}

test "the rules hold through a long run of crashes" (seed: Int) with scenarios {
  set_time_limit(120s)
  var rng = random.new(seed), steps = List<Step>()
  for _ in 0..8 {
    pick = u8(rng.below(256))
    steps.push(:deliver)
    steps.push(one_of<Step>(edit rng, [
      :deliver,
      :delete(pick),
      :flag(pick, pick, true),
      :catch_up,
      :raise,
    ]))
    for _ in 0..=rng.below(2) { steps.push(:crash(crash_near_end(edit rng))) }
  }

  live_through(steps)
}

test "the rules hold when the journal keeps losing changes" (seed: Int) with scenarios {
  set_time_limit(120s)
  var rng = random.new(seed), steps = List<Step>()
  for _ in 0..6 {
    for _ in 0..4 {
      (pick, bits, is_on) = (u8(rng.below(256)), u8(rng.below(256)), rng.below(2) == 0)
      run = Run { first: bits % 4, more: bits % 3 }
      change = one_of<Step>(edit rng, [:flag(pick, bits, is_on), :label(pick, run, is_on)])
      steps.push(one_of<Step>(edit rng, [change, change, change, :deliver, :delete(pick)]))
    }

    at = u16(rng.below(1 << 16))
    journal = one_of<Harm>(edit rng, [:changed(at), :cut(at), :cut(at % 500), :removed])
    crash = if rng.below(4) == 0 { crash_near_end(edit rng) } else { Crash {} }
    steps.push(one_of<Step>(edit rng, [:catch_up, :catch_up, :raise, :deliver]))
    steps.push(:crash(Crash { ..crash, journal }))
  }

  live_through(steps)
}

test "the rules hold through crashes between compactions" (seed: Int) with scenarios {
  set_time_limit(120s)
  var rng = random.new(seed), steps = List<Step>()
  for _ in 0..5 {
    for _ in 0..4 {
      (pick, bits, is_on) = (u8(rng.below(256)), u8(rng.below(256)), rng.below(3) > 0)
      run = Run { first: bits % 4, more: bits % 3 }
      change = one_of<Step>(edit rng, [:flag(pick, bits, is_on), :label(pick, run, is_on)])
      steps.push(one_of<Step>(edit rng, [change, change, :deliver, :deliver, :delete(pick)]))
    }

    at = u16(rng.below(1 << 16))
    steps.push(one_of<Step>(edit rng, [
      :catch_up,
      :raise,
      :rot(at),
      :one_fault(:store, :changed(at)),
    ]))
    steps.push(:compact)
    steps.push(one_of<Step>(edit rng, [
      :crash(crash_near_end(edit rng)),
      :crash(Crash { store: :changed(at), index: :removed }),
      :one_fault(:journal, :cut(at)),
    ]))
  }

  live_through(steps)
}

test "the rules hold when repairs delete messages" (seed: Int) with scenarios {
  set_time_limit(120s)
  var rng = random.new(seed), steps = List<Step>()
  for _ in 0..6 {
    (pick, at) = (u8(rng.below(256)), u16(rng.below(1 << 16)))
    steps.push(:deliver)
    steps.push(one_of<Step>(edit rng, [:deliver, :delete(pick), :flag(pick, 1, true), :compact]))
    steps.push(one_of<Step>(edit rng, [:deliver, :catch_up, :raise, :raise_deleting(pick)]))
    journal = one_of<Harm>(edit rng, [:unharmed, :unharmed, :changed(at), :cut(at), :removed])
    steps.push(:crash_deleting(u8(rng.below(256)), Crash { ..crash_near_end(edit rng), journal }))
  }

  live_through(steps)
}

test "a repair deletes the message that clients mean, or none, just after a raise" with scenarios {
  set_time_limit(120s)
  later = each<List<Step>>([], [:raise], [:compact], [:deliver], [:flag(0, 1, true)])
  crash = Crash {
    store: each<Harm>(:unharmed, :last_record_changed(64), :last_record_changed(83), :cut(0)),
    index: each<Harm>(:unharmed, :removed, :stale(2)),
  }

  live_through([Step.delete(0), :raise] + later + [Step.crash_deleting(each(0, 1), crash)])
}

test "a repair deletes the message that clients mean, however a raise is wiped" (seed: Int)
    with scenarios {
  set_time_limit(120s)
  var rng = random.new(seed), steps = List<Step>()
  for _ in 0..4 {
    (pick, at, more) = (u8(rng.below(256)), u8(rng.below(256)), u8(rng.below(256)))
    steps.extend([:deliver, :deliver, :delete(pick), :raise])
    crash = Crash {
      store: one_of<Harm>(edit rng, [
        :last_record_changed(at),
        :last_record_wiped(at, more),
        :last_record_wiped(at % 20, more),
      ]),
      journal: one_of<Harm>(edit rng, [:unharmed, :removed]),
      index: one_of<Harm>(edit rng, [:unharmed, :removed, :changed(at), :stale(at)]),
      is_first_repair_stopped: rng.below(2) == 0,
    }

    steps.push(:crash_deleting(u8(rng.below(256)), crash))
  }

  live_through(steps)
}

test "the rules hold when the server carries on after a stopped raise" (seed: Int) with scenarios {
  set_time_limit(120s)
  var rng = random.new(seed), steps = List<Step>()
  for _ in 0..4 {
    steps.push(:deliver)
    for _ in 0..6 {
      pick = u8(rng.below(256))
      steps.push(one_of<Step>(edit rng, [
        :stop_raise,
        :stop_raise,
        :deliver,
        :deliver,
        :delete(pick),
        :delete(pick),
        :flag(pick, 1, true),
        one_of<Step>(edit rng, [:raise, :compact, :catch_up]),
      ]))
    }

    (pick, at) = (u8(rng.below(256)), u16(rng.below(1 << 16)))
    crash = one_of<Crash>(edit rng, [
      Crash {},
      Crash { index: :removed },
      Crash { store: :changed(at), index: :removed },
      crash_near_end(edit rng),
    ])
    steps.push(one_of<Step>(edit rng, [:crash(crash), :crash_deleting(pick, crash)]))
  }

  live_through(steps)
}

test "a number that was only in a damaged numbering isn't said to be no message's" with scenarios {
  crash = Crash { store: :changed(400), index: each<Harm>(:removed, :stale(2)) }
  live_through([:delete(0), :raise, :deliver, :crash_deleting(0, crash)])
}

test "a lost message's number doesn't pass for a deleted one's from before a raise" with scenarios {
  live_through([
    :raise_deleting(2),
    :deliver,
    :one_fault(:store, :cut(0)),
    :crash_deleting(2, Crash {}),
  ])
}

test "a lost message's number doesn't delete the one that had it before a raise" with scenarios {
  crash = Crash { delivery: each<Delivery>(:idle, :torn(70)), index: :removed }
  live_through([
    :delete(0),
    :raise,
    :deliver,
    :one_fault(:store, :cut(0)),
    :crash_deleting(2, crash),
  ])
}

test "a delivery that has left no trace after a raise costs no other message" with scenarios {
  crash = Crash { store: :last_record_gone, index: :removed }
  live_through([:raise_deleting(2), :deliver, :crash_deleting(2, crash)])
}

test "a change that's restored just where it was leaves nothing to compact" with scenarios {
  live_through([:flag(0, 1, true), :catch_up, :one_fault(:journal, :removed), :compact])
}

test "the rules hold when a compacted store loses any record, and the index too" with scenarios {
  set_time_limit(120s)
  earlier =
    each<List<Step>>([], [:raise], [:raise, :raise], [:crash(Crash { delivery: :torn(70) })])
  crash = Crash { store: :changed(u16(each(0..4) * 88 + 70)), index: :removed }
  live_through(
    earlier + [:flag(0, 1, true), :delete(each(1, 2)), :compact, :crash(crash), :deliver],
    generation: each(5, 1 << 60),
  )
}

test "the rules hold when a compacted store is cut between any two records" with scenarios {
  set_time_limit(120s)
  earlier =
    each<List<Step>>([], [:raise], [:raise, :deliver], [:crash(Crash { delivery: :torn(70) })])
  changes: List<Step> = [:flag(each(0, 1, 2), 1, true), :delete(each(0, 2))]
  later = each<List<Step>>([], [:deliver, :flag(2, 1, true)])
  crash = Crash { store: :records_gone(u8(each(0..4))), index: each<Harm>(:removed, :stale(0)) }
  live_through(earlier + changes + [Step.compact] + later + [Step.crash(crash)])
}

// Nothing is cut here, since only the clock can make up for a numbering that has left no trace.
test "the rules hold in generations that are ahead of the clock" (seed: Int) with scenarios {
  set_time_limit(120s)
  var rng = random.new(seed), steps = List<Step>()
  for _ in 0..8 {
    steps.push(one_of<Step>(edit rng, [:deliver, :raise]))
    for _ in 0..=rng.below(3) {
      harm: Harm = :last_record_changed(u8(rng.below(256)))
      steps.push(:crash(Crash { ..crash_near_end(edit rng), store: harm }))
    }
  }

  live_through(steps, generation: 1 << 60)
}

test "marks that the server has indexed outlast the journal, as their bits move" with scenarios {
  live_through([
    :label(0, Run { first: 0, more: 19 }, true),
    :label(1, Run { first: 7, more: 9 }, true),
    :flag(1, 0b1111, true),
    :flag(1, 0b0101, false),
    :catch_up,
    :label(0, Run { first: 2, more: 6 }, false),
    :one_fault(:journal, each<Harm>(:unharmed, :removed, :cut(900), :changed(3800))),
    :delete(0),
  ])
}

test "the rules hold when the next record may complete a torn change" with scenarios {
  set_time_limit(120s)
  is_on = each(true, false)
  first = each<u8?>(none, 20, 21, 22)
  changes = [not is_on, is_on].map(is_set => match first {
    some(at) => Step.label(0, Run { first: at, more: 0 }, is_set)
    none => Step.flag(0, 'M', is_set)
  })

  // Another message's flag is lost too if it rots, so then there's always something to restore.
  live_through(
    [Step.flag(1, 1, true), changes[0], :catch_up]
      + each<List<Step>>([], [:rot(0)])
      + [changes[1]]
      + each<List<Step>>([], [:catch_up])
      + [Step.one_fault(:journal, :cut(u16(each(0..6))))]
  )
}

// These end as a record of the store starts, so the next record could complete a torn message.
const endings: List<Text> = ["M", "MB", "MBS1\u{7}"]

test "the rules hold when the next record may complete a torn message" with scenarios {
  set_time_limit(120s)
  ending = each(endings)
  earlier = each<List<Step>>([], [:raise, :deliver], [:delete(2), :catch_up])
  crash = Crash {
    delivery: each<Delivery>(:idle, :unindexed),
    store: :cut(u16(ending.size - 1)),
    journal: each<Harm>(:unharmed, :removed),
    index: each<Harm>(:unharmed, :removed, :stale(2)),
    is_first_repair_stopped: each(false, true),
  }

  live_through(earlier + [:crash(crash), :compact, :deliver], ending: ending)
}

test "the rules hold when the store's end keeps losing a few bytes" (seed: Int) with scenarios {
  set_time_limit(120s)
  var rng = random.new(seed), steps = List<Step>()
  ending = one_of(edit rng, endings)
  for _ in 0..6 {
    (pick, at) = (u8(rng.below(256)), u16(ending.size - 1))
    label: Step = :label(pick, Run { first: 20, more: 0 }, true)
    steps.push(:deliver)
    steps.push(one_of<Step>(edit rng, [:deliver, :delete(pick), label, label, :raise]))
    crash = Crash {
      ..crash_near_end(edit rng),
      store: one_of<Harm>(edit rng, [:cut(at), :cut(at), :cut(0)]),
      journal: one_of<Harm>(edit rng, [:unharmed, :cut(0)]),
    }

    steps.push(one_of<Step>(edit rng, [:crash(crash), :crash_deleting(pick, crash)]))
  }

  live_through(steps, ending: ending)
}

// Generated steps seldom aim at the store's end and at a recent index together.
test "the rules hold when the store's end and the index are both harmed" with scenarios {
  set_time_limit(120s)
  earlier =
    each<List<Step>>([], [:raise], [:raise, :deliver], [:crash(Crash { delivery: :torn(70) })])
  crash = Crash {
    delivery: each<Delivery>(:idle, :torn(10), :torn(85), :unindexed),
    store: each<Harm>(:unharmed, :last_record_changed(70), :cut(0), :cut(100), :last_record_gone),
    index: each<Harm>(:removed, :stale(0), :stale(1), :stale(2), :stale(3)),
  }

  live_through(earlier + [:crash(crash), :one_fault(:index, :removed), :deliver])
}

test "the rules hold when only the journal remembers a delivery" with scenarios {
  set_time_limit(120s)
  pick = u8(each(1..5))
  crash = Crash {
    store: :cut(u16(each(0..8) * 40)),
    index: each<Harm>(:removed, :stale(1), :stale(2), :stale(3)),
  }

  live_through([:deliver, :deliver, :flag(pick, 1, true), :crash(crash), :deliver])
}

test "an index from before the store was cut doesn't vouch for a later delivery" with scenarios {
  live_through(
    List.filled<Step>(4, :deliver) + [
      :one_fault(:store, :cut(527)),
      :deliver,
      :crash(Crash { store: :last_record_changed(82), index: :stale(6) }),
      :deliver,
    ]
  )
}

test "a stale index doesn't undo a repair whose numbering is damaged" with scenarios {
  set_time_limit(120s)
  earlier = each<List<Step>>(
    [:raise],
    [:crash(Crash { delivery: :torn(30), index: :removed })],
    List.filled<Step>(4, :deliver) + [:one_fault(:store, :cut(527))],
  )
  crash = Crash { store: :last_record_changed(u8(each(0..=81))), index: :stale(2) }
  live_through(earlier + [:crash(crash)])
}

test "one changed byte doesn't make a delivery pass for a numbering" with scenarios {
  delivery = each<Delivery>(:idle, :unindexed)
  live_through([:crash(Crash { delivery, store: :last_record_changed(u8(each(0..=81))) })])
}

test "a current index isn't doubted for a numbering that was damaged before it" with scenarios {
  live_through([
    :raise,
    :one_fault(:store, :last_record_changed(u8(each(64..=81)))),
    :one_fault(:store, each<Harm>(:last_record_gone, :cut(0), :last_record_changed(20))),
  ])
}
