// The steps that a history is made of, and how each is taken.
import server/scenarios
import ../identity { Generation }
import ../main
import ../marks { Label }
import ../records { FileKind }
import ./compactions
import ./harms { Crash, Harm }
import ./model { World }
import ./repairs { crash_and_repair }

// Some are nearly alike, and together they need three bytes of a bitmap.
pub const plain_labels: List<Label> =
  ["home", "work", "Work", "work ", "été"] + List.filled_by(15, i => Label("list {i}"))

// These end as a journal record starts, so the next record can complete a torn one.
pub const completable_labels: List<Label> = ["SPAM", "5 MB", "MBJ1\u{7}"]

const labels = plain_labels + completable_labels

// Picks one of the labels, and some more that follow it.
pub data Run { first: u8, more: u8 }

// Picks just this one of the completable labels.
pub fn completable_label(at: Size) -> Run { Run { first: u8(plain_labels.size + at), more: 0 } }

// A step's first u8 picks a message, and its Bool says whether to turn the marks on or off.
pub type Step =
  | deliver
  | delete(u8)
  | label(u8, Run, Bool)
  | flag(u8, u8, Bool)
  | catch_up  // The server brings its index up to date with the journal.
  | rot(u16)  // A byte of the journal changes, and no repair follows.
  | raise
  | compact
  | crash(Crash)               // A repair follows.
  | one_fault(FileKind, Harm)  // A crash harms just this file.
  | raise_deleting(u8)         // The repair is given --delete.
  | crash_deleting(u8, Crash)  // So is this one.
  | stop_raise                 // The server carries on in its old generation.

// Every history starts with three deliveries, and ends with a repair.
pub fn live_through(steps: [Step], generation: Generation = 5, ending: Str = ".") {
  scenarios.run(main.main, autostart: false, files: [("box/journal", "")], () => {
    var world = World(generation, ending)
    for _ in 0..3 { world.deliver() }
    for step in steps + [:crash(Crash {})] {
      if not take_step(edit world, step) { return }
    }
  })
}

// Returns false if the mailbox is beyond repair.
fn take_step(edit world: World, step: Step) -> Bool {
  match step {
    :deliver => world.deliver()
    :delete(pick) => world.change(pick, :delete)
    :label(pick, run, is_added) => for i in 0..=Int(run.more) % labels.size {
      name = labels[(run.first + i) % labels.size]
      world.change(pick, :mark(if is_added { :add_label(name) } else { :remove_label(name) }))
    }
    :flag(pick, bits, true) => world.change(pick, :mark(:set_flags(bits)))
    :flag(pick, bits, false) => world.change(pick, :mark(:clear_flags(bits)))
    :catch_up => world.catch_up()
    :rot(at) => _ = harms.harm_file(edit world, :journal, :changed(at))
    :raise => repairs.raise(edit world)
    :raise_deleting(pick) => repairs.raise(edit world, pick)
    :stop_raise => repairs.stop(edit world, wants_new_generation: true)
    :compact => compactions.compact(edit world)
    :crash(faults) => return crash_and_repair(edit world, faults)
    :crash_deleting(pick, faults) => return crash_and_repair(edit world, faults, pick)
    :one_fault(:store, harm) => return crash_and_repair(edit world, Crash { store: harm })
    :one_fault(:journal, harm) => return crash_and_repair(edit world, Crash { journal: harm })
    :one_fault(:index, harm) => return crash_and_repair(edit world, Crash { index: harm })
  }

  true
}
