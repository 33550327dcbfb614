// Draws the parts of a long history. Steps that are generated from their type soon ruin the store,
// so these are aimed at what a mailbox can live through.
import random
import ./harms { Crash, Delivery, Harm }
import ./model { head_size }
import ./steps { Run, Step }

pub type Dice { rng: random.Rng }

pub fn Dice.new(seed: Int) -> Dice { Dice { rng: random.new(seed) } }

// An item that's listed twice is twice as likely.
pub fn Dice.one_of<T: Copy>(edit self, items: [T]) -> T { items[@rng.below(items.size)] }

pub fn Dice.one_in(edit self, times: Size) -> Bool { @rng.below(times) == 0 }

pub fn Dice.one_to(edit self, most: Size) -> Int { 1 + @rng.below(most) }

// Picks a message, an earlier index, a byte of a record or some flags.
pub fn Dice.byte(edit self) -> u8 { u8(@rng.below(1 << 8)) }

// Picks a byte of a file.
pub fn Dice.offset(edit self) -> u16 { u16(@rng.below(1 << 16)) }

// Returns four of the server's steps. On average, one in five is a deletion, `deliveries` in five
// are deliveries, and the rest turn marks on or off, as one of `is_on` says.
pub fn Dice.traffic(edit self, deliveries: Size, is_on: [Bool]) -> List<Step> {
  var steps = List<Step>()
  for _ in 0..4 {
    (pick, bits, turns_on) = (@byte(), @byte(), @one_of(is_on))

    // With only a few labels, changes often undo each other.
    run = Run { first: bits % 4, more: bits % 3 }
    change = @one_of<Step>([:flag(pick, bits, turns_on), :label(pick, run, turns_on)])
    others = List.filled(deliveries, Step.deliver) + [Step.delete(pick)]
    steps.push(@one_of(List.filled(5 - others.size, change) + others))
  }

  steps
}

// Returns a crash that only harms the part of the store that's been added lately.
pub fn Dice.crash_near_end(edit self) -> Crash {
  (at, old_index) = (@byte(), @byte())
  Crash {
    delivery: @one_of<Delivery>([:idle, :idle, :torn(at), :unindexed]),
    store: @one_of<Harm>([
      :unharmed,
      :last_record_changed(at),
      :last_record_changed(at % (head_size + 1)),
      :cut(at),
      :last_record_gone,
    ]),
    index: @one_of<Harm>([:unharmed, :unharmed, :removed, :stale(old_index)]),
  }
}

pub fn Dice.maybe_deleting(edit self, pick: u8, crash: Crash) -> Step {
  @one_of<Step>([:crash(crash), :crash_deleting(pick, crash)])
}
