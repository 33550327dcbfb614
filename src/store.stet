// The message store. It has the messages, and also one of the two copies of their numbering.
import cursor
import io
import ./identity { Binding, Counter, Generation, InvalidField, MessageId, Number, UnknownRecord }
import ./records { Condition, MailboxId, Record, Remnant, Span }

const message_type = 1
const numbering_type = 2
const head_size = 17  // Every payload starts with a type, a generation and a number.
const pair_size = 40  // A number and an id.

// The size of a record that holds an empty message.
pub const min_message_size = records.header_size + head_size

// A damaged record that reads like a numbering. Its counter is only a warning, and is never used.
pub data DamagedNumbering { offset: Size, generation: u64, next: u64 }

// What the intact records of a store say. `counter` is the highest that any of them gives, and
// `reached` leaves out the opening numbering, which a compaction writes ahead of the messages that
// it counts. `damaged_numberings` are those that come after them all. `raised_from` is the counter
// from before a repair raised the generation, if no message has been delivered in it.
pub data Store {
  messages: Map<MessageId, Span> = Map(),
  bindings: List<Binding> = [],
  counter: Counter = Counter { generation: 1, next: 1 },
  reached: Counter = Counter { generation: 1, next: 1 },
  raised_from: Counter? = none,
  condition: Condition = Condition {},
  damaged_numberings: List<DamagedNumbering> = [],
  is_completable: Bool = false,  // Adding any record would make a torn one at the end intact.
}

pub fn Store.has_damaged_end(self) -> Bool { @condition.intact_end < @condition.size }

pub fn Store.has_damage_after_messages(self) -> Bool {
  last = @condition.damage.map(damage => damage.offset).max() else return false
  @messages.all((_, span) => span.offset <= last)
}

// Returns all that comes after the last intact record.
pub fn Store.damaged_end(self) -> Span {
  Span { offset: @condition.intact_end, size: max(@condition.size - @condition.intact_end, 0) }
}

// Returns what has to go before a record that's added, so that a torn one stays torn. Otherwise the
// next repair would find a message that clients had just been told was lost.
fn Store.separator(self) -> List<u8> {
  claim result.is_empty() or result == [0]

  if @is_completable { [0] } else { [] }
}

fn Store.next_offset(self) -> Int { @condition.size + @separator().size }

// Returns the bytes to append to the file, to give it a record with this payload.
pub fn Store.addition(self, mailbox: MailboxId, payload: [u8]) -> List<u8> {
  claim result
    == @separator() + records.encode(:store, mailbox, @condition.size + @separator().size, payload)
  claim @condition.size + result.size == @size_with(payload)

  @separator() + records.encode(:store, mailbox, @next_offset(), payload)
}

// Returns the size that the file has after that addition.
pub fn Store.size_with(self, payload: [u8]) -> Int {
  claim result == @condition.size + @separator().size + 64 + payload.size

  @next_offset() + records.header_size + payload.size
}

// Whether this is the first number that the store gives the message.
pub spec fn Store.is_delivery(self, known: Binding) -> Bool {
  @bindings.first_where(binding => binding.id == known.id) == known
}

// Returns the number that each message was delivered under, since its record is the first to name
// it.
pub fn Store.deliveries(self) -> Map<MessageId, Binding> {
  claim every id, known in result { known.id == id and @is_delivery(known) }

  var first = Map<MessageId, Binding>()
  for binding in @bindings {
    if not first.has(binding.id) { first[binding.id] = binding }
  }

  first
}

// Returns the latest generation that the store shows the server to have used, or 1 if it shows
// none.
pub fn Store.used_generation(self) -> Generation {
  claim if @raised_from is none { result == @counter.generation }
  claim if @raised_from is not none and result > 1 {
    any known in @bindings {
      @is_delivery(known) and @messages.has(known.id) and known.generation == result
    }
  }

  if @raised_from is none { return @counter.generation }
  intact = @deliveries().values().filter(known => @messages.has(known.id))
  prove every known in intact { @is_delivery(known) and @bindings.has(known) }
  intact.map(known => known.generation).max() else 1
}

pub fn load(file: io.File, mailbox: MailboxId) -> Store {
  var store = Store {}
  condition = records.scan(file, :store, mailbox, record => {
    store.add(record) catch _ {
      fail UnknownRecord { file: :store, offset: record.span.offset }
    }
  })

  store.condition = condition
  remnants = records.remnants(file, :store, mailbox, store.damaged_end(), head_size)
  store.damaged_numberings = remnants.filter_map(remnant => as_numbering(file, remnant))
  records.find_completable(file, :store, mailbox, condition, _ => store.is_completable = true)
  store
}

// If the type is what's damaged, this goes by the size, and also by the checksum if it has become a
// message's. Zeros are a write that never arrived.
fn as_numbering(file: io.File, remnant: Remnant) -> DamagedNumbering? {
  Remnant { offset, payload_size, head } = remnant
  if head.all(byte => byte == 0) { return none }
  if head[0] != numbering_type and payload_size % pair_size != head_size { return none }
  if head[0] == message_type and not records.is_mended_by(file, offset, numbering_type) {
    return none
  }

  DamagedNumbering { offset, generation: head.load_le64(1), next: head.load_le64(9) }
}

pub fn Store.add(edit self, record: Record) {
  // A message is found under the number that it was delivered with, and the counter moves past it.
  claim every known: Binding {
    head = [u8(1)] + identity.int_bytes(known.generation) + identity.int_bytes(known.number)
    if record.payload.starts_with(head) and record.digest == known.id and known.number < 1 << 62 {
      succeeds
        and @bindings == old @bindings + [known]
        and @messages.get(known.id) == record.span
        and (@counter.generation, @counter.next) > (known.generation, known.number)
    }
  }

  // No record takes the counter back, or affects another message.
  claim not @counter.is_behind(old @counter)
  claim every id: MessageId {
    id == record.digest or @messages.get(id) == (old @messages).get(id)
  }

  // A raise only counts as used once a message has been delivered in its generation.
  claim if succeeds and old @raised_from is not none and @raised_from is none {
    @messages.has(record.digest)
      and @bindings.last() is some(known)
      and known.id == record.digest
      and known.generation == @counter.generation
  }

  // A numbering reads back as it was written, and one that raises the generation starts unused.
  claim every counter: Counter {
    every numbers: List<(Number, MessageId)> {
      if record.payload == numbering_bytes(counter, numbers) {
        succeeds
          and @bindings == old @bindings + bindings_of(counter.generation, numbers)
          and @counter == (if (old @counter).is_behind(counter) { counter } else { old @counter })
          and identical(@messages, old @messages)
          and if record.span.offset > 0 and counter.generation > (old @counter).generation {
            @raised_from == old @counter
          }
      }
    }
  }

  var input = cursor.new(record.payload)
  match input.u8() {
    store.message_type => {
      generation = identity.read_generation(edit input)
      number = identity.read_number(edit input)
      next = Number.of(number + 1) else fail InvalidField {}
      @advance(Counter { generation, next }, record.span)
      @bindings.push(Binding { generation, number, id: record.digest })
      @messages[record.digest] = record.span

      // If a raise was stopped before it reached the index, the server keeps its old generation.
      if generation == @counter.generation { @raised_from = none }
    }
    store.numbering_type => {
      counter = identity.read_counter(edit input)
      if record.span.offset > 0 and counter.generation > @counter.generation {
        @raised_from = @counter
      }

      @advance(counter, record.span)
      read_bindings(edit input, counter.generation, edit @bindings)
    }
    else => fail InvalidField {}
  }
}

fn read_bindings(edit input: cursor.Cursor, generation: Generation, edit bindings: List<Binding>) {
  claim every numbers: List<(Number, MessageId)> {
    if old input.rest == numbers.flat_map(pair_bytes) {
      succeeds and bindings == old bindings + bindings_of(generation, numbers)
    }
  }

  spec var done = 0
  while not input.is_at_end() {
    invariant every numbers: List<(Number, MessageId)> {
      if old input.rest == numbers.flat_map(pair_bytes) {
        0 <= done <= numbers.size
          and input.rest == numbers[done..].flat_map(pair_bytes)
          and bindings == old bindings + bindings_of(generation, numbers[..done])
      }
    }

    (number, id) = read_pair(edit input)
    bindings.push(Binding { generation, number, id })
    spec done += 1
  }
}

fn read_pair(edit input: cursor.Cursor) -> (Number, MessageId) {
  claim every pair: (Number, MessageId) {
    if (old input.rest).starts_with(pair_bytes(pair)) {
      succeeds and result == pair and old input.rest == pair_bytes(pair) + input.rest
    }
  }

  number = identity.read_number(edit input)
  (number, identity.read_id(edit input))
}

fn Store.advance(edit self, counter: Counter, record: Span) {
  if @counter.is_behind(counter) { @counter = counter }
  if record.offset > 0 and @reached.is_behind(counter) { @reached = counter }
}

pub fn message_payload(generation: Generation, number: Number, message: [u8]) -> List<u8> {
  concat([[u8(message_type)], u64(generation).le_bytes(), u64(number).le_bytes(), message])
}

spec fn pair_bytes(pair: (Number, MessageId)) -> List<u8> {
  claim result.size == pair_size

  identity.int_bytes(pair.0) + pair.1[..]
}

pub spec fn numbering_bytes(counter: Counter, numbers: [(Number, MessageId)]) -> List<u8> {
  [u8(2)] + identity.counter_bytes(counter) + numbers.flat_map(pair_bytes)
}

pub spec fn bindings_of(generation: Generation, numbers: [(Number, MessageId)]) -> List<Binding> {
  numbers.map(((number, id)) => Binding { generation, number, id })
}

pub fn numbering_payload(counter: Counter, numbers: [(Number, MessageId)]) -> List<u8> {
  claim result == numbering_bytes(counter, numbers)

  var payload: List<u8> = [numbering_type]
  identity.put_counter(edit payload, counter)
  for at, (number, id) in numbers {
    invariant payload == numbering_bytes(counter, numbers[..at])

    identity.put_int(edit payload, number)
    payload.extend(id)
  }

  payload
}
