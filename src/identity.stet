// How messages are named, by the files and by mail clients.
import cursor
import ./records { Digest, FileKind }

const max_serial = 1 << 62

pub type Generation = Int where 1 <= it <= max_serial
pub type Number = Int where 1 <= it <= max_serial

// The SHA-256 of a message's payload in the store, so two different messages never share one.
pub type MessageId = Digest

// A file's statement that in this generation, this number means this message.
pub data Binding { generation: Generation, number: Number, id: MessageId }

// A file's statement that in this generation, no number from `next` on had been given out yet.
pub data Counter { generation: Generation, next: Number }

pub fn Counter.is_behind(self, other: Counter) -> Bool {
  claim result == ((@generation, @next) < (other.generation, other.next))

  @generation < other.generation or (@generation == other.generation and @next < other.next)
}

// A payload has a value that FORMAT.md doesn't allow.
pub data InvalidField {}

// A record passes its checksums, but doesn't follow FORMAT.md.
pub data UnknownRecord { file: FileKind, offset: Size }

pub fn read_generation(edit input: cursor.Cursor) -> Generation {
  Generation.of(input.le64()) else fail InvalidField {}
}

pub fn read_number(edit input: cursor.Cursor) -> Number {
  Number.of(input.le64()) else fail InvalidField {}
}

pub fn read_id(edit input: cursor.Cursor) -> MessageId {
  var id: MessageId = [0; 32]
  id[..].copy_from(input.bytes(32))
  id
}

pub fn read_counter(edit input: cursor.Cursor) -> Counter {
  generation = read_generation(edit input)
  Counter { generation, next: read_number(edit input) }
}

pub fn put_counter(edit out: List<u8>, counter: Counter) {
  out.put_le64(u64(counter.generation))
  out.put_le64(u64(counter.next))
}
