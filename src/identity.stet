// How messages are named, by the files and by mail clients.
import cursor
import ./records { Digest, FileKind }

const max_serial = 1 << 62

pub type Generation = Int where 1 <= it <= max_serial
pub type Number = Int where 1 <= it <= max_serial

// The SHA-256 of a message's payload in the store, so two different messages never share one.
pub type MessageId = Digest

// A file's statement that in this generation, this number means this message.
pub data Binding { generation: Generation, number: Number, id: MessageId }

// A file's statement that in this generation, no number from `next` on had been given out yet.
pub data Counter { generation: Generation, next: Number }

pub fn Counter.is_behind(self, other: Counter) -> Bool {
  claim result == ((@generation, @next) < (other.generation, other.next))

  @generation < other.generation or (@generation == other.generation and @next < other.next)
}

// A payload has a value that FORMAT.md doesn't allow.
pub data InvalidField {}

// A record passes its checksums, but doesn't follow FORMAT.md.
pub data UnknownRecord { file: FileKind, offset: Size }

// Each part of a format has a spec function that gives its bytes. Its writer claims to add those,
// and its reader claims that if they come next, it returns the same value and moves past them.
pub spec fn int_bytes(n: Int) -> List<u8> {
  claim result.size == 8

  u64.wrap(n).le_bytes()
}

pub spec fn counter_bytes(counter: Counter) -> List<u8> {
  int_bytes(counter.generation) + int_bytes(counter.next)
}

pub fn read_int(edit input: cursor.Cursor) -> u64 {
  claim every n: Int {
    if n >= 0 and (old input.rest).starts_with(int_bytes(n)) {
      succeeds and result == n and old input.rest == int_bytes(n) + input.rest
    }
  }

  input.le64()
}

pub fn read_generation(edit input: cursor.Cursor) -> Generation {
  Generation.of(read_int(edit input)) else fail InvalidField {}
}

pub fn read_number(edit input: cursor.Cursor) -> Number {
  Number.of(read_int(edit input)) else fail InvalidField {}
}

pub fn read_id(edit input: cursor.Cursor) -> MessageId {
  claim every written: MessageId {
    if (old input.rest).starts_with(written) {
      succeeds and result == written and old input.rest == written[..] + input.rest
    }
  }

  var id: MessageId = [0; 32]
  id[..].copy_from(input.bytes(32))
  id
}

pub fn read_counter(edit input: cursor.Cursor) -> Counter {
  claim every counter: Counter {
    if (old input.rest).starts_with(counter_bytes(counter)) {
      succeeds and result == counter and old input.rest == counter_bytes(counter) + input.rest
    }
  }

  generation = read_generation(edit input)
  Counter { generation, next: read_number(edit input) }
}

pub fn put_int(edit out: List<u8>, n: Int) {
  require n >= 0
  claim out == old out + int_bytes(n)

  out.put_le64(u64(n))
}

pub fn put_counter(edit out: List<u8>, counter: Counter) {
  claim out == old out + counter_bytes(counter)

  put_int(edit out, counter.generation)
  put_int(edit out, counter.next)
}
