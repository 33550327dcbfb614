// The checksummed records that all three files are made of. FORMAT.md has their layout.
import crc
import io
import sha256

pub const header_size = 64
const marker_size = 20   // The magic and the mailbox id, with which every record starts.
const checked_size = 60  // The part of the header that its CRC covers.

pub table FileKind | magic: Str {
  store            | "MBS1"
  journal          | "MBJ1"
  index            | "MBI1"
}

pub type MailboxId = [u8; 16]
pub type Digest = [u8; 32]

// A run of bytes in a file.
pub data Span { offset: Size, size: Size }

pub data Record { span: Span, digest: Digest, payload: [u8] }

// What a scan found, apart from the records. `intact_end` is where the last intact record ends.
pub data Condition { size: Size = 0, intact_end: Size = 0, damage: List<Span> = [] }

pub data Header { magic: [u8; 4], mailbox: MailboxId, payload_size: u64, digest: Digest }

// What's left of a damaged record. Any of it may be wrong. `head` is the start of its payload.
pub data Remnant { offset: Size, payload_size: u64, head: List<u8> }

// Returns a record that's only valid at this offset, in this file of this mailbox.
pub fn encode(kind: FileKind, mailbox: MailboxId, offset: Size, payload: [u8]) -> List<u8> {
  var record = encode_header(kind, mailbox, offset, payload.size, sha256.sha256(payload))
  record.extend(payload)
  record
}

fn encode_header(
  kind: FileKind,
  mailbox: MailboxId,
  offset: Size,
  payload_size: Size,
  digest: Digest,
) -> List<u8> {
  var header = marker(kind, mailbox)
  header.put_le64(u64(payload_size))
  header.extend(digest)
  header.put_le32(header_checksum(offset, header))
  header
}

// Returns the intact record at `span` as it has to be written at another offset. Fails if its
// payload no longer has this digest.
pub fn moved(
  file: io.File,
  kind: FileKind,
  mailbox: MailboxId,
  span: Span,
  digest: Digest,
  offset: Size,
) -> List<u8> {
  var record = file.read_exact(span.offset, span.size) else fail file.error(:changed)
  if sha256.sha256(record[header_size..]) != digest { fail file.error(:changed) }
  header = encode_header(kind, mailbox, offset, span.size - header_size, digest)
  record[..header_size].copy_from(header)
  record
}

// Returns the header at the start of `bytes`, if it's whole and was written at this offset.
pub fn parse_header(bytes: [u8], offset: Size) -> Header? {
  if bytes.size < header_size { return none }
  if bytes.load_le32(checked_size) != header_checksum(offset, bytes[..checked_size]) { return none }

  var header = Header {
    magic: [0; 4],
    mailbox: [0; 16],
    payload_size: bytes.load_le64(marker_size),
    digest: [0; 32],
  }

  header.magic[..].copy_from(bytes[..4])
  header.mailbox[..].copy_from(bytes[4..marker_size])
  header.digest[..].copy_from(bytes[28..checked_size])
  header
}

// Calls `visit` with each intact record in order, including those that come after damage. It holds
// only one record in memory at a time.
pub fn scan<E>(
  file: io.File,
  kind: FileKind,
  mailbox: MailboxId,
  visit: fn(Record) fails E,
) -> Condition {
  start = marker(kind, mailbox)
  var condition = Condition { size: file.size() }
  var reader = file.reader(max_bytes: condition.size)
  while skip_to(edit reader, start) {
    (span, digest) = buffer_record(edit reader, condition.size) else {
      reader.skip(1)
      continue
    }

    visit(Record { span, digest, payload: reader.buffered()[header_size..span.size] })
    condition.note_damage_before(span.offset)
    condition.intact_end = span.offset + span.size

    // If this record was torn, the next one's first bytes may have happened to complete it.
    reader.skip(span.size - (marker_size - 1))
  }

  condition.note_damage_before(condition.size)
  condition
}

// Calls `visit` with the torn record at the file's end, if the start of any record that's added to
// the file would complete it.
pub fn find_completable(
  file: io.File,
  kind: FileKind,
  mailbox: MailboxId,
  condition: Condition,
  visit: fn(Record),
) {
  start = marker(kind, mailbox)
  from = max(condition.intact_end - (marker_size - 1), 0)
  var reader = file.reader(at: from, max_bytes: condition.size - from)
  while skip_to(edit reader, start) {
    offset = Size(reader.position())
    _ = reader.fill(header_size)
    parsed = parse_header(reader.buffered(), offset)
    reader.skip(1)
    header = parsed else continue
    size = Size.of(header.payload_size) else continue
    left = condition.size - offset - header_size
    if not 0 < size - left < marker_size { continue }

    var payload = file.read_exact(offset + header_size, left) else fail file.error(:changed)
    payload.extend(start[..size - left])
    if sha256.sha256(payload) == header.digest {
      visit(Record {
        span: Span { offset, size: header_size + size },
        digest: header.digest,
        payload,
      })
    }
  }
}

// Finds the records in some damage that still have `head_size` bytes of their payload, and at most
// one wrong byte in their marker.
pub fn remnants(
  file: io.File,
  kind: FileKind,
  mailbox: MailboxId,
  damage: Span,
  head_size: Size,
) -> List<Remnant> {
  start = marker(kind, mailbox)
  size = header_size + head_size
  var found = List<Remnant>()
  var reader = file.reader(at: damage.offset, max_bytes: damage.size)
  while skip_to_likeness(edit reader, start) {
    offset = Size(reader.position())

    // Then the one before was torn, and what seemed to be its head belongs to this one.
    if found.last() is some(earlier) and offset < earlier.offset + size { _ = found.pop() }
    if reader.fill(size) >= size {
      bytes = reader.buffered()
      payload_size = bytes.load_le64(marker_size)
      found.push(Remnant { offset, payload_size, head: copy bytes[header_size..size] })
    }

    reader.skip(1)
  }

  found
}

// Whether a damaged record would be intact if its payload started with this byte.
pub fn is_mended_by(file: io.File, offset: Size, first_byte: u8) -> Bool {
  bytes = file.read_exact(offset, header_size) else return false
  header = parse_header(bytes, offset) else return false
  size = Size.of(header.payload_size) else return false
  if size == 0 or size > file.size() - offset - header_size { return false }

  var payload = file.read_exact(offset + header_size, size) else return false
  payload[0] = first_byte
  sha256.sha256(payload) == header.digest
}

// Moves to the next place that's within one byte of being `start`. Returns false if there's none.
fn skip_to_likeness(edit reader: io.Reader, start: [u8]) -> Bool {
  while reader.fill(marker_size) >= marker_size {
    places = reader.buffered().size - (marker_size - 1)
    for at in 0..places {
      if is_nearly(reader.buffered()[at..at + marker_size], start) {
        reader.skip(at)
        return true
      }
    }

    reader.skip(places)
  }

  false
}

fn is_nearly(bytes: [u8], start: [u8]) -> Bool {
  var wrong = 0
  for at, byte in start {
    if bytes[at] != byte { wrong += 1 }
    if wrong > 1 { return false }
  }

  true
}

fn Condition.note_damage_before(edit self, offset: Size) {
  if offset > @intact_end {
    @damage.push(Span { offset: @intact_end, size: offset - @intact_end })
  }
}

// Moves to the next place where a record may start. Returns false if there's none.
fn skip_to(edit reader: io.Reader, start: [u8]) -> Bool {
  while reader.fill(header_size) >= header_size {
    if reader.buffered().find_bytes(start) is some(at) {
      reader.skip(at)
      return true
    }

    // The last bytes are kept, since a marker may lie across two reads.
    reader.skip(reader.buffered().size - (marker_size - 1))
  }

  false
}

// Buffers the record at the reader's position. Returns none unless it's intact.
fn buffer_record(edit reader: io.Reader, file_size: Size) -> (Span, Digest)? {
  offset = Size(reader.position())
  _ = reader.fill(header_size)
  header = try parse_header(reader.buffered(), offset)
  payload_size = try Size.of(header.payload_size)
  if payload_size > file_size - offset - header_size { return none }

  size = header_size + payload_size
  if reader.fill(size) < size { return none }
  if sha256.sha256(reader.buffered()[header_size..size]) != header.digest { return none }
  (Span { offset, size }, header.digest)
}

fn marker(kind: FileKind, mailbox: MailboxId) -> List<u8> { concat([kind.magic, mailbox]) }

fn header_checksum(offset: Size, checked: [u8]) -> u32 {
  crc.crc32(crc.crc32(0, u64(offset).le_bytes()), checked)
}
