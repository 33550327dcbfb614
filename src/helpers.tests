// Helpers that several modules' tests share.
import io
import ./identity { MessageId }
import ./records { FileKind, MailboxId }

pub const ours: MailboxId = [7; 16]

// Returns a made-up id, for a test that has no real store.
pub fn id_of(name: u8) -> MessageId { [name; 32] }

// Saves a file with a record for each payload, and opens it.
pub fn file_of(kind: FileKind, payloads: [List<u8>]) -> io.File {
  var bytes = List<u8>()
  for payload in payloads {
    bytes.append(records.encode(kind, ours, bytes.size, payload))
  }

  io.save("file", bytes)
  io.open("file")
}
