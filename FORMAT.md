# The files of a mailbox
A mailbox is a folder with three files: `store`, `journal` and `index`. Integers are unsigned and little-endian.

## Records
Each file is a series of records, with nothing between them. A record is a 64-byte header and a payload.

| Bytes | Field |
|-|-|
| 4 | The file's magic: `MBS1` in the store, `MBJ1` in the journal and `MBI1` in the index |
| 16 | The mailbox id, which is random, and is never shown to a client or a sender |
| 8 | The payload's size |
| 32 | The payload's SHA-256 |
| 4 | The CRC-32 (as in gzip) of the record's offset in its file, as 8 bytes, followed by the 60 bytes above |
| … | The payload |

A record is *intact* if it has the right magic and mailbox id, and passes both checksums. Any other bytes are *damage*. After damage, a reader searches for the magic and the mailbox id, and carries on at the next intact record.

That search may run through the text of a message, which a stranger wrote. A stranger can't plant a record there without the mailbox id, and a real record that was copied into a message has the wrong offset.
