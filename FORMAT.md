# The files of a mailbox
A mailbox is a folder with three files: `store`, `journal` and `index`. Integers are unsigned and little-endian.

It may also have a folder `damaged`, with the bytes that compactions have set aside, and half-made files whose names start with `.reindex-`. The server leaves those alone.

## Records
Each file is a series of records, with nothing between them. A record is a 64-byte header and a payload.

| Bytes | Field |
|-|-|
| 4 | The file's magic: `MBS1` in the store, `MBJ1` in the journal and `MBI1` in the index |
| 16 | The mailbox id, which is random, and is never shown to a client or a sender |
| 8 | The payload's size |
| 32 | The payload's SHA-256 |
| 4 | The CRC-32 (as in gzip) of the record's offset in its file, as 8 bytes, followed by the 60 bytes above |
| … | The payload |

A record is *intact* if it has the right magic and mailbox id, and passes both checksums. Any other bytes are *damage*. After damage, a reader searches for the magic and the mailbox id, and carries on at the next intact record. After an intact record, it starts that search 19 bytes before the record's end, in case the record was torn and the start of the next one happened to complete it.

That search may run through the text of a message, which a stranger wrote. A stranger can't plant a record there without the mailbox id, and a real record that was copied into a message has the wrong offset, unless a compaction has happened to move it to just that one.

An intact record whose payload doesn't follow this page wasn't caused by a crash, so a reader stops with an error.

## Numbers and ids
A generation or a message number takes 8 bytes, and is from 1 to 2^62. A *counter* is a generation followed by the next number that's free in it.

A message's *id* is the SHA-256 in the header of its store record. It never changes, whatever the message's number becomes.

## The store
Records are only ever added at the end, until a compaction replaces the whole file. A payload starts with a byte that gives its type.

| Type | The rest of the payload |
|-|-|
| 1, a message | The generation and the number that it was delivered under, and then the message itself |
| 2, a numbering | A counter, and then a number and an id for each message that was in the mailbox |

A store starts with a numbering that lists no messages. Later ones are added by repairs. One may also list a message that the same repair deletes, if only the old index had its number.

If a numbering's first bytes would complete a torn record, the repair writes a zero byte before it, which is damage like the rest.

A compacted store has such a numbering, and then the remaining messages in their order, with the payloads that they had. It ends with a full numbering, unless the messages all have their current numbers and the last one gives the counter. The first numbering has the current counter too, or the one from before a raise that the server hasn't used yet.

A repair also looks for the remains of a numbering in the damage after the last intact record, allowing for one wrong byte in the magic and the mailbox id. It only uses those to notice that the index is out of date.

## The journal
Records are only ever added at the end, until a compaction replaces the whole file. Each is one change to one message. A payload has the generation, the message's number in it and the message's id, and then a byte that gives its type.

| Type | The rest of the payload |
|-|-|
| 1, set flags | A byte with the flags to set |
| 2, clear flags | A byte with the flags to clear |
| 3, add a label | Its name |
| 4, remove a label | Its name |
| 5, delete the message | Nothing |

The flags are 1 for seen, 2 for answered, 4 for flagged and 8 for draft. A label's name is UTF-8, and isn't empty.

A change applies to the message with that id, so it still finds its message after the generation is raised. It spells a label out, so it doesn't depend on any index's bit positions.

A repair adds changes too, when the journal alone wouldn't give the deletions, flags and labels that its index has. Those have the generation and the number that the message was delivered under. So a change in a raised generation still shows that the server has used it. But if only the old index had the number by which the operator deletes a message, and the fresh index is of a later generation, the deletion has that number and its generation.

A compacted journal has the deletions, and then changes that set each remaining message's flags and add its labels. Each has the generation and the number of the old journal's last change to that message.

## The index
The index is one record, at offset 0, and is only ever replaced as a whole. Sizes, offsets and counts take 8 bytes. Its payload has:
1. A counter.
2. The sizes that the store and the journal had when it was written. It takes account of everything before those offsets.
3. The count of labels, and then the size and the name of each. The first stands for bit 0, the second for bit 1, and so on.
4. The count of messages, and then for each:
   - its number and its id
   - the offset and the size of its record in the store
   - a byte of flags
   - the size of its label bitmap, and the bitmap, in which bit n is `1 << n % 8` of byte `n / 8`
5. The ids of the deleted messages, up to the end. Their records stay in the store until a compaction, and their ids stay here after it.

A fresh index lists just the labels that are in use, sorted by their bytes. So a label's bit can differ from one index to the next.

## What the mail server has to do
- Start a mailbox at a generation that's below the time in milliseconds since 1970, such as 1. A repair uses the time to get past generations that the files have lost.
- Hold an exclusive `flock` on the folder while it writes, and run a repair after a crash before it writes again.
- Deliver one message at a time. Add it to the store under the index's next number, and sync. Then replace the index atomically, and sync. Only then tell a client the number.
- Add a change to the journal, and sync, before it tells a client. The index needn't be replaced for that.
- Each time it takes the lock, check that the `store` and the `journal` that it has open still have the device and inode that those names do. If not, a compaction has replaced them, and anything that it wrote to the old ones would be lost. It has to close both, open them again, and read the index again.
- If it then finds no index, write nothing. A compaction was interrupted, so it has to release the lock, run a repair and start again.
- Only use an index's offsets with the store that was there beside it, by opening both while it holds the lock, which can be shared for that. It can go on reading that pair after a compaction, but the deleted mail stays on the disk until the old store is closed.

So any number that a client knows is in both the store and the index, and a repair can do without either copy.
