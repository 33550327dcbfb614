# Notes

## Open questions
- **The spec invents the three files but doesn't give their layout,** so FORMAT.md does. The rules below depend on the mail server writing them in the order that it gives.
- **May a repair write anything but the index?** It adds a record to the end of the store when the store alone wouldn't tell the numbering. Otherwise a raised generation would live only in the index, and losing that later could bring old numbers back.
- **What is "the intact part" of a journal that's damaged in the middle?** It's taken to be every record that passes its checksums, including those after the damage, since that keeps the most deletions.
- **Should a lost index always raise the generation?** It doesn't here if the store's last record is intact, since the store has the numbers too. The price is that a store which has also lost whole records from its end, without a trace, goes unnoticed unless the journal mentions them. README.md says to pass `--new-generation` then.
- **Should damage at the store's end always raise the generation, in case the index is stale too?** It doesn't here, or every torn delivery would cost a download. It does if the damage still reads like a numbering that the index can't account for. The price is that a stale index can undo a repair, and so break rules 1 and 2, if that repair's numbering is also wiped, cut inside its first 81 bytes or changed into something that the index accounts for, or lies where an index from before a cut has no message. A server that follows FORMAT.md never leaves such an index, and README.md says to pass `--new-generation` after restoring one.
- **Should a raise be refused when the clock isn't ahead of the generation?** It isn't here, since that would leave the mailbox unusable. The price is that rules 1 and 2 rely on the clock once no intact record of an earlier raise is left. If the clock has gone back since then, the generation can go down. If it's behind the generation and that raise has left no trace, as when a backup is restored, the same generation can be given twice.
- **Should a repair write back to the journal what only the index still has?** It never writes the journal here. So if the journal loses a change, and the index is lost at any later time, the change is undone and a deleted message comes back. If the journal was cut between two records, that second repair exits with 0.
- **Should the index hold a checksum of the journal that it has seen?** It only holds a size here. So if an index comes back from before the journal was cut, later flag and label changes are skipped as far as that size, and the report doesn't say so. Deletions never are.
- **Should the store record each message that a repair leaves out?** Only the index shows that here. So if a message is back and that index is lost or stale too, the generation is kept, and a client that was told the message had gone may never fetch it.
- **Should a repair copy the store in order to add its numbering?** It appends here, since a store can be gigabytes. If that fails to sync, and a crash or a second failure keeps it from being cut off again, the next repair takes it for saved. A power cut can then destroy it and up to 4 KB of what follows, and losing the index too may raise the generation.
- **Should the operator be able to give the mailbox id?** If the store's first header is damaged, the journal is empty and the index is lost, a repair is refused though every message is intact. An id from further in could have been planted by a sender.
- **Is there a limit on the number of labels?** There's none here, and a message's bitmap reaches as far as its last label in sorted order. So 40,000 labels on one message and a `z` on 40,000 others turn a 3 MB index into 200 MB. Giving the lowest bits to the commonest labels would help, but FORMAT.md says that they're sorted.

## Rules that must always hold
1. Within one generation, a message number never comes to mean a different message.
2. When the numbering can't be preserved the generation goes up, and it never goes down. When it can be, my client isn't made to download everything again.
3. A deletion in the intact part of the journal stays in force.
4. My labels keep their names, whichever bits they're stored in.
5. Every intact message that I haven't deleted is in the fresh index.
6. A repair never destroys a stored message or a journal record, and one that's interrupted can be run again.

## Other rules
- The generation is raised if the store's end is damaged while the index is lost or behind it, if that damage still reads like a numbering that shows the index to be stale, if the journal mentions a number or a generation beyond both, if the files disagree about a number, if a message has no number in the latest generation, or if a message is back that the index had left out.
- A raised generation is the time in milliseconds, if that's above the latest in the files. Otherwise it's the first that's above both that one and the store's plus the size of its damaged end.
- An earlier repair's raise is reported again, with exit code 1, if the index is from before it, or if the index is lost and no delivery or change has been found in that generation.
- A raise numbers the messages from 1, in the store's order. Flags, labels and deletions carry over.
- Damage at the store's end uses up one number for each 81 bytes, rounded up, so numbers can have gaps.
- A message whose record is damaged is left out of the index, and its number isn't used again in that generation.
- A change in a damaged journal record is lost, unless the index already had it. So a deleted message comes back if both records of its deletion are destroyed.
- Damaged bytes stay in the store and the journal, and every repair lists them. They only cause exit code 3 if they're newer than the index, or have cost it a message.
- A missing index is made with the store's owner and permissions, as far as the user can give them, and its owner may write it. A repair that's interrupted may leave it empty.
- A missing journal counts as an empty one and as a loss, and isn't created.
- A repair is refused, with nothing written, if the store is missing or has no intact record, if no file starts with an intact header, if the files are from different mailboxes or of the wrong kind, or if an intact record doesn't follow FORMAT.md. It's also refused if one of the files is a symbolic link.
- A repair waits for whoever holds the folder's lock.
- Label names are compared byte for byte, so `work` and `Work` are two labels.
