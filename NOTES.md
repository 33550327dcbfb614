# Notes

## Open questions
- **Should a compacted store that's been cut short raise the generation when the index is lost?** Its first record shows that it was cut. But it's only reported here if the journal names a lost message, and the generation is kept, as was settled for any store whose last record is intact. So a number that was delivered after the compaction, and that the journal doesn't mention, can be given again, against rule 1. Raising would prevent that, at the cost of a download when only the closing numbering was cut off.

## Rules that must always hold
1. Within one generation, a message number never comes to mean a different message.
2. When the numbering can't be preserved the generation goes up, and it never goes down. When it can be, my client isn't made to download everything again.
3. A deletion in the intact part of the journal stays in force.
4. My labels keep their names, whichever bits they're stored in.
5. Every intact message that I haven't deleted is in the fresh index.
6. A repair never destroys a stored message or a journal record, and changes no byte that the journal has, damaged or not. One that's interrupted anywhere can be run again without losing anything that the old index had.
7. After a repair finishes, I can lose the index and repair again, and I get the same messages, flags and labels, with deleted mail still deleted.
8. Clients can't tell that I compacted. Finished or interrupted, a repair afterwards gives the generation, next number, messages, numbers, flags and labels that one would have given before, even if the index is lost too.
9. Compacting never destroys a message that I haven't deleted, or a damaged byte. Nothing in `damaged` is ever overwritten or removed.
10. A compaction never leaves an index that's wrong for the store or the journal beside it. It may leave none.
11. A message that I delete with `repair --delete` is as gone as one that its user deleted.
12. `--delete` deletes the message that clients know by that number, or refuses, within the limits that README.md gives.
13. A raise that never reached the index is never reported as a kept generation.
14. Repairing again after a finished repair, with nothing else changed, never raises the generation unless I ask.

## Other rules
- The generation is raised if the store's end is damaged while the index is lost or behind it, if that damage still reads like a numbering that shows the index to be stale, if the journal mentions a number or a generation beyond both, if the files disagree about a number, if a message has no number in the latest generation, or if a message is back that the index had left out.
- A raised generation is the time in milliseconds, if that's above the latest in the files. Otherwise it's the first that's above both that one and the store's plus the size of its damaged end.
- An earlier repair's raise is reported again, with exit code 1, if the index is from before it, or if the index is lost and no delivery or change by the server has been found in that generation. A delivery in an earlier generation, after a raise that was stopped, doesn't count.
- A raise numbers the messages from 1, in the store's order, skipping any number that `--delete` gave. Flags, labels and deletions carry over.
- Damage at the store's end uses up one number for each 81 bytes, rounded up, so numbers can have gaps.
- A message whose record is damaged is left out of the index, and its number isn't used again in that generation.
- If a compacted store is cut between two records and the index is lost or stale, that needn't raise the generation, since its first record still has the next number. If it's kept, each message that was cut off, and that the journal names and doesn't delete, gets a `lost:` line, and the exit code is 3. Losing the index again may report it again, until a delivery or a compaction.
- A change in a damaged journal record is lost, unless the index already had it. So a deleted message comes back if both records of its deletion are destroyed with no repair in between.
- Damaged bytes stay in the store and the journal until a compaction, and every repair lists them. They only cause exit code 3 if they're newer than the index, or have cost it a message.
- A missing index or journal is made with the store's owner and permissions, as far as the user can give them, and its owner may write it. A repair that's interrupted may leave it empty, or leave an empty `.reindex-new`, which the rerun removes.
- A missing journal counts as an empty one and as a loss. It's only created if there are changes to restore or messages to delete.
- A repair is refused, with nothing written, if the store is missing or has no intact record, if no file starts with an intact header, if the files are from different mailboxes or of the wrong kind, or if an intact record doesn't follow FORMAT.md. It's also refused if one of the files is a symbolic link.
- A repair waits for whoever holds the folder's lock.
- Label names are compared byte for byte, so `work` and `Work` are two labels.

### Restoring changes
- Where the journal alone wouldn't give the fresh index's deletions, flags and labels for the store's intact messages, a repair adds ordinary changes to its end until it would. Otherwise it adds nothing. A deleted message only gets its deletion.
- The report then has `journal: changes restored for 3 messages`, after the other lines about the store and the journal, and before any `lost:` line. A dry run prints it too.
- Restoring doesn't raise the generation or change the exit code, and doesn't count as the server's having used a raised generation. But a repair that has changes to restore and can't write the journal exits with 2, and leaves the index as it was.
- The first restored change can complete a torn one, such as a label that has lost its last `M`. The repair then undoes that edit too, and counts its message. If it's interrupted before it has, or the torn change is a deletion, the next repair takes that change for intact.
- The number in such a torn change counts as given out, so it raises the generation if it's beyond the store and the index.
- A repair's numbering never completes a torn message in that way. It puts a zero byte first, so the message stays lost, and later repairs list one more damaged byte.

### Deleting
- `--delete NUMBER` adds one deletion to the journal, and the fresh index leaves the message out and counts it as deleted. Its text stays in the store until a compaction. Like a restored change, the deletion doesn't count as the server's having used a raised generation, and if it completes a torn edit, that's undone and reported as restored.
- The report has `deleted: message 3` for each, by the number that was given, in rising order, just before the totals. These aren't restored changes or losses. A number that's given twice counts once, and a message that's already deleted and still in the store gets no line.
- The exit code is what it would be had the user deleted the message. So a message that's back, or has no number in the latest generation, doesn't raise the generation if it's the one that's deleted, since rule 2 outranks the ticket.
- A number is read in the last generation that clients are known to have had. That's the index's, or the latest with a delivery or a change by the server, whichever is later.
- The whole repair is refused, with exit code 2 and nothing written, if no intact message has a number or the files disagree about it. So it is if clients may have a later generation, whose numbering is damaged or doesn't give that number to the same message. The error gives one such number. A dry run is refused in the same way.
- If the index is missing or damaged, any damage after the store's last intact message refuses every number, even one whose message is deleted already. That last message may be a deleted one.
- If some message's number has been lost with a numbering, a number that no file gives is refused as one that may have changed, and not as one that no message has.
- A stored message that a raise has left out still answers to its old number, if the raise didn't give that to another, until there's any sign that the server has used the new generation. So the same command can be run again.
- If only the index had a number that's deleted, the repair records it in the store or the journal, so that the same command can be run again. But if a deleted message's number is only in a numbering, and that's damaged afterwards, the number is refused.
- A number is written in digits alone, and is 1 or more. Anything else is a wrong command line.

### Compacting
- It's refused, with exit code 2 and nothing written, unless the index is intact, and a repair would exit with 0 and add nothing to the store or the journal. Whatever a repair refuses is refused for the same reason.
- The store loses its deleted messages and its damage. Every other message keeps its text, its id and its order.
- The store's old numberings go too, though they're never a reason to compact. It gets one at its end if a message has been renumbered or the last one doesn't give the next number. That takes 40 bytes a message, so removing very little can make the store larger.
- The journal keeps one deletion for each deleted message that it names, even if it only names it in another change. For each remaining message it keeps one change for its flags, if it has any, and one for each label. So a message that was lost to damage loses its flags and labels.
- A raise that a repair would have reported again, had the index been lost, is still reported after a compaction, and no other is.
- Each damaged stretch becomes a file such as `damaged/store-397`, named for its file and offset, with `.2`, `.3` and so on if that's taken. A rerun after an interruption may set a stretch aside a second time.
- What's set aside gets the store's owner, group and permissions. A new `damaged` folder is the store's owner's alone.
- It fails with 2, before it replaces anything, if the user can't give a new file the old one's owner and group.
- If it's interrupted and leaves no index, the repair that follows makes one with the store's owner and permissions. If neither the store nor the journal starts with an intact header, that repair takes the mailbox id from the new store that the compaction had ready.
- The next compaction removes what an interrupted one left half made, even if there's nothing to compact. A dry run or a refusal doesn't.
- `show` waits for the lock if the index is missing, since a compaction may be about to put it back.

### Settled by the owner, with their limits
- The files' layout is the one in FORMAT.md. All these rules depend on the mail server writing them in the order that it gives.
- A repair adds a numbering to the end of the store when the store alone wouldn't tell it, so that a raised generation doesn't live only in the index.
- "The intact part" of a journal is every record that passes its checksums, including those after any damage.
- A lost index doesn't raise the generation if the store's last record is intact. So a store that has also lost whole records from its end, without a trace, goes unnoticed unless the journal mentions them. README.md says to pass `--new-generation` then.
- Damage at the store's end doesn't raise the generation just in case the index is stale. It does if the damage still reads like a numbering that the index can't account for. So a stale index can undo a repair, and break rules 1 and 2, if that repair's numbering is also wiped, cut inside its first 81 bytes or changed into something that the index accounts for, or lies where an index from before a cut has no message. A server that follows FORMAT.md never leaves such an index, and README.md says to pass `--new-generation` after restoring one.
- A raise isn't refused when the clock isn't ahead of the generation. So rules 1 and 2 rely on the clock once no intact record of an earlier raise is left. If the clock has gone back since then, the generation can go down. If it's behind the generation and that raise has left no trace, as when a backup is restored, the same generation can be given twice.
- The index holds the size of the journal that it has seen, and no checksum. So if an index comes back from before the journal was cut, later flag and label changes are skipped as far as that size, and restoring makes that last. The report doesn't say that they were skipped. Deletions never are.
- Only the index shows that a repair has left a message out. So if a message is back and that index is lost or stale too, the generation is kept, and a client that was told the message had gone may never fetch it.
- A repair appends its numbering, and doesn't copy the store. If that fails to sync, and a crash or a second failure keeps it from being cut off again, the next repair takes it for saved. A power cut can then destroy it and up to 4 KB of what follows, and losing the index too may raise the generation.
- The operator can't give the mailbox id, and it isn't taken from further into a file, where a sender could have planted it. So if the store's first header is damaged, the journal is empty and the index is lost, a repair is refused though every message is intact.
- There's no limit on the number of labels, and a message's bitmap reaches as far as its last label in sorted order. So 40,000 labels on one message and a `z` on 40,000 others turn a 3 MB index into 200 MB.
- A rerun can't always report what the journal had lost, after a repair that was interrupted as it restored changes. The restored changes fill the gap, so it may report fewer bytes missing from the end, or none, and then exit with 0 and not 3. Nothing that the old index had is lost.
- A repair appends to the journal too, since a server may have the file open. If the restored changes fail to sync, and a crash or a second failure keeps them from being cut off again, the next repair takes them for saved. A power cut can then destroy them and up to 4 KB of what follows. The repair after that restores what the index has, but rule 7 doesn't hold if the index is lost first.
- An interrupted compaction may forget a deletion that only the index has. That's a deletion of a message which is no longer in the store, and which the journal doesn't name, as when the journal was lost after an earlier compaction. It goes with the index if a compaction leaves none. The count of deleted messages then drops, and a store from a backup could bring that message back. A compaction that finishes keeps it.
- A mailbox with no journal isn't compacted, since a repair exits with 3 for it. A repair doesn't create a journal that would be empty, so repairing doesn't always help. README.md says to create an empty one.
- `--delete` goes ahead in a repair that raises the generation, by the numbers from before the raise. The new numbering skips those, so that a rerun deletes no other message. But later deliveries don't: with three messages, `--new-generation --delete 3` leaves the next number at 3, and after one delivery the same command deletes the new message.
- A number is refused when the files don't show which generation it's from. That includes the rerun of a repair whose raise was torn as it was written. The operator then has to repair without `--delete`, and find the message's new number.
- A raise that has left no trace can't be allowed for, so the number is read in the generation that the files have, and may be another message's. That's so if the index is lost and the raise was cut off between two records, or if the index is from before the raise, whose numbering is gone or damaged.
- `--delete` takes only a number, and no id or generation. So a number from before a finished raise deletes whichever message has it now, even if the server hasn't been started since. Neither the report nor a dry run shows that.
- A journal that can't be written isn't a refusal. The repair exits with 2 and gives no number, and may already have added a raise to the store. A rerun finishes the job.
- `--delete` may change the exit code. Deleting a message that's back turns 1 into 0, since the raise is no longer needed.
- A journal from a backup doesn't bring back a change that a repair has already lost. The index outranks the part of the journal that it has seen, so the next repair undoes that change for good, and reports it as restored.
- A torn delivery whose text has a raw copy of the mailbox's own store may raise the generation, though the index is current, since the copied numberings pass for damaged ones. That only costs a download.
