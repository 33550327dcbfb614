# Notes

## Rules that must always hold
These hold within the limits that README.md gives, which the owner has accepted.

1. Within one generation, a message number never comes to mean a different message.
2. When the numbering can't be preserved the generation goes up, and it never goes down. When it can be, my client isn't made to download everything again, so a repair straight after a finished one never raises it unless I ask.
3. A raise that never reached the index is never reported as a kept generation.
4. A deletion in the intact part of the journal stays in force. That part is every record that passes its checksums, including those after any damage.
5. My labels keep their names, whichever bits they're stored in.
6. Every intact message that I haven't deleted is in the fresh index.
7. A repair never destroys a stored message, and changes no byte that the journal has, damaged or not. One that's interrupted anywhere can be run again without losing anything that the old index had.
8. After a repair finishes, I can lose the index and repair again, and I get the same messages, flags and labels, with deleted mail still deleted.
9. `--delete` deletes the message that clients know by that number, or refuses. That message is then as gone as one that its user deleted.
10. Clients can't tell that I compacted. Finished or interrupted, a repair afterwards gives the generation, next number, messages, numbers, flags and labels that one would have given before, even if the index is lost too.
11. Compacting never destroys a message that I haven't deleted, or a damaged byte. Nothing in `damaged` is ever overwritten or removed.
12. A compaction never leaves an index that's wrong for the store or the journal beside it. It may leave none.

## Other rules

### Raising the generation
- The generation is raised if the store's end is damaged while the index is lost or behind, if the journal mentions a number or a generation beyond both, if the files disagree about a number, if a message has no number in the latest generation, or if a message is back that the index had left out.
- Otherwise damage at the store's end only raises it by still reading like a numbering that the index can't account for, as a torn message with a raw copy of the store may. A numbering doesn't if it's wiped, cut inside its first 81 bytes, or lies where an index from before a cut has no message.
- If the generation is kept, damage at the store's end uses up one number for each 81 bytes, rounded up.
- A raised generation is the time in milliseconds, if that's above the latest in the files. Otherwise it's the first that's above both that one and the store's plus the size of its damaged end.
- A raise numbers the messages from 1, in the store's order, skipping any number that `--delete` gave. Flags, labels and deletions carry over.
- An earlier raise is reported again, with exit code 1, if the index is from before it, or if the index is lost and that generation has no intact delivery or change by the server. What a repair adds to the journal doesn't count, and a compaction doesn't alter the answer.

### Damage and losses
- Every repair lists the damaged bytes until a compaction. They only cause exit code 3 if they're newer than the index, or have cost it a message.
- A message whose record is damaged is left out of the index. A change whose record is damaged is lost, unless the index already had it.
- If a compacted store is cut and the generation is kept without a current index, each message that was cut off, and that the journal names and doesn't delete, gets a `lost:` line, and the exit code is 3. Losing the index again may report it again, until a delivery or a compaction.
- A missing journal counts as an empty one and as a loss. It's only created if there are changes to restore or messages to delete.
- The first change that a repair adds can complete a torn one, such as a label that has lost its last `M`. The repair then undoes that edit, and reports it as restored. If it's interrupted before it has, or the torn change is a deletion, the next repair takes that change for intact.
- The number in such a torn change counts as given out, and `--delete` takes its generation for one that clients have had.
- A repair's numbering never completes a torn message. It puts a zero byte first, so the message stays lost, and later repairs list one more damaged byte.

### Restoring changes
- A deleted message only gets its deletion restored, and not its flags or labels.
- The report has `journal: changes restored for 3 messages` after the other lines about the store and the journal, and before any `lost:` line. It doesn't raise the generation or change the exit code.
- A repair that has changes to add and can't write the journal exits with 2, names no message and leaves the index as it was. It may already have added a raise to the store, and a rerun finishes the job.

### Deleting
- A number is written in digits alone, and is 1 or more. Anything else is a wrong command line. One that's given twice counts once.
- A number is read in the last generation that clients are known to have had. That's the index's, or the latest with a delivery or a change by the server, whichever is later.
- It's refused as one that may have changed if clients may have a later generation, whose numbering is damaged or doesn't give it to the same message. So is a number that no file gives, if some message's number has been lost with a numbering.
- Without an intact index, damage after the store's last intact message, deleted or not, refuses every number, even one whose message is deleted already.
- The same command can be run again. So a number that only the index had is recorded in the store or the journal, and a message that a raise has left out answers to its old number, if no other has it, until there's any sign that the server has used the new generation.
- The report has `deleted: message 3` for each, by the number that was given, in rising order, just before the totals. These aren't restored changes or losses.
- The exit code is what it would be had the user deleted the message. So deleting a message that's back, or that has no number in the latest generation, can turn 1 into 0.

### Compacting
- It refuses whatever a repair does, for the same reason.
- The store's old numberings go, though they're never a reason to compact. It gets one at its end if a message has been renumbered or the last one doesn't give the next number. That takes 40 bytes a message, so removing very little can make the store larger.
- The journal keeps one deletion for each deleted message that it names, even if it only names it in another change. For each remaining message it keeps one change for its flags, if it has any, and one for each label.
- A damaged stretch is named for its file and offset, with `.2`, `.3` and so on if that's taken. A rerun after an interruption may set a stretch aside a second time.
- It removes what an interrupted compaction left half made, even if there's nothing to compact. A dry run or a refusal doesn't.
- If it's interrupted, and leaves no file that starts with an intact header, the next repair takes the mailbox id from the new store that it had ready.

### The files
- A repair is refused, with nothing written, if the store is missing or has no intact record, if the files are from different mailboxes or of the wrong kind, if one is a symbolic link, or if an intact record doesn't follow FORMAT.md.
- A repair or a compaction waits for whoever holds the folder's lock. `show` only waits if the index is missing, since a compaction may be about to put it back.
- A missing index or journal is made with the store's owner and permissions, as far as the user can give them, and its owner may write it. A repair that's interrupted may leave it empty, or leave an empty `.reindex-new`, which the rerun removes.
- A compaction fails with 2, before it replaces anything, if the user can't give a new file the old one's owner and group.
- What's set aside gets the store's owner, group and permissions. A new `damaged` folder is the store's owner's alone.
- Label names are compared byte for byte, so `work` and `Work` are two labels.
