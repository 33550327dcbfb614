# reindex
Repairs a mailbox's index from its message store and its journal after a crash. It keeps the message numbers that mail clients remember if it safely can. If it can't, it raises the mailbox's generation, which tells them to download everything again. It also adds to the journal any deletions, flags and labels that only the index still has, so that losing the index later doesn't lose them. It can delete a message as it repairs. And it can compact a mailbox, to remove its deleted mail, its damage and the changes that no longer matter.

A mailbox is a folder with the files `store`, `journal` and `index`. FORMAT.md gives their layout, and the order in which a mail server has to write them.

## Running it
Build it with `stet release -o out/reindex`, and put out/ on your PATH.

    reindex repair MAILBOX    write a fresh index
      -n, --dry-run           only report what a repair would do
      --new-generation        raise the generation regardless
      --delete NUMBER         also delete that message (can be repeated)
    reindex compact MAILBOX   remove deleted mail, damage and old changes
      -n, --dry-run           only report what a compaction would do
    reindex show MAILBOX      list each message's number, id, flags and labels
    reindex sample FOLDER     make a small mailbox that needs a repair

The sample has a torn delivery, and an index that's behind its journal:

    $ reindex sample demo
    $ reindex repair demo
    store: 90 bytes damaged at offset 397
    2 messages, 1 deleted, next number 6
    generation 1 kept
    clients can keep the numbers that they have from it
    $ reindex show demo
    generation 1, next number 6
    2 2f07f700b6cd seen "travel"
    3 de1ef6c22882 "work"

After `rm demo/index; truncate -s -1 demo/store`, nothing says which numbers are free, so `reindex repair demo` raises the generation. After `truncate -s 0 demo/journal` instead, it keeps the generation, and reports `journal: changes restored for 3 messages`.

| Exit code | Meaning |
|-|-|
| 0 | The generation is kept. |
| 1 | The generation is raised. |
| 2 | The command was refused or couldn't finish, or the command line is wrong. |
| 3 | The generation is kept, but a message or a change may have been lost. The report says where. |
| 4 | The work is done, but the report couldn't be printed. |

A repair that's stopped, or loses its output, just after it has saved the index may have raised the generation without saying so. A rerun then reports that generation as kept, so compare it with the one that clients have. Likewise, if one is stopped once it has begun to restore changes, the rerun may no longer see that the journal had been cut, and exit with 0.

**Pass `--new-generation` after restoring any of the files from a backup,** or if the store may have been cut short while the index was also lost or out of date. Files that have gone back in time together can look perfectly healthy. The same goes for an index that's out of date when the store's end has been overwritten beyond recognition, which looks like a torn delivery. Check the clock first, since it's what takes the generation past those that the files have lost.

**Remove an index that came from a backup before you repair,** unless the store or the journal is damaged or came from that backup too. An index from before the journal was cut can hide later flag and label changes, and restoring then makes that last.

A repair has these limits too, and NOTES.md has the details:
- A message that's back, after a repair had left it out, isn't noticed if the index is lost too.
- A mailbox in which no file starts with an intact header is refused, however much mail is intact.
- Tens of thousands of labels can make the index very large.

A repair of 2 million messages and 13 million changes (3.8 GB) took about 12 seconds and 3.2 GB of memory. Restoring changes for all of them to an empty journal took 11 seconds. It holds only one message's text at a time.

## Deleting a message
To take a bad message out before the server starts again, give the repair its number. On a new sample:

    $ reindex repair demo --delete 3
    store: 90 bytes damaged at offset 397
    deleted: message 3
    1 message, 2 deleted, next number 6
    generation 1 kept
    clients can keep the numbers that they have from it

The message is deleted just as if its user had done it, so its text stays in the store until a compaction. Repeat the option for more messages. One that's already deleted and still in the store is no error, and gets no line. If any of them can't be deleted, as when no intact message has that number, the whole repair is refused: it writes nothing, gives the number and the reason, and exits with 2. `-n` reports or refuses in the same way. Each number adds little time, and 70,000 of them took about 3 seconds more on a million messages.

**Give the number that clients have now,** which is the one that `show` lists before the repair if the index is current. If this repair raises the generation, the number is still read as it was before. The new numbering skips it, so the same command can be run again without deleting another message. But if an earlier repair has raised the generation since the user gave you the number, it may be another message's by now, so find the new one first.

It's also refused if the files disagree about the number, or if there's no telling which generation it's from. That can happen when the index is lost or out of date after a raise that the server hasn't used, or when a raise was torn as it was written. Then repair without `--delete`, leave the server stopped, find the message's new number with `show`, and repair again. A message's id never changes, so note it first if `show` still works. Do the same after restoring a backup, or if the store's end is wiped or cut off and the index is lost too, since a raise that has left no trace can't be allowed for.

## Compacting
Once the sample has been repaired:

    $ reindex compact demo
    store: 1 deleted message removed, 110 bytes
    store: 90 damaged bytes set aside
    journal: 5 changes reduced to 4
    2 messages, 1 deleted, next number 6
    generation 1 kept

Clients keep their numbers, flags and labels, and deletions are still remembered. It exits with 0, or with 2 or 4 as above. **The mail server has to reopen its files afterwards,** as FORMAT.md says. Run it as root or as the files' owner, with room on the disk for a second copy of all that stays and of the damage.

It's refused unless the index is intact, and a repair would exit with 0 and add nothing to the store or the journal. So run a repair first, and read its report. If that keeps saying `journal: missing`, create an empty journal with the store's owner and permissions.

Each damaged stretch is kept as its own file in the mailbox's folder `damaged`, such as `damaged/store-397`. Nothing there is ever overwritten or removed. **It may hold deleted mail,** as well as mail that was lost, so remove those files yourself once you've looked at them.

If a compaction is interrupted, there may be no index, and then the mailbox needs a repair. That may list the old damage as a loss once more. Leave the `.reindex-` files, which the next compaction removes. Until then they can hold a copy of mail that's deleted in the meantime.

Backups from before and after a compaction only mix within these limits, and `--new-generation` is needed as always:
- An earlier store is safe, and its deleted mail stays deleted, as long as the journal or the index still has those deletions. A repair doesn't restore to the journal the deletions of messages that have been removed, so after the journal is lost, only the index has them. An interrupted compaction that leaves no index then forgets them. A message that was lost to damage comes back without its flags and labels.
- **Never repair with an index from one side of a compaction and a journal from the other,** unless you can accept wrong flags and labels. The index says how much of the journal it has seen, which means nothing in the other one. So changes are skipped or made again, and restoring makes that last. Remove the index if it's the older of the two. If it's the newer, it's still worth keeping for the deletions that the old journal lacks.

Compacting 200,000 messages of 4 KB took about 4 seconds and 330 MB of memory, and 2 million of 1 KB with 9 million changes took 19 seconds and 2.6 GB. Each damaged stretch takes a sync, so 10,000 of them added about 8 seconds. It holds only one message's text at a time.

## What's proved
These hold for whatever was read from the intact records, whenever a fresh index is worked out:
- A number that any of the files gives in the fresh index's generation still means the same message or nothing, and is below the next number. No two messages share a number.
- The generation is never lower than one that the files mention. When a repair raises it, as it always does on request, it's higher than all of them.
- A raised generation is at least the time in milliseconds. If the clock isn't ahead of the files, it's also past the store's by more than the size of its damaged end. A raise is only refused when the generations have run out, and the report's verdict on it is always "raised".
- Otherwise it's kept if the store's end is intact, the files agree on the numbers, and no message is back that a repair had left out, unless it's deleted. A damaged end keeps it too, if the index isn't behind the store, the journal mentions no number beyond it, no damaged numbering was found, and there are numbers to spare.
- If it's kept despite a damaged end, the next number is past the index's by as many messages as the damage could have held.
- The fresh index lists exactly the stored messages that neither the journal nor the old index says were deleted, and that `--delete` doesn't name. It remembers all those deletions.
- Each flag and each label is as the last change to it says, among the journal's changes that the old index doesn't have, going by the journal's size that it gives. If there's no such change, it's as the old index had it.
- A numbering is added to the store exactly when the store alone wouldn't give the fresh index's counter and numbers, and it holds just those. So if that index is lost and the store isn't harmed, the next repair gives its messages the same numbers and reuses none, or else raises the generation.
- Changes are added to the journal exactly when it alone wouldn't give each listed message's flags and labels, and the deletion of each stored message that's deleted, by `--delete` or before. With them it does, even if they complete a torn edit.
- Such a change never deletes a listed message, and only sets a flag or a label to what the fresh index has. It names its message by the first number that the store gives it.
- A number for `--delete` is only taken for a stored message that has had it. No intact record gives it to another message, except in a generation that the index or the server has moved on from. Afterwards no listed message has that number, even if the generation was raised.
- No number is refused if the index is of the latest generation, no damaged numbering was found, and in that generation the files give each number to one stored message and no other.

These hold for the payloads of records:
- An index that's written reads back the same, with each message's number, flags and label names. So does one that follows FORMAT.md with any other choice of bits.
- A change or a numbering reads back as it was written, and a message is found under the number that it was delivered with.

It's also proved that a repair only appends that numbering to the store and those changes to the journal, creates a missing index or a missing journal that has changes to hold, by way of `.reindex-new`, and replaces the index with the fresh one. It's proved that it syncs the other two files, and what it has added to them, before it replaces the index, and that a dry run, or a repair that refuses a number, writes nothing.

These hold for whatever was read from the intact records, whenever a compaction is worked out:
- It goes ahead exactly when the index is intact, a repair's verdict would be "kept" with no losses, and that repair would add nothing to the store or the journal.
- Its index has that repair's counter, deletions, messages, order, numbers, flags and labels. A stored message is only left out if it was deleted.
- Its journal alone gives each remaining message's flags and labels, and the deletion of each deleted message that the old one named. It says nothing that the index doesn't, and mentions no new number.
- With no index, and with the old journal or the new, a repair keeps the generation, and gives the same next number, messages, numbers, flags and labels. That's proved for the old store, and for any store that ends intact, has just the remaining messages, gives their numbers and the counter, and states no number that's new. That the store it writes is such a one is only tested.

It's also proved that a compaction writes only to its temporary names, and renames those without overwriting anything but the three files. It only removes the index once the steps that write the new files and set the damage aside have succeeded. Only then does it replace the store, the journal and the index, in that order and durably. A dry run or a refusal changes no file. Each message's checksum is checked again as it's copied.

The proofs are about calls that return, so they don't rule out a panic. They stop at a record's payload, and say nothing of what a disk does.

## What's only tested
- Records' headers and checksums, finding the intact records in a damaged file, and gathering what they say. A Python script checks those against FORMAT.md, on 100,000 messages, before and after a compaction.
- Recognizing a damaged numbering or a torn record that the next would complete, and noticing that a message is back.
- Reading the numbers from the command line, that each message gets just one deletion, and that a repair which deletes can be interrupted and run again. Also that a number means what clients were told when the records that said so are damaged: the histories below check that a repair deletes that message or refuses.
- Writing the restored changes as records, and that they don't pass for the server's having used a raised generation.
- That the rules hold for what clients were told, even if the files have since lost it. A model of the clients checks the numbers, deletions, flags and labels through generated histories of deliveries, changes, crashes, repairs and compactions, and that the generation is kept when only one file is harmed. After each repair, it also loses the index and expects the same mail. A crash there changes a byte, cuts or removes a file, or brings back an old index. It's followed by `--new-generation` only if the store has been cut, and the three files look just as an earlier crash might have left them.
- That a repair survives a kill, a power cut or a full disk at any point, and takes turns with other repairs and with the mail server.
- The bytes that a compaction writes: each message's text and its place in the index, the store's numberings, that the journal has no change to spare, and that each damaged stretch is set aside whole. The histories check those against their model.
- That a compaction survives a kill, a power cut or a full disk at any point, leaves no wrong index, is cleared up by the next, and takes turns with the other commands and with the mail server.
- That skipping generations keeps two raises apart when the clock is behind them.
- The other refusals, the rest of the reports, the exit codes and each file's owner and permissions.
