# reindex
Repairs a mailbox's index from its message store and its journal after a crash. It keeps the message numbers that mail clients remember if it safely can. If it can't, it raises the mailbox's generation, which tells them to download everything again. It also adds to the journal any deletions, flags and labels that only the index still has, so that losing the index later doesn't lose them. It can delete a message as it repairs. And it can compact a mailbox, to remove its deleted mail, its damage and the changes that no longer matter.

A mailbox is a folder with the files `store`, `journal` and `index`. FORMAT.md gives their layout, and the order in which a mail server has to write them.

## Running it
Build it with `stet release -o out/reindex`, and put out/ on your PATH.

    reindex repair MAILBOX    write a fresh index
      -n, --dry-run           only report what a repair would do
      --new-generation        raise the generation regardless
      --delete NUMBER         also delete that message (can be repeated)
    reindex compact MAILBOX   remove deleted mail, damage and old changes
      -n, --dry-run           only report what a compaction would do
    reindex show MAILBOX      list each message's number, id, flags and labels
    reindex sample FOLDER     make a small mailbox that needs a repair

The sample has a torn delivery, and an index that's behind its journal:

    $ reindex sample demo
    $ reindex repair demo
    store: 90 bytes damaged at offset 397
    2 messages, 1 deleted, next number 6
    generation 1 kept
    clients can keep the numbers that they have from it
    $ reindex show demo
    generation 1, next number 6
    2 2f07f700b6cd seen "travel"
    3 de1ef6c22882 "work"

After `rm demo/index; truncate -s -1 demo/store`, nothing says which numbers are free, so `reindex repair demo` raises the generation. After `truncate -s 0 demo/journal` instead, it keeps the generation, and reports `journal: changes restored for 3 messages`.

| Exit code | Meaning |
|-|-|
| 0 | The generation is kept. |
| 1 | The generation is raised. |
| 2 | The command was refused or couldn't finish, or the command line is wrong. |
| 3 | The generation is kept, but a message or a change may have been lost. The report says where. |
| 4 | The work is done, but the report couldn't be printed. |

A repair that's stopped, or loses its output, just after it has saved the index may have raised the generation without saying so. A rerun then reports that generation as kept, so compare it with the one that clients have. Likewise, if one is stopped once it has begun to restore changes, the rerun may no longer see that the journal had been cut, and exit with 0.

**Pass `--new-generation` after restoring any of the files from a backup,** or if the store may have been cut short while the index was also lost or out of date. Files that have gone back in time together can look perfectly healthy. The same goes for an index that's out of date when the store's end has been overwritten beyond recognition, which looks like a torn delivery. Check the clock first, since it's what takes the generation past those that the files have lost.

**Remove an index that came from a backup before you repair,** unless the store or the journal is damaged or came from that backup too. An index from before the journal was cut can hide later flag and label changes, and restoring then makes that last.

**A journal from a backup doesn't bring back a change that a repair has already lost,** such as a label whose record was damaged. The repair goes by its index, undoes that change for good, and reports it as `changes restored`. So put the journal back before the first repair, or make the change again by hand.

A repair has these limits too, and NOTES.md has the details:
- A message that's back, after a repair had left it out, isn't noticed if the index is lost too.
- Mail that's cut from the store between two records isn't noticed if the index is lost too, unless the journal names it.
- A mailbox in which no file starts with an intact header is refused, however much mail is intact.
- Tens of thousands of labels can make the index very large.

A repair of 2 million messages and 13 million changes (3.8 GB) took about 12 seconds and 3.2 GB of memory. Restoring changes for all of them to an empty journal took 11 seconds. It holds only one message's text at a time.

## Deleting a message
To take a bad message out before the server starts again, give the repair its number. On a new sample:

    $ reindex repair demo --delete 3
    store: 90 bytes damaged at offset 397
    deleted: message 3
    1 message, 2 deleted, next number 6
    generation 1 kept
    clients can keep the numbers that they have from it

The message is deleted just as if its user had done it, so its text stays in the store until a compaction. Repeat the option for more messages. One that's already deleted and still in the store is no error, and gets no line, unless the only record of its number has been damaged since it was deleted. If any of them can't be deleted, as when no intact message has that number, the whole repair is refused: it writes nothing, gives the number and the reason, and exits with 2. `-n` reports or refuses in the same way. Each number adds little time, and 70,000 of them took about 3 seconds more on a million messages.

**Give the number that clients have now,** which is the one that `show` lists before the repair if the index is current. If this repair raises the generation, the number is still read as it was before. The new numbering skips it, so the same command can be run again without deleting another message. But if an earlier repair has raised the generation since the user gave you the number, it may be another message's by now, so find the new one first.

**If the index is missing or damaged, and the store has any damage after its last intact message, `--delete` is refused,** since that damage may have been a raise. It's also refused if the files disagree about the number, or if there's no telling which generation it's from. That can happen when the index is lost or out of date after a raise that the server hasn't used, or when a raise was stopped or torn. Then repair without `--delete`, leave the server stopped, find the message's new number with `show`, and repair again. A message's id never changes, so note it first if `show` still works.

**A raise that has left no trace can't be allowed for,** and then the wrong message can be deleted. That's so if the index is lost and the store has been cut between two records, taking the raise with it. It's also so if an index from before the raise has been put back, and the raise's record in the store is damaged or gone. So after restoring a backup, or if the store may have been cut while the index was lost, repair with `--new-generation` first, and find the new number as above.

## Compacting
Once the sample has been repaired:

    $ reindex compact demo
    store: 1 deleted message removed, 110 bytes
    store: 90 damaged bytes set aside
    journal: 5 changes reduced to 4
    2 messages, 1 deleted, next number 6
    generation 1 kept

Clients keep their numbers, flags and labels, and deletions are still remembered. It exits with 0, or with 2 or 4 as above. **The mail server has to reopen its files afterwards,** as FORMAT.md says. Run it as root or as the files' owner, with room on the disk for a second copy of all that stays and of the damage.

It's refused unless the index is intact, and a repair would exit with 0 and add nothing to the store or the journal. So run a repair first, and read its report. If that keeps saying `journal: missing`, create an empty journal with the store's owner and permissions.

Each damaged stretch is kept as its own file in the mailbox's folder `damaged`, such as `damaged/store-397`. Nothing there is ever overwritten or removed. **It may hold deleted mail,** as well as mail that was lost, so remove those files yourself once you've looked at them.

If a compaction is interrupted, there may be no index, and then the mailbox needs a repair. That may list the old damage as a loss once more. Leave the `.reindex-` files, which the next compaction removes. Until then they can hold a copy of mail that's deleted in the meantime.

Backups from before and after a compaction only mix within these limits, and `--new-generation` is needed as always:
- An earlier store is safe, and its deleted mail stays deleted, as long as the journal or the index still has those deletions. A repair doesn't restore to the journal the deletions of messages that have been removed, so after the journal is lost, only the index has them. An interrupted compaction that leaves no index then forgets them. A message that was lost to damage comes back without its flags and labels.
- **Never repair with an index from one side of a compaction and a journal from the other,** unless you can accept wrong flags and labels. The index says how much of the journal it has seen, which means nothing in the other one. So changes are skipped or made again, and restoring makes that last. Remove the index if it's the older of the two. If it's the newer, it's still worth keeping for the deletions that the old journal lacks.

Compacting 200,000 messages of 4 KB took about 4 seconds and 330 MB of memory, and 2 million of 1 KB with 9 million changes took 19 seconds and 2.6 GB. Each damaged stretch takes a sync, so 10,000 of them added about 8 seconds. It holds only one message's text at a time.

## What's proved
The proofs start from what was read from the intact records, and from a torn change that the next would complete. So they say nothing of what any other damaged record said, or of what clients were told if the files have lost it. They don't cover checksums or what a disk does, and they don't rule out a panic.

**Numbers and generations, in a repair**
- Within the fresh index's generation, a number that any file gives still means the same message or nothing, and is below the next number. No two messages share a number.
- The generation is never lower than one that the files mention. A raise takes it above them all, and is reported as one.
- `--new-generation` always raises it. A raise is only refused when the generations have run out.
- A raised generation is at least the time in milliseconds. If the clock isn't ahead of the files, it's also above the store's generation plus the size of the store's damaged end.
- Without that option, the generation is kept if the store's end is intact, the files agree on the numbers, and each remaining message has a number in the latest generation and isn't back after being left out.
- A damaged end doesn't change that if the index is as far on as the store and the journal in its numbers, no damaged numbering was found, and there are numbers to spare.
- If the generation is kept despite a damaged end, the next number skips as many messages as the damage could have held.
- The store gets a copy of the fresh index's numbering exactly when it lacks one, or lacks a number in that generation that `--delete` was given and the old index had. So if only that index is lost, the next repair gives the same numbers and reuses none, or else raises the generation.

**Messages, flags and labels, in a repair**
- The fresh index lists exactly the stored messages that aren't deleted by the journal, the old index or `--delete`. It remembers all those deletions.
- Each flag and label is as the journal's last new change to it says, or else as the old index had it. A change isn't new if the old index lists its message, and gives a journal size that's past its start.
- Changes are added to the journal exactly when it alone would get a listed message's flags or labels wrong, or lacks a stored message's deletion. Afterwards it gives them all by itself, even if the first added change completes a torn edit.
- An added change only says what the fresh index does, so it never deletes a listed message. It names its message by the first number that the store gives it, or by the one that `--delete` was given, if only the old index had that and its generation is over.

**`--delete`**
- It only deletes a stored message that has had the number, now or in an earlier generation. No intact record gives that number to another message, except in a generation that the index or the server has moved on from. Reading a store only counts a raise as used once it finds a delivery in that generation.
- Without an intact index, it's refused if the store has any damage after its last intact message.
- The fresh index lists no message under that number, even if the generation was raised. After a raise, a later delivery may still get it.
- No number is refused if the index is of the latest generation, no damaged numbering was found, and in that generation the files give each of the numbers to just one message, which is stored.

**It isn't proved that this is the message that clients mean.** After a raise that has left no trace, it can be another, as "Deleting a message" says.

**What a compaction works out**
- It goes ahead exactly when the index is intact, and a repair would exit with 0 and add nothing to the store or the journal. That such a repair notices every loss is only tested.
- The new index has that repair's generation, next number, deletions, messages, order, numbers, flags and labels. A stored message is only left out if it was deleted.
- The new journal gives each remaining message's flags and labels by itself, and the deletion of each deleted message that the old one named. It says nothing that the index doesn't, and mentions no new number.
- If the index is then missing, a repair gives the same generation, next number, messages, numbers, flags and labels, with the old journal or the new. That's proved for the old store, and for a new store that holds just the remaining messages and their numbering. That the store it writes is like that is only tested.

**The files**
- An index, a change or a numbering reads back as it was written, and a message is found under the number that it was delivered with. Labels keep their names, whichever bits an index has chosen.
- A repair only appends its numbering to the store, after at most one zero byte, and its changes to the journal, and replaces the index with the fresh one. It may first create a missing index or journal, by way of `.reindex-new`.
- A repair syncs the store and the journal, and what it has added to them, before it replaces the index.
- A compaction writes only to its temporary names, and overwrites nothing else but the three files.
- A compaction only removes the index once the steps that write the new files and set the damage aside have succeeded. Then it replaces the store, the journal and the index, in that order and durably.
- A dry run changes no file. Nor does a repair that refuses a number, or a compaction that needs a repair first.

## What's only tested
- Records' headers and checksums, finding the intact records in a damaged file, and gathering what they say. A Python script checks those against FORMAT.md, on 100,000 messages, before and after a compaction.
- Recognizing a damaged numbering or a torn record that the next would complete, and noticing that a message is back.
- Reading the numbers from the command line, that each message gets just one deletion, and that a repair which deletes can be interrupted and run again. The histories below also check that it deletes the message that clients mean, or refuses, and that the same number can be given again.
- Writing the restored changes and the deletions for `--delete` as records, and that they don't pass for the server's having used a raised generation.
- That the rules hold for what clients were told, even if the files have since lost it. A model of the clients checks the numbers, deletions, flags and labels through generated histories of deliveries, changes, crashes, repairs and compactions, and that the generation is kept when only one file is harmed. It checks that each new generation is reported as a raise, even if the server carried on after it was stopped, and that a lost message which the journal names rules out exit code 0. After each repair, it expects another to keep the generation, and also loses the index and expects the same mail. A crash there changes a byte, wipes some, cuts or removes a file, or brings back an old index. It's followed by `--new-generation` only if the store has been cut, or wiped while the index is old, and the three files look just as an earlier crash might have left them.
- That a repair survives a kill, a power cut or a full disk at any point, and takes turns with other repairs and with the mail server.
- The bytes that a compaction writes: that the index and the journal are the ones it worked out, each message's text and its place in the index, the store's numberings, that the journal has no change to spare, and that each damaged stretch is set aside whole. The histories check those against their model. Each message's checksum is also checked again as it's copied.
- That a compaction survives a kill, a power cut or a full disk at any point, leaves no wrong index, is cleared up by the next, and takes turns with the other commands and with the mail server.
- That skipping generations keeps two raises apart when the clock is behind them.
- The other refusals, the rest of the reports, the exit codes and each file's owner and permissions.
