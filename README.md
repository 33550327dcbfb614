# reindex
reindex repairs a mailbox's index after a crash, and decides whether mail clients can still trust the message numbers that they remember.

Clients know each message by a permanent number, so a careless repair could make them delete the wrong mail. reindex keeps those numbers whenever it safely can. When it can't, it numbers the messages afresh and increases the mailbox's *generation*, which tells clients to download everything again. That's called a *raise*. It can also delete a bad message as it repairs, and compact a mailbox to get its space back.

## What's in a mailbox
A mailbox is a folder with three files:
- `store` holds the messages.
- `journal` holds each *change* that a user has made, by deleting a message or editing its flags or labels.
- `index` lists the current messages, with their numbers, flags and labels.

Each file is made of records with checksums. A record is *intact* if its checksums are right, and any other bytes are *damage*. A record is *torn* if its end is missing, as when a crash stops a write halfway.

Besides messages, the store has records called *numberings*. Each gives a generation, its next free number and the number of every message. A repair adds one when it has to, so that the numbers never depend on the index alone.

FORMAT.md gives the layout of the files, and the order in which a mail server has to write them. All that this page promises depends on that order.

## Running a repair
Build the program with `stet release -o out/reindex`, and put out/ on your PATH.

    reindex repair MAILBOX    write a fresh index
      -n, --dry-run           only report what a repair would do
      --new-generation        raise the generation regardless
      --delete NUMBER         also delete that message (can be repeated)
    reindex compact MAILBOX   remove deleted mail, damage and old changes
      -n, --dry-run           only report what a compaction would do
    reindex show MAILBOX      list each message's number, id, flags and labels
    reindex sample FOLDER     make a small mailbox that needs a repair

Run a repair after a crash, before the mail server starts again. The examples on this page follow one sample mailbox, so try them in order. Its last delivery is torn, and its index is behind its journal.

    $ reindex sample demo
    $ reindex repair demo
    store: 90 bytes damaged at offset 397
    2 messages, 1 deleted, next number 6
    generation 1 kept
    clients can keep the numbers that they have from it
    $ reindex show demo
    generation 1, next number 6
    2 2f07f700b6cd seen "travel"
    3 de1ef6c22882 "work"

That repair exits with 3, since the damage may have been a message. Had the index been lost too, nothing would have said which numbers were free, and the repair would have raised the generation.

| Exit code | Meaning |
|-|-|
| 0 | The generation is kept. |
| 1 | The generation is raised. |
| 2 | The command was refused or couldn't finish, or the command line is wrong. |
| 3 | The generation is kept, but a message or a change may have been lost. The report says where. |
| 4 | The work is done, but the report couldn't be printed. |

A repair removes nothing from the store or the journal. If only the index still has some deletions, flags or labels, the repair adds them to the journal, so that losing the index later doesn't lose them. The report calls that `changes restored`.

If a repair is stopped, run it again. **Then compare the generation with the one that clients have.** A repair that's stopped, or loses its output, just after it has saved the index may have raised the generation without saying so, and the next one reports that generation as kept. Likewise, if a repair had begun to restore changes, the next may no longer see that the journal had been cut, and exit with 0.

### When to pass `--new-generation`
Files that have gone back in time together can look perfectly healthy. So raise the generation yourself in these cases:
- **You've restored any of the files from a backup.** Read "Restoring from a backup" below first.
- **The store may have been cut short while the index was lost or out of date.** A cut between two records needn't raise the generation, whether or not the store has been compacted. The lost mail then goes unnoticed unless the journal names it, and a number that the journal doesn't mention can be given again.
- **The store's end has been overwritten while the index was out of date.** That can look like a torn delivery, even if it has destroyed an earlier raise.

Check the clock first, since it's what takes the generation past those that the files have lost. If the clock is behind such a generation, the generation can go down or be given twice.

## Deleting a message
To take a bad message out before the server starts again, give the repair its number.

    $ reindex repair demo --delete 3
    store: 90 bytes damaged at offset 397
    deleted: message 3
    1 message, 2 deleted, next number 6
    generation 1 kept
    clients can keep the numbers that they have from it

The message is deleted just as if its user had done it, so its text stays in the store until a compaction. Repeat the option for more messages. One that's already deleted and still in the store is no error, and gets no line. If any of them can't be deleted, the whole repair is refused: it writes nothing, gives the number and the reason, and exits with 2. `-n` reports or refuses in the same way.

**Give the number that clients have now,** which is the one that `show` lists before the repair if the index is current. If this repair raises the generation, the number is still read as it was before. The new numbers skip it, so the same command can be run again until the server delivers more mail. But if an earlier repair has raised the generation since the user gave you the number, it may be another message's by now. Neither the report nor a dry run shows that, so find the new number first.

A number is refused in these cases:
- No intact message has it, or the files disagree about which one does.
- The index is missing or damaged, and the store has damage after its last intact message. That damage may have been a raise.
- There's no telling which generation the number is from. That can happen when a raise was stopped or torn, or when the index is lost or out of date and the server has written nothing since a raise.

If that happens, repair without `--delete`, leave the server stopped, find the message's new number with `show`, and repair again. A message's id never changes, so note it first if `show` still works.

**The wrong message can be deleted after a raise that has left no trace.** That's so if the index is lost and the store has been cut between two records, taking the raise with it. It's also so if an index from before the raise has been put back, and the raise's numbering is damaged or gone. So whenever a mailbox needs `--new-generation`, run that repair by itself first, and then find the new number.

## Compacting
A compaction removes deleted mail, damage and the changes that no longer matter.

    $ reindex compact demo
    store: 2 deleted messages removed, 211 bytes
    store: 90 damaged bytes set aside
    journal: 6 changes reduced to 4
    1 message, 2 deleted, next number 6
    generation 1 kept

Clients keep their numbers, flags and labels, and deletions are still remembered. It exits with 0, or with 2 or 4 as above. **The mail server has to reopen its files afterwards,** as FORMAT.md says. Run it as root or as the files' owner, with room on the disk for a second copy of all that stays and of the damage.

It's refused unless the index is intact, and a repair would exit with 0 and add nothing to the store or the journal. So run a repair first, and read its report. If that keeps saying `journal: missing`, create an empty journal with the store's owner and permissions.

Each damaged stretch is kept as its own file in the mailbox's folder `damaged`, such as `damaged/store-397`. Nothing there is ever overwritten or removed. **It may hold deleted mail,** as well as mail that was lost, so remove those files yourself once you've looked at them.

If a compaction is interrupted, there may be no index, and then the mailbox needs a repair. That may list the old damage as a loss once more. Leave the `.reindex-` files, which the next compaction removes. Until then they can hold a copy of mail that's deleted in the meantime.

## Restoring from a backup
Always repair with `--new-generation` afterwards. Each file needs some care too.

**Remove an index that came from a backup before you repair,** unless the store or the journal is damaged or came from that backup too. An index from before the journal was cut can hide later changes to flags and labels. The repair then makes that last, and doesn't say so.

**A journal from a backup doesn't bring back a change that a repair has already lost,** such as a label whose record was damaged. The repair goes by its index, undoes that change for good, and reports it as `changes restored`. So put the journal back before the first repair, or make the change again by hand.

**Never repair with an index from one side of a compaction and a journal from the other,** unless you can accept wrong flags and labels. The index says how much of the journal it has seen, which means nothing in the other one. So changes are skipped or made again, for good. Remove the index if it's the older of the two. If it's the newer, it's still worth keeping for the deletions that the old journal lacks.

**A store from before a compaction is safe as long as the journal or the index still has its deletions.** A repair doesn't restore the deletions of messages that a compaction has removed, so once the journal is lost, only the index has them. An interrupted compaction that leaves no index then forgets them, and the old store would bring that mail back. A message that was lost to damage comes back without its flags and labels.

## Rare limits
- A deleted message comes back if the journal's record of that and the index are both destroyed, with no repair in between.
- If a repair has left a damaged message out, and the message later comes back, only the index shows that. If the index is lost or out of date too, the generation is kept, and a client may never fetch the message.
- A mailbox in which no file starts with an intact header is refused, however much mail is intact.
- `--delete` refuses a message that's already deleted if the only record of its number has been damaged since.
- A failing disk may seem to keep what a repair has added, if the repair could neither sync it nor cut it off again. A power cut can then destroy that and up to 4 KB of what follows. The next repair makes up for it from the index. But if the index is lost first, the generation may be raised, or restored changes may be lost.
- There's no limit on labels, and tens of thousands can make the index very large. With 40,000 on one message, and the last of them on 40,000 others, an index of 3 MB grows to 200 MB.

## Time and memory
A repair or a compaction holds only one message's text at a time.

| Job | About |
|-|-|
| Repairing 2 million messages and 13 million changes (3.8 GB) | 12 seconds and 3.2 GB |
| Restoring changes for all of those to an empty journal | 11 seconds |
| Deleting 70,000 of a million messages | 3 seconds more than the repair |
| Compacting 200,000 messages of 4 KB | 4 seconds and 330 MB |
| Compacting 2 million messages of 1 KB and 9 million changes | 19 seconds and 2.6 GB |
| Setting 10,000 damaged stretches aside, with a sync for each | 8 seconds more than the compaction |

## What's proved
The proofs start from what was read from the files: the intact records, and a torn change whose missing bytes the next record would happen to supply. So they say nothing of what any other damaged record said, or of what clients were told if the files have lost it. They don't cover checksums or what a disk does, and they don't rule out a panic.

**A repair's numbers and generation**
- In the fresh index's generation, a number that any file gives still means the same message or nothing, and is below the next number. No two messages share a number.
- The generation is never lower than one that the files mention. A raise takes it above them all, and the repair's verdict is then that it's raised.
- `--new-generation` always raises it. A raise is only refused when the generations have run out.
- A raised generation is at least the time in milliseconds. If the clock isn't ahead of the files, it's also above the store's generation plus the size of any damage at the store's end.
- Without that option, the generation is kept if the store's end is intact, the files agree on the numbers, and each remaining message has a number in the latest generation and isn't back after being left out.
- Damage at the store's end doesn't change that if the index is as far on as the store and the journal in its numbers, no damaged numbering was found, and there are numbers to spare. The next number then skips as many messages as the damage could have held.
- The store gets a copy of the fresh index's numbering exactly when it lacks one, or lacks a number in that generation that `--delete` was given and the old index had. So if only the fresh index is lost, the next repair gives the same numbers and reuses none, or else raises the generation.

**A repair's messages, flags and labels**
- The fresh index lists exactly the stored messages that aren't deleted by the journal, the old index or `--delete`. It remembers all those deletions.
- Each flag and label is as the journal's last new change to it says, or else as the old index had it. A change isn't new if the old index lists its message, and has seen that part of the journal.
- Changes are added to the journal exactly when it alone would get a listed message's flags or labels wrong, or lacks a stored message's deletion. Afterwards it gives them all by itself, even if the first added change completes a torn edit.
- An added change only says what the fresh index does, so it never deletes a listed message. It names its message by the first number that the store gives it, or by the one that `--delete` was given, if only the old index had that and its generation is over.

**Deleting**
- `--delete` only deletes a stored message that has had the number, now or in an earlier generation. No intact record gives that number to another message, except in a generation that the index or the server has moved on from. A delivery only shows that the server has moved on to a raised generation if it's made in that generation.
- Without an intact index, it's refused if the store has any damage after its last intact message.
- The fresh index lists no message under that number, even if the generation was raised. After a raise, a later delivery may still get it.
- No number is refused if the index is of the latest generation, no damaged numbering was found, and in that generation the files give each of the numbers to just one message, which is stored.

It isn't proved that this is the message that clients mean. After a raise that has left no trace, it can be another, as "Deleting a message" says.

**What a compaction works out**
- It goes ahead exactly when the index is intact, and a repair would exit with 0 and add nothing to the store or the journal. That such a repair notices every loss is only tested.
- The new index has that repair's generation, next number, deletions, messages, order, numbers, flags and labels. A stored message is only left out if it was deleted.
- The new journal gives each remaining message's flags and labels by itself, and the deletion of each deleted message that the old one named. It says nothing that the index doesn't, and mentions no new number.
- If the index is then missing, a repair gives the same generation, next number, messages, numbers, flags and labels, with the old journal or the new. That's proved for the old store, and for a new store that holds just the remaining messages and their numbering. That the store it writes is like that is only tested.

**The files**
- An index, a change or a numbering reads back as it was written, and a message is found under the number that it was delivered with. Labels keep their names, whichever bits an index stores them in.
- A repair only appends its numbering to the store, after at most one zero byte, and its changes to the journal, and replaces the index with the fresh one. It may first create a missing index or journal, by way of `.reindex-new`.
- A repair syncs the store and the journal, and what it has added to them, before it replaces the index.
- A compaction writes only to its temporary names, and overwrites nothing else but the three files.
- A compaction only removes the index once the steps that write the new files and set the damage aside have succeeded. Then it replaces the store, the journal and the index, in that order and durably.
- A dry run changes no file. Nor does a repair that refuses a number, or a compaction that needs a repair first.

## What's only tested
The main tests take a mailbox through generated histories of deliveries, changes, crashes, repairs and compactions, beside a model of what its clients were told. A crash there changes a byte, wipes some, cuts or removes a file, or brings back an old index. They only pass `--new-generation` where this page says to, and the files look just as an earlier crash might have left them. They check these things:
- The numbers, deletions, flags and labels are right for what clients were told, even if the files have since lost it.
- The generation is kept when only one file is harmed. Each new generation is reported as a raise, even if the server carried on after the raise was stopped, and two raises stay apart when the clock is behind them.
- A lost message that the journal names rules out exit code 0.
- After each repair, another would keep the generation, and one without the index gives the same mail.
- `--delete` deletes the message that clients mean, or refuses, and the same number can be given again.
- A compaction writes the index, the journal and the numberings that it worked out, with no change to spare. Each message keeps its text and is where the index says, and each damaged stretch is set aside whole. The program also checks each message's checksum again as it copies it.

Other tests cover the rest:
- Records have the right headers and checksums, and the intact ones in a damaged file are found and gathered. A Python script checks that against FORMAT.md, on 100,000 messages, before and after a compaction.
- A repair recognizes a damaged numbering, a torn record that the next would complete, and a message that's back.
- The numbers for `--delete` are read from the command line, and each message gets just one deletion.
- Restored changes and deletions are written as records, and don't pass for the server's having used a raised generation.
- A repair or a compaction survives a kill, a power cut or a full disk at any point, and can be run again. A compaction leaves no wrong index, and the next one clears up after it.
- The commands take turns with each other and with the mail server.
- The other refusals, the reports, the exit codes and each file's owner and permissions are right.

## Working on it
NOTES.md has the rules that the program has to keep. Check a change with `stet prove --thorough`, and then `stet test --thorough --scripts`.

src/main.stet shows each command's steps. The tests of whole commands are in src/main.tests, src/commands/ and src/rewrite.tests. The histories are in src/history.tests, and their model and checks are in src/history/.
