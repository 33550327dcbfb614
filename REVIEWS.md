# Reviews
The six bugs below have all been fixed, and the owner has settled the questions. NOTES.md has the answers.

## 2027-01-08, a second review, of commit ab3abcd
Three more bugs. The first deletes the wrong message with no file lost and no numbering damaged. The three bugs of the review below are still open, since the code hasn't changed.

### What was tried
- 20,000 generated histories with what that review didn't list: a mail server that carries on after a stopped repair, and any mix of files from a backup. They also checked that exit code 0 hides no loss. They met all three bugs. Their other failures were limits that are already known, or losses that left no trace.
- ACLs, extended attributes, hard links, pipes and folders in place of the files, leftover files, limits on open files and file size, and more wrong command lines.
- A lock held for two minutes, a server that holds it nearly all the time, and a sync that takes 70 seconds.
- 5 GB of damage in one stretch, 100,000 damaged messages, a store with a sector missing, 300 torn deliveries of 25 MB, 300,000 labels on one message, and 100 raises. No command took over 10 seconds, except on damage that no crash is likely to make: changing just the type byte of the last 100,000 of 200,000 messages took 79.

### Bugs, worst first
Each starts from this mailbox. Clients have generation 1, and know "Your flight" (`2f07f700b6cd`) as 2, and "Minutes" (`de1ef6c22882`) as 3.

    reindex sample box
    reindex repair box

**1. The wrong message is deleted if a raise was stopped, and the server has delivered a message since.**

    strace -f -o /dev/null -e inject=renameat,renameat2:error=ENOSPC:when=1 \
      reindex repair box --new-generation    # "the disk is full", and exit code 2
    python3 - <<'END'    # The server delivers under the index's next number, 6 in generation 1.
    import hashlib, struct, zlib
    store = open("box/store", "rb").read()
    payload = struct.pack("<BQQ", 1, 1, 6) + b"Subject: New\r\n\r\n"
    header = store[:20] + struct.pack("<Q", len(payload)) + hashlib.sha256(payload).digest()
    crc = zlib.crc32(struct.pack("<Q", len(store)) + header)
    open("box/store", "ab").write(header + struct.pack("<I", crc) + payload)
    END
    reindex show box    # generation 1, with "Your flight" as 2
    reindex repair box --delete 2

- Right: delete "Your flight", or refuse with exit code 2, as it does before the delivery. NOTES.md reads a number in the index's generation, or the latest with a delivery or a change by the server, and both are 1. README.md says to give the number that `show` lists. The server has followed FORMAT.md, which only asks it for a repair after a crash or when there's no index.
- Seen: `deleted: message 2` and exit code 1. "Minutes" is deleted and "Your flight" stays. A compaction then removes the text of "Minutes" for good. `--delete 3` and `--delete 6` are refused instead, with `no intact message has that number`, which isn't so.
- It's the same if the raise is killed, and if the server goes on to replace the index, so that it's current.

**2. Mail that a compacted store has lost goes unreported, though the journal names it.**

    reindex compact box
    truncate -s 186 box/store    # between "Your flight" and "Minutes"
    rm box/index
    reindex repair box

- Right: exit code 3 with a line about the loss, or a raise. NOTES.md says that records lost from the store's end go unnoticed "unless the journal mentions them", and the journal has the label of "Minutes", and no deletion. Without the compaction, the same cut (at 296) raises the generation and exits with 1.
- Seen: `index: missing`, `1 message, 1 deleted, next number 6`, `generation 1 kept` and exit code 0. A compaction then goes ahead, and drops the journal's last mention of "Minutes". No number is reused.

**3. A raise that clients have never seen is reported as a kept generation.**

Stop the raise and deliver message 6, as in bug 1. Have its user delete it, by a change in generation 1. Then `rm box/index` and `reindex repair box`.

- Right: `generation raised` and exit code 1, as it is without that delivery. NOTES.md says that an earlier raise is reported again "if the index is lost and no delivery or change by the server has been found in that generation".
- Seen: `generation 1799442914292 kept`, `clients can keep the numbers that they have from it` and exit code 3, which is for the sample's old damage. Clients have generation 1, and all must download again. No mail is lost.

### For the owner to decide
- **Should a journal from a backup bring back a change that was lost to damage?** On a new sample, copy the journal, change its last byte, and repair, which exits with 3. Put the copy back, and repair with `--new-generation`, as README.md says. "Minutes" doesn't get its label `work` back. The repair adds a change that removes it for good, and reports `changes restored for 1 message`. README.md's warnings are only about an index from a backup, or a compaction in between.
- **Should a torn delivery raise the generation because of what its text holds?** It does if the text has a raw copy of the mailbox's own store, though the index is current. The copied numberings pass for damaged ones, despite their wrong offsets. That only costs a download.

## 2027-01-08, of commit 40994e9
Three bugs, all in `repair --delete` when the numbering from an earlier raise is damaged. None was found in a plain repair, a compaction or `show`.

### What was tried
- About 22,000 generated histories, with a mail server written from FORMAT.md alone. They mixed deliveries, changes, raises, compactions, damage to all three files, half-finished repairs and `--delete`, and compared the result with what clients had been told. They found bugs 2 and 3. Each dry run without `--delete` also matched the program from before that option.
- A kill, SIGTERM, SIGINT, an I/O error and a full disk at each file call of a deleting repair and of a compaction. A repair afterwards always gave the right mail.
- 30 repairs and compactions of one mailbox at once.
- Odd numbers and options, a linked folder, a path that isn't UTF-8, closed output, an empty message, the same text twice, a mailbox's own files inside a message, and control characters in a label.
- 500,000 messages, one of them 2.4 GB, with 3,000 labels and 60,000 `--delete`s. No command took over 11 seconds.

### Bugs, worst first
Each starts from this mailbox. Clients know "Your flight" (`2f07f700b6cd`) as 1, and "Minutes" (`de1ef6c22882`) as 2. The raise's numbering is the store's last record, at offset 487.

    reindex sample box
    reindex repair box --new-generation
    poke() { printf "$1" | dd of=box/store bs=1 seek=487 conv=notrunc; }

**1. The wrong message is deleted if two bytes at the start of that numbering are changed, and the index is lost.**

    poke XX; rm box/index
    reindex repair box --delete 2

- Right: refuse with exit code 2, as it does after `poke X`, or else delete "Minutes". NOTES.md says that a number is refused if clients may have a later generation whose numbering is damaged, and rule 5 keeps every message that wasn't deleted. The exception is a raise that has "left no trace", by being wiped or cut off. Here 159 of the record's 161 bytes are untouched, including all of its payload.
- Seen: `deleted: message 2` and exit code 1. "Your flight" is deleted and "Minutes" stays. A compaction then removes the text of "Your flight" for good.

**2. The wrong message is deleted after an interrupted repair, though the same command was rightly refused before it.**

    poke X; rm box/index; : > box/journal
    reindex repair box --delete 2    # refused: "the numbers may have changed"
    strace -f -o /dev/null -e inject=renameat,renameat2:signal=KILL:when=1 reindex repair box
    reindex repair box --delete 2

- Right: refuse again, or else delete "Minutes", by the same two rules. Clients have been told nothing in between, and the damaged numbering is still in the store, just as it was.
- Seen: `deleted: message 2` and exit code 1. "Your flight" is deleted and "Minutes" stays.

**3. Naming a message that `--delete` has already deleted is an error, if that numbering was damaged.**

    poke X
    reindex repair box --delete 2    # deletes "Minutes", and exits with 0
    reindex repair box --delete 2

- Right: exit code 0, and no `deleted:` line. The ticket and README.md say that a message that's already deleted and still in the store is no error. That's the answer here if its user deleted it instead. An operator whose first run was stopped just before its report would meet this too.
- Seen: `can't delete message 2: no intact message has that number`, and exit code 2, though "Minutes" is intact in the store. Nothing is lost.

### For the owner to decide
These are gaps that README.md or NOTES.md names. Each was tried, and does what's said here.

- **Should `--delete` be refused whenever the store's end is damaged and the index is lost?** If a raise's numbering is zeroed, or cut inside its first 81 bytes, it deletes the wrong message, as in bug 1. The same report says that "there's no telling which numbers have been given out".
- **Should `--delete` also take the message's id or its generation?** A number from before a finished raise deletes whichever message has it now, with exit code 0, even if the server hasn't been started since. So a plain repair that raises, followed by `--delete` with the user's number, can delete the wrong mail. The report and the dry run only give the number, so neither shows it.
- **Should the next delivery skip a deleted number too?** With three messages, `repair --new-generation --delete 3` leaves the next number at 3. After one delivery, the same command deletes the new message.
- **Is a journal that can't be written a refusal?** The ticket says that a message that can't be deleted means nothing is written, and the number is given. With a full disk under the journal, `--new-generation --delete 2` exits with 2, but has added a raise to the store, and its error has no number. A rerun finishes the job.
- **May `--delete` change the exit code?** The ticket says no. Deleting a message that's back turns 1 into 0, since the raise is no longer needed. That harmed no client.

The owner has already settled these, and they're still as NOTES.md gives them. None has a warning of its own, except the last.
- With the index lost and the store cut between two records, a number is given to a second message in the same generation.
- With the index lost, a message that's back keeps its old number, so a client may never fetch it.
- An index from before the journal was cut or compacted loses later labels for good.
- An interrupted compaction forgets a deletion that only the index had, and a store from a backup then brings that message back.
- One changed byte in the store's first header, with an empty journal and no index, leaves the mailbox beyond repair.
