# reindex
Repairs a mailbox's index from its message store and its journal after a crash. It keeps the message numbers that mail clients remember if it safely can. If it can't, it raises the mailbox's generation, which tells them to download everything again.

A mailbox is a folder with the files `store`, `journal` and `index`. FORMAT.md gives their layout, and the order in which a mail server has to write them.

## Running it
Build it with `stet release -o out/reindex`, and put out/ on your PATH.

    reindex repair MAILBOX    write a fresh index
      -n, --dry-run           only report what a repair would do
      --new-generation        raise the generation regardless
    reindex show MAILBOX      list each message's number, id, flags and labels
    reindex sample FOLDER     make a small mailbox that needs a repair

The sample has a torn delivery, and an index that's behind its journal:

    $ reindex sample demo
    $ reindex repair demo
    store: 90 bytes damaged at offset 397
    2 messages, 1 deleted, next number 6
    generation 1 kept
    clients can keep the numbers that they have from it
    $ reindex show demo
    generation 1, next number 6
    2 2f07f700b6cd seen "travel"
    3 de1ef6c22882 "work"

After `rm demo/index; truncate -s -1 demo/store`, nothing says which numbers are free, so `reindex repair demo` raises the generation.

| Exit code | Meaning |
|-|-|
| 0 | The generation is kept. |
| 1 | The generation is raised. |
| 2 | The repair was refused or couldn't finish, or the command line is wrong. |
| 3 | The generation is kept, but a message or a change may have been lost. The report says where. |
| 4 | The work is done, but the report couldn't be printed. |

**Pass `--new-generation` after restoring any of the files from a backup,** or if the store may have been cut short while the index was also lost or out of date. Files that have gone back in time together can look perfectly healthy.

A repair of 2 million messages and 9 million changes (3.3 GB) took about 10 seconds and 2.6 GB of memory. It holds only one message's text at a time.

## What's proved
These hold for whatever was read from the intact records, whenever a fresh index is worked out:
- A number that any of the files gives in the fresh index's generation still means the same message or nothing, and is below the next number. No two messages share a number.
- The generation is never lower than one that the files mention. When a repair raises it, it's higher than all of them.
- The fresh index lists exactly the stored messages that neither the journal nor the old index says were deleted, and it remembers those deletions.
- A message has only labels that the old index or the journal gave it, and keeps those from the old index unless the journal has a removal. Packing labels into a bitmap and unpacking it with the same table gives the same names.

It's also proved that a repair writes only by appending and by replacing the index, and that a dry run does neither.

## What's only tested
- Finding the intact records in a damaged file, and reading and writing the three formats. A Python script checks those against FORMAT.md, on 100,000 messages.
- That the numbers of messages whose records were destroyed aren't given out again, and that the generation is kept when only one file is harmed. A model of the clients checks both, through generated histories of deliveries, changes, crashes and repairs.
- That flag and label changes are replayed in the right order.
- That a repair appends only to the store, survives a kill, a power cut or a full disk at any point, and takes turns with other repairs.
- The report and the exit codes.
