#!/usr/bin/env python3
"""Repairs and compacts a large mailbox with the built program, $PROGRAM.

The files are written and read here from FORMAT.md alone, so this also checks that the program
follows that page. $MESSAGES sets the size.
"""
import collections
import hashlib
import os
import struct
import subprocess
import zlib

MESSAGES = int(os.environ.get("MESSAGES", 100_000))
MAILBOX_ID = bytes(range(16))
GENERATION = 7
LABELS = [f"étiquette {n}".encode() for n in range(40, 0, -1)]  # Not in sorted order.


def u64s(*numbers):
    return struct.pack(f"<{len(numbers)}Q", *numbers)


def sized(data):
    return u64s(len(data)) + data


def add_record(file, magic, payload):
    """Returns the record's digest, offset and size."""
    offset, digest = file.tell(), hashlib.sha256(payload).digest()
    header = magic + MAILBOX_ID + u64s(len(payload)) + digest
    file.write(header + struct.pack("<I", zlib.crc32(u64s(offset) + header)) + payload)
    return digest, offset, 64 + len(payload)


def write_mailbox():
    """Returns the live messages, as (number, id, offset, size, flags, labels), and the deleted ids."""
    live, deleted, entries = [], set(), []
    os.mkdir("box")
    with open("box/store", "wb") as store, open("box/journal", "wb") as journal:
        add_record(store, b"MBS1", b"\2" + u64s(GENERATION, 1))
        for number in range(1, MESSAGES + 1):
            body = b"x" * (30_000_000 if number == 2 else number % 2000)
            id, offset, size = add_record(store, b"MBS1", b"\1" + u64s(GENERATION, number) + body)
            bit = number % len(LABELS)
            bitmap = (1 << bit).to_bytes(5, "little")
            entries.append(u64s(number) + id + u64s(offset, size) + b"\4" + sized(bitmap))

            def change(action):
                add_record(journal, b"MBJ1", u64s(GENERATION, number) + id + action)

            if number % 1000 == 0:
                journal.write(b"MBJ1" + MAILBOX_ID + b"torn")
            if number % 10 == 0:
                change(b"\5")
                deleted.add(id)
            else:
                for action in [b"\1\3", b"\2\2", b"\3new", b"\3gone", b"\4gone"]:
                    change(action)
                live.append((number, id, offset, size, 5, {LABELS[bit], b"new"}))
        store_size = store.tell()

    head = u64s(GENERATION, MESSAGES + 1, store_size, 0, len(LABELS)) + b"".join(map(sized, LABELS))
    with open("box/index", "wb") as index:
        add_record(index, b"MBI1", head + u64s(MESSAGES) + b"".join(entries))
    return live, deleted


def read_index():
    """Returns the generation, the next number, the messages and the deleted ids."""
    with open("box/index", "rb") as index:
        def u64():
            return int.from_bytes(index.read(8), "little")

        index.read(64)
        generation, next_number = u64(), u64()
        assert (u64(), u64()) == (os.path.getsize("box/store"), os.path.getsize("box/journal"))
        names = [index.read(u64()) for _ in range(u64())]
        messages = []
        for _ in range(u64()):
            entry = (u64(), index.read(32), u64(), u64(), index.read(1)[0])
            bits = int.from_bytes(index.read(u64()), "little")
            messages.append((*entry, {name for bit, name in enumerate(names) if bits >> bit & 1}))
        assert names == sorted(set().union(*(message[5] for message in messages)))
        return generation, next_number, messages, set(iter(lambda: index.read(32), b""))


def read_records(name, magic):
    """Yields each record's digest, offset, size and payload. The file must have no damage."""
    with open(name, "rb") as file:
        while header := file.read(64):
            offset = file.tell() - 64
            payload = file.read(int.from_bytes(header[20:28], "little"))
            digest = hashlib.sha256(payload).digest()
            checked = magic + MAILBOX_ID + u64s(len(payload)) + digest
            assert header == checked + struct.pack("<I", zlib.crc32(u64s(offset) + checked))
            yield digest, offset, 64 + len(payload), payload


def run(exit_code, *arguments):
    outcome = subprocess.run([os.environ["PROGRAM"], *arguments], capture_output=True)
    assert outcome.returncode == exit_code, (outcome.returncode, outcome.stderr)
    return outcome.stdout


live, deleted = write_mailbox()
# The index has a flag and a label for each message that the journal doesn't.
assert f"changes restored for {len(live):,} messages".encode() in run(3, "repair", "box")
assert read_index() == (GENERATION, MESSAGES + 1, live, deleted)
assert run(0, "show", "box").count(b"\n") == len(live) + 1

assert b"restored" not in run(1, "repair", "--new-generation", "box")
generation, *rest = read_index()
renumbered = [(at + 1, *message[1:]) for at, message in enumerate(live)]
assert generation > GENERATION and rest == [len(live) + 1, renumbered, deleted]

# Without the index, the raise is reported again, and the journal has all the marks.
os.remove("box/index")
run(1, "repair", "box")
assert read_index() == (generation, len(live) + 1, renumbered, deleted)

# A compaction leaves the same mail in new places, and just the changes that it takes.
report = run(0, "compact", "box")
assert report.startswith(f"store: {len(deleted):,} deleted messages removed".encode())
stored = [record[:3] for record in read_records("box/store", b"MBS1") if record[3][0] == 1]
assert [record[0] for record in stored] == [message[1] for message in live]
moved = [(message[0], *record, *message[4:]) for message, record in zip(renumbered, stored)]
assert read_index() == (generation, len(live) + 1, moved, deleted)

wanted = [id + b"\5" for id in deleted]
for _, id, _, _, flags, labels in live:
    wanted += [id + bytes([1, flags]), *(id + b"\3" + label for label in labels)]
kept = collections.Counter(record[3][16:] for record in read_records("box/journal", b"MBJ1"))
assert kept == collections.Counter(wanted)

assert len(os.listdir("box/damaged")) == MESSAGES // 1000
for name in os.listdir("box/damaged"):
    with open(f"box/damaged/{name}", "rb") as stretch:
        assert stretch.read() == b"MBJ1" + MAILBOX_ID + b"torn"

os.remove("box/index")
run(1, "repair", "box")
assert read_index() == (generation, len(live) + 1, moved, deleted)
assert run(0, "compact", "box").startswith(b"nothing to compact\n")

# A repair deletes many messages at once, by their numbers from before it raises the generation.
doomed = {message[0]: message[1] for message in moved[::len(moved) // 5000 + 1]}
options = [f"--delete={number}" for number in reversed(doomed)]
journal_size = os.path.getsize("box/journal")
report = run(1, "repair", "box", "--new-generation", *options).decode().splitlines()
assert report[:-3] == [f"deleted: message {number}" for number in doomed]
records = read_records("box/journal", b"MBJ1")
added = [payload[16:] for _, offset, _, payload in records if offset >= journal_size]
assert added == [id + b"\5" for id in doomed.values()]

# The new numbers skip those, so running it again deletes no more.
staying = [message for message in moved if message[0] not in doomed]
after = (staying, deleted | set(doomed.values()))
assert read_index()[2:] == after
assert b"deleted:" not in run(0, "repair", "box", *options)
assert read_index()[2:] == after

# The server has used neither raise, so without the index a number could be from any generation.
os.remove("box/index")
run(2, "repair", "box", *options)
run(1, "repair", "box")
assert read_index()[2:] == after
