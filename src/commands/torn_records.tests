// Repairs of a file whose last record was only partly written, or has lost its end.
import server/scenarios { remove_file, run_command, write_file }
import ../fake_server {
  append, contents, current_index, deliver, files_in, leave_in_index, record_change, tear, truncate,
}
import ../index { Index }
import ../scenes { expect_only_second_message, kept, raised, with_mailbox }
import ../store

// Torn deliveries.

test "a torn delivery keeps the generation, and is only a loss once" with scenarios {
  with_mailbox(() => {
    append(:store, store.message_payload(5, 4, "ten"))
    truncate(:store, 400)
    findings = "store: 67 bytes damaged at offset 333\n3 messages, 0 deleted, next number 5"
    expect run_command("repair box") == kept(3, findings)
    expect run_command("repair box") == kept(0, findings)
  })
}

test "a delivery that was left as zeros keeps the generation" with scenarios {
  with_mailbox(() => {
    // It has the size of a numbering.
    append(:store, store.message_payload(5, 4, "x".repeat(40)))
    var stored = contents(:store)
    stored[333 + each(0, 20, 28, 64, 65, 73)..].fill(0)
    write_file("box/store", stored)
    findings = "store: 121 bytes damaged at offset 333\n3 messages, 0 deleted, next number 6"
    expect run_command("repair box") == kept(3, findings)
  })
}

test "a torn delivery raises the generation unaided, if the index is stale" with scenarios {
  with_mailbox(() => {
    old_index = contents(:index)
    _ = deliver("ten")
    append(:store, store.message_payload(5, 5, "end"))
    truncate(:store, 450)
    write_file("box/index", old_index)
    findings = "store: 33 bytes damaged at offset 417\n4 messages, 0 deleted, next number 5"
    expect run_command("repair box")
      == raised(findings, "there's no telling which numbers have been given out")
  })
}

test "a torn end raises the generation if only the journal shows the index is stale"
    with scenarios {
  with_mailbox(() => {
    old_index = contents(:index)
    for text in ["ten", "end"] { _ = deliver(text) }
    record_change(4, :mark(:set_flags(1)))
    truncate(:store, 343)
    write_file("box/index", old_index)
    findings = "store: 10 bytes damaged at offset 333\n3 messages, 0 deleted, next number 4"
    expect run_command("repair box")
      == raised(findings, "there's no telling which numbers have been given out")
  })
}

// Messages that have lost a last M, with which the next record starts.

test "a torn delivery that the next record would complete stays torn" with scenarios {
  with_mailbox(() => {
    // The missing byte is the first of the magic, with which the repair's own record starts.
    append(:store, store.message_payload(5, 4, "9 PM"))
    tear(:store)
    counts = "3 messages, 0 deleted, next number 6"
    expect run_command("repair box") == kept(3, "store: 84 bytes damaged at offset 333\n{counts}")
    expect run_command("repair box") == kept(0, "store: 85 bytes damaged at offset 333\n{counts}")
  })
}

test "a second repair keeps the generation after a message has lost its last M" with scenarios {
  with_mailbox(() => {
    _ = deliver("9 PM")
    tear(:store)
    first = run_command("repair box")
    expect first.exit_code == 3 and first.stdout.contains("lost: message 4 of generation 5\n")

    before = files_in("box")
    expect run_command("repair box").exit_code == 0 and files_in("box") == before
    expect current_index().counter.generation == 5
  })
}

test "a deleted message that the numbering would complete stays deleted" with scenarios {
  with_mailbox(() => {
    _ = deliver("9 PM")
    leave_in_index([(4, :delete)])
    tear(:store)
    expect run_command("repair box").exit_code == 3

    // As for any message that's no longer stored, only the index had its deletion.
    fresh = current_index()
    remove_file("box/index")
    _ = run_command("repair box")
    expect current_index() == Index { ..fresh, deleted: Set() }
  })
}

test "a torn delivery that a numbering has already completed does no harm" with scenarios {
  with_mailbox(() => {
    append(:store, store.message_payload(5, 4, "9 PM"))
    tear(:store)
    _ = run_command("repair box")
    truncate(:store, 417)
    append(:store, store.numbering_payload(current_index().counter, current_index().numbers()))
    expect run_command("repair box").stdout.contains("since a message is back")
    expect current_index().entries.size == 4
  })
}

// Changes that have lost a last M.

test "a torn change that the restored ones happen to complete stays lost" with scenarios {
  with_mailbox(() => {
    leave_in_index([(1, :delete), (3, :delete), (2, :mark(:add_label("work")))])
    record_change(2, :mark(:add_label("SPAM")))
    tear(:journal)
    expect run_command("repair box").exit_code == 3
    expect_only_second_message(2)

    remove_file("box/index")
    _ = run_command("repair box")
    expect_only_second_message(2)
  })
}

test "a torn change that a deletion happens to complete stays lost" with scenarios {
  with_mailbox(() => {
    for label in ["work", "SPAM"] { record_change(2, :mark(:add_label(label))) }
    tear(:journal)
    if each(true, false) { remove_file("box/index") }
    expect run_command("repair box --delete 1 --delete 3").exit_code == 3
    expect_only_second_message(2)

    remove_file("box/index")
    _ = run_command("repair box")
    expect_only_second_message(2)
  })
}

test "a torn change that a repair completes doesn't make the next one raise" with scenarios {
  with_mailbox(() => {
    _ = deliver("ten")
    record_change(4, :mark(:add_label("SPAM")))
    tear(:journal)
    truncate(:store, 333)
    remove_file("box/index")

    // The torn change is all that's left to show that number 4 was given out.
    expect run_command("repair box --delete 1").exit_code == 1
    expect run_command("repair box").exit_code == 0
  })
}
