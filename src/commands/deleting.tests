// `repair --delete`.
import sha256
import tasks
import server/scenarios { CommandResult, power_loss, remove_file, run_command, write_file }
import ../fake_server {
  contents, current_index, deliver, files_in, flip, leave_in_index, overwrite, record_change,
  stop_repair, tear, truncate,
}
import ../records
import ../scenes {
  as_dry_run, deliver_after_stopped_raise, expect_only_second_message, expect_refusal, kept, raised,
  sample_damage, sample_kept, with_compacted_sample, with_mailbox, with_sample,
}

const renumbered = "the numbers may have changed, so repair without --delete, and find its new one"
const sample_raise_at = 487  // A new sample's store ends here, so its first raise starts here.

// Leaves no damage, but a journal that's ahead of the store, so the generation has to be raised.
fn lose_third_message_and_index() {
  record_change(3, :mark(:set_flags(1)))
  truncate(:store, 249)
  remove_file("box/index")
}

// What a deletion does.

test "the sample's messages are deleted by their numbers" with scenarios {
  with_sample(() => {
    one_left = "1 message, 2 deleted, next number 6"
    none_left = "0 messages, 3 deleted, next number 6"
    expect_refusal(
      "can't delete message 4: no intact message has that number",
      "repair box --delete 2 --delete 4",
    )

    before = files_in("box")
    both = sample_kept(3, "{sample_damage}\ndeleted: message 2\ndeleted: message 3\n{none_left}")
    expect run_command("repair box -n --delete 3 --delete 2 --delete 3") == as_dry_run(both)
    expect files_in("box") == before

    expect run_command("repair box --delete 3 --delete 1")
      == sample_kept(3, "{sample_damage}\ndeleted: message 3\n{one_left}")
    expect run_command("show box")
      == CommandResult { stdout: "generation 1, next number 6\n2 2f07f700b6cd seen \"travel\"\n" }
    wrong = run_command("repair box --delete 0")
    expect wrong.exit_code == 2 and wrong.stdout == "" and contents(:store).contains("Minutes")

    removed = "store: 2 deleted messages removed, 211 bytes\nstore: 90 damaged bytes set aside\n"
    expect run_command("compact box") == CommandResult {
      stdout: "{removed}journal: 6 changes reduced to 4\n{one_left}\ngeneration 1 kept\n",
    }

    expect run_command("repair box --delete 2") == sample_kept(0, "deleted: message 2\n{none_left}")
  })
}

test "a deletion leaves the files as its user's would, with or without an index" with scenarios {
  with_mailbox(() => {
    record_change(2, :mark(:add_label("tax")))
    (journaled, indexed) = (contents(:journal), contents(:index))
    record_change(2, :delete)
    _ = run_command("repair box")
    wanted = files_in("box")

    write_file("box/journal", journaled)
    has_index = each(true, false)
    if has_index { write_file("box/index", indexed) } else { remove_file("box/index") }
    findings = if has_index { "" } else { "index: missing\n" }
    counts = "2 messages, 1 deleted, next number 4"
    command = "repair box --delete 2 --delete=02"
    expect run_command(command) == kept(0, "{findings}deleted: message 2\n{counts}")
    expect files_in("box") == wanted
    expect run_command(command) == kept(0, counts) and files_in("box") == wanted
  })
}

test "deletions come after the losses, and aren't counted as restored" with scenarios {
  with_mailbox(() => {
    for text in ["ten", "end"] { _ = deliver(text) }
    leave_in_index([(1, :delete), (2, :mark(:set_flags(1))), (4, :mark(:set_flags(1)))])
    flip(:store, 300)
    remove_file("box/journal")
    expect run_command("repair box --delete 5 --delete 1 --delete 2") == kept(3, """
      store: 84 bytes damaged at offset 249
      journal: missing
      journal: changes restored for 2 messages
      lost: message 3 of generation 5
      deleted: message 2
      deleted: message 5
      1 message, 3 deleted, next number 6
      """)
    expect contents(:journal).size == 114 + 3 * 113
  })
}

test "a missing journal is created for a deletion" with scenarios {
  with_mailbox(() => {
    for name in ["journal", "index"] { remove_file("box/{name}") }
    counts = "2 messages, 1 deleted, next number 4"
    expect run_command("repair box --delete 3")
      == kept(3, "journal: missing\nindex: missing\ndeleted: message 3\n{counts}")

    remove_file("box/index")
    expect run_command("repair box") == kept(0, "index: missing\n{counts}")
  })
}

test "a compacted sample's message is deleted without an index" with scenarios {
  with_compacted_sample(() => {
    write_file("box/index", "")
    expect run_command("repair box --delete 3")
      == sample_kept(0, "index: damaged\ndeleted: message 3\n1 message, 2 deleted, next number 6")
  })
}

test "a deletion doesn't pass for the server's having used a raised generation" with scenarios {
  with_mailbox(() => {
    record_change(1, :delete)
    _ = run_command("repair box --new-generation")
    expect run_command("repair box --delete 1").exit_code == 0
    expect run_command("show box").stdout.ends_with("next number 3\n2 cb5159af5286\n")

    remove_file("box/index")
    findings = "index: missing\n1 message, 2 deleted, next number 3"
    expect run_command("repair box")
      == raised(findings, "an earlier repair raised it, and may not have finished")
  })
}

// Numbers that are refused.

test "anything but a whole number from 1 up is a wrong command line" with scenarios {
  with_mailbox(() => {
    before = files_in("box")
    for value in [
      "", "=", " 0", " 00", " -1", " +1", " 1.0", " 1,2", " 1e0", " 0x1", " two", " ２",
    ] {
      outcome = run_command("repair box --delete 3 --delete{value}")
      expect outcome.exit_code == 2 and outcome.stdout == "" and outcome.stderr.contains("--delete")
    }

    expect files_in("box") == before
    expect run_command("repair --help").stdout.contains("--delete NUMBER")
  })
}

test "a number that no intact message has refuses the whole repair" with scenarios {
  with_mailbox(() => {
    // Message 1 has been removed, 2 is deleted and damaged, and 3 is damaged.
    _ = deliver("ten")
    record_change(1, :delete)
    _ = run_command("compact box")
    record_change(2, :delete)
    for offset in [160, 240] { flip(:store, offset) }
    for number in ["1", "2", "3", "5", "{(1 << 62) + 1}", "9".repeat(30)] {
      for options in ["", " -n", " --new-generation"] {
        expect_refusal(
          "can't delete message {number}: no intact message has that number",
          "repair box --delete 4 --delete {number}{options}",
        )
      }
    }
  })
}

test "a number is refused if there's no telling which side of a raise it's from" with scenarios {
  with_mailbox(() => {
    record_change(1, :delete)
    old_index = contents(:index)
    _ = run_command("repair box --new-generation")
    if each(true, false) { write_file("box/index", old_index) } else { remove_file("box/index") }
    if each(true, false) { flip(:store, contents(:store).size - 1) }
    expect_refusal("can't delete message 2: {renumbered}", "repair box --delete 2")
  })
}

test "a number is refused if the index is lost, however a raise was damaged" with scenarios {
  with_sample(() => {
    _ = run_command("repair box --new-generation")
    remove_file("box/index")
    if each(true, false) {
      overwrite(:store, sample_raise_at, "XX")
    } else {
      overwrite(:store, sample_raise_at, "X")
      truncate(:journal, 0)
      stop_repair("repair box")
    }

    expect_refusal("can't delete message 2: {renumbered}", "repair box --delete 2")
  })
}

test "the sample's torn delivery refuses a number until its index is rebuilt" with scenarios {
  with_sample(() => {
    if each(true, false) { _ = run_command("repair box") }
    write_file("box/index", "")
    for options in ["", " -n", " --new-generation"] {
      expect_refusal("can't delete message 3: {renumbered}", "repair box --delete 3{options}")
    }

    _ = run_command("repair box")
    expect run_command("repair box --delete 2").stdout.contains("deleted: message 2\n")
  })
}

test "a delivery after a stopped raise doesn't give the numbers their new meanings" with scenarios {
  with_sample(() => {
    deliver_after_stopped_raise()
    for number in [2, 3] {
      expect_refusal("can't delete message {number}: {renumbered}", "repair box --delete {number}")
    }

    deleting = run_command("repair box --delete 6")
    expect deleting.exit_code == 1 and deleting.stdout.contains("deleted: message 6\n")
    expect run_command("show box").stdout
      .ends_with("\n1 2f07f700b6cd seen \"travel\"\n2 de1ef6c22882 \"work\"\n")
  })
}

// Running the same command again.

test "a raise deletes by the old number, and running it again deletes no more" with scenarios {
  with_mailbox(() => {
    expect run_command("repair box --new-generation --delete 2") == raised(
      "deleted: message 2\n2 messages, 1 deleted, next number 4",
      "--new-generation was given",
    )
    listing = run_command("show box").stdout
    expect listing.ends_with("next number 4\n1 f90c255e229b\n3 cb5159af5286\n")

    has_index = each(true, false)
    if not has_index { remove_file("box/index") }
    again = run_command("repair box --delete 2")
    expect again.exit_code == (if has_index { 0 } else { 1 })
      and not again.stdout.contains("deleted:")
    expect run_command("show box").stdout == listing and contents(:journal).size == 113
  })
}

test "a deletion can be repeated when only the index had its number" with scenarios {
  with_sample(() => {
    _ = run_command("repair box --new-generation")
    if each(true, false) { overwrite(:store, sample_raise_at, "X") } else { tear(:store) }

    is_raised = each(false, true)
    first = run_command("repair box --delete 2{if is_raised { " --new-generation" } else { "" }}")
    expect first.stdout.contains("deleted: message 2\n")
    expect run_command("show box").stdout.ends_with("\n1 2f07f700b6cd seen \"travel\"\n")

    before = files_in("box")
    again = run_command("repair box --delete 2")
    expect again.exit_code == 0
      and not again.stdout.contains("deleted:")
      and files_in("box") == before

    // The deletion still doesn't pass for the server's having used the generation.
    remove_file("box/index")
    expect run_command("repair box").stdout.contains("an earlier repair raised it")
  })
}

test "a repair that's interrupted as it deletes can be run again" with scenarios {
  set_time_limit(120s)
  with_mailbox(() => {
    // A plain raise would give number 1 to the message that stays.
    record_change(2, :mark(:add_label("work")))
    (has_index, is_raised) = each((true, false), (true, true), (false, true))
    if has_index { record_change(3, :delete) } else { lose_third_message_and_index() }

    option = if has_index and is_raised { " --new-generation" } else { "" }
    command = "repair box --delete 1{option}"
    (stored, journaled) = (contents(:store), contents(:journal))
    first = simulate(() => run_command(command))
    is_finished = first.exit_code == if is_raised { 1 } else { 0 }
    if is_finished { power_loss() }
    if is_finished { expect_only_second_message(2) }

    // A torn raise looks like one that clients were told of, and that has been damaged since.
    added = copy contents(:store)[stored.size..]
    is_whole = added.size >= 81
      and records.parse_header(added, stored.size)?.digest == sha256.sha256(added[64..])
    is_raise_torn = if has_index {
      added.size >= 81 and sha256.sha256(added[64..])[..] != added[28..60] and added[64] == 2
    } else {
      not added.is_empty() and not is_whole
    }

    if is_raise_torn {
      expect_refusal("can't delete message 1: {renumbered}", command)
      return
    }

    expect run_command(command).exit_code != 2
    expect contents(:store).starts_with(stored) and contents(:journal).starts_with(journaled)
    expect (current_index().counter.generation > 5) == is_raised
    expect_only_second_message(2)

    remove_file("box/index")
    _ = run_command("repair box")
    expect_only_second_message(2)
  })
}

test "several repairs at once delete a message only once, and no other" with scenarios {
  with_mailbox(() => {
    record_change(2, :mark(:add_label("work")))
    if each(true, false) { lose_third_message_and_index() } else { truncate(:store, 300) }
    journal_size = contents(:journal).size
    reports =
      simulate(only: [], () => tasks.map_index(3, _ => run_command("repair box --delete 1")))
    expect reports.count(report => report.stdout.contains("deleted: message 1\n")) == 1
    expect reports.count(report => report.exit_code == 0) == 2
    expect contents(:journal).size == journal_size + 113
    expect_only_second_message(2)
  })
}
