// These tests run the real main on a simulated machine. commands/ has more, a file for each
// subject, and rewrite.tests has the compactions.
import tasks
import server/scenarios {
  CommandResult, check_concurrent, power_loss, remove_file, run_command, write_file,
}
import ./fake_server { append, contents, current_index, files_in, flip, record_change, truncate }
import ./helpers { ours }
import ./records
import ./scenes {
  expect_only_second_message, expect_refusal, has_doomed_bytes, kept, sample_kept,
  with_compacted_sample, with_mailbox,
}
import ./store

test "a healthy mailbox is left as it was" with scenarios {
  with_mailbox(() => {
    before = files_in("box")
    expect run_command("repair box") == kept(0, "3 messages, 0 deleted, next number 4")
    expect files_in("box") == before
  })
}

test "a lost index is rebuilt with the same numbers" with scenarios {
  with_mailbox(() => {
    record_change(2, :delete)
    remove_file("box/index")
    expect run_command("repair box")
      == kept(0, "index: missing\n2 messages, 1 deleted, next number 4")

    before = files_in("box")
    flip(:index, 70)
    expect run_command("repair box")
      == kept(0, "index: damaged\n2 messages, 1 deleted, next number 4")
    expect files_in("box") == before
  })
}

test "a lost message's number stays retired, even if the index is lost next" with scenarios {
  with_mailbox(() => {
    truncate(:store, 249)
    losses = "store: 84 bytes missing from the end\nlost: message 3 of generation 5"
    expect run_command("repair box") == kept(3, "{losses}\n2 messages, 0 deleted, next number 4")

    remove_file("box/index")
    expect run_command("repair box")
      == kept(0, "index: missing\n2 messages, 0 deleted, next number 4")
  })
}

test "deletions on both sides of the journal's damage stay in force" with scenarios {
  with_mailbox(() => {
    for number in 1..=3 { record_change(number, :delete) }
    flip(:journal, 120)
    expect run_command("repair box")
      == kept(3, "journal: 113 bytes damaged at offset 113\n1 message, 2 deleted, next number 4")

    remove_file("box/journal")
    findings = "journal: missing\njournal: changes restored for 2 messages"
    expect run_command("repair box") == kept(3, "{findings}\n1 message, 2 deleted, next number 4")
  })
}

test "a dry run writes nothing" with scenarios {
  with_mailbox(() => {
    remove_file("box/index")
    truncate(:store, 300)
    before = files_in("box")
    outcome = run_command("repair --dry-run box")
    expect outcome.exit_code == 1 and outcome.stdout.ends_with("dry run: nothing was written\n")
    expect files_in("box") == before
  })
}

test "a mailbox that can't be trusted is left alone" with scenarios {
  with_mailbox(() => {
    (stored, indexed) = (contents(:store), contents(:index))
    write_file("box/index", records.encode(:index, [8; 16], 0, current_index().payload()))
    expect_refusal("the files belong to different mailboxes")

    write_file("box/index", stored)
    expect_refusal("the index is another kind of file, or another version")

    write_file("box/index", indexed)
    write_file("box/journal", records.encode(:journal, ours, 0, "?"))
    expect_refusal("the journal has an intact record at offset 0 that makes no sense")

    write_file("box/journal", "")
    truncate(:store, 10)
    expect_refusal("the store has no intact record")

    remove_file("box/index")
    expect_refusal("none of the files starts with an intact header")

    remove_file("box/store")
    expect_refusal("there's no store")
    expect run_command("repair nowhere")
      == CommandResult { exit_code: 2, stderr: "reindex: \"nowhere\": no such file or folder\n" }
  })
}

test "a mailbox that has run out of generations is left alone" with scenarios {
  with_mailbox(() => {
    append(:store, store.message_payload(1 << 62, 1, "ten"))
    expect_refusal("the generation can't be raised any further")
  })
}

test "show lists the index as it stands" with scenarios {
  with_mailbox(() => {
    record_change(1, :delete)
    record_change(2, :mark(:set_flags(0b0101)))
    for label in ["work", "to do"] { record_change(2, :mark(:add_label(label))) }
    heading = "generation 5, next number 4\n"
    expect run_command("show box").stdout
      == "{heading}1 f90c255e229b\n2 b62fc194a853\n3 cb5159af5286\n"

    _ = run_command("repair box")
    lines = "{heading}2 b62fc194a853 seen flagged \"to do\" \"work\"\n3 cb5159af5286\n"
    expect run_command("show box") == CommandResult { stdout: lines }

    flip(:index, 70)
    message = "reindex: the index is missing or damaged, so repair the mailbox first\n"
    expect run_command("show box") == CommandResult { exit_code: 2, stderr: message }
  })
}

test "a sample never overwrites a mailbox" with scenarios {
  with_mailbox(() => {
    before = files_in("box")
    outcome = run_command("sample box")
    expect outcome.exit_code == 2 and outcome.stderr.contains("empty") and files_in("box") == before
  })
}

// Deletes message 1, labels message 2 and tears message 3, so a repair has to write to two files.
fn crash() {
  record_change(1, :delete)
  record_change(2, :mark(:add_label("work")))
  truncate(:store, 300)
}

test "a repair that's interrupted anywhere can be run again" with scenarios {
  with_mailbox(() => {
    crash()
    has_index = each(true, false)
    if not has_index { remove_file("box/index") }
    (stored, journaled) = (contents(:store), contents(:journal))
    first = simulate(() => run_command("repair box"))
    left_by_first = contents(:store)
    is_doomed = first.exit_code is not 1 | 3 and has_doomed_bytes()

    // Once a repair has given its verdict, clients may rely on it.
    if first.exit_code is not 1 | 3 {
      is_raise_unfinished = contents(:index).is_empty()
      exit_code = run_command("repair box").exit_code
      expect if is_raise_unfinished { exit_code == 1 } else { exit_code is 0 | 3 }
    }

    power_loss()
    expect contents(:store).starts_with(stored) and contents(:journal) == journaled
    fresh = current_index()
    expect if has_index {
      fresh.counter.generation == 5 and fresh.counter.next >= 4
    } else {
      fresh.counter.generation > 5
    }

    expect_only_second_message(if has_index { 2 } else { 1 })

    // The store's copy of the numbering has lasted too, but for the case in the next test.
    is_copy_lost = is_doomed and not contents(:store).starts_with(left_by_first)
    remove_file("box/index")
    _ = run_command("repair box")
    if is_copy_lost {
      expect current_index().counter.generation > fresh.counter.generation
    } else {
      expect current_index() == fresh
    }
  })
}

test "a numbering that a failing disk only seemed to keep just costs another raise" with scenarios {
  with_mailbox(() => {
    crash()
    remove_file("box/index")

    // The record can be neither synced nor cut off. It reads back, so the next repair can't tell.
    faults = "error(Disk.sync_yielding, 3, failed(other)), error(Disk.size, 3, failed(other)), late_power_loss(after_failed_sync, 1)"
    expect simulate(replay: faults, () => run_command("repair box")).exit_code == 2
    expect has_doomed_bytes()
    expect run_command("repair box").exit_code == 1
    power_loss()
    told = current_index().counter.generation

    remove_file("box/index")
    expect run_command("repair box").exit_code == 1
    expect current_index().counter.generation > told
    expect_only_second_message(1)
  })
}

test "two commands at once act as if one ran after the other" with scenarios {
  with_mailbox(() => {
    crash()
    check_concurrent(
      each("repair box", "repair -n box", "show box"),
      each("repair box", "repair -n box", "show box"),
    )
  })
}

test "several repairs at once raise the generation only once" with scenarios {
  with_mailbox(() => {
    crash()
    remove_file("box/index")
    codes = simulate(only: [], () => tasks.map_index(3, _ => run_command("repair box").exit_code))
    expect codes.sorted() == [0, 0, 1]
    expect_only_second_message(1)
  })
}

test "mail that's cut from a compacted store is reported lost, without an index" with scenarios {
  with_compacted_sample(() => {
    truncate(:store, 186)
    remove_file("box/index")
    totals = "1 message, 1 deleted, next number 6"
    expect run_command("repair box")
      == sample_kept(3, "lost: message 3 of generation 1\nindex: missing\n{totals}")
    expect run_command("repair box") == sample_kept(0, totals)
  })
}

test "a compacted store's cut is no loss if it only took a numbering" with scenarios {
  with_compacted_sample(() => {
    truncate(:store, 287)
    remove_file("box/index")
    expect run_command("repair box").exit_code == 0
  })
}

test "a loss that the store has recorded isn't reported again from the journal" with scenarios {
  with_mailbox(() => {
    record_change(3, :mark(:set_flags(1)))
    truncate(:store, 249)
    expect run_command("repair box").exit_code == 3
    remove_file("box/index")
    expect run_command("repair box")
      == kept(0, "index: missing\n2 messages, 0 deleted, next number 4")
  })
}
