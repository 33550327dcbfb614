// A repair adds to the journal what only the index still has.
import file_details
import io
import tasks
import server/scenarios {
  CommandResult, main_host, power_loss, read_file_bytes, remove_file, run_command, write_file,
}
import ../fake_server {
  catch_up, contents, current_index, files_in, flip, leave_in_index, record_change, truncate,
}
import ../index { Index }
import ../marks { Edit }
import ../scenes {
  as_dry_run, expect_only_second_message, has_doomed_bytes, kept, raised, sample_damage,
  sample_kept, sample_listing, sample_totals, with_mailbox, with_sample,
}

// Leaves a deletion, an addition and two removals in the index alone. The first two of the
// journal's records end at offset 231.
fn lose_changes(journal_size: Size?) {
  for step in [Edit.set_flags(1), :add_label("junk"), :clear_flags(1), :remove_label("junk")] {
    record_change(2, :mark(step))
  }

  record_change(2, :mark(:add_label("work")))
  for number in [1, 3] { record_change(number, :delete) }
  _ = run_command("repair box")
  if journal_size is some(size) { truncate(:journal, size) } else { remove_file("box/journal") }
}

test "what a repair kept from a lost journal outlasts the index" with scenarios {
  with_mailbox(() => {
    record_change(1, :delete)
    record_change(2, :mark(:add_label("tax")))
    record_change(3, :mark(:set_flags(1)))
    _ = run_command("repair box")
    truncate(:journal, 0)
    expect run_command("repair box").exit_code == 3

    remove_file("box/index")
    expect run_command("repair box")
      == kept(0, "index: missing\n2 messages, 1 deleted, next number 4")
    expect run_command("show box").stdout
      == "generation 5, next number 4\n2 b62fc194a853 \"tax\"\n3 cb5159af5286 seen\n"
  })
}

test "the sample's changes are restored once, and outlast its index" with scenarios {
  with_sample(() => {
    findings = "{sample_damage}\n{sample_totals}"
    expect run_command("repair box") == sample_kept(3, findings)

    write_file("box/journal", "")
    restored = "journal: 583 bytes missing from the end\njournal: changes restored for 3 messages"
    report = sample_kept(3, "{sample_damage}\n{restored}\n{sample_totals}")
    expect run_command("repair -n box") == as_dry_run(report)
    expect read_file_bytes("box/journal") == []
    expect run_command("repair box") == report
    expect run_command("repair box") == sample_kept(0, findings)

    write_file("box/index", "")
    expect run_command("repair box")
      == sample_kept(3, "{sample_damage}\nindex: damaged\n{sample_totals}")
    expect run_command("show box") == CommandResult { stdout: sample_listing }
  })
}

test "lost removals are restored, and reported before lost messages" with scenarios {
  with_mailbox(() => {
    for step in [Edit.set_flags(3), :add_label("junk"), :clear_flags(1), :remove_label("junk")] {
      record_change(2, :mark(step))
    }

    // Neither of these is restored, since their messages are no longer in the store.
    record_change(1, :delete)
    record_change(3, :mark(:set_flags(1)))
    _ = run_command("repair box")
    truncate(:journal, 231)
    flip(:store, 100)
    truncate(:store, 249)
    expect run_command("repair box") == kept(3, """
      store: 84 bytes damaged at offset 81
      store: 84 bytes missing from the end
      journal: 458 bytes missing from the end
      journal: changes restored for 1 message
      lost: message 3 of generation 5
      1 message, 1 deleted, next number 4
      """)

    remove_file("box/index")
    _ = run_command("repair box")
    expect run_command("show box").stdout
      == "generation 5, next number 4\n2 b62fc194a853 answered\n"
  })
}

test "what an earlier repair left in the index alone is restored, and isn't a loss" with scenarios {
  with_mailbox(() => {
    leave_in_index([(1, :delete)])
    counts = "2 messages, 1 deleted, next number 4"
    expect run_command("repair box") == kept(0, "journal: changes restored for 1 message\n{counts}")

    before = files_in("box")
    remove_file("box/index")
    expect run_command("repair box") == kept(0, "index: missing\n{counts}")
    expect files_in("box") == before
  })
}

test "a missing journal isn't created if there's nothing to put in it" with scenarios {
  with_mailbox(() => {
    record_change(1, :mark(:set_flags(1)))
    record_change(1, :mark(:clear_flags(1)))
    _ = run_command("repair box")
    remove_file("box/journal")
    expect run_command("repair box")
      == kept(3, "journal: missing\n3 messages, 0 deleted, next number 4")
    expect read_file_bytes("box/journal") is none
  })
}

test "restored changes don't pass for the server's having used a raised generation" with scenarios {
  with_mailbox(() => {
    is_raised_first = each(true, false)
    if is_raised_first { _ = run_command("repair box --new-generation") }
    leave_in_index([(1, :delete), (2, :mark(:add_label("tax")))])
    command = if is_raised_first { "repair box" } else { "repair box --new-generation" }
    expect run_command(command).stdout.contains("changes restored for 2 messages")

    fresh = current_index()
    remove_file("box/index")
    findings = "index: missing\n2 messages, 1 deleted, next number {fresh.counter.next}"
    expect run_command("repair box")
      == raised(findings, "an earlier repair raised it, and may not have finished")
    expect current_index() == fresh
  })
}

test "a repair that's interrupted as it restores changes can be run again" with scenarios {
  with_mailbox(() => {
    lose_changes(journal_size: each<Size?>(none, 231, 300))

    // The old index either covers the place where the changes go, or ends before it.
    if each(true, false) { catch_up([]) }
    is_raised = each(true, false)
    command = if is_raised { "repair box --new-generation" } else { "repair box" }
    (stored, journaled) = (contents(:store), contents(:journal))
    first = simulate(() => run_command(command))
    left_by_first = (contents(:store), contents(:journal))
    is_finished = if is_raised { first.exit_code == 1 } else { first.exit_code is 0 | 3 }
    is_doomed = not is_finished and has_doomed_bytes()
    if not is_finished {
      exit_code = run_command(command).exit_code
      expect if is_raised { exit_code == 1 } else { exit_code is 0 | 3 }
    }

    power_loss()
    expect contents(:store).starts_with(stored) and contents(:journal).starts_with(journaled)
    expect (current_index().counter.generation > 5) == is_raised
    expect_only_second_message(if is_raised { 1 } else { 2 })

    // If the disk only seemed to keep a record, the index is still there to make up for it.
    has_lasted = contents(:store).starts_with(left_by_first.0)
      and contents(:journal).starts_with(left_by_first.1)
    if is_doomed and not has_lasted { expect run_command("repair box").exit_code is 0 | 3 }
    fresh = current_index()
    remove_file("box/index")
    _ = run_command("repair box")
    expect current_index() == fresh
    expect_only_second_message(if is_raised { 1 } else { 2 })
  })
}

test "changes that a failing disk only seemed to keep are restored again" with scenarios {
  with_mailbox(() => {
    lose_changes(journal_size: 231)
    faults = "error(Disk.sync_yielding, 3, failed(other)), error(Disk.size, 4, failed(other)), late_power_loss(after_failed_sync, 1)"
    expect simulate(replay: faults, () => run_command("repair box")).exit_code == 2
    expect has_doomed_bytes()
    expect not run_command("repair box").stdout.contains("restored")
    power_loss()
    expect run_command("repair box").stdout.contains("changes restored for 3 messages")

    fresh = current_index()
    remove_file("box/index")
    _ = run_command("repair box")
    expect current_index() == fresh
    expect_only_second_message(2)
  })
}

test "a missing file gets the store's owner and mode, wherever a repair is interrupted"
    with scenarios {
  with_mailbox(() => {
    lose_changes(journal_size: 0)
    name = each("journal", "index")
    remove_file("box/{name}")
    (user, mode) = each((7, 0o660), (0, 0o440))
    main_host().run_function(() => {
      file_details.set_metadata(io.Folder.open_to_edit("box"), "store", mode, user: user)
      io.sync("box/store")
    })

    _ = simulate(() => run_command("repair box"))
    expect run_command("repair box").exit_code is 0 | 3
    main_host().run_function(() => {
      made = file_details.metadata_of(io.open("box/{name}"))
      expect made.user == user and made.mode & 0o777 == mode | 0o200
      expect io.list_names("box") == ["index", "journal", "store"]
    })
  })
}

test "restoring can be taken up again after any of its bytes" with scenarios {
  run_as_written()
  set_time_limit(120s)
  with_mailbox(() => {
    lose_changes(journal_size: 231)
    if each(true, false) { catch_up([]) }
    old_index = contents(:index)
    _ = run_command("repair box")
    (wanted, whole) = (current_index(), contents(:journal))
    for size in 231..=whole.size {
      write_file("box/journal", whole[..size])
      write_file("box/index", old_index)
      _ = run_command("repair box")
      fresh = current_index()
      expect fresh == Index { ..wanted, journal_size: contents(:journal).size }

      remove_file("box/index")
      _ = run_command("repair box")
      expect current_index() == fresh and contents(:journal).starts_with(whole[..size])
    }
  })
}

test "several repairs at once restore changes only once" with scenarios {
  with_mailbox(() => {
    lose_changes(journal_size: none)
    reports = simulate(only: [], () => tasks.map_index(3, _ => run_command("repair box")))
    expect reports.map(report => report.exit_code).sorted() == [0, 0, 3]
    expect reports.count(report => report.stdout.contains("restored")) == 1
    expect contents(:journal).size == 117 + 2 * 113
  })
}
