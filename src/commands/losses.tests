// What a repair keeps and reports when a file or some of its records are lost.
import server/scenarios { remove_file, run_command }
import ../fake_server { files_in, flip, record_change, truncate }
import ../scenes { kept, sample_kept, with_compacted_sample, with_mailbox }

test "a lost index is rebuilt with the same numbers" with scenarios {
  with_mailbox(() => {
    record_change(2, :delete)
    remove_file("box/index")
    expect run_command("repair box")
      == kept(0, "index: missing\n2 messages, 1 deleted, next number 4")

    before = files_in("box")
    flip(:index, 70)
    expect run_command("repair box")
      == kept(0, "index: damaged\n2 messages, 1 deleted, next number 4")
    expect files_in("box") == before
  })
}

test "a lost message's number stays retired, even if the index is lost next" with scenarios {
  with_mailbox(() => {
    truncate(:store, 249)
    losses = "store: 84 bytes missing from the end\nlost: message 3 of generation 5"
    expect run_command("repair box") == kept(3, "{losses}\n2 messages, 0 deleted, next number 4")

    remove_file("box/index")
    expect run_command("repair box")
      == kept(0, "index: missing\n2 messages, 0 deleted, next number 4")
  })
}

test "a loss that the store has recorded isn't reported again from the journal" with scenarios {
  with_mailbox(() => {
    record_change(3, :mark(:set_flags(1)))
    truncate(:store, 249)
    expect run_command("repair box").exit_code == 3
    remove_file("box/index")
    expect run_command("repair box")
      == kept(0, "index: missing\n2 messages, 0 deleted, next number 4")
  })
}

test "mail that's cut from a compacted store is reported lost, without an index" with scenarios {
  with_compacted_sample(() => {
    truncate(:store, 186)
    remove_file("box/index")
    totals = "1 message, 1 deleted, next number 6"
    expect run_command("repair box")
      == sample_kept(3, "lost: message 3 of generation 1\nindex: missing\n{totals}")
    expect run_command("repair box") == sample_kept(0, totals)
  })
}

test "a compacted store's cut is no loss if it only took a numbering" with scenarios {
  with_compacted_sample(() => {
    truncate(:store, 287)
    remove_file("box/index")
    expect run_command("repair box").exit_code == 0
  })
}

test "deletions on both sides of the journal's damage stay in force" with scenarios {
  with_mailbox(() => {
    for number in 1..=3 { record_change(number, :delete) }
    flip(:journal, 120)
    expect run_command("repair box")
      == kept(3, "journal: 113 bytes damaged at offset 113\n1 message, 2 deleted, next number 4")

    remove_file("box/journal")
    findings = "journal: missing\njournal: changes restored for 2 messages"
    expect run_command("repair box") == kept(3, "{findings}\n1 message, 2 deleted, next number 4")
  })
}
