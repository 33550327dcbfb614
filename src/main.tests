// These tests run the real main on a simulated machine. commands/ has more, a file for each
// subject, and rewrite.tests has the compactions.
import server/scenarios { CommandResult, remove_file, run_command, write_file }
import ./fake_server { append, contents, current_index, files_in, flip, record_change, truncate }
import ./helpers { ours }
import ./records
import ./scenes { expect_refusal, kept, sample_damage, sample_kept, with_mailbox, with_sample }
import ./store

test "a healthy mailbox is left as it was" with scenarios {
  with_mailbox(() => {
    before = files_in("box")
    expect run_command("repair box") == kept(0, "3 messages, 0 deleted, next number 4")
    expect files_in("box") == before
  })
}

test "a dry run writes nothing" with scenarios {
  with_mailbox(() => {
    remove_file("box/index")
    truncate(:store, 300)
    before = files_in("box")
    outcome = run_command("repair --dry-run box")
    expect outcome.exit_code == 1 and outcome.stdout.ends_with("dry run: nothing was written\n")
    expect files_in("box") == before
  })
}

test "a mailbox that can't be trusted is left alone" with scenarios {
  with_mailbox(() => {
    (stored, indexed) = (contents(:store), contents(:index))
    write_file("box/index", records.encode(:index, [8; 16], 0, current_index().payload()))
    expect_refusal("the files belong to different mailboxes")

    write_file("box/index", stored)
    expect_refusal("the index is another kind of file, or another version")

    write_file("box/index", indexed)
    write_file("box/journal", records.encode(:journal, ours, 0, "?"))
    expect_refusal("the journal has an intact record at offset 0 that makes no sense")

    write_file("box/journal", "")
    truncate(:store, 10)
    expect_refusal("the store has no intact record")

    remove_file("box/index")
    expect_refusal("none of the files starts with an intact header")

    remove_file("box/store")
    expect_refusal("there's no store")
    expect run_command("repair nowhere")
      == CommandResult { exit_code: 2, stderr: "reindex: \"nowhere\": no such file or folder\n" }
  })
}

test "a mailbox that has run out of generations is left alone" with scenarios {
  with_mailbox(() => {
    append(:store, store.message_payload(1 << 62, 1, "ten"))
    expect_refusal("the generation can't be raised any further")
  })
}

test "show lists the index as it stands" with scenarios {
  with_mailbox(() => {
    record_change(1, :delete)
    record_change(2, :mark(:set_flags(0b0101)))
    for label in ["work", "to do"] { record_change(2, :mark(:add_label(label))) }
    heading = "generation 5, next number 4\n"
    expect run_command("show box").stdout
      == "{heading}1 f90c255e229b\n2 b62fc194a853\n3 cb5159af5286\n"

    _ = run_command("repair box")
    lines = "{heading}2 b62fc194a853 seen flagged \"to do\" \"work\"\n3 cb5159af5286\n"
    expect run_command("show box") == CommandResult { stdout: lines }

    flip(:index, 70)
    message = "reindex: the index is missing or damaged, so repair the mailbox first\n"
    expect run_command("show box") == CommandResult { exit_code: 2, stderr: message }
  })
}

test "a sample never overwrites a mailbox" with scenarios {
  with_mailbox(() => {
    before = files_in("box")
    outcome = run_command("sample box")
    expect outcome.exit_code == 2 and outcome.stderr.contains("empty") and files_in("box") == before
  })
}

test "the sample is shown, repaired and compacted, until it's beyond repair" with scenarios {
  with_sample(() => {
    again = run_command("sample box")
    expect again.exit_code == 2 and again.stdout == "" and again.stderr.contains("empty")
    lines = "1 4bb06df64240 \"adverts\"\n2 2f07f700b6cd \"travel\"\n3 de1ef6c22882\n"
    expect run_command("show box")
      == CommandResult { stdout: "generation 1, next number 4\n{lines}" }

    write_file("box/journal", "torn")
    totals = "3 messages, 0 deleted, next number 6"
    expect run_command("repair box") == sample_kept(3, """
      {sample_damage}
      journal: 4 bytes damaged at offset 0
      journal: 235 bytes missing from the end
      journal: changes restored for 2 messages
      {totals}
      """)

    set_aside = "store: 90 damaged bytes set aside\njournal: 4 damaged bytes set aside"
    expect run_command("compact box")
      == CommandResult { stdout: "{set_aside}\n{totals}\ngeneration 1 kept\n" }

    write_file("box/index", "")
    expect_refusal("the index is missing or damaged, so repair the mailbox first", "show box")
    write_file("box/store", "junk")
    expect_refusal("the store has no intact record")
    write_file("bare/journal", "")
    expect_refusal("there's no store", "repair bare")
  })
}
