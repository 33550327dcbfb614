// These tests run the real main's compactions on a simulated machine.
import file_details
import sha256
import tasks
import server/scenarios {
  CommandResult, check_concurrent, main_host, power_loss, read_file_bytes, remove_file, run_command,
  write_file,
}
import ./fake_server {
  append, catch_up, contents, current_index, deliver, files_in, flip, record_change, truncate,
}
import ./helpers { ours }
import ./identity { Counter, MessageId }
import ./marks { Marks }
import ./scenes {
  as_dry_run, expect_refusal, sample_damage, sample_kept, sample_listing, sample_totals,
  with_mailbox, with_sample,
}
import ./store

const needs_repair = "the mailbox can't be compacted as it is, so run a repair first"

fn compacted(findings: Str) -> CommandResult {
  CommandResult { stdout: "{findings}\ngeneration 5 kept\n" }
}

test "the sample is compacted once it has been repaired" with scenarios {
  with_sample(() => {
    totals = "{sample_totals}\ngeneration 1 kept\n"
    expect_refusal(needs_repair, "compact box")
    expect run_command("repair box") == sample_kept(3, "{sample_damage}\n{sample_totals}")

    before = files_in("box")
    report = "store: 1 deleted message removed, 110 bytes\nstore: 90 damaged bytes set aside\n"
      + "journal: 5 changes reduced to 4\n{totals}"
    for option in ["-n", "--dry-run"] {
      expect run_command("compact {option} box") == as_dry_run(CommandResult { stdout: report })
    }

    expect files_in("box") == before and files_in("box/damaged").is_empty()
    expect run_command("compact box") == CommandResult { stdout: report }
    expect files_in("box").keys() == ["index", "journal", "store"]
    expect files_in("box/damaged") == Map.of_pairs([("store-397", copy before["store"][397..487])])
    expect not contents(:store).contains("Half price")
    expect run_command("compact box") == CommandResult { stdout: "nothing to compact\n{totals}" }

    after = files_in("box")
    write_file("box/index", "")
    expect run_command("repair box") == sample_kept(0, "index: damaged\n{sample_totals}")
    expect files_in("box") == after
    expect run_command("show box") == CommandResult { stdout: sample_listing }
  })
}

test "a compaction reports all that it removes" with scenarios {
  with_mailbox(() => {
    _ = deliver("x".repeat(8045))
    for _ in 0..1196 { record_change(2, :mark(:set_flags(1))) }
    record_change(2, :mark(:add_label("tax")))
    for number in [1, 4, 4] { record_change(number, :delete) }
    write_file("box/journal", concat([contents(:journal), "?"]))
    flip(:store, 300)
    expect run_command("repair box").exit_code == 3
    expect run_command("compact box") == compacted("""
      store: 2 deleted messages removed, 8,210 bytes
      store: 84 damaged bytes set aside
      journal: 1,200 changes reduced to 4
      journal: 1 damaged byte set aside
      1 message, 2 deleted, next number 5
      """)
  })
}

test "one change that does nothing is enough to compact" with scenarios {
  with_mailbox(() => {
    record_change(2, :mark(:clear_flags(1)))
    expect run_command("compact box")
      == compacted("journal: 1 change reduced to 0\n3 messages, 0 deleted, next number 4")
    expect read_file_bytes("box/journal") == []
  })
}

test "with nothing to compact, not even an index that's behind is written" with scenarios {
  with_mailbox(() => {
    record_change(2, :mark(:add_label("tax")))
    append(:store, store.message_payload(5, 4, "ten"))
    before = files_in("box")
    expect run_command("compact box")
      == compacted("nothing to compact\n4 messages, 0 deleted, next number 5")
    expect files_in("box") == before
  })
}

type Trouble =
  | no_index
  | damaged_index
  | no_journal
  | new_damage
  | lost_message
  | unrestored
  | uncopied
  | raise

test "a mailbox that needs a repair isn't compacted" with scenarios {
  with_mailbox(() => {
    record_change(1, :delete)
    match each(Trouble.all) {
      :no_index => remove_file("box/index")
      :damaged_index => flip(:index, 70)
      :no_journal => remove_file("box/journal")
      :new_damage => flip(:journal, 70)
      :lost_message => flip(:store, 200)
      :unrestored => catch_up([(2, :mark(:set_flags(1)))])
      :uncopied => {
        // The damage is old, and costs nothing, but the store no longer ends with its counter.
        catch_up([(3, :delete)])
        flip(:store, 300)
      }
      :raise => {
        old_index = contents(:index)
        _ = run_command("repair box --new-generation")
        write_file("box/index", old_index)
      }
    }

    for command in ["compact box", "compact -n box"] { expect_refusal(needs_repair, command) }
    expect files_in("box/damaged").is_empty()
  })
}

test "what a repair refuses is refused for the same reason" with scenarios {
  with_mailbox(() => {
    record_change(1, :delete)
    match each(0..5) {
      0 => write_file("box/index", records.encode(:index, [8; 16], 0, current_index().payload()))
      1 => write_file("box/journal", records.encode(:journal, ours, 0, "?"))
      2 => truncate(:store, 10)
      3 => remove_file("box/store")
      else => append(:store, store.message_payload(1 << 62, 1, "ten"))
    }

    before = files_in("box")
    refused = run_command("compact box")
    expect refused.exit_code == 2
      and refused == run_command("repair box")
      and files_in("box") == before
  })
}

test "damage that's set aside never takes the place of an earlier stretch" with scenarios {
  with_mailbox(() => {
    for text in ["first", "second", "first"] {
      write_file("box/journal", text)
      expect run_command("repair box").exit_code == 3
      expect run_command("compact box").exit_code == 0
    }

    expect files_in("box/damaged").map((name, bytes) => "{name} {bytes.utf8_lossy()}")
      == ["journal-0 first", "journal-0.2 second", "journal-0.3 first"]
  })
}

test "deleted mail stays deleted when the store comes back from a backup" with scenarios {
  with_mailbox(() => {
    backup = contents(:store)
    record_change(1, :delete)
    expect run_command("compact box").exit_code == 0
    write_file("box/store", backup)
    match each(0..3) {
      0 => remove_file("box/index")
      1 => truncate(:journal, 0)
      else => {}
    }

    expect run_command("repair box").stdout.contains("2 messages, 1 deleted, next number 4\n")
    expect run_command("show box").stdout
      == "generation 5, next number 4\n2 b62fc194a853\n3 cb5159af5286\n"
  })
}

// What a client would download, by way of the index: the counter, and each message with its marks.
data Served { counter: Counter, messages: List<(Int, MessageId, Marks)> }

// Fails the test unless the index leads to each of its messages, and fits the other two files.
fn served() -> Served {
  (current, stored) = (current_index(), contents(:store))
  expect current.store_size <= stored.size and current.journal_size <= contents(:journal).size
  messages = current.entries.map((id, entry) => {
    record = stored[entry.span.offset..entry.span.offset + entry.span.size]
    expect records.parse_header(record, entry.span.offset)?.digest == id
    expect sha256.sha256(record[records.header_size..]) == id
    (Int(entry.number), id, copy entry.marks)
  })

  Served { counter: current.counter, messages }
}

// Leaves something to compact of each kind, and returns the damaged stretches.
fn clutter() -> List<List<u8>> {
  _ = deliver("secret")
  record_change(2, :mark(:add_label("junk")))
  write_file("box/journal", concat([contents(:journal), "torn"]))
  record_change(2, :mark(:remove_label("junk")))
  record_change(2, :mark(:set_flags(1)))
  record_change(4, :delete)
  flip(:store, 100)
  expect run_command("repair box").exit_code == 3
  [copy contents(:store)[81..165], copy "torn".bytes]
}

fn expect_finished(damage: [List<u8>]) {
  names = main_host().run_function(() => io.list_names("box"))
  expect names == ["damaged", "index", "journal", "store"]
  expect Set.of(files_in("box/damaged").values()) == Set.of(damage)
  expect files_in("box").all((_, bytes) => not bytes.contains("secret"))
}

test "clients can't tell where a compaction was interrupted" with scenarios {
  with_mailbox(() => {
    damage = clutter()
    (wanted, before) = (served(), files_in("box"))
    first = simulate(() => run_command("compact box"))
    if each(true, false) { power_loss() }
    if first.exit_code == 0 { expect_finished(damage) }
    aside = files_in("box/damaged")

    // The server takes the lock next. Any index is the one for the other two files.
    if read_file_bytes("box/index") is none {
      expect run_command("repair box").exit_code is 0 | 3
    } else {
      is_old = contents(:index) == before["index"]
      expect (contents(:store) == before["store"]) == is_old
      expect (contents(:journal) == before["journal"]) == is_old
    }

    expect served() == wanted
    expect deliver("ten").number == wanted.counter.next
    record_change(3, :mark(:add_label("tax")))
    expect run_command("repair box").exit_code == 0
    later = served()
    expect later.messages.size == 3 and later.messages[1].2.labels.has("tax")

    expect run_command("compact box").exit_code == 0
    power_loss()
    expect_finished(damage)
    expect served() == later
    kept = files_in("box/damaged")
    expect aside.all((name, bytes) => kept.get(name) == bytes)

    remove_file("box/index")
    expect run_command("repair box").exit_code == 0
    expect served() == later
  })
}

test "an interrupted compaction doesn't change whether a raise is reported again" with scenarios {
  with_mailbox(() => {
    record_change(1, :delete)
    _ = run_command("repair box --new-generation")
    is_used = each(true, false)
    if is_used { record_change(1, :mark(:clear_flags(1))) }
    wanted = served()
    _ = simulate(only: [:crash], () => run_command("compact box"))
    remove_file("box/index")
    expect run_command("repair box").exit_code == if is_used { 0 } else { 1 }
    expect served() == wanted
  })
}

test "a compaction that fills the disk gives the room back" with scenarios {
  with_mailbox(() => {
    _ = clutter()
    before = files_in("box")
    main_host().edit_disk(disk => disk.free_bytes = each(0, 200, 500, 800))
    failed = run_command("compact box")
    expect failed.exit_code == 2 and failed.stdout == "" and files_in("box") == before
  })
}

test "what's half made is cleared away, even if there's nothing to compact" with scenarios {
  with_mailbox(() => {
    before = files_in("box")
    for name in ["new", "store", "journal", "index"] { write_file("box/.reindex-{name}", "half") }
    expect run_command("compact -n box").exit_code == 0 and files_in("box").size == 7
    expect run_command("compact box").stdout.starts_with("nothing to compact\n")
    expect files_in("box") == before
  })
}

test "a mailbox that only its index identifies survives an interrupted compaction" with scenarios {
  with_mailbox(() => {
    flip(:store, 10)
    expect run_command("repair box").exit_code == 0
    wanted = served()
    _ = simulate(() => run_command("compact box"))
    if each(true, false) { power_loss() }
    expect run_command("repair box").exit_code is 0 | 3
    expect served() == wanted
  })
}

test "a compaction and another command act as if one ran after the other" with scenarios {
  set_time_limit(120s)
  with_mailbox(() => {
    _ = clutter()
    check_concurrent("compact box", each("compact box", "compact -n box", "repair box", "show box"))
  })
}

test "several compactions at once only compact once" with scenarios {
  with_mailbox(() => {
    damage = clutter()
    reports = simulate(only: [], () => tasks.map_index(3, _ => run_command("compact box")))
    expect reports.all(report => report.exit_code == 0)
    expect reports.count(report => report.stdout.starts_with("nothing to compact")) == 2
    expect_finished(damage)
    expect files_in("box/damaged").size == 2
  })
}

test "nothing is replaced if a file has changed since the compaction was planned" with scenarios {
  with_mailbox(() => {
    record_change(1, :delete)
    (id, files) = main_host().run_function(() => disk.load(io.Folder.open_to_read("box")))
    plan = compaction.plan(files, Clock.now())
    match each(0..3) {
      0 => _ = deliver("ten")
      1 => record_change(2, :delete)
      else => flip(:store, 332)
    }

    before = files_in("box")
    main_host().run_function(() => {
      expect commit(io.Folder.open_to_edit("box"), id, files, plan) fails io.Error {
        reason: :changed,
        ..,
      }
    })

    expect files_in("box") == before
  })
}

// Returns the user, the group and the mode of something in the mailbox.
fn access(name: Str) -> (Int, Int, Int) {
  found = main_host()
      .run_function(() => file_details.metadata_in(io.Folder.open_to_read("box"), name))
    else panic("it has to be there")
  (found.user, found.group, found.mode)
}

fn set_access(name: Str, user: Int, group: Int, mode: Int) {
  main_host().run_function(() => {
    folder = io.Folder.open_to_edit("box")
    file_details.set_metadata(folder, name, mode, user: user, group: group)
    folder.sync(name)
  })
}

test "files keep their owners and modes, wherever a compaction is interrupted" with scenarios {
  with_mailbox(() => {
    _ = clutter()
    set_access("store", 7, 8, 0o640)
    set_access("journal", 9, 10, 0o666)
    set_access("index", 11, 12, 0o604)
    _ = simulate(() => run_command("compact box"))
    has_index = read_file_bytes("box/index") is not none
    if not has_index { _ = run_command("repair box") }
    expect run_command("compact box").exit_code == 0
    power_loss()

    expect access("store") == (7, 8, 0o640) and access("journal") == (9, 10, 0o666)
    expect access("index") == if has_index { (11, 12, 0o604) } else { (7, 8, 0o640) }
    expect access("damaged") == (7, 8, 0o700)
    for name, _ in files_in("box/damaged") { expect access("damaged/{name}") == (7, 8, 0o640) }
  })
}

test "a user who can't give a file back to its owner can't compact" with scenarios {
  with_mailbox(() => {
    _ = clutter()
    set_access("", 7, 8, 0o770)
    for name in ["store", "journal", "index"] { set_access(name, 7, 8, 0o660) }
    set_access("journal", 9, 8, 0o660)
    main_host().edit_disk(disk => {
      disk.user = 7
      disk.group = 8
    })

    before = files_in("box")
    refused = run_command("compact box")
    expect refused.exit_code == 2
      and refused.stderr.contains("journal")
      and files_in("box") == before
  })
}
