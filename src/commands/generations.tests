// When a repair raises the generation, and when it reports an earlier raise.
import server/scenarios { remove_file, run_command, write_file }
import ../fake_server { append, contents, current_index, deliver, flip, record_change, truncate }
import ../scenes {
  deliver_after_stopped_raise, kept, raised, sample_damage, with_empty_mailbox, with_mailbox,
  with_sample,
}
import ../store

// Ends the store with a numbering at offset 333, and brings back the index from before that. The
// numbering either raises the generation, or retires 4 to 9, which were cut off.
fn outdate_index(by_raising: Bool) {
  old_index = contents(:index)
  for _ in 4..=9 { _ = deliver("ten") }
  truncate(:store, 333)
  _ = run_command(if by_raising { "repair box --new-generation" } else { "repair box" })
  write_file("box/index", old_index)
}

// Raising.

test "losing both copies of the counter raises the generation, for good" with scenarios {
  with_mailbox(() => {
    remove_file("box/index")
    truncate(:store, 300)
    findings =
      "store: 51 bytes damaged at offset 249\nindex: missing\n2 messages, 0 deleted, next number 3"
    expect run_command("repair box")
      == raised(findings, "there's no telling which numbers have been given out")

    fresh = current_index()
    expect fresh.counter.generation > 5
    remove_file("box/index")
    _ = run_command("repair box")
    expect current_index() == fresh
  })
}

test "two raises don't give one generation when the clock is behind it" with scenarios {
  with_mailbox(() => {
    append(:store, store.message_payload(1 << 60, 1, "ten"))
    expect run_command("repair box").exit_code == 1
    told = current_index().counter.generation

    // With the first message gone, number 1 goes to the second.
    flip(:store, 100)
    flip(:store, contents(:store).size - 1)
    remove_file("box/index")
    expect run_command("repair box").exit_code == 1
    expect current_index().counter.generation > told
  })
}

test "a stale index doesn't undo a numbering whose type or next number is lowered" with scenarios {
  with_mailbox(() => {
    (by_raising, at) = each((true, 64), (false, 73))
    outdate_index(by_raising)
    var stored = contents(:store)
    stored[333 + at] = 1
    write_file("box/store", stored)
    expect run_command("repair box").exit_code == 1
  })
}

test "a stale index is noticed whatever a byte of the numbering's head becomes" with scenarios {
  run_as_written()
  set_time_limit(120s)
  with_mailbox(() => {
    outdate_index(by_raising: each(true, false))
    whole = contents(:store)
    at = 333 + each(64..81)
    for bits in 1..=255 {
      var stored = copy whole
      stored[at] ^= u8(bits)
      write_file("box/store", stored)

      // The one head that the index accounts for is the one that a repair with it would write.
      is_expected =
        stored[333 + 64..].starts_with(store.numbering_payload(current_index().counter, []))
      expect run_command("repair -n box").exit_code == if is_expected { 3 } else { 1 }
    }
  })
}

// An earlier raise that clients may not have heard of.

test "a raise is still reported if the old index comes back" with scenarios {
  with_mailbox(() => {
    old_index = contents(:index)
    findings = "3 messages, 0 deleted, next number 4"
    expect run_command("repair box --new-generation")
      == raised(findings, "--new-generation was given")

    write_file("box/index", old_index)
    expect run_command("repair box")
      == raised(findings, "an earlier repair raised it, but the index is from before that")
  })
}

test "a raise is still reported if it stopped before it had rebuilt the index" with scenarios {
  with_mailbox(() => {
    remove_file("box/index")
    truncate(:store, 300)
    _ = run_command("repair box")
    remove_file("box/index")
    findings =
      "store: 51 bytes damaged at offset 249\nindex: missing\n2 messages, 0 deleted, next number 3"
    expect run_command("repair box")
      == raised(findings, "an earlier repair raised it, and may not have finished")
  })
}

test "a raise isn't reported again once the server has used its generation" with scenarios {
  with_mailbox(() => {
    _ = run_command("repair box --new-generation")
    if each(true, false) { _ = deliver("ten") } else { record_change(1, :delete) }
    remove_file("box/index")
    expect run_command("repair box").exit_code == 0
  })
}

test "a new mailbox's first numbering isn't taken for a raise" with scenarios {
  with_empty_mailbox(() => {
    remove_file("box/index")
    expect run_command("repair box")
      == kept(0, "index: missing\n0 messages, 0 deleted, next number 1")
  })
}

test "a delivery after a stopped raise doesn't keep it from being reported" with scenarios {
  with_sample(() => {
    deliver_after_stopped_raise()
    record_change(6, :delete)
    remove_file("box/index")
    findings = "{sample_damage}\nindex: missing\n2 messages, 2 deleted, next number 3"
    expect run_command("repair box")
      == raised(findings, "an earlier repair raised it, and may not have finished")
  })
}
