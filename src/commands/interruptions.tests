// Repairs that are interrupted as they add a numbering, or that run at the same time.
import tasks
import server/scenarios { check_concurrent, power_loss, remove_file, run_command }
import ../fake_server { contents, current_index, record_change, truncate }
import ../scenes { expect_only_second_message, has_doomed_bytes, with_mailbox }

// Deletes message 1, labels message 2 and tears message 3, so a repair has to write to two files.
fn crash() {
  record_change(1, :delete)
  record_change(2, :mark(:add_label("work")))
  truncate(:store, 300)
}

test "a repair that's interrupted anywhere can be run again" with scenarios {
  with_mailbox(() => {
    crash()
    has_index = each(true, false)
    if not has_index { remove_file("box/index") }
    (stored, journaled) = (contents(:store), contents(:journal))
    first = simulate(() => run_command("repair box"))
    left_by_first = contents(:store)
    is_doomed = first.exit_code is not 1 | 3 and has_doomed_bytes()

    // Once a repair has given its verdict, clients may rely on it.
    if first.exit_code is not 1 | 3 {
      is_raise_unfinished = contents(:index).is_empty()
      exit_code = run_command("repair box").exit_code
      expect if is_raise_unfinished { exit_code == 1 } else { exit_code is 0 | 3 }
    }

    power_loss()
    expect contents(:store).starts_with(stored) and contents(:journal) == journaled
    fresh = current_index()
    expect if has_index {
      fresh.counter.generation == 5 and fresh.counter.next >= 4
    } else {
      fresh.counter.generation > 5
    }

    expect_only_second_message(if has_index { 2 } else { 1 })

    // The store's copy of the numbering has lasted too, but for the case in the next test.
    is_copy_lost = is_doomed and not contents(:store).starts_with(left_by_first)
    remove_file("box/index")
    _ = run_command("repair box")
    if is_copy_lost {
      expect current_index().counter.generation > fresh.counter.generation
    } else {
      expect current_index() == fresh
    }
  })
}

test "a numbering that a failing disk only seemed to keep just costs another raise" with scenarios {
  with_mailbox(() => {
    crash()
    remove_file("box/index")

    // The record can be neither synced nor cut off. It reads back, so the next repair can't tell.
    faults = "error(Disk.sync_yielding, 3, failed(other)), error(Disk.size, 3, failed(other)), late_power_loss(after_failed_sync, 1)"
    expect simulate(replay: faults, () => run_command("repair box")).exit_code == 2
    expect has_doomed_bytes()
    expect run_command("repair box").exit_code == 1
    power_loss()
    told = current_index().counter.generation

    remove_file("box/index")
    expect run_command("repair box").exit_code == 1
    expect current_index().counter.generation > told
    expect_only_second_message(1)
  })
}

test "two commands at once act as if one ran after the other" with scenarios {
  with_mailbox(() => {
    crash()
    check_concurrent(
      each("repair box", "repair -n box", "show box"),
      each("repair box", "repair -n box", "show box"),
    )
  })
}

test "several repairs at once raise the generation only once" with scenarios {
  with_mailbox(() => {
    crash()
    remove_file("box/index")
    codes = simulate(only: [], () => tasks.map_index(3, _ => run_command("repair box").exit_code))
    expect codes.sorted() == [0, 0, 1]
    expect_only_second_message(1)
  })
}
