// The mailboxes that tests run the real main beside, on a simulated machine, and what it reports.
import server/scenarios { CommandResult, main_host, run_command }
import ./fake_server { create, current_index, deliver, files_in, stop_repair }
import ./main

// Runs a test's commands beside a mailbox in generation 5 that has had no mail.
pub fn with_empty_mailbox(scene: fn()) {
  scenarios.run(main.main, autostart: false, files: [("box/journal", "")], () => {
    create(5)
    scene()
  })
}

// Runs a test's commands beside a healthy mailbox in generation 5, with messages 1 to 3. In the
// store, they start at offsets 81, 165 and 249, and it ends at 333.
pub fn with_mailbox(scene: fn()) {
  with_empty_mailbox(() => {
    for text in ["one", "two", "six"] { _ = deliver(text) }
    scene()
  })
}

// Runs a test's commands beside a new sample, where "Your flight" is 2 and "Minutes" is 3.
pub fn with_sample(scene: fn()) {
  scenarios.run(main.main, autostart: false, () => {
    expect run_command("sample box") == CommandResult {}
    scene()
  })
}

// In this store, "Minutes" starts at offset 186, and the closing numbering at 287.
pub fn with_compacted_sample(scene: fn()) {
  with_sample(() => {
    for command in ["repair box", "compact box"] { _ = run_command(command) }
    scene()
  })
}

// Delivers message 6 to the sample in generation 1, though its store has a later one.
pub fn deliver_after_stopped_raise() {
  _ = run_command("repair box")
  stop_repair("repair box --new-generation")
  expect deliver("Subject: New\r\n\r\n").number == 6
}

// What a repair finds in the sample, and what `show` lists afterwards.
pub const sample_damage = "store: 90 bytes damaged at offset 397"
pub const sample_totals = "2 messages, 1 deleted, next number 6"

pub const sample_listing =
  "generation 1, next number 6\n2 2f07f700b6cd seen \"travel\"\n3 de1ef6c22882 \"work\"\n"

pub fn kept(exit_code: Int, findings: Str, generation: Int = 5) -> CommandResult {
  verdict = "generation {generation} kept\nclients can keep the numbers that they have from it\n"
  CommandResult { exit_code, stdout: "{findings}\n{verdict}" }
}

pub fn sample_kept(exit_code: Int, findings: Str) -> CommandResult {
  kept(exit_code, findings, generation: 1)
}

pub fn raised(findings: Str, reason: Str) -> CommandResult {
  verdict = "generation raised to {current_index().counter.generation}, since {reason}"
  CommandResult {
    exit_code: 1,
    stdout: "{findings}\n{verdict}\nclients must download everything again\n",
  }
}

pub fn as_dry_run(real: CommandResult) -> CommandResult {
  CommandResult { ..real, stdout: "{real.stdout}dry run: nothing was written\n" }
}

pub fn expect_refusal(message: Str, command: Str = "repair box") {
  before = files_in("box")
  expect run_command(command) == CommandResult { exit_code: 2, stderr: "reindex: {message}\n" }
  expect files_in("box") == before
}

// The index has to list just the message "two", under this number and labeled "work".
pub fn expect_only_second_message(number: Int) {
  lines = run_command("show box").stdout.lines().map(line => Text(line))
  expect lines[1..] == ["{number} b62fc194a853 \"work\""]
}

// Whether a file still has bytes that could be neither synced nor cut off.
pub fn has_doomed_bytes() -> Bool { main_host().edit_disk(disk => disk.has_lost_writes()) }
