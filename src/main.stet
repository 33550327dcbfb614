// reindex: repairs a mailbox's index from its message store and its journal, or compacts them.
import cli
import io
import system
import ./compaction { NeedsRepair }
import ./deleting { CannotDelete }
import ./disk
import ./identity { Number, UnknownRecord }
import ./listing
import ./numbering { NoGenerationLeft }
import ./outcome { Outcome }
import ./repair
import ./report
import ./rewrite
import ./sample

// The only changes to any file are a repair's, a compaction's and a new sample's.
claim never uses files except [
  files.read,
  io.Folder.open_to_edit,
  io.Folder.lock,
  disk.commit,
  rewrite.clear_leftovers,
  rewrite.commit,
  sample.create,
]

const failed_exit_code = 2
const output_lost_exit_code = 4
const dry_run_line = "dry run: nothing was written\n"

// Repairs a mailbox's index from its message store and its journal, or compacts them.
data Options { command: Command }

type Command =
  | repair(mailbox: cli.File, RepairOptions)    // write a fresh index
  | compact(mailbox: cli.File, CompactOptions)  // remove deleted mail, damage and old changes
  | show(mailbox: cli.File)                     // list what the index says
  | sample(folder: cli.File)                    // make a small mailbox that needs a repair

data RepairOptions {
  dry_run: Bool,         // only report what a repair would do
  new_generation: Bool,  // raise the generation regardless, as after restoring a backup
  delete: List<Digits>,  // also delete the message that clients know by this number
}

// This isn't a Number, so that one that's too large is refused like any other that no message has.
type Digits = Text where is_whole_number(it), "has to be a whole number from 1 up"

data CompactOptions {
  dry_run: Bool,  // only report what a compaction would do
}

Options is cli.Cli { command as "COMMAND" }
RepairOptions is cli.Cli { dry_run as "-n --dry-run", delete as "--delete NUMBER" }
CompactOptions is cli.Cli { dry_run as "-n --dry-run" }

data NoIndex {}

fn is_whole_number(text: Str) -> Bool {
  text.bytes.all(byte => byte.is_digit()) and text.bytes.any(byte => byte != '0')
}

fn message_number(digits: Digits) -> Number {
  if digits.to_int() is some(whole) and Number.of(whole) is some(number) { return number }
  fail CannotDelete { number: digits, reason: :unknown }
}

// Returns the report, and the exit code.
fn repair_mailbox(path: Path, options: RepairOptions) -> (Text, u8) {
  claim before repair.plan(files: given, wants_new_generation: is_wanted) {
    is_wanted == options.new_generation
      and last disk.load returned loaded
      and identical(loaded.1, given)
  }

  // Nothing is planned, and so nothing is written, unless each number has been found.
  claim before repair.plan(targets: given) {
    last deleting.find_messages returned found and identical(found, given)
  }

  claim before deleting.find_messages(files: given) {
    last disk.load returned loaded and identical(loaded.1, given)
  }

  claim before disk.commit(plan: saved) {
    last repair.plan returned made and identical(made, saved)
  }

  claim before disk.commit(id: given_id, files: given) {
    last disk.load returned loaded and loaded.0 == given_id and identical(loaded.1, given)
  }

  claim before disk.load(_) { io.Folder.lock returned _ }
  claim sample.create never called
  claim rewrite.commit never called and rewrite.clear_leftovers never called
  claim if options.dry_run { disk.commit never called }
  claim if succeeds and not options.dry_run { disk.commit returned _ }

  folder = if options.dry_run { io.Folder.open_to_read(path) } else { io.Folder.open_to_edit(path) }
  _lock = folder.lock(shared: options.dry_run)
  (id, files) = disk.load(folder)
  targets =
    deleting.find_messages(files, Set.of(options.delete.map(digits => message_number(digits))))
  plan = repair.plan(files, Clock.now(), options.new_generation, targets)
  outcome = Outcome(files, plan)
  var summary = report.describe_repair(files, plan, outcome)
  if options.dry_run { summary.add(dry_run_line) } else { disk.commit(folder, id, files, plan) }
  (summary, outcome.verdict.exit_code)
}

fn compact_mailbox(path: Path, options: CompactOptions) -> Text {
  claim before compaction.plan(files: given) {
    last disk.load returned loaded and identical(loaded.1, given)
  }

  claim before rewrite.commit(plan: saved) {
    last compaction.plan returned made and identical(made, saved)
  }

  claim before rewrite.commit(id: given_id, files: given) {
    last disk.load returned loaded and loaded.0 == given_id and identical(loaded.1, given)
  }

  claim before disk.load(_) { io.Folder.lock returned _ }
  claim before rewrite.clear_leftovers(_) { compaction.plan returned _ }
  claim disk.commit never called and sample.create never called
  claim if options.dry_run {
    rewrite.commit never called and rewrite.clear_leftovers never called
  }

  folder = if options.dry_run { io.Folder.open_to_read(path) } else { io.Folder.open_to_edit(path) }
  _lock = folder.lock(shared: options.dry_run)
  (id, files) = disk.load(folder)
  plan = compaction.plan(files, Clock.now())
  var summary = report.describe_compaction(files, plan)
  if options.dry_run {
    summary.add(dry_run_line)
  } else {
    rewrite.clear_leftovers(folder)
    if plan.is_needed(files) { rewrite.commit(folder, id, files, plan) }
  }

  summary
}

// Returns what to print, and the exit code.
fn run(command: Command) -> (Text, u8) {
  match command {
    :repair(mailbox, options) => repair_mailbox(mailbox.path(), options)
    :compact(mailbox, options) => (compact_mailbox(mailbox.path(), options), 0)
    :show(mailbox) => {
      saved = disk.load_index(io.Folder.open_to_read(mailbox.path())) else fail NoIndex {}
      (listing.of(saved), 0)
    }
    :sample(folder) => {
      sample.create(folder.path())
      ("", 0)
    }
  }
}

fn main() -> u8 {
  options = cli.read<Options>("reindex") catch e { return cli.report(e) }
  (output, exit_code) = run(options.command) catch e {
    message = match e {
      io.Error(failure) => "{failure}"
      disk.Refusal(refusal) => refusal.explanation()
      NoIndex(_) => "the index is missing or damaged, so repair the mailbox first"
      NeedsRepair(_) => "the mailbox can't be compacted as it is, so run a repair first"
      CannotDelete(refusal) => "can't delete message {refusal.number}: {refusal.reason.explanation}"
      NoGenerationLeft(_) => "the generation can't be raised any further"
      UnknownRecord(record) =>
        "the {record.file.name} has an intact record at offset {record.offset} that makes no sense"
    }

    return io.report(failed_exit_code, "reindex: {system.unquoted_line(message)}")
  }

  io.write_stdout(output) catch e {
    return io.report(
      output_lost_exit_code,
      "reindex: the work is done, but its output was lost: {e}",
    )
  }

  exit_code
}
