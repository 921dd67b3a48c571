// The command line. README.md describes each command.

// Each loop is proved to end. One that waits, as a save does, is only covered if it has a
// `decreases`.
must terminate

import cli
import io
import system
import ./database { Database }
import ./disk as disks
import ./edits
import ./limit { PageLimit }
import ./link { Conditions, Link }
import ./log { Stamp }
import ./page_check
import ./planner
import ./problem { Outcome, Problem }
import ./remote { Remote }
import ./replay
import ./replica { Replica }
import ./report
import ./review
import ./rewind
import ./export

// Only a rewind and its dry run can get at a half-rewound copy.
claim never uses replica.open except [database.open, compare, run_rewind]
claim never uses disks.open except [replica.open]

// A path may come to name another copy, so no file is written by its path but the export.
claim never uses files except [
  files.read,
  export.save,
  io.make_folders,
  io.Folder.open_to_edit,
  io.Folder.lock,
  io.Folder.sync,
  io.Folder.open_to_write,
  io.Folder.save,
  io.Folder.save_with,
  io.File.write_at,
  io.File.resize,
  io.File.sync,
]

// No copy is edited, trimmed or reviewed unless its pages have been found to be its log's, or a
// damaged one has kept that from being told. Apart from a rewind, nothing else changes a copy.
claim before Database.apply(opened, _, _) { is_checked(opened.replica) }
claim before Database.trim(opened, _) { is_checked(opened.replica) }
claim before review.write_sheet(opened, _, _) { is_checked(opened.replica) }

claim never uses files except [
  files.read,
  replica.open,
  database.create,
  Database.clone,
  Database.apply,
  Database.trim,
  rewind.run,
]

spec fn is_checked(opened: Replica) -> Bool {
  any page_check.inspect(checked) returned verdict {
    verdict is :sound | :damaged(_) and identical(checked.control, opened.control)
  }
}

// The source only answers over the link, and there's one link, so its count is the whole run's.
claim never uses remote.answer except [Remote.ask]
claim never uses Link.exchange except [Remote.ask]
claim before Link.new(_) { Link.new never called }

claim before report.cost(link, _) {
  any rewind.run(_, source, _, _, _) returned _ { link.traffic == source.link.traffic }
}

// A rewind carries out the plan that was made.
claim before rewind.run(_, _, planned, _, _) {
  last planner.make returned made and identical(made, planned)
}

// Brings a diverged copy of a database back in line with its source.
type Command =
  | create(disk: cli.File)  // make an empty database in a new folder
  | change(disk: cli.File, edits: cli.File?)  // apply lines of `set KEY VALUE` and `delete KEY`
  | show(disk: cli.File)  // print the rows
  | clone(disk: cli.File, standby: cli.File)  // make an identical copy in a new folder
  | trim(disk: cli.File, Trim)  // drop old records from the log
  | compare(disk: cli.File, Compare)  // say what a rewind would do, and change nothing
  | run(disk: cli.File, Run)  // rewind a copy to match its source, or resume doing so
  | review(disk: cli.File, export: cli.File)  // print a sheet of exported changes to decide on
  | replay(disk: cli.File, sheet: cli.File)  // make the changes that a sheet marks `take`

data Trim {
  keep: Size,  // how many of the newest records to keep
}

data Compare {
  from: cli.File,  // the source
}

data Run {
  from: cli.File,                      // the source, which is only read
  export: cli.File,                    // a new CSV file for the stranded changes
  max_pages: PageLimit?,               // refuse to begin a rewind that needs more pages than this
  rate: link.Rate = default_rate,      // the link's speed, in kilobits a second
  latency: Latency = default_latency,  // the time for a round trip
  drop_after: Size?,                   // drop the link after this many bytes
  cut_power_after: Size?,              // cut the disk's power after this many writes
}

type Latency = Duration where it >= 0s, "can't be negative"

// These are typical of a satellite link.
const default_rate = 256
const default_latency = 600ms

Command is cli.Cli { change as "edit" }
Run is cli.Cli { max_pages as "--max-pages N" }

fn random_id() -> u64 { Random.bytes(8).load_le64(0) }

fn new_stamp() -> Stamp {
  Stamp { time: Clock.now(), edit_id: Random.bytes(4).load_le32(0) }
}

fn create(disk: cli.File) {
  database.create(disk.path(), disk.text(), id: random_id(), copy_id: random_id())
}

fn change(disk: cli.File, file: cli.File?) {
  input = io.reader_or_stdin(file?.path()).read_all()
  parsed = edits.parse(input)
  var opened = database.open_checked(disk.path(), disk.text(), :to_write)
  count = opened.apply(parsed, new_stamp())
  Console.print("Made {count.with_noun("change")}.")
}

fn show(disk: cli.File) {
  opened = database.open(disk.path(), disk.text(), :to_read)
  io.with_stdout(add => opened.each_row((key, value) => add(concat([key, " ", value, "\n"]))))
}

fn clone(disk: cli.File, standby: cli.File) {
  opened = database.open(disk.path(), disk.text(), :to_read)
  opened.clone(standby.path(), standby.text(), copy_id: random_id())
}

fn trim(disk: cli.File, options: Trim) {
  var opened = database.open_checked(disk.path(), disk.text(), :to_write)
  Console.print("Dropped {opened.trim(options.keep).with_noun("record")}.")
}

fn compare(disk: cli.File, options: Compare) {
  claim never uses files except [files.read, replica.open]

  target = replica.open(disk.path(), disk.text(), :to_read)
  conditions = Conditions { kilobits_per_second: default_rate, round_trip: default_latency }
  var source = remote.connect(options.from.path(), options.from.text(), Link(conditions))
  Console.print(report.comparison(planner.make(target, edit source), target.name(), source.name()))
}

fn run_rewind(disk: cli.File, options: Run) {
  claim never uses files except [files.read, replica.open, rewind.run]
  claim if succeeds { rewind.run returned _ }

  // No rewind that's over its limit begins, and one that's refused for that writes nothing.
  claim before rewind.run(target, _, planned, _, _) {
    target.control.is_half_rewound()
      or if options.max_pages is some(max_pages) { planned.needed.count() <= max_pages.pages }
  }

  claim if PageLimit.check failed _ { fails and rewind.run never called }

  // The limit never leaves a copy half-rewound, and refuses nothing that's within it.
  claim every planner.make(target, _) returned planned {
    not PageLimit.check failed _
      or (not target.control.is_half_rewound()
        and options.max_pages is some(max_pages)
        and planned.needed.count() > max_pages.pages)
  }

  if io.is_same_file(disk.path(), options.from.path()) {
    fail Problem.same_copy(disk.text(), options.from.text())
  }

  for folder in [disk, options.from] {
    if io.is_within(options.export.path(), folder.path()) {
      fail Problem.export_inside(folder.text())
    }
  }

  var target = replica.open(disk.path(), disk.text(), :to_write)
  target.disk.writes_until_power_cut = options.cut_power_after
  conditions = Conditions {
    kilobits_per_second: options.rate,
    round_trip: options.latency,
    drops_after: options.drop_after,
  }

  var source = remote.connect(options.from.path(), options.from.text(), Link(conditions))
  planned = planner.make(target, edit source)
  Console.print(report.comparison(planned, target.name(), source.name()))
  if options.max_pages is some(max_pages) { max_pages.check(planned, target.name()) }

  rewind.run(edit target, edit source, planned, options.export.path(), options.export.text())
  Console.print("{target.name()} is now identical to {source.name()}.")
  Console.print(report.cost(source.link, planned.goal))
}

fn run_review(disk: cli.File, export: cli.File) {
  claim never uses files except [files.read, replica.open]

  changes = review.parse(io.reader(export.path()).read_all())
  opened = database.open_checked(disk.path(), disk.text(), :to_read)
  io.with_stdout(add => review.write_sheet(opened, changes, add))
}

fn run_replay(disk: cli.File, file: cli.File) {
  claim never uses files except [files.read, replica.open, replay.run]
  claim replay.run.calls.size <= 1

  sheet = replay.parse(io.reader(file.path()).read_all())
  var opened = database.open_checked(disk.path(), disk.text(), :to_write)
  Console.print(report.replayed(replay.run(edit opened, sheet, new_stamp())))
}

fn perform(command: Command) {
  match command {
    :create(disk) => create(disk)
    :change(disk, file) => change(disk, file)
    :show(disk) => show(disk)
    :clone(disk, standby) => clone(disk, standby)
    :trim(disk, options) => trim(disk, options)
    :compare(disk, options) => compare(disk, options)
    :run(disk, options) => run_rewind(disk, options)
    :review(disk, export) => run_review(disk, export)
    :replay(disk, sheet) => run_replay(disk, sheet)
  }
}

fn main() -> u8 {
  command = cli.read<Command>("rewind") catch e { return cli.report(e) }
  perform(command) catch failure {
    (outcome, message) = match failure {
      Problem(found) => found.explain()
      disks.Replaced { name } => {
        (Outcome.try_again, "{name} was moved, replaced or deleted while it was in use")
      }
      io.Error(error) => (Outcome.broken, error.unquoted())
    }

    return io.report(outcome.exit_code, "rewind: {system.unquoted_line(message)}")
  }

  0
}
