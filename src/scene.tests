// Helpers for the tests that run the real main on a simulated machine.
import csv
import io
import server/scenarios {
  CommandResult, main_host, power_loss, read_file, read_file_bytes, run_command, write_file,
}
import ./control { Control }
import ./main

pub const rewind_office = "run office --from hq --export out.csv"

pub fn play(scene: fn()) { scenarios.run(main.main, autostart: false, scene) }

// Runs a command that has to succeed, and returns what it printed.
pub fn run(command: Str, input: Str = "") -> Text {
  result = run_command(command, input: input)
  expect result.stderr == "" and result.exit_code == 0
  result.stdout
}

// Runs a command on a disk whose syncs all fail after the first few. What they should have saved
// still reads back until the power is lost.
pub fn run_with_failing_syncs(command: Str, after: Int, input: Str = "") -> CommandResult {
  main_host().edit_disk(disk => { disk.syncs_before_failure = after })
  result = run_command(command, input: input)
  main_host().edit_disk(disk => { disk.syncs_before_failure = none })
  result
}

// An edit counts after this many syncs, and the next is the one that would put its pages in place.
pub const syncs_to_commit_an_edit = 4

pub fn edit_without_settling(disk: Str, lines: Str) {
  edited = run_with_failing_syncs("edit {disk}", after: syncs_to_commit_an_edit, input: lines)
  expect edited.stderr.contains("{disk}/pages") and control_of(disk).state is :committed(_, _)
}

// Where a rewind is interrupted, and the option that does it. The sizes suit the copies that
// `diverge` makes, and resume.tests checks them. `before_any_page` suits any small database: it
// lets a few short records across, but `diverge`'s are too long.
pub table Stage     | option: Str {
  while_planning    | "--drop-after 100"
  after_the_export  | "--cut-power-after 0"
  before_the_log    | "--cut-power-after 1"
  before_any_page   | "--drop-after 2000"
  after_one_page    | "--drop-after 12000"
  after_three_pages | "--drop-after 18000"
}

pub fn interrupt(stage: Stage, command: Str = rewind_office) {
  expect run_command("{command} {stage.option}").exit_code == 3
}

// Stops office's rewind once it has all of hq's log, and returns where record 13 starts in it.
pub fn stop_after_the_log() -> Int {
  fetched_from = contents("office/log").common_prefix(contents("hq/log")).size
  interrupt(:after_one_page)
  expect contents("office/log") == contents("hq/log")
  fetched_from
}

// This link carries the questions, and then one page or as much of the log.
pub const link_for_one_page = "--drop-after 4700"

pub fn failure(exit_code: Int, message: Str) -> CommandResult {
  CommandResult { exit_code, stderr: "rewind: {message}\n" }
}

pub fn half_rewound_refusal() -> CommandResult {
  failure(1, "office is half-rewound. Run its rewind again to finish it")
}

// How office refuses to resume from another source.
pub fn needs_first_source(
  other: Str,
  first: Str = "the copy that was at /here/hq",
) -> CommandResult {
  reason = "missing log: office can't export all that {other} may lack"
  way_on = "If that's gone, clone {other} into a new folder"
  failure(1, "{reason}. Resume its rewind from {first}. {way_on}")
}

// Returns edits that set the rows from NAME-1 to NAME-COUNT.
pub fn small_rows(count: Int, name: Str = "item", value: Str = "100 boxes in Amman") -> Text {
  List.filled_by(count, i => "set {name}-{i + 1} {value}\n").join("")
}

// Returns edits that set the rows from item-FROM up to item-TO to values of the largest size, so
// that a few rows make many pages.
pub fn large_rows(from: Int, to: Int, fill: Str) -> Text {
  var lines = ""
  for i in from..to { lines.add("set item-{i.zero_pad(3)} {fill.repeat(1000)}\n") }
  lines
}

pub fn contents(path: Str) -> List<u8> { read_file_bytes(path) else panic("{path} is missing") }

pub type DiskFile = control | pages | log

// The contents of a copy's files, to compare with later or to restore as a backup.
pub data Files { control: List<u8>, pages: List<u8>, log: List<u8> }

pub fn files(disk: Str) -> Files {
  Files {
    control: contents("{disk}/control"),
    pages: contents("{disk}/pages"),
    log: contents("{disk}/log"),
  }
}

pub fn restore(disk: Str, backup: Files, only: [DiskFile] = [:control, :pages, :log]) {
  for file in only {
    write_file("{disk}/{file.name}", match file {
      :control => backup.control
      :pages => backup.pages
      :log => backup.log
    })
  }
}

pub fn control_of(disk: Str) -> Control {
  control.decode(contents("{disk}/control")) else panic("{disk}'s control file is damaged")
}

// Returns what identical copies have in common, which is all of their files but the copy's own id.
pub fn replicated(disk: Str) -> (Control, List<u8>, List<u8>) {
  (Control { ..control_of(disk), copy_id: none }, contents("{disk}/pages"), contents("{disk}/log"))
}

pub fn pages_of(disk: Str) -> List<List<u8>> {
  contents("{disk}/pages").chunks(4096).map(page => copy page)
}

// Returns the pages that an edit changes. It compares the files, so it doesn't depend on the log.
pub fn edit_and_list_pages(disk: Str, lines: Str) -> List<Int> {
  old_pages = pages_of(disk)
  _ = run("edit {disk}", lines)
  var pages = List<Int>()
  for number, page in pages_of(disk) {
    if old_pages.get(number) != page { pages.push(number) }
  }

  pages
}

// Returns where each record ends in an untrimmed log's file, after where the first one starts.
pub fn record_ends(log: [u8]) -> List<Int> {
  var ends: List<Int> = [8], at = 8
  while at < log.size {
    at += Int(log.load_le16(at))
    ends.push(at)
  }

  ends
}

pub fn rename(from: Str, to: Str) {
  io.rename("./{from}", "./{to}") catch e { panic("{e}") }
}

pub fn flip_bit(path: Str, at: Int) {
  var bytes = contents(path)
  bytes[at] ^= 1
  write_file(path, bytes)
}

pub fn cut_short(path: Str, size: Int) { write_file(path, contents(path)[..size]) }

pub fn lose_last_byte(path: Str) { cut_short(path, contents(path).size - 1) }

// Makes office and hq, which share 12 records. Then office makes three changes, and hq makes four,
// one of which splits a page.
pub fn diverge() {
  _ = run("create office")
  _ = run("edit office", large_rows(0, 11, "a") + "set tents 12")
  _ = run("clone office hq")
  _ = run("edit office", "set tents 7, sent to Azraq\nset blankets ٣٠٠\ndelete tents")
  _ = run("edit hq", large_rows(4, 5, "b") + large_rows(11, 13, "b") + "set tents 40")
}

// What the rewind of `diverge`'s copies exports.
pub const stranded_rows: List<Text> = [
  "update|tents|12|7, sent to Azraq",
  "insert|blankets||٣٠٠",
  "delete|tents|7, sent to Azraq|",
]

pub fn pages_needed(source: Str = "hq") -> Int {
  count_needed(run("compare office --from {source}"))
}

pub fn count_needed(report: Str) -> Int {
  (_, some(rest)) = report.cut_text("office needs ") else panic("there's no count in the report")
  rest.cut(' ').0.to_int() else panic("the count isn't a number")
}

pub fn bytes_sent(report: Str) -> Int {
  (_, some(rest)) = report.cut_text("This run sent ") else panic("there's no cost in the report")
  rest.cut(' ').0.replace(",", "").to_int() else panic("the cost isn't a number")
}

// Returns the change, key and values of each row of an export.
pub fn exported(path: Str) -> List<Text> {
  text = read_file(path) else return []
  csv.rows(text, ',')[1..].map(row => row[2..].join("|"))
}

// Both `compare` and `run` have to refuse office, whatever the limit, and write nothing.
pub fn expect_rewind_refused(exit_code: Int, message: Str) {
  before = (files("office"), files("hq"))
  expect run_command("compare office --from hq") == failure(exit_code, message)
  expect run_command(rewind_office) == failure(exit_code, message)
  expect run_command("{rewind_office} --max-pages 0") == failure(exit_code, message)
  expect (files("office"), files("hq")) == before and read_file("out.csv") is none
}

// A copy that's been called identical has to stay so when the power is lost.
pub fn expect_identical_for_good() {
  power_loss()
  expect replicated("office") == replicated("hq")
}
