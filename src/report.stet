// What the compare, run and replay commands print.
import ./control { Control }
import ./link { Link, Traffic }
import ./page { page_size }
import ./plan { Changes, Fork, Plan }
import ./replay { Tally }

pub fn comparison(plan: Plan, target: Str, source: Str) -> Text {
  var lines = List<Text>()
  if plan.is_resuming { lines.push("{target} is half-rewound.") }
  if plan.fork is some(Fork { shared, target_changes, source_changes }) {
    lines.push("The last shared record is number {shared.number.with_commas()}. Since then:")
    lines.push("  {target} has made {summary(target_changes)}")
    lines.push("  {source} has made {summary(source_changes)}")
  } else {
    lines.push("The logs no longer meet, so the pages' checksums were compared.")
  }

  if plan.kept.was_start_damaged {
    number = plan.kept.base.number.with_commas()
    lines.push("{target}'s old log is damaged, so it only keeps what's after record {number}.")
  }

  if plan.kept.was_end_damaged {
    number = plan.kept.head.number.with_commas()
    lines.push("{target}'s log is damaged, so it needs {source}'s after record {number}.")
  }

  needed = plan.needed.count().with_commas()
  lines.push("{target} needs {needed} of {plan.goal.page_count.with_noun("page")}.")
  lines.join("\n")
}

fn summary(changes: Changes) -> Text {
  "{changes.records.with_noun("change")} to {changes.pages.count().with_noun("page")}"
}

pub fn exported(plan: Plan, file: Str) -> Text {
  count = plan.export_size()
  if count == 0 {
    if plan.is_resuming { "Nothing more to export." } else { "Nothing to export." }
  } else if plan.fork is none {
    "Exported {count.with_noun("change")} that may be stranded to {file}."
  } else {
    "Exported {count.with_noun("stranded change")} to {file}."
  }
}

pub fn repaired(count: Size) -> Text {
  "Also fetched {count.with_noun("page")} whose checksum was wrong."
}

pub fn replayed(tally: Tally) -> Text {
  made = tally.made.with_noun("change")
  (skipped, already_made) = (tally.skipped.with_commas(), tally.already_made.with_commas())
  "Made {made}, skipped {skipped} and found {already_made} already made."
}

// Sets what this run sent against a full copy of the source's pages and log, sent in one go.
pub fn cost(link: Link, source: Control) -> Text {
  (page_bytes, log_bytes) = (source.page_count * page_size, source.head.end - source.base.end)
  full = Traffic { bytes: page_bytes + log_bytes, round_trips: 1 }
  parts = "{page_bytes.with_commas()} of pages and {log_bytes.with_commas()} of log"
  percent = 100.0 * F64(link.traffic.bytes) / F64(full.bytes)
  """
    This run sent {amount(link, link.traffic)}: {percent.to_fixed(2)}% of a full copy.
    A full copy would send {amount(link, full)}: {parts}.
    """
}

fn amount(link: Link, traffic: Traffic) -> Text {
  "{traffic.bytes.with_noun("byte")} in {time_text(link.conditions.time_for(traffic))}"
}

fn time_text(time: Duration) -> Text {
  seconds = time.seconds()
  if time < 1m {
    "{seconds}.{time.ms() % 1000 / 100} s"
  } else if time < 1h {
    "{seconds / 60} min {seconds % 60} s"
  } else {
    "{(seconds / 3600).with_commas()} h {seconds / 60 % 60} min"
  }
}

expect [59_999ms, 1m, 3599s, 3661s].map(time_text)
  == ["59.9 s", "1 min 0 s", "59 min 59 s", "1 h 1 min"]
