// The ways that a command can fail, apart from an error from the real disk. Most name a copy.
pub type Problem =
  | not_a_database(Text)
  | not_empty(Text)
  | bad_edit(line: Size, reason: Text)
  | bad_line(line: Size, reason: Text)
  | stale_sheet(keys_and_values: List<(Text, Text)>)
  | half_rewound(Text)
  | same_copy(target: Text, source: Text)
  | export_inside(Text)
  | unrelated(target: Text, source: Text)
  | log_trimmed(name: Text, dropped: Size)
  | log_cut_short(Text)
  | needs_first_source(target: Text, source: Text, first_path: Text?)
  | unreadable_for_other_source(target: Text, record: Size, source: Text, first_path: Text?)
  | too_many_pages(name: Text, needed: Size, max_pages: Size)
  | export_exists(Text)
  | in_use(Text)
  | link_dropped(after_bytes: Size)
  | power_cut(Text)
  | damaged_control(Text)
  | damaged_page(name: Text, number: Size)
  | damaged_record(name: Text, number: Size)
  | wrong_pages(Text)

pub table Outcome | exit_code: u8 {
  refused         | 1
  try_again       | 3
  broken          | 4
}

pub fn Problem.explain(self) -> (Outcome, Text) {
  match self {
    :not_a_database(name) => (:refused, "{name} isn't a database")
    :not_empty(name) => (:refused, "{name} isn't empty")
    :bad_edit(line, reason) => (:refused, "line {line}: {reason}, so no edit was made")
    :bad_line(line, reason) => (:refused, "line {line}: {reason}")
    :stale_sheet(rows) => {
      reason = "the sheet's `now` is out of date for {rows.size.with_noun("row")}"
      listed = rows.map(((key, value)) => holding(key, value)).join("; ")
      (:refused, "no change was made, since {reason}: {listed}")
    }
    :half_rewound(name) => (:refused, "{name} is half-rewound. Run its rewind again to finish it")
    :same_copy(target, source) => (:refused, "{target} and {source} are the same copy")
    :export_inside(name) => (:refused, "the export can't go inside {name}")
    :unrelated(target, source) => (:refused, "{target} and {source} have no shared history")
    :log_trimmed(name, dropped) => {
      records = "records 1 to {dropped.with_commas()}"
      (:refused, "missing log: {name} has dropped {records}, and no later one is shared")
    }
    :log_cut_short(name) => (:refused, "missing log: {name}'s log file is gone or cut short")
    :needs_first_source(target, source, first_path) => {
      reason = "{target} can't export all that {source} may lack"
      (:refused, "missing log: {reason}. {way_on(source, first_path)}")
    }
    :unreadable_for_other_source(target, number, source, first_path) => {
      (:broken, "record {number} of {target}'s log is damaged. {way_on(source, first_path)}")
    }
    :too_many_pages(name, needed, max_pages) => {
      pages = needed.with_noun("page")
      (:refused, "{name} needs {pages}, and --max-pages is {max_pages.with_commas()}")
    }
    :export_exists(name) => (:refused, "{name} already holds something else. Export to a new file")
    :in_use(name) => (:try_again, "{name} is in use by another command")
    :link_dropped(bytes) => {
      (:try_again, "the link dropped after {bytes.with_commas()} bytes. Run this again to resume")
    }
    :power_cut(name) => (:try_again, "{name} lost power. Run this again to resume")
    :damaged_control(name) => (:broken, "{name}'s control file is damaged")
    :damaged_page(name, number) => (:broken, "page {number} of {name} is damaged")
    :damaged_record(name, number) => (:broken, "record {number} of {name}'s log is damaged")
    :wrong_pages(name) => (:broken, "{name}'s pages aren't the ones that its log describes")
  }
}

fn holding(key: Str, value: Str) -> Text {
  if value.is_empty() { "{key} has no row" } else { "{key} holds `{value}`" }
}

// Says what to do when a half-rewound copy refuses another source.
fn way_on(other: Str, first_path: Text?) -> Text {
  first = if first_path is some(path) { "the copy that was at {path}" } else { "its own source" }
  "Resume its rewind from {first}. If that's gone, clone {other} into a new folder"
}
