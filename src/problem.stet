// The ways that a command can fail, apart from an error from the real disk. Most name a copy.
pub type Problem = not_a_database(Text) | not_empty(Text) | in_use(Text) | log_cut_short(Text)

pub table Outcome | exit_code: u8 {
  refused         | 1
  try_again       | 3
  broken          | 4
}

pub fn Problem.explain(self) -> (Outcome, Text) {
  match self {
    :not_a_database(name) => (:refused, "{name} isn't a database")
    :not_empty(name) => (:refused, "{name} isn't empty")
    :in_use(name) => (:try_again, "{name} is in use by another command")
    :log_cut_short(name) => (:refused, "missing log: {name}'s log file is gone or cut short")
  }
}
