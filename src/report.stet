// What the compare and run commands print.
import ./plan { Changes, Plan }

fn counted(count: Int, noun: Str) -> Text {
  "{count.with_commas()} {noun}{if count == 1 { "" } else { "s" }}"
}

pub fn comparison(plan: Plan, target: Str, source: Str) -> Text {
  """
    The last shared record is number {plan.fork.number.with_commas()}. Since then:
      {target} has made {summary(plan.target_changes)}
      {source} has made {summary(plan.source_changes)}
    {target} needs {plan.needed.count().with_commas()} of {counted(plan.goal.page_count, "page")}.
    """
}

fn summary(changes: Changes) -> Text {
  "{counted(changes.records, "change")} to {counted(changes.pages.count(), "page")}"
}
