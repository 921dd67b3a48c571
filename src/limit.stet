// Holds back a rewind that needs too many pages, so that someone can decide on it.
import ./plan { Plan }
import ./problem { Problem }

pub data PageLimit { pages: Size }

PageLimit is Shown {
  fn text(self) -> Text { "{@pages}" }
}

// Any whole number will do. One that's too large for a Size is read as the largest, and no rewind
// needs that many pages.
pub PageLimit is FromText {
  misfit = "must be a whole number from 0 up"
  fn read(text: Str) -> PageLimit? { PageLimit { pages: try text.parse_size_clamped() } }
}

// A half-rewound copy is let through, since it can't be opened until its rewind has finished.
pub fn PageLimit.check(self, plan: Plan, target: Str) {
  claim fails == (plan.needed.count() > @pages and not plan.is_resuming)

  needed = plan.needed.count()
  if needed > @pages and not plan.is_resuming {
    fail Problem.too_many_pages(target, needed, @pages)
  }
}
