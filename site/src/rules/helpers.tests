// The steps that the rules' tests share.
import ./comparison { Comparison }
import ./cuts { Cut, find_cuts }
import ./fixtures { items }
import ./policy { Policy }
import ./restoring { restoring }
import ./review { Change, Status, review }
import ./story { cut_kind }
import ./survey { survey_everything }
import ./terms { Item }
import ./together { together }
import ./trial { Sides, Trial }

// Each cut's name and kind, with its example's size and shortfall.
pub fn found(sides: Sides, owned: [Item] = items) -> List<(Text, Text, Int, Int)> {
  find_cuts(sides, owned)
    .map(cut => (cut.term.name, cut_kind(cut, sides), cut.example?.size else 0, cut.shortfall))
}

// Attaches the draft for a cut to the renewal. With no cut given, it's for the costliest.
pub fn with_draft(sides: Sides, owned: [Item] = items, cut: Cut? = none) -> Sides {
  draft = restoring(cut else find_cuts(sides, owned)[0], sides, owned, 100)
  Sides { ..sides, renewal: Policy { terms: sides.renewal, endorsements: [draft] }.in_force() }
}

pub fn changes_in(comparison: Comparison) -> List<Change> {
  quoted = find_cuts(comparison.as_quoted(), comparison.items)
  review(quoted, find_cuts(comparison.as_chosen(), comparison.items), comparison)
}

// Each change's term, with the shortfall that's left and its status.
pub fn summary(comparison: Comparison) -> List<(Text, Int, Status)> {
  changes_in(comparison).map(it => (it.cut.term.name, it.shortfall_left(), it.status))
}

// The loss that the line under the headline gives.
pub fn total_in(comparison: Comparison) -> Trial? {
  (sides, owned) = (comparison.as_chosen(), comparison.items)
  together(changes_in(comparison), survey_everything(sides, owned), sides, owned)
}
