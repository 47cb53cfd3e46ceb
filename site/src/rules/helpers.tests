// The steps that the rules' tests share.
import ./comparison { Comparison }
import ./cuts { Cut, find_cuts }
import ./fixtures { items }
import ./policy { Policy }
import ./restoring { restoring }
import ./review { Change, review }
import ./story { cut_kind }
import ./terms { Item }
import ./trial { Sides }

// Each cut's name and kind, with its example's size and shortfall.
pub fn found(sides: Sides, owned: [Item] = items) -> List<(Text, Text, Int, Int)> {
  find_cuts(sides, owned)
    .map(cut => (cut.term.name, cut_kind(cut, sides), cut.example?.size else 0, cut.shortfall))
}

// Attaches the draft for a cut to the renewal. With no cut given, it's for the costliest.
pub fn with_draft(sides: Sides, owned: [Item] = items, cut: Cut? = none) -> Sides {
  draft = restoring(cut else find_cuts(sides, owned)[0], sides, owned, 100)
  Sides { ..sides, renewal: Policy { terms: sides.renewal, endorsements: [draft] }.in_force() }
}

pub fn changes_in(comparison: Comparison) -> List<Change> {
  quoted = find_cuts(comparison.as_quoted(), comparison.items)
  review(quoted, find_cuts(comparison.as_chosen(), comparison.items), comparison)
}
