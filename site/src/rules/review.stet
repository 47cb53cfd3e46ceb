// Follows each cut in the quote through the broker's decisions.
import ./comparison { Comparison, PricedOption }
import ./counterparts { Link, are_namesakes, counterparts }
import ./cuts { Cut }
import ./policy { Endorsement }
import ./report_losses { is_paid, own_losses_are_paid, stands_for, with_report_losses }
import ./terms { Item, Term }
import ./trial { Sides }
import ./twins { has_twin, is_idle_twin }

pub table Status | label: Str {
  open           | "To decide"
  reduced        | "Partly restored"
  accepted       | "Accepted"
  restored       | "Restored"
}

// A cut that needs a decision, and what's left of it once the chosen options are attached.
// `is_quoted` is false for a cut that only an option brings.
pub data Change { cut: Cut, left: List<Cut>, status: Status, is_quoted: Bool = true }

pub fn Change.shortfall_left(self) -> Int { @left.map(cut => cut.shortfall).max() else 0 }

pub fn Change.is_decided(self) -> Bool { @status is :accepted | :restored }

// `quoted` has the cuts that the samples found in the renewal as it was quoted, and `current` those
// with the chosen options. The report's own losses may show more.
pub fn review(quoted: [Cut], current: [Cut], comparison: Comparison) -> List<Change> {
  // No option makes a cut drop out of sight, and none is called restored while some of it is left.
  claim every cut in quoted { result.any(change => stands_for(change.cut, cut)) }
  claim every cut in current {
    result.any(change => change.left.any(it => stands_for(it, cut)))
  }

  claim every change in result { (change.status == :restored) == change.left.is_empty() }

  // A removed coverage has a row under its own name, and isn't just what's left of another cut.
  claim every cut in current {
    if cut.cause() == :removed { result.any(change => is_removal_of(change, cut.term)) }
  }

  // What's left of a cut is never called accepted unless the broker has accepted all of it.
  claim every change in result {
    if change.status == :accepted { change.left.all(cut => comparison.has_accepted(cut)) }
  }

  // If no cut is left, then none of the report's losses pays less.
  claim if result.all(change => change.left.is_empty()) {
    own_losses_are_paid(comparison) and result.all(change => is_paid(change.cut, comparison))
  }

  (all_quoted, all_current) = with_report_losses(quoted, current, comparison)
  prove if not all_current.is_empty() { all_current.has(all_current[0]) }
  follow(all_quoted, all_current, comparison)
}

// An option can bring a cut of its own. That's taken as what's left of the one that it replaced, or
// else is a change by itself. A removed coverage is a change by itself in either case.
fn follow(quoted: [Cut], current: [Cut], comparison: Comparison) -> List<Change> {
  claim every cut in quoted { result.any(change => change.cut == cut) }
  claim every cut in current { result.any(change => change.left.has(cut)) }
  claim every cut in current {
    if cut.cause() == :removed { result.any(change => is_removal_of(change, cut.term)) }
  }

  claim if current.is_empty() { result.all(change => quoted.has(change.cut)) }

  fresh = current.filter(cut => not quoted.any(it => it.is_same_as(cut)))
  followed = quoted.map(cut => {
    same = current.filter(it => it.is_same_as(cut))
    change(
      cut,
      if same.is_empty() { fresh.filter(it => continues(it, cut)) } else { same },
      comparison,
    )
  })

  apart = fresh.filter(cut => cut.cause() == :removed or not followed.any(it => it.left.has(cut)))
  followed + apart.map(cut => Change { ..change(cut, [cut], comparison), is_quoted: false })
}

// Whether this row says "Coverage removed" of a term, and doesn't say that it's restored.
pub spec fn is_removal_of(change: Change, term: Term) -> Bool {
  change.cut.cause() == :removed and change.cut.term.id == term.id and change.status != :restored
}

// A limit is only continued by a limit, and a deductible by a deductible. But cover that's bought
// back may come with any new term, and taking cover away is no way to restore it. A cut that's put
// down to no one term may be hidden by any other. A stricter clause only continues one of its kind.
pub fn continues(fresh: Cut, replaced: Cut) -> Bool {
  // These may have no loss to go by, but are about the same expiring coverage.
  if lost_coverage(fresh) is some(lost) and lost_coverage(replaced) == lost { return true }

  is_like = match (replaced.cause(), fresh.cause()) {
    (:cash_value, :cash_value) | (:coinsurance | :penalty, :coinsurance | :penalty) => true
    (_, :cash_value | :coinsurance) => false
    (:removed | :narrowed | :excluded, _) | (_, :removed | :narrowed | :excluded) => true
    (:combined, _) | (_, :combined) => true
    (:deductible | :stacked, :deductible | :stacked) | (:limit, :limit) => true
    else => false
  }

  is_like and fresh.overlaps(replaced)
}

fn lost_coverage(cut: Cut) -> Term? {
  match cut.reason {
    :removed => cut.term
    :unused_limit(was) => was
    else => none
  }
}

// With no example to go by, an unused limit is milder if more of it is left, and coinsurance if it
// requires less.
fn is_milder(left: Cut, cut: Cut) -> Bool {
  if left.shortfall < cut.shortfall { return true }
  left.example is none and match left.reason {
    :unused_limit(_) => (left.term.limit() else 0) > (cut.fall()?.to else 0)
    :coinsurance(_) => left.term.requires() < cut.term.requires()
    else => false
  }
}

fn change(cut: Cut, left: List<Cut>, comparison: Comparison) -> Change {
  status: Status = if left.is_empty() {
    :restored
  } else if left.all(it => comparison.has_accepted(it)) {
    :accepted
  } else if left.all(it => is_milder(it, cut) and not it.is_same_as(cut)) {
    :reduced
  } else {
    :open
  }

  Change { cut, left, status }
}

// An option that bears on a cut, and how much more it pays by itself on the cut's example.
pub data Remedy { option: PricedOption, gain: Int }

pub fn remedies(comparison: Comparison, cut: Cut) -> List<Remedy> {
  quoted = comparison.as_quoted()
  comparison.options.filter_map(option => {
    amended = comparison.with_options([option])
    gain =
      cut.example.map(it => it.run(amended).renewal_pays() - it.run(quoted).renewal_pays()) else 0
    if gain > 0 or is_aimed_at(option, cut, amended, comparison.items) {
      Remedy { option, gain }
    } else {
      none
    }
  })
}

// Another cut can keep an option from paying anything more, until that one is restored too.
fn is_aimed_at(option: PricedOption, cut: Cut, amended: Sides, items: [Item]) -> Bool {
  Endorsement { deletes, adds, .. } = option.endorsement
  names_its_term = deletes.has(cut.term.id) or adds.has(cut.term)
  match cut.reason {
    :removed => adds.any(term => brings_back(term, cut.term, amended, items))
    :narrowed => adds.any(term => term.is_coverage() and term.scope == cut.term.scope)
    :stacked | :combined => false
    :unused_limit(was) => names_its_term or adds.any(term => are_namesakes(items, was, term))
    :excluded | :deductible | :limit | :penalized_limit(_, _) => names_its_term
    :cash_value(_) | :coinsurance(_) | :penalty => names_its_term
  }
}

// The same scope isn't enough, since the added coverage could be for one of the removed one's
// twins.
fn brings_back(added: Term, removed: Term, amended: Sides, items: [Item]) -> Bool {
  if has_twin(amended.expiring, removed) and are_namesakes(items, removed, added) { return true }
  added.scope == removed.scope
    and not is_idle_twin(amended.expiring, removed)  // It pairs by name or not at all.
    and counterparts(amended, items).has(Link { before: removed, after: added })
}
