// What the headline says about cover, on the Changes screen and in the client's report.
import ./causes { Reason }
import ./comparison { Comparison }
import ./cuts { Cut, Example, find_cuts, find_improvements }
import ./pairing { pair }
import ./report_losses { is_paid, own_losses_are_paid }
import ./review { Change, is_removal_of, review }
import ./stricter { is_stricter }
import ./terms { Item, Term }
import ./trial { Sides }

pub type Headline =
  | pays_less(example: Example, shortfall: Int)
  | removes_coverage
  | lowers_limit
  | tightens_clause
  | no_cuts
  | all_restored

pub fn Headline.is_good_news(self) -> Bool { self is :no_cuts | :all_restored }

// How much less it says that the renewal pays.
pub fn Headline.figure(self) -> Int {
  if self is :pays_less(_, shortfall) { shortfall } else { 0 }
}

pub fn headline(changes: [Change]) -> Headline {
  // The client is never told that all is well while any cut is left, even one that's accepted.
  claim result.is_good_news() == every change in changes { change.left.is_empty() }
  claim (result == :no_cuts) == changes.is_empty()

  // The loss that it names is the example of the costliest cut that's left.
  claim if result is :pays_less(example, shortfall) {
    changes.any(it => it.left.any(cut => cut.example == example and cut.shortfall == shortfall))
      and changes.all(it => it.left.all(cut => cut.shortfall <= shortfall))
  }

  // It only names no loss if the costliest cut has no example.
  claim if result is :removes_coverage | :lowers_limit | :tightens_clause {
    any change in changes {
      any unshown in change.left {
        unshown.example is none
          and changes.all(it => it.left.all(cut => cut.shortfall <= unshown.shortfall))
      }
    }
  }

  // A removed coverage is never passed off as a lower limit, and nor is either as a stricter
  // clause.
  claim if result is :removes_coverage | :lowers_limit | :tightens_clause {
    (result != :removes_coverage) == changes.all(
      it => it.left.all(cut => cut.reason is :unused_limit(_) | :cash_value(_) | :coinsurance(_))
    )
      and (result == :tightens_clause)
        == changes.all(it => it.left.all(cut => cut.cause() is :cash_value | :coinsurance))
  }

  left = changes.flat_map(change => change.left)
  worst = left.max_by(cut => cut.shortfall)
    else return if changes.is_empty() { :no_cuts } else { :all_restored }
  if worst.example is some(example) { return :pays_less(example, worst.shortfall) }

  // A removed coverage is told before a lower limit, and that before a stricter clause.
  told = left.map(cut => without_example(cut.reason))
  if told.has(:removes_coverage) { return :removes_coverage }
  if told.has(:lowers_limit) { :lowers_limit } else { :tightens_clause }
}

fn without_example(reason: Reason) -> Headline {
  match reason {
    :cash_value(_) | :coinsurance(_) => :tightens_clause
    :unused_limit(_) => :lowers_limit
    else => :removes_coverage
  }
}

// The headline is never good news while a loss in the report pays less with the chosen options, be
// it the broker's own or a cut's example. That's so whatever the samples found or missed.
pub proof fn shortfall_is_shown(quoted: [Cut], current: [Cut], comparison: Comparison) {
  claim if review(quoted, current, comparison) returns changes
      and headline(changes) returns news
      and news.is_good_news() {
    own_losses_are_paid(comparison) and changes.all(change => is_paid(change.cut, comparison))
  }
}

// A coverage that the pairs show as removed has a row in the list of changes, and keeps the
// headline from being good news. That's so whatever was quoted, and whatever has been accepted.
pub proof fn removal_is_shown(sides: Sides, quoted: [Cut], comparison: Comparison, before: Term) {
  require before.is_coverage() and sides.expiring.has(before)

  claim if pair(sides, comparison.items) returns groups
      and groups.any(group => group.renewal.is_empty() and group.expiring.has(before))
      and find_cuts(sides, comparison.items) returns current
      and review(quoted, current, comparison) returns changes
      and headline(changes) returns news {
    changes.any(change => is_removal_of(change, before)) and not news.is_good_news()
  }
}

// So does a stricter clause, which is in the list by itself or as what's left of another.
pub proof fn stricter_clause_is_shown(
  sides: Sides,
  quoted: [Cut],
  comparison: Comparison,
  clause: Term,
) {
  require sides.renewal.has(clause) and is_stricter(sides, comparison.items, clause)

  claim if find_cuts(sides, comparison.items) returns current
      and review(quoted, current, comparison) returns changes
      and headline(changes) returns news {
    changes.any(change => change.status != :restored and change.left.any(cut => cut.term == clause))
      and not news.is_good_news()
  }
}

pub proof fn addition_is_shown(sides: Sides, items: [Item], after: Term) {
  require after.is_coverage() and sides.renewal.has(after)

  claim if pair(sides, items) returns groups
      and groups.any(group => group.expiring.is_empty() and group.renewal.has(after))
      and find_improvements(sides, items) returns gains {
    gains.any(gain => gain.cause() == :removed and gain.term == after)
  }
}
