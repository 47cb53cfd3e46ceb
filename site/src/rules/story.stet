// Tells a cut as the terms that it's between: what the expiring policy said, and what the renewal
// does.
import ./causes { Cause }
import ./counterparts { Link, joins_coverages }
import ./cuts { Cut }
import ./loss { Loss }
import ./settlement { Line, settle }
import ./terms { Peril, Term }
import ./trial { Sides, Trial }

// The terms that are shown on each side of a cut. `links` has the two policies' counterparts.
pub fn cut_terms(cut: Cut, sides: Sides, links: [Link]) -> Sides {
  claim shows_counterparts(result, sides, links)

  with_counterparts(terms_behind(cut, sides), cut.cause(), sides, links)
}

pub fn improvement_terms(gain: Cut, sides: Sides, links: [Link]) -> Sides {
  claim shows_counterparts(result, sides, links)

  with_counterparts(terms_behind(gain, sides.swapped()).swapped(), gain.cause(), sides, links)
}

// A side with no term reads as if the cover were gone. A narrowed coverage may have an exclusion
// against it, and would read the same with only that.
fn with_counterparts(behind: Sides, cause: Cause, sides: Sides, links: [Link]) -> Sides {
  claim shows_counterparts(result, sides, links)

  has_both_sides = not behind.expiring.is_empty() and not behind.renewal.is_empty()
  if has_both_sides and cause != :narrowed { return behind }

  own = links.filter(link => behind.expiring.has(link.before) or behind.renewal.has(link.after))
  Sides {
    expiring: sides.expiring.filter(
      term => behind.expiring.has(term) or own.any(it => it.before == term)
    ),
    renewal: sides.renewal.filter(
      term => behind.renewal.has(term) or own.any(it => it.after == term)
    ),
  }
}

// No coverage that has a counterpart is shown against nothing, whatever the change. The links
// have to be those of these two policies.
spec fn shows_counterparts(shown: Sides, sides: Sides, links: [Link]) -> Bool {
  if links.all(link => joins_coverages(link, sides))
      and links.any(link => shown.expiring.has(link.before) or shown.renewal.has(link.after)) {
    not shown.expiring.is_empty() and not shown.renewal.is_empty()
  } else {
    true
  }
}

// A draft deletes the renewal's, so they leave out a narrowed coverage's counterparts.
pub fn terms_behind(cut: Cut, sides: Sides) -> Sides {
  Sides { expiring, renewal } = sides
  own: List<Term> = [cut.term]
  match cut.reason {
    :removed if cut.example is none => Sides { expiring: own, renewal: [] }
    :removed | :narrowed => Sides {
      expiring: own,
      renewal: exclusions(renewal, lines_of(cut, renewal)),
    }
    :stacked => Sides { expiring: own, renewal: deductibles(renewal, lines_of(cut, renewal)) }
    :combined => differences(sides, Trial(sides, total_loss(cut)))
    :deductible => Sides { expiring: deductibles(expiring, lines_of(cut, expiring)), renewal: own }
    :excluded => Sides { expiring: ceilings(cut, expiring), renewal: own }
    :limit => Sides { expiring: earlier_limits(cut, sides), renewal: own }
    :penalized_limit(was, _) | :unused_limit(was) => Sides { expiring: [was], renewal: own }
    :cash_value(_) | :coinsurance(_) => Sides {
      expiring: expiring.filter(term => is_forerunner_of(term, cut.term)),
      renewal: own,
    }
    :penalty => Sides {
      expiring: penalizers(expiring, lines_of(cut, expiring)),
      renewal: penalizers(renewal, lines_of(cut, renewal)),
    }
  }
}

// The worst loss of the event that a cut's example is from.
fn total_loss(cut: Cut) -> Loss {
  event = cut.example?.event else panic("a cut with this reason has an example")
  event.of_size(event.worst())
}

// How one policy settles the cut's own items in that loss.
fn lines_of(cut: Cut, terms: [Term]) -> List<Line> {
  proved require terms.all_distinct(term => term.id)

  settle(terms, total_loss(cut)).filter(line => cut.items.has(line.assessed.damage.item))
}

fn is_forerunner_of(term: Term, clause: Term) -> Bool {
  term.is_same_kind_of_clause(clause)
    and Peril.all.any(peril => term.scope.has_peril(peril) and clause.scope.has_peril(peril))
    and (term.scope.items.is_empty() or term.scope.items.any(item => clause.scope.has_item(item)))
}

fn exclusions(terms: [Term], lines: [Line]) -> List<Term> {
  terms.filter(term => lines.any(line => line.assessed.cover == :excluded(term.id)))
}

fn deductibles(terms: [Term], lines: [Line]) -> List<Term> {
  terms.filter(term => lines.any(line => line.deductible == term.id))
}

// The coinsurance clauses that apply, and the coverages whose limits they go by.
fn penalizers(terms: [Term], lines: [Line]) -> List<Term> {
  terms.filter(
    term => lines.any(
      line => line.assessed.coinsurance == term.id or line.assessed.requirement?.coverage == term.id
    )
  )
}

// The deductibles that differ between the two settlements, or if none does, the limits.
fn differences(sides: Sides, trial: Trial) -> Sides {
  deducting = Sides {
    expiring: unmatched(deductibles(sides.expiring, trial.expiring), sides.renewal),
    renewal: unmatched(deductibles(sides.renewal, trial.renewal), sides.expiring),
  }

  if not deducting.expiring.is_empty() or not deducting.renewal.is_empty() { return deducting }
  Sides {
    expiring: unmatched(limits(sides.expiring, trial.expiring, trial.loss.peril), sides.renewal),
    renewal: unmatched(limits(sides.renewal, trial.renewal, trial.loss.peril), sides.expiring),
  }
}

fn limits(terms: [Term], lines: [Line], peril: Peril) -> List<Term> {
  terms.filter(
    term => lines.any(line => line.assessed.is_covered() and line.assessed.draws_on(term, peril))
  )
}

fn unmatched(terms: [Term], others: [Term]) -> List<Term> {
  terms.filter(term => not others.any(it => it.rule == term.rule and it.scope == term.scope))
}

fn earlier_limits(cut: Cut, sides: Sides) -> List<Term> {
  earlier = forerunner(cut.term, sides.expiring, Trial(sides, total_loss(cut)))
  if earlier is some(limit) { [limit] } else { ceilings(cut, sides.expiring) }
}

// An expiring limit that already held together what the renewal's does, whether or not it ran out.
fn forerunner(limit: Term, expiring: [Term], trial: Trial) -> Term? {
  peril = trial.loss.peril
  held = trial.renewal.filter(
    line => line.assessed.is_covered() and line.assessed.draws_on(limit, peril)
  )
  before = trial.expiring.filter(
    line => line.assessed.is_covered()
      and held.any(it => it.assessed.damage == line.assessed.damage)
  )
  expiring
    .filter(term => term.scope.lists_same_as(limit.scope))
    .filter(term => before.all(line => line.assessed.draws_on(term, peril)))
    .min_by(term => (term.name != limit.name, term.limit() else 0))
}

// For each of a cut's items, that's a limit that ran out, or else the coverage that paid it.
fn ceilings(cut: Cut, terms: [Term]) -> List<Term> {
  proved require terms.all_distinct(term => term.id)

  (lines, peril) = (lines_of(cut, terms), total_loss(cut).peril)
  ran_out = terms.filter(term => lines.any(line => line.capped_by == term.id))
  unlimited = lines.filter(line => not ran_out.any(term => line.assessed.draws_on(term, peril)))
  terms.filter(
    term => ran_out.has(term) or unlimited.any(line => line.assessed.cover == :under(term.id))
  )
}

pub fn cut_kind(cut: Cut, sides: Sides) -> Text {
  match cut.cause() {
    :removed => "Coverage removed"
    :narrowed => "Coverage narrowed"
    :stacked => "Extra deductible"
    :combined => "Less when several items are hit"
    :excluded => "Now excluded"
    :deductible => "Higher deductible"
    :limit if terms_behind(cut, sides).expiring.size > 1 => "Limit now shared"
    :limit => "Lower limit"
    :cash_value => "Now at cash value"
    :coinsurance => "Stricter coinsurance"
    :penalty => "Larger penalty"
  }
}

// An improvement is a cut that's found with the sides swapped.
pub fn improvement_kind(gain: Cut, sides: Sides) -> Text {
  match gain.reason {
    :removed => "Coverage added"
    :narrowed => "Coverage widened"
    :stacked => "Fewer deductibles"
    :combined => "More when several items are hit"
    :excluded => "No longer excluded"
    :deductible => "Lower deductible"
    :limit | :penalized_limit(_, _) if is_now_shared(gain, sides) => "Higher limit, but shared"
    :limit | :penalized_limit(_, _) | :unused_limit(_) => "Higher limit"
    :cash_value(_) => "No longer at cash value"
    :coinsurance(_) => "Looser coinsurance"
    :penalty => "Smaller penalty"
  }
}

// A wider limit only pays more for some items while the others leave it unused.
fn is_now_shared(gain: Cut, sides: Sides) -> Bool {
  trial = (gain.example else return false).run(sides)
  sides.renewal.any(term => {
    is_wider = not gain.term.scope.items.is_empty()
      and (term.scope.items.is_empty()
        or term.scope.items.any(it => not gain.term.scope.has_item(it)))
    is_new = not sides.expiring.any(it => it.limit() is not none and it.scope == term.scope)
    is_wider
      and is_new
      and trial.renewal.any(line => line.assessed.draws_on(term, trial.loss.peril))
  })
}
