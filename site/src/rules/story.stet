// Tells a cut as the terms that it's between: what the expiring policy said, and what the renewal
// does.
import ./causes { Cause }
import ./counterparts { Link, joins_coverages }
import ./cuts { Cut }
import ./settlement { Line }
import ./terms { Peril, Term }
import ./trial { Sides, Trial }

// The terms that are shown on each side of a cut. `links` has the two policies' counterparts.
pub fn cut_terms(cut: Cut, sides: Sides, links: [Link]) -> Sides {
  claim shows_counterparts(result, sides, links)

  with_counterparts(terms_behind(cut, sides), cut.cause, sides, links)
}

pub fn improvement_terms(gain: Cut, sides: Sides, links: [Link]) -> Sides {
  claim shows_counterparts(result, sides, links)

  with_counterparts(terms_behind(gain, sides.swapped()).swapped(), gain.cause, sides, links)
}

// A side with no term reads as if the cover were gone. A narrowed coverage may have an exclusion
// against it, and would read the same with only that.
fn with_counterparts(behind: Sides, cause: Cause, sides: Sides, links: [Link]) -> Sides {
  claim shows_counterparts(result, sides, links)

  has_both_sides = not behind.expiring.is_empty() and not behind.renewal.is_empty()
  if has_both_sides and cause != :narrowed { return behind }

  own = links.filter(link => behind.expiring.has(link.before) or behind.renewal.has(link.after))
  Sides {
    expiring: sides.expiring.filter(
      term => behind.expiring.has(term) or own.any(it => it.before == term)
    ),
    renewal: sides.renewal.filter(
      term => behind.renewal.has(term) or own.any(it => it.after == term)
    ),
  }
}

// No coverage that has a counterpart is shown against nothing, whatever the change. The links
// have to be those of these two policies.
spec fn shows_counterparts(shown: Sides, sides: Sides, links: [Link]) -> Bool {
  if links.all(link => joins_coverages(link, sides))
      and links.any(link => shown.expiring.has(link.before) or shown.renewal.has(link.after)) {
    not shown.expiring.is_empty() and not shown.renewal.is_empty()
  } else {
    true
  }
}

// A draft deletes the renewal's, so they leave out a narrowed coverage's counterparts.
pub fn terms_behind(cut: Cut, sides: Sides) -> Sides {
  if cut.idle is some(idle) { return Sides { expiring: [idle], renewal: [cut.term] } }
  if cut.drop is some(drop) {
    return Sides { expiring: [drop.link.before], renewal: [cut.term] }
  }

  if cut.cause.is_stricter_clause() {
    return Sides {
      expiring: sides.expiring.filter(term => is_forerunner_of(term, cut.term)),
      renewal: [cut.term],
    }
  }

  example = cut.example else return Sides { expiring: [cut.term], renewal: [] }
  peril = example.event.peril
  total = Trial(sides, example.event.of_size(example.event.worst()))
  before = total.expiring.filter(line => cut.items.has(line.assessed.damage.item))
  after = total.renewal.filter(line => cut.items.has(line.assessed.damage.item))
  match cut.cause {
    :removed | :narrowed => Sides {
      expiring: [cut.term],
      renewal: exclusions(sides.renewal, after),
    }
    :stacked => Sides { expiring: [cut.term], renewal: deductibles(sides.renewal, after) }
    :combined => differences(sides, total)
    :penalty => Sides {
      expiring: penalizers(sides.expiring, before),
      renewal: penalizers(sides.renewal, after),
    }
    :deductible => Sides { expiring: deductibles(sides.expiring, before), renewal: [cut.term] }
    :limit if forerunner(cut.term, sides.expiring, total) is some(earlier) => Sides {
      expiring: [earlier],
      renewal: [cut.term],
    }
    else => Sides { expiring: ceilings(sides.expiring, before, peril), renewal: [cut.term] }
  }
}

fn is_forerunner_of(term: Term, clause: Term) -> Bool {
  term.is_same_kind_of_clause(clause)
    and Peril.all.any(peril => term.scope.has_peril(peril) and clause.scope.has_peril(peril))
    and (term.scope.items.is_empty() or term.scope.items.any(item => clause.scope.has_item(item)))
}

fn exclusions(terms: [Term], lines: [Line]) -> List<Term> {
  terms.filter(term => lines.any(line => line.assessed.cover == :excluded(term.id)))
}

fn deductibles(terms: [Term], lines: [Line]) -> List<Term> {
  terms.filter(term => lines.any(line => line.deductible == term.id))
}

// The coinsurance clauses that apply, and the coverages whose limits they go by.
fn penalizers(terms: [Term], lines: [Line]) -> List<Term> {
  terms.filter(
    term => lines.any(
      line => line.assessed.coinsurance == term.id or line.assessed.requirement?.coverage == term.id
    )
  )
}

// The deductibles that differ between the two settlements, or if none does, the limits.
fn differences(sides: Sides, trial: Trial) -> Sides {
  deducting = Sides {
    expiring: unmatched(deductibles(sides.expiring, trial.expiring), sides.renewal),
    renewal: unmatched(deductibles(sides.renewal, trial.renewal), sides.expiring),
  }

  if not deducting.expiring.is_empty() or not deducting.renewal.is_empty() { return deducting }
  Sides {
    expiring: unmatched(limits(sides.expiring, trial.expiring, trial.loss.peril), sides.renewal),
    renewal: unmatched(limits(sides.renewal, trial.renewal, trial.loss.peril), sides.expiring),
  }
}

fn limits(terms: [Term], lines: [Line], peril: Peril) -> List<Term> {
  terms.filter(
    term => lines.any(line => line.assessed.is_covered() and line.assessed.draws_on(term, peril))
  )
}

fn unmatched(terms: [Term], others: [Term]) -> List<Term> {
  terms.filter(term => not others.any(it => it.rule == term.rule and it.scope == term.scope))
}

// An expiring limit that already held together what the renewal's does, whether or not it ran out.
fn forerunner(limit: Term, expiring: [Term], trial: Trial) -> Term? {
  peril = trial.loss.peril
  held = trial.renewal.filter(
    line => line.assessed.is_covered() and line.assessed.draws_on(limit, peril)
  )
  before = trial.expiring.filter(
    line => line.assessed.is_covered()
      and held.any(it => it.assessed.damage == line.assessed.damage)
  )
  expiring
    .filter(term => term.scope.lists_same_as(limit.scope))
    .filter(term => before.all(line => line.assessed.draws_on(term, peril)))
    .min_by(term => (term.name != limit.name, term.limit() else 0))
}

// For each line, that's a limit that ran out, or else the coverage that paid it.
fn ceilings(terms: [Term], lines: [Line], peril: Peril) -> List<Term> {
  ran_out = terms.filter(term => lines.any(line => line.capped_by == term.id))
  unlimited = lines.filter(line => not ran_out.any(term => line.assessed.draws_on(term, peril)))
  terms.filter(
    term => ran_out.has(term) or unlimited.any(line => line.assessed.cover == :under(term.id))
  )
}

pub fn cut_kind(cut: Cut, sides: Sides) -> Text {
  match cut.cause {
    :removed => "Coverage removed"
    :narrowed => "Coverage narrowed"
    :stacked => "Extra deductible"
    :combined => "Less when several items are hit"
    :excluded => "Now excluded"
    :deductible => "Higher deductible"
    :limit if terms_behind(cut, sides).expiring.size > 1 => "Limit now shared"
    :limit => "Lower limit"
    :cash_value => "Now at cash value"
    :coinsurance => "Stricter coinsurance"
    :penalty => "Larger penalty"
  }
}

// An improvement is a cut that's found with the sides swapped.
pub fn improvement_kind(gain: Cut, sides: Sides) -> Text {
  match gain.cause {
    :removed => "Coverage added"
    :narrowed => "Coverage widened"
    :stacked => "Fewer deductibles"
    :combined => "More when several items are hit"
    :excluded => "No longer excluded"
    :deductible => "Lower deductible"
    :limit if gain.idle is none and is_now_shared(gain, sides) => "Higher limit, but shared"
    :limit => "Higher limit"
    :cash_value => "No longer at cash value"
    :coinsurance => "Looser coinsurance"
    :penalty => "Smaller penalty"
  }
}

// A wider limit only pays more for some items while the others leave it unused.
fn is_now_shared(gain: Cut, sides: Sides) -> Bool {
  trial = (gain.example else return false).run(sides)
  sides.renewal.any(term => {
    is_wider = not gain.term.scope.items.is_empty()
      and (term.scope.items.is_empty()
        or term.scope.items.any(it => not gain.term.scope.has_item(it)))
    is_new = not sides.expiring.any(it => it.limit() is not none and it.scope == term.scope)
    is_wider
      and is_new
      and trial.renewal.any(line => line.assessed.draws_on(term, trial.loss.peril))
  })
}
