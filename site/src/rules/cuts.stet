// Finds the terms that make the renewal pay less, each with a loss that shows it.
import ./canceled { is_canceled }
import ./causes { Cause, Reason }
import ./counterparts { Link, counterparts }
import ./falls { Fall }
import ./loss { Event, Loss }
import ./money { round_up }
import ./pairing { is_removed }
import ./probes { Bite }
import ./samples { first_size }
import ./stakes { exposures_of }
import ./stricter { Reach, is_stricter }
import ./suspects { Suspect, is_unused_and_fallen, suspects }
import ./sweep { sweep }
import ./terms { Id, Item, Peril, Term, limit_of }
import ./trial { Sides, Trial }
import ./twins { is_idle_twin }

// One loss out of an event's range.
pub data Example { event: Event, size: Int }

pub fn Example.loss(self) -> Loss { @event.of_size(@size) }

pub fn Example.run(self, sides: Sides) -> Trial { Trial(sides, @loss()) }

pub data Cut {
  reason: Reason,
  term: Term,
  // The perils and the items of the losses on which it pays less.
  perils: List<Peril>,
  items: List<Id>,
  // It can only lack an example if its reason is one that's always listed.
  example: Example?,
  // How much less the renewal pays in the example.
  shortfall: Int,
}

pub fn Cut.cause(self) -> Cause { @reason.cause() }

// How far an unused limit has fallen, since there may be no example to measure that by.
pub fn Cut.fall(self) -> Fall? {
  :unused_limit(was) = @reason else return none
  (from, to) = (try was.limit(), try @term.limit())
  Fall { to, by: from - to }
}

// Where a clause is stricter, whether or not that pays less.
pub fn Cut.reach(self) -> Reach? {
  if @reason is :cash_value(reach) | :coinsurance(reach) { reach } else { none }
}

// Whether the two are about a peril and an item in common.
pub fn Cut.overlaps(self, other: Cut) -> Bool {
  (own, others) = (@extent(), other.extent())
  own.perils.any(peril => others.perils.has(peril))
    and own.items.any(item => others.items.has(item))
}

fn Cut.extent(self) -> Reach {
  reach = @reach() else return Reach { perils: @perils, items: @items }
  Reach { perils: @perils + reach.perils, items: @items + reach.items }
}

pub fn Cut.is_same_as(self, other: Cut) -> Bool {
  @cause() == other.cause() and @term.id == other.term.id
}

pub fn find_cuts(sides: Sides, items: [Item]) -> List<Cut> {
  // A coverage is listed as removed exactly when it has no counterpart, even if it never paid.
  claim every before in sides.expiring {
    if before.is_coverage() {
      result.any(cut => cut.cause() == :removed and cut.term == before)
        == every link in counterparts(sides, items) { link.before != before }
    }
  }

  // No loss can show that a coverage which never pays has lost some of its limit, so that's listed
  // too.
  claim every link in counterparts(sides, items) {
    if never_pays(sides.expiring, items, link.before)
        and limit_of(link.after) < limit_of(link.before) {
      result.any(cut => cut.cause() == :limit and cut.term == link.after)
    }
  }

  // A clause is listed as stricter exactly when it is, however little it costs today.
  claim lists_stricter_clauses(result, sides, items)

  search(sides, items, counterparts(sides, items))
}

// An improvement is a cut with the sides swapped, so an added coverage has the cause `:removed`.
pub fn find_improvements(sides: Sides, items: [Item]) -> List<Cut> {
  claim every after in sides.renewal {
    if after.is_coverage() {
      result.any(gain => gain.cause() == :removed and gain.term == after)
        == every link in counterparts(sides, items) { link.after != after }
    }
  }

  claim every link in counterparts(sides, items) {
    if never_pays(sides.renewal, items, link.after)
        and limit_of(link.before) < limit_of(link.after) {
      result.any(gain => gain.cause() == :limit and gain.term == link.before)
    }
  }

  claim lists_stricter_clauses(result, sides.swapped(), items)

  links = counterparts(sides, items).map(link => Link { before: link.after, after: link.before })
  search(sides.swapped(), items, links)
}

spec fn never_pays(terms: [Term], items: [Item], coverage: Term) -> Bool {
  is_idle_twin(terms, coverage) or is_canceled(terms, items, coverage)
}

spec fn lists_stricter_clauses(cuts: [Cut], sides: Sides, items: [Item]) -> Bool {
  every term in sides.renewal {
    cuts.any(cut => cut.cause() is :cash_value | :coinsurance and cut.term == term)
      == is_stricter(sides, items, term)
  }
}

// The costliest come first.
fn search(sides: Sides, items: [Item], links: [Link]) -> List<Cut> {
  claim every term in sides.expiring {
    result.any(cut => cut.cause() == :removed and cut.term == term) == is_removed(links, term)
  }

  claim every link in links {
    if sides.renewal.has(link.after)
        and link.after.is_coverage()
        and is_unused_and_fallen(link, sides, items) {
      result.any(cut => cut.cause() == :limit and cut.term == link.after)
    }
  }

  claim lists_stricter_clauses(result, sides, items)

  removed = sides.expiring.filter(term => is_removed(links, term))
  exposures = exposures_of(sides, items, removed, links)
  cuts = suspects(sides, items, removed, links, exposures)
    .filter_map(suspect => cut_from(suspect, suspect.bites(sides, exposures), sides, items))

  prove every link in links {
    if sides.renewal.has(link.after)
        and link.after.is_coverage()
        and is_unused_and_fallen(link, sides, items) {
      cuts.any(cut => cut.reason is :unused_limit(_) and cut.term == link.after)
    }
  }

  (cuts + combined_cuts(sides, items, cuts)).sorted_by(cut => -cut.shortfall)
}

fn combined_cuts(sides: Sides, items: [Item], found: [Cut]) -> List<Cut> {
  bites = sweep(
    sides,
    items,
    (peril, item) => found.any(cut => cut.perils.has(peril) and cut.items.has(item)),
  )
  sides.expiring.filter_map(term => {
    suspect = Suspect { reason: :combined, term }
    cut_from(suspect, bites.filter(bite => bite.probe.charge.term == term), sides, items)
  })
}

fn cut_from(suspect: Suspect, bites: [Bite], sides: Sides, items: [Item]) -> Cut? {
  claim if suspect.reason is :removed | :unused_limit(_) | :cash_value(_) | :coinsurance(_) {
    result is not none
  }

  claim if result is some(cut) { cut.reason == suspect.reason and cut.term == suspect.term }

  if bites.is_empty() and not suspect.reason.is_always_listed() { return none }

  var example: Example? = none
  if bites.min_by(clearness) is some(clearest) { example = smallest_example(clearest, sides) }

  Cut {
    reason: suspect.reason,
    term: suspect.term,
    perils: Peril.all.filter(peril => bites.any(bite => bite.probe.perils.has(peril))),
    items: items
      .filter(item => bites.any(bite => bite.probe.governed.has(item.id)))
      .map(item => item.id),
    shortfall: example.map(it => it.run(sides).shortfall()) else 0,
    example,
  }
}

// Of equal bites, the clearest is the one to which other terms add the least. A clause can cost as
// much on one item as on several, so there it's then the smallest.
fn clearness(bite: Bite) -> (Int, Int, Int) {
  size = if bite.probe.charge.harm.is_from_a_clause() { bite.trial.loss.total() } else { 0 }
  (-bite.amount, bite.trial.shortfall(), size)
}

// A client is more easily persuaded by the smallest loss that shows the whole cut than by a total
// loss, and by a round figure than by an odd one.
fn smallest_example(bite: Bite, sides: Sides) -> Example {
  event = bite.probe.event
  smallest = first_size(bite.trial.loss.total(), size => shows_all(bite, sides, size))
  rounded = min(round_up(smallest), event.worst())
  is_better_rounded = smallest % 100 != 0 and shows_all(bite, sides, rounded)
  Example { event, size: if is_better_rounded { rounded } else { smallest } }
}

fn shows_all(bite: Bite, sides: Sides, size: Int) -> Bool {
  bite.probe.blame(Trial(sides, bite.probe.event.of_size(size))) >= bite.amount
}
