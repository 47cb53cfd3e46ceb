// Builds sample losses around the sizes at which the two payouts part or change course.
//
// As a loss grows, a payout runs in a straight line until a deductible is met or a limit runs out.
// So the policies can only begin or cease to diverge at such turning points. Cash value and
// coinsurance tilt those lines, so with them the payouts can also meet between two turning points.
import ./assessment { assess }
import ./loss { Event }
import ./money { round_up }
import ./settlement { Line, deducted_by, full_deductible, paid_from, settle, total_paid }
import ./terms { Peril, Term }
import ./trial { Side, Sides, Trial }

// The smallest loss at which one side's deductible is met, or its limit runs out.
pub data Turn { size: Int, side: Side, term: Term }

// `turns` is empty for a loss that lies between turning points.
pub data Sample { trial: Trial, turns: List<Turn> }

// Gives a loss at each turning point, one before it, one after it, and the total loss.
pub fn samples(sides: Sides, event: Event) -> List<Sample> {
  turns = turns_of(sides, event)
  var sizes = List<Int>(), previous = 0
  for size in landmarks(sides, event, turns) {
    if size == previous { continue }
    between = round_up((previous + size) / 2)
    if previous < between < size { sizes.push(between) }
    sizes.push(size)
    previous = size
  }

  sizes.map(size => Sample {
    trial: Trial(sides, event.of_size(size)),
    turns: turns.filter(turn => turn.size == size),
  })
}

// The sizes of the turning points, of any crossings of tilted lines, and of the total loss, in
// order.
pub fn landmarks(sides: Sides, event: Event, turns: [Turn]) -> List<Int> {
  corners = turns.map(turn => turn.size) + [event.worst()]
  if not clauses_differ(sides, event) { return corners }

  var sizes = List<Int>(), from = 0
  for to in corners {
    lead = leader(sides, event, from)
    if lead != 0 and leader(sides, event, to) == -lead {
      sizes.push(from + first_size(to - from, step => leader(sides, event, from + step) != lead))
    }

    sizes.push(to)
    from = to
  }

  sizes
}

// Whether one policy's clauses take more than the other's off some damage that both cover.
pub fn clauses_differ(sides: Sides, event: Event) -> Bool {
  if not sides.expiring.any(it => it.is_clause()) and not sides.renewal.any(it => it.is_clause()) {
    return false
  }

  event.ceilings.any(damage => {
    before = assess(sides.expiring, event.items, event.peril, damage)
    after = assess(sides.renewal, event.items, event.peril, damage)
    before.is_covered() and after.is_covered() and before.net() != after.net()
  })
}

// This is 1 if the expiring policy pays more, -1 if the renewal does, and 0 if neither does.
pub fn leader(sides: Sides, event: Event, size: Int) -> Int {
  Trial(sides, event.of_size(size)).shortfall().clamp(-1, 1)
}

pub fn turns_of(sides: Sides, event: Event) -> List<Turn> {
  both = turns_in(sides.expiring, :expiring, event) + turns_in(sides.renewal, :renewal, event)
  both.sorted_by(turn => turn.size)
}

fn turns_in(terms: [Term], side: Side, event: Event) -> List<Turn> {
  proved require terms.all_distinct(term => term.id)

  total_loss = settle(terms, event.of_size(event.worst()))
  var turns = List<Turn>()
  for term in terms {
    if not is_used_up(term, total_loss, event.peril) { continue }
    size = first_size(
      event.worst(),
      size => is_used_up(term, settle(terms, event.of_size(size)), event.peril),
    )
    if term.is_deductible() or is_still_rising(terms, event, size) {
      turns.push(Turn { size, side, term })
    }
  }

  turns
}

fn is_used_up(term: Term, lines: [Line], peril: Peril) -> Bool {
  if term.limit() is some(limit) { return limit > 0 and paid_from(lines, term, peril) == limit }
  taken = deducted_by(lines, term.id)
  taken > 0 and taken == full_deductible(term, lines)
}

// A limit that runs out after a wider one has stopped the payout changes nothing.
fn is_still_rising(terms: [Term], event: Event, size: Int) -> Bool {
  proved require terms.all_distinct(term => term.id)

  just_before = size - size.ceil_div(100)
  total_paid(settle(terms, event.of_size(just_before)))
    < total_paid(settle(terms, event.of_size(size)))
}

// Finds the first size from 1 to `last` that passes a test, given that `last` does.
pub fn first_size(last: Int, passes: fn(Int) -> Bool) -> Int {
  var too_small = 0, enough = last
  while enough - too_small > 1 {
    middle = (too_small + enough) / 2
    if passes(middle) { enough = middle } else { too_small = middle }
  }

  enough
}
