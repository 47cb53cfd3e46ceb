// The report has losses that the search never tries: the broker's own, and the example of each cut
// that an option has restored. One that pays less is a cut too, unless the samples already give one
// for its peril and one of its items.
import ./comparison { Comparison }
import ./cuts { Cut, Example }
import ./loss { Event, Loss }
import ./sweep { hardest_hit }
import ./terms { Peril }
import ./trial { Sides, Trial }

// Takes what the samples found in the renewal as quoted and with the chosen options, and gives each
// list with these cuts added.
pub fn with_report_losses(
  quoted: [Cut],
  current: [Cut],
  comparison: Comparison,
) -> (List<Cut>, List<Cut>) {
  claim keeps_all(result.0, quoted) and keeps_all(result.1, current)

  // If no cut is left, then none of the report's losses pays less.
  claim if result.1.is_empty() {
    own_losses_are_paid(comparison) and result.0.all(cut => is_paid(cut, comparison))
  }

  (as_quoted, as_chosen) = (comparison.as_quoted(), comparison.as_chosen())
  own_losses = comparison.own_losses.map(own => own.to_loss(comparison.items))
  own_left = own_losses.filter_map(loss => missed_cut(loss, as_chosen, current))
  own_quoted = own_losses.filter_map(loss => {
    cut = try cut_shown_by(loss, as_quoted)
    if not is_named(loss, quoted) { return cut }

    // A loss that outlasts the cut that named it gets a row under the coverage that's still short.
    Cut { ..cut, term: (try own_left.first_where(left => left.example == cut.example)).term }
  })

  all_quoted = merged(quoted, own_quoted)
  examples_left =
    all_quoted.filter_map(cut => missed_cut((try cut.example).loss(), as_chosen, current))
  (all_quoted, merged(current, own_left + examples_left))
}

fn missed_cut(loss: Loss, sides: Sides, found: [Cut]) -> Cut? {
  if is_named(loss, found) { none } else { cut_shown_by(loss, sides) }
}

fn is_named(loss: Loss, found: [Cut]) -> Bool {
  found.any(cut => cut.perils.has(loss.peril) and loss.damages.any(it => cut.items.has(it.item)))
}

fn cut_shown_by(loss: Loss, sides: Sides) -> Cut? {
  trial = Trial(sides, loss)
  if trial.shortfall() <= 0 { return none }
  Cut {
    reason: :combined,
    term: hardest_hit(sides, trial),
    perils: [loss.peril],
    items: loss.damages.map(damage => damage.item),
    example: Example {
      event: Event { peril: loss.peril, ceilings: loss.damages, items: loss.items },
      size: loss.total(),
    },
    shortfall: trial.shortfall(),
  }
}

// Those that fall under one coverage are one cut. The costliest still come first.
fn merged(found: [Cut], more: [Cut]) -> List<Cut> {
  proved require every cut in more { cut.cause() == :combined }
  claim keeps_all(result, found)
  claim result.is_empty() == (found.is_empty() and more.is_empty())

  var cuts = found.list()
  for done, cut in more {
    invariant keeps_all(cuts, found) and cuts.is_empty() == (found.is_empty() and done == 0)

    if cuts.find_where(it => it.is_same_as(cut)) is some(at) {
      cuts[at] = joined(cuts[at], cut)
    } else {
      cuts.push(cut)
    }
  }

  cuts.sorted_by(cut => -cut.shortfall)
}

fn joined(first: Cut, second: Cut) -> Cut {
  Cut {
    ..if second.shortfall > first.shortfall { second } else { first },
    perils: Peril.all.filter(peril => first.perils.has(peril) or second.perils.has(peril)),
    items: first.items + second.items.filter(item => not first.items.has(item)),
  }
}

spec fn keeps_all(cuts: [Cut], found: [Cut]) -> Bool {
  every cut in found { cuts.any(it => stands_for(it, cut)) }
}

// A cut is listed as it was found, unless it's one of several under the same coverage.
pub spec fn stands_for(listed: Cut, found: Cut) -> Bool {
  listed == found
    or (found.cause() == :combined
      and listed.is_same_as(found)
      and listed.shortfall >= found.shortfall
      and found.perils.all(peril => listed.perils.has(peril))
      and found.items.all(item => listed.items.has(item)))
}

// Here a loss is paid if the renewal, with its chosen options, pays no less than before.
pub spec fn own_losses_are_paid(comparison: Comparison) -> Bool {
  every own in comparison.own_losses {
    Trial(comparison.as_chosen(), own.to_loss(comparison.items)).shortfall() <= 0
  }
}

pub spec fn is_paid(cut: Cut, comparison: Comparison) -> Bool {
  if cut.example is some(example) {
    example.run(comparison.as_chosen()).shortfall() <= 0
  } else {
    true
  }
}
