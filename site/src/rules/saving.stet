// A comparison as text, for the browser's storage and for files.
import json
import ./comparison { Comparison }
import ./entry { Mistake }
import ./ids { are_distinct }
import ./terms { Scope }

// Text may have been edited by hand. Earlier versions of the page could save two chosen options
// that add the same coverage, so that's mended, but never two that replace the same term.
pub fn read_comparison(text: Str) -> Comparison? {
  claim if result is some(comparison) { is_sound(comparison) }

  var comparison = try json.try_decode<Comparison>(text)
  if comparison.replaces_a_term_twice() { return none }
  comparison.drop_cheaper_alternatives()
  if is_sound(comparison) { comparison } else { none }
}

// A comparison that couldn't be read back mustn't be saved, since all the work would be lost. The
// page draws its ids at random, but an edit can still repeat one from a hand-written file.
pub fn check_savable(comparison: Comparison) {
  claim succeeds == is_sound(comparison)

  if not is_sound(comparison) {
    fail Mistake { message: "Nothing was changed, as two entries would have had the same id." }
  }
}

// Rows are told apart by their ids, so none may be repeated. Nor may a scope repeat a peril or an
// item, since it would seem broader than it is, and lose its turn to pay.
fn is_sound(comparison: Comparison) -> Bool {
  // Whichever options are chosen, an id names one term of a policy.
  claim if result {
    comparison.expiring.written().all_distinct(term => term.id)
      and (
        comparison.renewal.written() + comparison.options.flat_map(it => it.endorsement.adds)
      ).all_distinct(term => term.id)
  }

  claim if result { not comparison.has_chosen_alternatives() }

  offered = comparison.options.map(option => option.endorsement)
  renewal_terms =
    comparison.renewal.written() + comparison.options.flat_map(it => it.endorsement.adds)
  are_distinct(comparison.items, item => item.id)
    and are_distinct(comparison.expiring.written(), term => term.id)
    and are_distinct(renewal_terms, term => term.id)
    and are_distinct(comparison.expiring.endorsements, it => it.id)
    and are_distinct(comparison.renewal.endorsements + offered, it => it.id)
    and are_distinct(comparison.own_losses, own => own)
    and comparison.all_terms().all(term => has_no_repeats(term.scope))
    and not comparison.has_chosen_alternatives()
}

fn has_no_repeats(scope: Scope) -> Bool {
  are_distinct(scope.perils, peril => peril) and are_distinct(scope.items, item => item)
}

pub fn write_comparison(comparison: Comparison) -> Text { json.encode(comparison) }

pub fn file_name(comparison: Comparison) -> Text {
  if comparison.client.is_empty() { "Renewal.json" } else { "{comparison.client} renewal.json" }
}
