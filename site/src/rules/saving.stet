// A comparison as text, for the browser's storage and for files.
import json
import ./comparison { Comparison }
import ./entry { Mistake }
import ./ids { are_distinct }

// Text may have been edited by hand.
pub fn read_comparison(text: Str) -> Comparison? {
  claim if result is some(comparison) { is_sound(comparison) }

  comparison = try json.try_decode<Comparison>(text)
  if is_sound(comparison) { comparison } else { none }
}

// A comparison that couldn't be read back mustn't be saved, since all the work would be lost. The
// page draws its ids at random, but an edit can still repeat one from a hand-written file.
pub fn check_savable(comparison: Comparison) {
  claim succeeds == is_sound(comparison)

  if not is_sound(comparison) {
    fail Mistake { message: "Nothing was changed, as two entries would have had the same id." }
  }
}

// Rows are told apart by their ids, so none may be repeated.
fn is_sound(comparison: Comparison) -> Bool {
  // Whichever options are chosen, an id names one term of a policy.
  claim if result {
    comparison.expiring.written().all_distinct(term => term.id)
      and (
        comparison.renewal.written() + comparison.options.flat_map(it => it.endorsement.adds)
      ).all_distinct(term => term.id)
  }

  offered = comparison.options.map(option => option.endorsement)
  renewal_terms =
    comparison.renewal.written() + comparison.options.flat_map(it => it.endorsement.adds)
  are_distinct(comparison.items, item => item.id)
    and are_distinct(comparison.expiring.written(), term => term.id)
    and are_distinct(renewal_terms, term => term.id)
    and are_distinct(comparison.expiring.endorsements, it => it.id)
    and are_distinct(comparison.renewal.endorsements + offered, it => it.id)
    and are_distinct(comparison.own_losses, own => own)
}

pub fn write_comparison(comparison: Comparison) -> Text { json.encode(comparison) }

pub fn file_name(comparison: Comparison) -> Text {
  if comparison.client.is_empty() { "Renewal.json" } else { "{comparison.client} renewal.json" }
}
