// A comparison as text, for the browser's storage and for files.
import json
import ./comparison { Comparison }

// Text may have been edited by hand. Rows are told apart by their ids, so a repeated one is
// refused.
pub fn read_comparison(text: Str) -> Comparison? {
  comparison = try json.try_decode<Comparison>(text)
  offered = comparison.options.map(option => option.endorsement)
  renewal_terms = comparison.renewal.written() + offered.flat_map(endorsement => endorsement.adds)
  is_sound = are_distinct(comparison.items.map(item => item.id))
    and are_distinct(comparison.expiring.written().map(term => term.id))
    and are_distinct(renewal_terms.map(term => term.id))
    and are_distinct(comparison.expiring.endorsements.map(it => it.id))
    and are_distinct((comparison.renewal.endorsements + offered).map(it => it.id))
    and are_distinct(comparison.own_losses)
  if is_sound { comparison } else { none }
}

fn are_distinct<T: Equal>(keys: [T]) -> Bool { keys.all(key => keys.count(it => it == key) == 1) }

pub fn write_comparison(comparison: Comparison) -> Text { json.encode(comparison) }

pub fn file_name(comparison: Comparison) -> Text {
  if comparison.client.is_empty() { "Renewal.json" } else { "{comparison.client} renewal.json" }
}
