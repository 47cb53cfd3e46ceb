import ./bakery { bakery }
import ./fixtures { flat }
import ./saving { check_savable, read_comparison, write_comparison }
import ./term_entry { TermEntry }

// These overlap the ids of the bakery's renewal, its endorsement and its first options.
type NearId = Int where 36 <= it <= 54

type Edit =
  | save_term(Side, NearId)
  | delete_term(Side, NearId)
  | save_endorsement(Place, id: NearId, adds: NearId, deletes: NearId)
  | delete_endorsement(Place, NearId)
  | choose(NearId, Bool)
  | start_from_copy

fn apply(edit comparison: Comparison, change: Edit) {
  match change {
    :save_term(side, id) => put_term(edit comparison, side, flat(id, 1))
    :delete_term(side, id) => remove_term(edit comparison.policy(side), id)
    :save_endorsement(place, id, adds, deletes) =>
      put_endorsement(edit comparison, place, swap_entry(id, deletes, adds))
    :delete_endorsement(place, id) => remove_endorsement(edit comparison, place, id)
    :choose(id, is_chosen) => comparison.choose(id, is_chosen)
    :start_from_copy => copy_expiring(edit comparison)
  }
}

fn swap_entry(id: Id, deleted: Id, added: Id) -> EndorsementEntry {
  adds: List<TermEntry> = [TermEntry.of(flat(added, 1))]
  EndorsementEntry { id, name: "Added", price: "1", deletes: [deleted], adds }
}

test "whatever is saved can be read back and compared" (edits: List<Edit>) {
  var comparison = bakery()
  for change in edits {
    var edited = copy comparison
    apply(edit edited, change)
    expect not edited.has_chosen_alternatives()
    check_savable(edited) catch _ { continue }
    comparison = edited
  }

  expect read_comparison(write_comparison(comparison)) == comparison
  expect comparison.as_chosen().expiring == comparison.as_quoted().expiring
}

fn is_saved(change: Edit) -> Bool {
  var comparison = bakery()
  apply(edit comparison, change) catch _ { panic("the entry is valid") }
  check_savable(comparison) catch _ { return false }
  true
}

test "an edit can't repeat an id of its own policy, where options count as the renewal's" {
  expect not is_saved(:save_term(:renewal, 41))
  expect not is_saved(:save_term(:renewal, 51))
  expect not is_saved(:save_endorsement(:policy(:renewal), id: 50, adds: 45, deletes: 36))
  expect not is_saved(:save_endorsement(:options, id: 44, adds: 37, deletes: 36))

  expect is_saved(:save_term(:renewal, 37))
  expect is_saved(:save_term(:expiring, 41))
  expect is_saved(:save_endorsement(:options, id: 50, adds: 51, deletes: 36))
  expect is_saved(:start_from_copy)
}

test "an endorsement can't add a term on an item that's gone" {
  var comparison = bakery(), entry = swap_entry(98, 30, 99)
  entry.adds[0].scope.items = [1, 77]
  place = each(Place.options, :policy(:expiring))
  expect put_endorsement(edit comparison, place, entry) fails Mistake { .. }
}
