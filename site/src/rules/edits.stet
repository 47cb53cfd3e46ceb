// The changes that the forms make to a comparison.
import ./comparison { Comparison }
import ./entry { Mistake }
import ./policy { Policy }
import ./terms { Id, Item, Term }

// Replaces the row that has the same id, or else adds this one at the end.
pub fn put<T: Owned>(edit rows: List<T>, take row: T, id_of: fn(T) -> Id) {
  if rows.find_where(it => id_of(it) == id_of(row)) is some(at) {
    rows[at] = row
  } else {
    rows.push(row)
  }
}

pub fn put_item(edit comparison: Comparison, item: Item) {
  put(edit comparison.items, item, it => it.id)
}

// Taking an item out of a term's scope could leave that empty, which would mean every item.
pub fn remove_item(edit comparison: Comparison, id: Id) {
  if comparison.all_terms().first_where(term => term.scope.items.has(id)) is some(term) {
    fail Mistake { message: "“{term.name}” names this item. Change or delete that term first." }
  }

  comparison.items.retain(item => item.id != id)
}

pub fn put_term(edit policy: Policy, term: Term) { put(edit policy.terms, term, it => it.id) }

pub fn remove_term(edit policy: Policy, id: Id) { policy.terms.retain(term => term.id != id) }

// Most of a renewal is usually unchanged, so it's quickest to enter by editing a copy.
pub fn copy_expiring(edit comparison: Comparison) {
  comparison.renewal.terms = comparison.expiring.terms
  comparison.renewal.endorsements = comparison.expiring.endorsements
}
