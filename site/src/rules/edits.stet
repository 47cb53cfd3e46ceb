// The changes that the forms make to a comparison.
import ./comparison { Comparison, PricedOption }
import ./endorsement_entry { EndorsementEntry }
import ./entry { Mistake, read_sum }
import ./policy { Policy }
import ./terms { Id, Item, Term }
import ./trial { Side }

// Replaces the row that has the same id, or else adds this one at the end.
pub fn put<T: Owned>(edit rows: List<T>, take row: T, id_of: fn(T) -> Id) {
  if rows.find_where(it => id_of(it) == id_of(row)) is some(at) {
    rows[at] = row
  } else {
    rows.push(row)
  }
}

pub fn put_item(edit comparison: Comparison, item: Item) {
  put(edit comparison.items, item, it => it.id)
}

// Taking an item out of a term's scope could leave that empty, which would mean every item.
pub fn remove_item(edit comparison: Comparison, id: Id) {
  if comparison.all_terms().first_where(term => term.scope.items.has(id)) is some(term) {
    fail Mistake { message: "“{term.name}” names this item. Change or delete that term first." }
  }

  comparison.items.retain(item => item.id != id)
  comparison.own_losses.retain(
    own => own.amounts.any(it => comparison.items.any(item => item.id == it.item))
  )
}

// Another tab can delete an item while a form has it ticked.
fn check_items(term: Term, items: [Item]) {
  claim succeeds == every id in term.scope.items {
    any item in items { item.id == id }
  }

  if not term.scope.items.all(id => items.any(item => item.id == id)) {
    fail Mistake {
      message: "“{term.name}” names an item that has been deleted. Choose its items again.",
    }
  }
}

pub fn put_term(edit comparison: Comparison, side: Side, term: Term) {
  check_items(term, comparison.items)
  put(edit comparison.policy(side).terms, term, it => it.id)
}

pub fn remove_term(edit policy: Policy, id: Id) { policy.terms.retain(term => term.id != id) }

// Most of a renewal is usually unchanged, so it's quickest to enter by editing a copy.
pub fn copy_expiring(edit comparison: Comparison) {
  claim comparison.expiring == old comparison.expiring
  claim comparison.renewal.in_force() == comparison.expiring.in_force()

  comparison.renewal.terms = comparison.expiring.terms
  comparison.renewal.endorsements = comparison.expiring.endorsements
}

// Where an endorsement belongs: in a policy, or among the renewal's priced options.
pub type Place = policy(Side) | options

pub fn Place.has(self, comparison: Comparison, id: Id) -> Bool {
  match self {
    :policy(side) => comparison.policy(side).endorsements.any(it => it.id == id)
    :options => comparison.options.any(it => it.id() == id)
  }
}

// The terms that an endorsement in this place could delete, which leaves out its own.
pub fn Place.deletable(self, comparison: Comparison, id: Id) -> List<Term> {
  policy = comparison.policy(if self is :policy(side) { side } else { :renewal })
  Policy { ..policy, endorsements: policy.endorsements.filter(it => it.id != id) }.in_force()
}

pub fn put_endorsement(edit comparison: Comparison, place: Place, entry: EndorsementEntry) {
  endorsement = entry.read()
  for term in endorsement.adds { check_items(term, comparison.items) }
  match place {
    :policy(side) => put(edit comparison.policy(side).endorsements, endorsement, it => it.id)
    :options => {
      price = read_sum(entry.price, "price")
      was_chosen = comparison.chosen_options().any(it => it.id() == entry.id)
      put(edit comparison.options, PricedOption { endorsement, price }, it => it.id())

      // The edit may have made it an alternative to another that's chosen.
      comparison.choose(entry.id, was_chosen)
    }
  }
}

pub fn remove_endorsement(edit comparison: Comparison, place: Place, id: Id) {
  match place {
    :policy(side) => comparison.policy(side).endorsements.retain(it => it.id != id)
    :options => comparison.options.retain(it => it.id() != id)
  }
}
