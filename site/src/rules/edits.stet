// The changes that the forms make to a comparison.
import ./comparison { Comparison }
import ./entry { Mistake }
import ./terms { Id, Item }

// Replaces the row that has the same id, or else adds this one at the end.
pub fn put<T: Owned>(edit rows: List<T>, take row: T, id_of: fn(T) -> Id) {
  if rows.find_where(it => id_of(it) == id_of(row)) is some(at) {
    rows[at] = row
  } else {
    rows.push(row)
  }
}

pub fn put_item(edit comparison: Comparison, item: Item) {
  put(edit comparison.items, item, it => it.id)
}

// Taking an item out of a term's scope could leave that empty, which would mean every item.
pub fn remove_item(edit comparison: Comparison, id: Id) {
  if comparison.all_terms().first_where(term => term.scope.items.has(id)) is some(term) {
    fail Mistake { message: "“{term.name}” names this item. Change or delete that term first." }
  }

  comparison.items.retain(item => item.id != id)
}
