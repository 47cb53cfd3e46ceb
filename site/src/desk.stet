// The comparison that's open, which is saved in the browser, and all that follows from it.
import storage
import ./rules/bakery { bakery }
import ./rules/cuts { find_cuts }
import ./rules/review { Change, review }
import ./rules/trial { Sides }

live store = storage.slot("comparison", bakery())

pub live comparison = @store.value
pub live items = @comparison.items

// The policies with the chosen options attached, and without them.
pub live sides = @comparison.as_chosen()
pub live quoted = @comparison.as_quoted()

pub live changes = review(@comparison)
pub live improvements = find_cuts(@sides.swapped(), @items)

// The policies in which a change's cut was found.
pub fn sides_of(change: Change) -> Sides {
  if change.is_quoted { @quoted } else { @sides }
}
