// The comparison that's open, which is saved in the browser, and all that follows from it.
import storage
import ./rules/bakery { bakery }
import ./rules/review { review }

live store = storage.slot("comparison", bakery())

pub live comparison = @store.value
pub live items = @comparison.items

// The policies with the chosen options attached, and without them.
pub live sides = @comparison.as_chosen()
pub live quoted = @comparison.as_quoted()

pub live changes = review(@comparison)
