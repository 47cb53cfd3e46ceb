// A loss is one event and the damage that it does. It knows nothing of either policy.
import ./money { Dollars }
import ./terms { Id, Item, Peril }

// `value` is the item's full value, which a percentage deductible needs.
pub data Damage { item: Id, value: Dollars, amount: Dollars }

pub data Loss { peril: Peril, damages: List<Damage> }

pub fn Loss.total(self) -> Int { @damages.sum(damage => damage.amount) }

// A family of losses: one peril striking the same items, from a scratch to their destruction.
pub data Event { peril: Peril, items: List<Item> }

// Leaves out the items that the peril can't damage.
pub fn Event.new(peril: Peril, items: [Item]) -> Event {
  Event { peril, items: items.filter(item => item.is_at_risk_from(peril)) }
}

pub fn Event.worst(self) -> Int { @items.sum(item => item.value) }

// Shares a loss among the items in proportion to their values, to the dollar.
pub fn Event.of_size(self, size: Int) -> Loss {
  require 0 <= size <= @worst()
  claim result.peril == @peril and result.total() == size
  claim every damage in result.damages { damage.amount <= damage.value }

  var damages = List<Damage>(), size_left = size, value_left = @worst()
  for at, item in @items {
    invariant value_left == @worst() - @items[..at].sum(it => it.value)
    invariant 0 <= size_left <= value_left and damages.sum(it => it.amount) + size_left == size

    amount = share(size_left, item.value, value_left)
    if amount > 0 {
      damages.push(Damage { item: item.id, value: item.value, amount })
    }

    size_left -= amount
    value_left -= item.value
  }

  Loss { peril: @peril, damages }
}

fn share(size: Int, part: Dollars, whole: Int) -> Dollars {
  require 0 <= size <= whole and part <= whole
  claim result <= part and result <= size and size - result <= whole - part

  if whole == 0 { 0 } else { Int(i128(size) * part / whole) }
}
