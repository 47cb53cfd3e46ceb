// A loss is one event and the damage that it does. It knows nothing of either policy.
import ./money { Dollars }
import ./terms { Id, Item, Percent, Peril }

// `value` is the item's full value, which a percentage deductible needs.
pub data Damage { item: Id, value: Dollars, amount: Dollars, depreciation: Percent = 0 }
  where amount <= value

// No item can lose more than it's worth.
pub fn Damage.to(item: Item, amount: Dollars) -> Damage {
  claim result.item == item.id and result.amount == min(amount, item.value)
  claim result.value == item.value and result.depreciation == item.depreciation

  Damage {
    item: item.id,
    value: item.value,
    amount: min(amount, item.value),
    depreciation: item.depreciation,
  }
}

// `items` has all of the client's, since coinsurance counts the undamaged ones too.
pub data Loss { peril: Peril, damages: List<Damage>, items: List<Item> }

pub fn Loss.total(self) -> Int { @damages.sum(damage => damage.amount) }

// A family of losses: one peril striking the same items, from a scratch up to `ceilings`.
pub data Event { peril: Peril, ceilings: List<Damage>, items: List<Item> }

// The event that can destroy all of the client's items, but for those that the peril can't damage.
pub fn Event.new(peril: Peril, items: [Item]) -> Event {
  claim result.items == items
  claim every ceiling in result.ceilings {
    any item in items { ceiling == Damage.to(item, item.value) }
  }

  at_risk = items.filter(item => item.is_at_risk_from(peril))
  Event { peril, ceilings: at_risk.map(item => Damage.to(item, item.value)), items }
}

// The same event, sparing all but some of the items.
pub fn Event.only(self, is_struck: fn(Id) -> Bool) -> Event {
  Event { ..self, ceilings: @ceilings.filter(ceiling => is_struck(ceiling.item)) }
}

pub fn Event.worst(self) -> Int { @ceilings.sum(ceiling => ceiling.amount) }

pub fn Event.strikes(self, item: Id) -> Bool { @ceilings.any(ceiling => ceiling.item == item) }

// Shares a loss among the items in proportion to their ceilings, to the dollar.
pub fn Event.of_size(self, size: Int) -> Loss {
  require 0 <= size <= @worst()
  claim result.peril == @peril and result.items == @items
  claim result.damages.sum(it => it.amount) == size

  var damages = List<Damage>(), size_left = size, room_left = @worst()
  for ceiling in @ceilings {
    invariant 0 <= size_left <= room_left and damages.sum(it => it.amount) + size_left == size

    amount = share(size_left, ceiling.amount, room_left)
    if amount > 0 { damages.push(Damage { ..ceiling, amount }) }
    size_left -= amount
    room_left -= ceiling.amount
  }

  Loss { peril: @peril, damages, items: @items }
}

fn share(size: Int, part: Dollars, whole: Int) -> Dollars {
  require 0 <= size <= whole and part <= whole
  claim result <= part and result <= size and size - result <= whole - part

  if whole == 0 { 0 } else { Int(i128(size) * part / whole) }
}
