// A loss that the broker makes up, such as one that the client has really had.
import json { Json }
import ./entry { Mistake, read_sum }
import ./loss { Damage, Loss }
import ./money { Dollars, dollars }
import ./terms { Id, Item, Peril }

pub data Amount { item: Id, amount: Dollars }

pub data OwnLoss { peril: Peril, amounts: List<Amount> }
pub OwnLoss is Json

// `typed` has the text for each item's id. An item that's left blank is undamaged.
pub fn OwnLoss.read(peril: Peril, typed: Map<Id, Text>, items: [Item]) -> OwnLoss {
  var amounts = List<Amount>()
  for item in items {
    text = typed.get(item.id) else continue
    if text.is_blank() or not item.is_at_risk_from(peril) { continue }
    amount = read_sum(text, "damage to {item.name}")
    if amount > item.value {
      fail Mistake { message: "{item.name} is only worth {dollars(item.value)}." }
    }

    if amount > 0 { amounts.push(Amount { item: item.id, amount }) }
  }

  OwnLoss { peril, amounts }
}

// Since the loss was saved, an item may have been deleted, marked down or given other perils. A
// hand-written file may list one with no damage, whose value mustn't swell a percentage deductible.
pub fn OwnLoss.to_loss(self, items: [Item]) -> Loss {
  claim result.peril == @peril and result.items == items

  // It damages just those items that its peril can damage now, by what was entered for each.
  claim every damage: Damage {
    result.damages.has(damage) == any item in items {
      item.is_at_risk_from(@peril)
        and @amounts.first_where(it => it.item == item.id) is some(entered)
        and entered.amount > 0
        and damage == Damage.to(item, entered.amount)
    }
  }

  damages = items.filter(item => item.is_at_risk_from(@peril)).filter_map(item => {
    amount = try @amounts.first_where(it => it.item == item.id)?.amount
    Damage.to(item, amount)
  })

  Loss { peril: @peril, damages: damages.filter(damage => damage.amount > 0), items }
}
