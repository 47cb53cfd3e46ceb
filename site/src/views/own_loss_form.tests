import test_tabs { BrowserTab, css }
import ../rules/comparison { PricedOption }
import ../rules/fixtures { building, flat, uneven_renewal }
import ../rules/policy { Endorsement }
import ./helpers { change_rows, headline_of, open_at, open_with }

with test_tabs

// The renewal's deductible is 3% of the two items' values, which come to 3,800,000.
test "a broker's own loss goes through both policies" {
  tab = open_at("Losses")
  tab.type("Damage to Building", "1.2m")
  tab.type("Damage to Business income", "700k")
  expect tab.texts(css(".own-loss .figure")) == [
    "$1,900,000", "$1,900,000", "−$25,000", "−$114,000", "−$200,000", "−$286,000", "$1,675,000",
    "$1,500,000", "$225,000", "$400,000",
  ]
  tab.click("Add to the report")
  expect tab.is_disabled("It's in the report")
}

test "damage that can't be read, or is more than the value, shows no figures" {
  tab = open_at("Losses")
  tab.type("Damage to Stock", "300,001")
  expect tab.texts(css(".own-loss .alert")) == ["Stock is only worth $300,000."]
  tab.type("Damage to Stock", "-5")
  expect tab.has_text(css(".own-loss .alert"), "Enter the damage to Stock in whole dollars")
  expect tab.count(css(".own-loss .figure")) == 0
}

test "what was typed for an item is left out while the peril can't damage it" {
  tab = open_at("Losses")
  tab.type("Damage to Building", "1m")
  tab.type("Damage to Stock", "20k")
  tab.type("Peril", "Theft")
  expect tab.texts(css(".own-loss .damages")) == ["Stock $20,000"]
}

fn add_fire(tab: BrowserTab, to_building: Str, to_stock: Str) {
  tab.click("Losses")
  tab.type("Peril", "Fire")
  tab.type("Damage to Building", to_building)
  tab.type("Damage to Stock", to_stock)
  tab.click("Add to the report")
}

test "a loss in the report that pays less is a cut, until it's left out" {
  tab = open_with(uneven_renewal())
  expect headline_of(tab) == "The renewal costs the same. No cuts were found."
  add_fire(tab, "1,000", "60,000")
  expect change_rows(tab) == ["Stock −$19,000 Less when several items are hit To decide"]
  expect tab.texts(css(".damages")) == ["Building $1,000 · Stock $60,000"]

  tab.click("Client report")
  expect headline_of(tab)
    == "The renewal costs the same. After a fire that costs $61,000, it pays $19,000 less."
  expect tab.texts(css(".summary tbody tr"))
    == ["Stock Less when several items are hit Fire, $61,000 Building and Stock −$19,000 To decide"]
  expect tab.texts(css(".case .figure.total")) == ["$55,000", "$36,000", "$55,000", "$36,000"]

  tab.click("Leave this out")
  expect headline_of(tab) == "The renewal costs the same. No cuts were found."
}

test "losses under one coverage are one cut, which can be accepted or restored" {
  var comparison = uneven_renewal()
  endorsement = Endorsement { id: 20, name: "Flat", adds: [flat(21, 20_000, on: [building])] }
  comparison.options.push(PricedOption { endorsement, price: 200 })
  tab = open_with(comparison)
  add_fire(tab, "1,000", "60,000")
  add_fire(tab, "10,000", "60,000")
  expect change_rows(tab) == ["Stock −$19,000 Less when several items are hit To decide"]
  tab.click("Accept this cut")

  tab.click("Client report")
  expect tab.texts(css(".case.own .figure.total")) == ["$55,000", "$36,000", "$55,000", "$45,000"]
  tab.click(css(".case.own:first-of-type button"))
  expect headline_of(tab).ends_with("After a fire that costs $70,000, it pays $10,000 less.")
  expect change_rows(tab) == ["Stock −$10,000 Less when several items are hit Accepted"]

  tab.click("Flat")
  expect change_rows(tab) == ["Stock $0 Less when several items are hit Restored"]
  expect headline_of(tab) == "The renewal costs $200 more. Every cut that was found is restored."
}
