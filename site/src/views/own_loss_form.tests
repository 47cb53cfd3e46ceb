import test_tabs { BrowserTab, css, open_tab }
import ../rules/fixtures {
  building, business_with, exclusion, flat, insured, option, stock, uneven_renewal,
}
import ./helpers { change_rows, headline_of, open_at, open_with }

with test_tabs

// The renewal's deductible is 3% of the two items' values, which come to 3,800,000.
test "a broker's own loss goes through both policies" {
  tab = open_at("Losses")
  tab.type("Damage to Building", "1.2m")
  tab.type("Damage to Business income", "700k")
  expect tab.texts(css(".own-loss .figure")) == [
    "$1,900,000", "$1,900,000", "−$25,000", "−$114,000", "−$200,000", "−$286,000", "$1,675,000",
    "$1,500,000", "$225,000", "$400,000",
  ]
  tab.click("Add to the report")
  expect tab.is_disabled("It's in the report")
}

test "damage that can't be read, or is more than the value, shows no figures" {
  tab = open_at("Losses")
  tab.type("Damage to Stock", "300,001")
  expect tab.texts(css(".own-loss .alert")) == ["Stock is only worth $300,000."]
  tab.type("Damage to Stock", "-5")
  expect tab.has_text(css(".own-loss .alert"), "Enter the damage to Stock in whole dollars")
  expect tab.count(css(".own-loss .figure")) == 0
}

test "what was typed for an item is left out while the peril can't damage it" {
  tab = open_at("Losses")
  tab.type("Damage to Building", "1m")
  tab.type("Damage to Stock", "20k")
  tab.type("Peril", "Theft")
  expect tab.texts(css(".own-loss .damages")) == ["Stock $20,000"]
}

fn add_fire(tab: BrowserTab, to_building: Str, to_stock: Str) {
  tab.click("Losses")
  tab.type("Peril", "Fire")
  tab.type("Damage to Building", to_building)
  tab.type("Damage to Stock", to_stock)
  tab.click("Add to the report")
}

test "a loss in the report that pays less is a cut, until it's left out" {
  tab = open_with(uneven_renewal())
  expect headline_of(tab) == "The renewal costs the same. No cuts were found."
  add_fire(tab, "1,000", "60,000")
  expect change_rows(tab) == ["Stock −$19,000 Less when several items are hit To decide"]
  expect tab.texts(css(".damages")) == ["Building $1,000 · Stock $60,000"]

  tab.click("Client report")
  expect headline_of(tab)
    == "The renewal costs the same. After a fire that costs $61,000, it pays $19,000 less."
  expect tab.texts(css(".summary tbody tr"))
    == ["Stock Less when several items are hit Fire, $61,000 Building and Stock −$19,000 To decide"]
  expect tab.texts(css(".case .figure.total")) == ["$55,000", "$36,000", "$55,000", "$36,000"]

  tab.click("Leave this out")
  expect headline_of(tab) == "The renewal costs the same. No cuts were found."
}

test "losses under one coverage are one cut, which can be accepted or restored" {
  var comparison = uneven_renewal()
  comparison.options = [option(20, [flat(21, 20_000, on: [building])], price: 200, name: "Flat")]
  tab = open_with(comparison)
  add_fire(tab, "1,000", "60,000")
  add_fire(tab, "10,000", "60,000")
  expect change_rows(tab) == ["Stock −$19,000 Less when several items are hit To decide"]
  tab.click("Accept this cut")

  tab.click("Client report")
  expect tab.texts(css(".case.own .figure.total")) == ["$55,000", "$36,000", "$55,000", "$45,000"]
  tab.click(css(".case.own:first-of-type button"))
  expect headline_of(tab).ends_with("After a fire that costs $70,000, it pays $10,000 less.")
  expect change_rows(tab) == ["Stock −$10,000 Less when several items are hit Accepted"]

  tab.click("Flat")
  expect change_rows(tab) == ["Stock $0 Less when several items are hit Restored"]
  expect headline_of(tab) == "The renewal costs $200 more. Every cut that was found is restored."
}

// The renewal excludes flood on the stock, and the report has two floods that damage it.
fn with_two_floods() -> BrowserTab {
  excluded = exclusion(20, on: [stock], perils: [:flood])
  tab = open_with(business_with(insured(), insured() + [excluded]))
  tab.click("Losses")
  for (item, damage) in [("Stock", "100k"), ("Shop", "200k")] {
    tab.type("Damage to {item}", damage)
    tab.click("Add to the report")
  }

  tab
}

fn toggle_stock_perils(tab: BrowserTab, perils: [Str]) {
  tab.click("Policies")
  tab.click("Edit item Stock")
  for peril in perils { tab.click(css("dialog label", text: peril)) }
  tab.click("Save")
}

fn own_losses_in(tab: BrowserTab) -> List<Text> {
  tab.click("Client report")
  tab.texts(css(".case.own :is(.outcome, .damages, .figure.total)"))
}

const shop_alone: List<Text> = [
  "After a flood that costs $200,000, the renewal pays the same.",
  "Shop $200,000",
  "$200,000",
  "$200,000",
]

test "a loss of the broker's spares an item for as long as its peril can't damage it" {
  tab = with_two_floods()
  toggle_stock_perils(tab, ["Fire", "Theft"])
  expect own_losses_in(tab) == shop_alone
  expect headline_of(tab).ends_with("No cuts were found.") and change_rows(tab).is_empty()

  tab.click("Save as a file")
  opened = open_tab("/", browser: "another")
  opened.add_file("saved.json", "application/json", tab.downloads()[0].body)
  opened.type(css("input[type=file]"), "saved.json")
  expect own_losses_in(opened) == shop_alone
  expect headline_of(opened).ends_with("No cuts were found.")

  toggle_stock_perils(opened, ["Any peril"])
  expect own_losses_in(opened) == [
    "After a flood that costs $100,000, the renewal pays $100,000 less.",
    "Stock $100,000",
    "$100,000",
    "$0",
    "After a flood that costs $300,000, the renewal pays $100,000 less.",
    "Shop $200,000 · Stock $100,000",
    "$300,000",
    "$200,000",
  ]
}

test "a loss that now spares an item isn't added twice, and with no loss left there's no heading" {
  tab = with_two_floods()
  toggle_stock_perils(tab, ["Fire", "Theft"])
  tab.click("Losses")
  expect tab.is_disabled("It's in the report")

  tab.click("Client report")
  expect tab.is_visible("Other losses to consider")
  tab.click("Leave this out")
  expect not tab.is_visible("Other losses to consider")
}
