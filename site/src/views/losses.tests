import test_tabs { BrowserTab, css }
import ../rules/comparison { Comparison }
import ../rules/fixtures { building, comparing, flat, items, named, stock }
import ../rules/terms { Term }
import ./helpers { buy, change_rows, open_at, open_with, statuses }

with test_tabs

fn grid_row(tab: BrowserTab, number: Int) -> Text { tab.texts(css(".survey tbody tr"))[number - 1] }

test "the grid has each peril's worst shortfall, for everything and for each item" {
  tab = open_at("Losses")
  expect tab.texts(css(".survey th"))[..4] == ["Peril", "Everything", "Building", "Equipment"]
  expect grid_row(tab, 1) == "Fire −$295K +$2.5K +$2.5K +$2.5K +$2.5K · ·"
  expect grid_row(tab, 3) == "Flood −$500K −$47K −$2K same −$17K · ·"
  expect grid_row(tab, 6).starts_with("Earthquake neither pays neither pays")
  expect grid_row(tab, 10) == "Power outage −$50K · · −$50K · · ·"
}

test "a cell opens at the loss that it reports" {
  tab = open_at("Losses")
  tab.click("Flood, Building")
  expect tab.texts(css("#picked-event .outcome"))
    == ["After a flood that costs $72,000, the renewal pays $47,000 less."]
}

test "the grid follows the chosen options" {
  tab = open_at("Policies")
  tab.click("Choose Spoilage to $50,000")
  tab.click("Losses")
  expect grid_row(tab, 10) == "Power outage +$2.5K · · +$2.5K · · ·"
}

// The building is worth $1,000,000, so the damage that's over its limit absorbs a deductible.
fn split_deductible() -> Comparison {
  kept: List<Term> = [named(10, "Building", 900_000), named(11, "Stock", 250_000, on: [stock])]
  split: List<Term> = [flat(13, 5000, on: [building]), flat(14, 5000, on: [stock])]
  comparing(items[..2], kept + [flat(12, 10_000)], kept + split)
}

test "a split deductible that only pays less when everything is hit is a cut" {
  tab = open_with(split_deductible())
  tab.click("Losses")
  expect grid_row(tab, 1) == "Fire −$5K +$5K +$5K"
  expect change_rows(tab)[0] == "Stock −$5,000 Less when several items are hit To decide"
  expect tab.count(css(".headline .bad")) == 1
}

test "a split deductible's cut shows the deductibles behind it, and can be accepted or restored" {
  tab = open_with(split_deductible())
  expect tab.texts(css(".before-after .term-amount")) == ["$10,000", "$5,000", "$5,000"]
  tab.click("Accept this cut")
  tab.reload()
  expect statuses(tab) == ["Accepted"]
  tab.click("Price an option")
  buy(tab, "Restore Deductible 12", "45")
  expect statuses(tab) == ["Restored"]
}
