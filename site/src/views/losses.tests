import test_tabs { BrowserTab, css }
import ./helpers { open_at }

with test_tabs

fn grid_row(tab: BrowserTab, number: Int) -> Text { tab.texts(css(".survey tbody tr"))[number - 1] }

test "the grid has each peril's worst shortfall, for everything and for each item" {
  tab = open_at("Losses")
  expect tab.texts(css(".survey th"))[..4] == ["Peril", "Everything", "Building", "Equipment"]
  expect grid_row(tab, 1) == "Fire −$295K +$2.5K +$2.5K +$2.5K +$2.5K · ·"
  expect grid_row(tab, 3) == "Flood −$500K −$47K −$2K same −$17K · ·"
  expect grid_row(tab, 6).starts_with("Earthquake neither pays neither pays")
  expect grid_row(tab, 10) == "Power outage −$50K · · −$50K · · ·"
}

test "a cell opens at the loss that it reports" {
  tab = open_at("Losses")
  tab.click("Flood, Building")
  expect tab.texts(css("#picked-event .outcome"))
    == ["After a flood that costs $72,000, the renewal pays $47,000 less."]
}

test "the grid follows the chosen options" {
  tab = open_at("Policies")
  tab.click("Choose Spoilage to $50,000")
  tab.click("Losses")
  expect grid_row(tab, 10) == "Power outage +$2.5K · · +$2.5K · · ·"
}
