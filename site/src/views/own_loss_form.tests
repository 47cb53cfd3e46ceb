import test_tabs { css }
import ./helpers { open_at }

with test_tabs

// The renewal's deductible is 3% of the two items' values, which come to 3,800,000.
test "a broker's own loss goes through both policies" {
  tab = open_at("Losses")
  tab.type("Damage to Building", "1.2m")
  tab.type("Damage to Business income", "700k")
  expect tab.texts(css(".own-loss .figure")) == [
    "$1,900,000", "$1,900,000", "−$25,000", "−$114,000", "−$200,000", "−$286,000", "$1,675,000",
    "$1,500,000", "$225,000", "$400,000",
  ]
  tab.click("Add to the report")
  expect tab.is_disabled("It's in the report")
}

test "damage that can't be read, or is more than the value, shows no figures" {
  tab = open_at("Losses")
  tab.type("Damage to Stock", "300,001")
  expect tab.texts(css(".own-loss .alert")) == ["Stock is only worth $300,000."]
  tab.type("Damage to Stock", "-5")
  expect tab.has_text(css(".own-loss .alert"), "Enter the damage to Stock in whole dollars")
  expect tab.count(css(".own-loss .figure")) == 0
}

test "what was typed for an item is left out while the peril can't damage it" {
  tab = open_at("Losses")
  tab.type("Damage to Building", "1m")
  tab.type("Damage to Stock", "20k")
  tab.type("Peril", "Theft")
  expect tab.texts(css(".own-loss .damages")) == ["Stock $20,000"]
}
