import test_tabs { css }
import ../rules/fixtures { flat, named, shop }
import ./helpers { open_policies, worked_fire }

with test_tabs

test "a cash value clause is entered, and its depreciation is a step of the example" {
  terms = [named(10, "Building", 1_000_000), flat(11, 5000)]
  tab = open_policies([shop(depreciation: 30)], terms, terms)
  tab.click("Policies")
  tab.click("Renewal: add actual cash value clause")
  tab.type("Name", "Valuation")
  tab.click("Save")
  expect worked_fire(tab, "Shop", "200,000") == [
    "The loss $200,000 $200,000",
    "Depreciation $0 −$60,000 Valuation",
    "Deductible −$5,000 Deductible 11 −$5,000 Deductible 11",
    "The policy pays $195,000 $135,000",
    "The client bears $5,000 $65,000",
  ]
}

test "a coinsurance clause needs a whole percentage, and its penalty shows both limits" {
  terms = [named(10, "Building", 600_000)]
  tab = open_policies([shop()], terms, terms)
  tab.click("Policies")
  tab.click("Renewal: add coinsurance clause")
  tab.type("Name", "Coinsurance")
  for refused in ["0", "101", "80.5", ""] {
    tab.type("Percentage", refused)
    tab.click("Save")
    expect tab.texts(css("dialog .alert"))
      == ["Enter the coinsurance as a whole percentage from 1 to 100, such as 80."]
  }

  tab.type("Percentage", "80%")
  tab.click("Save")
  expect worked_fire(tab, "Shop", "200,000") == [
    "The loss $200,000 $200,000",
    "Coinsurance penalty $0 −$50,000 Coinsurance: Building has $600,000 against a required $800,000",
    "The policy pays $200,000 $150,000",
    "The client bears $0 $50,000",
  ]
  expect worked_fire(tab, "Shop", "1m").has("The policy pays $600,000 $600,000")
}
