import test_tabs
import ../rules/fixtures { flat, named, shop }
import ./helpers { open_policies, worked_fire }

with test_tabs

test "a cash value clause is entered, and its depreciation is a step of the example" {
  terms = [named(10, "Building", 1_000_000), flat(11, 5000)]
  tab = open_policies([shop(depreciation: 30)], terms, terms)
  tab.click("Policies")
  tab.click("Renewal: add actual cash value clause")
  tab.type("Name", "Valuation")
  tab.click("Save")
  expect worked_fire(tab, "Shop", "200,000") == [
    "The loss $200,000 $200,000",
    "Depreciation $0 −$60,000 Valuation",
    "Deductible −$5,000 Deductible 11 −$5,000 Deductible 11",
    "The policy pays $195,000 $135,000",
    "The client bears $5,000 $65,000",
  ]
}
