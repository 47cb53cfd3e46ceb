import test_tabs
import ../rules/fixtures { business_with, flat, insured, of_value }
import ./helpers { change_rows, headline_of, open_with, worked_fire }

with test_tabs

test "of two deductibles that come to the same, each policy's example names the one it lists first" {
  sum = Term { ..flat(20, 20_000), name: "Flat" }
  share = Term { ..of_value(21, 200), name: "Percent" }
  tab = open_with(business_with(insured() + [sum, share], insured() + [share, sum]))
  expect headline_of(tab).ends_with("No cuts were found.") and change_rows(tab).is_empty()
  expect worked_fire(tab, "Shop", "100,000") == [
    "The loss $100,000 $100,000",
    "Deductible −$20,000 Flat −$20,000 Percent",
    "The policy pays $80,000 $80,000",
    "The client bears $20,000 $20,000",
  ]
}
