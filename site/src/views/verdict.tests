import test_tabs { BrowserTab, css }
import ../rules/fixtures {
  business_with, cash_value, exclusion, flat, income, insured, main_cover, named, option, shop,
  stock, three_lower_limits, twins_renewed_as,
}
import ../rules/terms { Term }
import ./helpers { change_rows, headline_of, open_policies, open_with }

with test_tabs

// Reads the line and the damage under it, which have to be the same on both screens.
fn line_of(tab: BrowserTab) -> List<Text> {
  tab.click("Client report")
  in_report = tab.texts(css(".paper .together p"))
  tab.click("Changes")
  expect tab.texts(css(".together p")) == in_report
  in_report
}

const all_three: List<Text> = [
  "Together, the cuts come to $580,000 in a fire that costs $2,100,000. The expiring policy pays $2,100,000, and the renewal pays $1,520,000.",
  "Shop $1,000,000 · Stock $400,000 · Income $700,000",
]

test "the cuts' total is under the headline, is no cut, and outlasts an acceptance" {
  tab = open_with(three_lower_limits())
  expect headline_of(tab).ends_with("After a fire that costs $700,000, it pays $230,000 less.")
  expect line_of(tab) == all_three
  tab.click("Lower limit: Building")
  tab.click("Accept this cut")
  expect change_rows(tab) == [
    "Earnings −$230,000 Lower limit To decide",
    "Building −$200,000 Lower limit Accepted",
    "Contents −$150,000 Lower limit To decide",
  ]
  expect line_of(tab) == all_three
}

test "the cuts' total is printed" {
  tab = open_with(three_lower_limits())
  tab.click("Client report")
  tab.set_printing(true)
  expect all_three.all(words => tab.is_visible(words))
}

test "the cuts' total follows the chosen options, and goes when one cut is left" {
  var comparison = three_lower_limits()
  comparison.options = [
    option(
      30,
      [named(20, "Earnings", 600_000, on: [income])],
      deletes: [12],
      name: "Some earnings",
    ),
    option(31, [named(21, "Earnings", 700_000, on: [income])], deletes: [12], name: "All earnings"),
    option(32, [named(22, "Contents", 400_000, on: [stock])], deletes: [11], name: "All contents"),
  ]
  tab = open_with(comparison)
  tab.click("Some earnings")
  expect line_of(tab) == [
    "Together, the cuts come to $450,000 in a fire that costs $2,100,000. The expiring policy pays $2,100,000, and the renewal pays $1,650,000.",
    "Shop $1,000,000 · Stock $400,000 · Income $700,000",
  ]
  tab.click("All earnings")
  expect line_of(tab) == [
    "Together, the cuts come to $350,000 in a fire that costs $1,400,000. The expiring policy pays $1,400,000, and the renewal pays $1,050,000.",
    "Shop $1,000,000 · Stock $400,000",
  ]
  tab.click("Lower limit: Contents")
  tab.click("All contents")
  expect line_of(tab).is_empty()
}

test "the cuts' total names its own peril, and only shows when it's more than the headline's figure" {
  excluded: List<Term> = [
    exclusion(20, on: [stock], perils: [:flood]),
    exclusion(21, on: [income], perils: [:earthquake]),
  ]
  apart = open_with(business_with(insured(), insured() + excluded))
  expect headline_of(apart).ends_with("$700,000 less.") and line_of(apart).is_empty()
  expect line_of(open_with(business_with(insured(), insured(on_shop: 800_000) + excluded))) == [
    "Together, the cuts come to $900,000 in an earthquake that costs $1,700,000. The expiring policy pays $1,700,000, and the renewal pays $800,000.",
    "Shop $1,000,000 · Income $700,000",
  ]
}

test "a loss in the Everything column is given if it falls shorter than the cuts' examples" {
  deductible = flat(20, 50_000)
  tab = open_with(
    business_with(insured() + [deductible], insured(on_stock: 250_000) + [deductible])
  )
  expect headline_of(tab).ends_with("After a fire that costs $400,000, it pays $100,000 less.")
  expect line_of(tab) == [
    "Together, the cuts come to $150,000 in a fire that costs $2,099,999. The expiring policy pays $2,049,999, and the renewal pays $1,899,999.",
    "Shop $999,999 · Stock $400,000 · Income $700,000",
  ]
  tab.click("Losses")
  tab.click("Fire, Everything")
  expect tab.texts(css("#picked-event .outcome"))
    == ["After a fire that costs $2,099,999, the renewal pays $150,000 less."]
}

test "the headline tells of a coverage that only an option takes away" {
  var comparison = twins_renewed_as([main_cover])
  comparison.expiring.terms = [main_cover]
  comparison.options = [option(20, [exclusion(21)], deletes: [10], is_chosen: true)]
  tab = open_with(comparison)
  expect tab.texts(css(".headline .bad"))
    == ["After a fire that costs $1,000,000, it pays $1,000,000 less."]
  expect tab.texts(css(".before-after .term-name")) == ["Building", "Exclusion 21"]
}

test "the headline tells of a removed coverage or a twin's lower limit before a stricter clause" {
  kept: List<Term> = [named(10, "Building", 1_000_000)]
  (debris, ending) = each<(List<Term>, Text)>(
    ([], "It drops a coverage"),
    ([named(11, "Debris", 1000)], "It lowers a limit"),
  )
  tab = open_policies(
    [shop()],
    kept + [named(11, "Debris", 25_000)],
    kept + debris + [cash_value(12)],
  )
  expect headline_of(tab).ends_with("{ending}, though none of the sample losses pays less.")
}
