import test_tabs { css, open_tab }

with test_tabs

// The shared flood limit cuts both ways: a loss of income alone can now draw on all of it, and is
// paid 1,400,000 less a deductible of 42,000, where it was paid 500,000.
test "cuts are listed from the costliest down, and then the improvements" {
  tab = open_tab("/")
  expect tab.texts(css(".change-name")) == [
    "Flood limit", "Blanket property", "Flood deductible", "Sewer backup exclusion", "Spoilage",
    "Outdoor signs", "Flood income limit", "Data restoration", "Standard deductible",
  ]
  expect tab.texts(css(".change-amount")) == [
    "−$500,000", "−$295,000", "−$125,000", "−$100,000", "−$50,000", "−$2,500", "+$858,000",
    "+$25,000", "+$2,500",
  ]
}

test "the flood is worked through both policies" {
  tab = open_tab("/")
  expect tab.texts(css(".damages"))
    == ["Building $1,056,000 · Equipment $396,000 · Stock $132,000 · Business income $616,000"]
  expect tab.texts(css(".worked .figure")) == [
    "$2,200,000", "$2,200,000",
    "−$25,000", "−$150,000",
    "−$175,000", "−$550,000",
    "$2,000,000", "$1,500,000",
    "$200,000", "$700,000",
  ]
  expect tab.texts(css(".reason")) == [
    "Flood deductible",
    "Flood deductible",
    "Flood property limit and Flood income limit",
    "Flood limit",
  ]
}

test "an improvement shows each policy's term on its own side" {
  tab = open_tab("/")
  tab.click("Lower deductible: Standard deductible")
  expect tab.texts(css(".before-after .expiring .term-amount")) == ["$5,000"]
  expect tab.texts(css(".before-after .renewal .term-amount")) == ["$2,500"]
  expect tab.texts(css(".outcome"))
    == ["After a fire that costs $5,000, the renewal pays $2,500 more."]
}
