// Follows cuts from the list of changes to the client's report.
import test_tabs { css }
import ../rules/fixtures {
  building, business_with, cash_value, coinsurance, flat, insured, items, named, option, shop,
  stock,
}
import ../rules/terms { Term }
import ./helpers {
  buy, change_rows, headline_of, open_policies, open_with, report_rows, worked_fire,
}

with test_tabs

test "a new cash value clause is one cut, and the other way round it's one improvement" {
  terms: List<Term> = [named(10, "Building", 1_000_000), flat(11, 5000)]
  tab = open_policies([shop(depreciation: 30)], terms, terms + [cash_value(12)])
  expect change_rows(tab) == ["Cash value −$300,000 Now at cash value To decide"]
  expect headline_of(tab)
    == "The renewal costs the same. After a fire that costs $1,000,000, it pays $300,000 less."
  expect report_rows(tab, ".summary")
    == ["Cash value Now at cash value Fire, $1,000,000 Shop −$300,000 To decide"]

  swapped = open_policies([shop(depreciation: 30)], terms + [cash_value(12)], terms)
  expect change_rows(swapped) == ["Cash value +$300,000 No longer at cash value"]
  expect headline_of(swapped) == "The renewal costs the same. No cuts were found."
  expect report_rows(swapped, ".gains")
    == ["Cash value No longer at cash value Fire, $1,000,000 Shop +$300,000"]
}

test "new coinsurance is shown where it costs most, though a total loss pays the same" {
  terms: List<Term> = [named(10, "Building", 600_000)]
  tab = open_policies([shop()], terms, terms + [coinsurance(11, 80)])
  expect change_rows(tab) == ["Coinsurance −$150,000 Stricter coinsurance To decide"]
  expect headline_of(tab).ends_with("After a fire that costs $600,000, it pays $150,000 less.")
  expect tab.texts(css(".sample"))
    == ["$300K −$75K", "$600K −$150K", "$700K −$75K", "$800K same", "$900K same", "$1M same"]
}

test "stricter clauses that cost nothing today are still cuts" {
  terms: List<Term> = [named(10, "Building", 1_000_000)]
  tab = open_policies([shop()], terms, terms + [cash_value(11), coinsurance(12, 80)])
  expect change_rows(tab) == [
    "Cash value $0 Now at cash value To decide",
    "Coinsurance $0 Stricter coinsurance To decide",
  ]
  expect tab.is_visible(
    "This clause is stricter, though none of the sample losses pays less for it."
  )
  expect headline_of(tab)
    == "The renewal costs the same. It has a stricter clause, though none of the sample losses pays less."
  expect tab.count(css(".headline .bad")) == 1
  expect report_rows(tab, ".summary") == [
    "Cash value Now at cash value No sample loss pays differently $0 To decide",
    "Coinsurance Stricter coinsurance No sample loss pays differently $0 To decide",
  ]
}

test "a penalty that grows when coverages merge is the clause's cut, told with the limits behind it" {
  clause = coinsurance(12, 80, on: [building])
  tab = open_policies(
    [shop(), items[1]],
    [named(10, "Building", 800_000), named(11, "Stock", 100_000, on: [stock]), clause],
    [named(13, "Blanket", 900_000, on: [building, stock]), clause],
  )
  expect change_rows(tab).filter(row => row.contains("To decide"))
    == ["Coinsurance −$80,000 Larger penalty To decide"]
  expect headline_of(tab).ends_with("After a fire that costs $800,000, it pays $80,000 less.")
  expect tab.texts(css(".coverages .badge")) == ["Merged"]
  expect tab.texts(css(".before-after .term-name"))
    == ["Building", "Coinsurance", "Blanket", "Coinsurance"]
  expect tab.has_text(css(".worked"), "Blanket has $900,000 against a required $1,000,000")
}

test "a penalty that grows because a limit fell is only that lower limit" {
  clause = coinsurance(11, 80)
  tab = open_policies(
    [shop()],
    [named(10, "Building", 800_000), clause],
    [named(10, "Building", 600_000), clause],
  )
  expect change_rows(tab) == ["Building −$200,000 Lower limit To decide"]
  tab.click("Price an option")
  expect tab.value("Limit") == "$800,000"
  buy(tab, "Restore Building", "100")
  expect change_rows(tab) == ["Building $0 Lower limit Restored"]
  expect worked_fire(tab, "Shop", "100,000").has("The policy pays $100,000 $75,000 $100,000")
}

test "a cut that an option brings is said to be from an option, beside the one that it restores" {
  var comparison = business_with(insured(), insured(on_shop: 800_000))
  adds: List<Term> = [named(21, "Building", 1_000_000), flat(22, 9000, perils: [:theft])]
  comparison.options = [option(20, adds, deletes: [10], price: 300, is_chosen: true)]
  tab = open_with(comparison)
  expect headline_of(tab)
    == "The renewal costs $300 more. After a theft that costs $9,000, it pays $9,000 less."
  expect report_rows(tab, ".summary") == [
    "Building Lower limit Fire, $1,000,000 Shop −$200,000 Restored",
    "Deductible 22 Higher deductible Theft, $9,000 Shop, Stock and Income From an option To decide Can still pay $9,000 less",
  ]
}

test "the report says that an option's coinsurance is still stricter, though it costs nothing" {
  var comparison = business_with(
    insured() + [coinsurance(20, 80, on: [building])],
    insured() + [coinsurance(20, 100, on: [building])],
  )
  comparison.options = [
    option(30, [coinsurance(31, 90, on: [building])], deletes: [20], is_chosen: true),
  ]
  tab = open_with(comparison)
  expect change_rows(tab) == ["Coinsurance $0 Stricter coinsurance Partly restored"]
  tab.click("Client report")
  expect tab.texts(css(".aftermath:not(.chosen)")) == [
    "With “Coinsurance” at 90% coinsurance, the renewal is still stricter than the expiring policy.",
  ]
}
