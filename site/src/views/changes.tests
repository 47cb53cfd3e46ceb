import test_tabs { BrowserTab, css, open_tab }
import ../rules/fixtures {
  building, business_with, coinsurance, debris, exclusion, flat, flood_limits, income, insured,
  less_debris, main_cover, named, of_value, stock, swapped, twins_renewed_as,
}
import ../rules/own_loss { Amount, OwnLoss }
import ../rules/terms { Peril, Term }
import ./helpers { buy, change_rows, headline_of, open_with, pairs, report_rows }

with test_tabs

// The shared flood limit cuts both ways: a loss of income alone can now draw on all of it, and is
// paid 1,400,000 less a deductible of 42,000, where it was paid 500,000.
test "cuts are listed from the costliest down, and then the improvements" {
  tab = open_tab("/")
  expect tab.texts(css(".change-name")) == [
    "Flood limit", "Blanket property", "Flood deductible", "Sewer backup exclusion", "Spoilage",
    "Outdoor signs", "Flood income limit", "Data restoration", "Standard deductible",
  ]
  expect tab.texts(css(".change-amount")) == [
    "−$500,000", "−$295,000", "−$125,000", "−$100,000", "−$50,000", "−$2,500", "+$858,000",
    "+$25,000", "+$2,500",
  ]
}

test "the flood is worked through both policies" {
  tab = open_tab("/")
  expect tab.texts(css(".damages"))
    == ["Building $1,056,000 · Equipment $396,000 · Stock $132,000 · Business income $616,000"]
  expect tab.texts(css(".worked .figure")) == [
    "$2,200,000", "$2,200,000",
    "−$25,000", "−$150,000",
    "−$175,000", "−$550,000",
    "$2,000,000", "$1,500,000",
    "$200,000", "$700,000",
  ]
  expect tab.texts(css(".reason")) == [
    "Flood deductible",
    "Flood deductible",
    "Flood property limit and Flood income limit",
    "Flood limit",
  ]
}

test "an improvement shows each policy's term on its own side" {
  tab = open_tab("/")
  tab.click("Lower deductible: Standard deductible")
  expect tab.texts(css(".before-after .expiring .term-amount")) == ["$5,000"]
  expect tab.texts(css(".before-after .renewal .term-amount")) == ["$2,500"]
  expect tab.texts(css(".outcome"))
    == ["After a fire that costs $5,000, the renewal pays $2,500 more."]
}

test "a lifted exclusion, joined deductibles and looser coinsurance are each one improvement" {
  (full, short) = (insured(), insured(on_shop: 800_000))
  (comparison, gain) = each(
    (
      business_with(full + [exclusion(20, on: [stock], perils: [:flood])], full),
      "Exclusion 20 No longer excluded Flood, $400,000 Stock +$400,000",
    ),
    (
      business_with(
        full + [flat(20, 5000, on: [building]), flat(21, 5000, on: [stock])],
        full + [flat(22, 5000, on: [building, stock])],
      ),
      "Deductible 22 Fewer deductibles Fire, $18,000 Shop and Stock +$5,000",
    ),
    (
      business_with(
        short + [coinsurance(20, 100, on: [building])],
        short + [coinsurance(20, 80, on: [building])],
      ),
      "Coinsurance Looser coinsurance Fire, $800,000 Shop +$160,000",
    ),
  )
  tab = open_with(comparison)
  expect headline_of(tab) == "The renewal costs the same. No cuts were found."
  expect report_rows(tab, ".gains") == [gain]
}

// What each policy pays for a fire that does $100,000 of damage to each of these items.
fn fire_pays(tab: BrowserTab, struck: [Str]) -> List<Text> {
  tab.click("Losses")
  tab.type("Peril", "Fire")
  for item in ["Shop", "Stock", "Income"] {
    tab.type("Damage to {item}", if struck.has(item) { "100k" } else { "" })
  }

  tab.texts(css(".own-loss .figure.total"))
}

test "a percentage that's only the larger deductible for several items together is a cut" {
  kept = insured() + [flat(20, 25_000)]
  tab = open_with(business_with(kept, kept + [of_value(21, 200)]))
  expect change_rows(tab) == ["Deductible 21 −$17,000 Higher deductible To decide"]
  expect tab.texts(css(".before-after .term-amount")) == ["$25,000", "2% of value"]
  expect fire_pays(tab, ["Shop", "Stock", "Income"]) == ["$275,000", "$258,000"]
  expect fire_pays(tab, ["Stock"]) == ["$75,000", "$75,000"]
}

test "an item with a narrower deductible doesn't count toward a broader one's percentage" {
  kept = insured() + [flat(20, 25_000), flat(22, 0, on: [income])]
  tab = open_with(business_with(kept, kept + [of_value(21, 200)]))
  expect change_rows(tab) == ["Deductible 21 −$3,000 Higher deductible To decide"]
  expect fire_pays(tab, ["Shop", "Stock", "Income"]) == ["$275,000", "$272,000"]
}

test "a flat deductible beside a percentage is only taken where it's the larger for the whole loss" {
  kept = insured() + [of_value(20, 200)]
  tab = open_with(business_with(kept, kept + [flat(21, 15_000)]))
  expect fire_pays(tab, ["Shop", "Stock"]) == ["$172,000", "$172,000"]
  expect fire_pays(tab, ["Shop", "Stock", "Income"]) == ["$258,000", "$258,000"]
  expect fire_pays(tab, ["Stock"]) == ["$92,000", "$85,000"]
  expect change_rows(tab) == ["Deductible 21 −$7,000 Higher deductible To decide"]
}

// Reads the terms on each side of the one cut, which have to be the same in the report.
fn terms_of_cut(tab: BrowserTab) -> List<Text> {
  tab.click("Client report")
  in_report = tab.texts(css(".case .before-after .terms"))
  tab.click("Changes")
  expect tab.texts(css(".before-after .terms")) == in_report
  in_report
}

fn without_flood() -> List<Term> {
  var terms = insured()
  terms[0].scope.perils = Peril.all.filter(peril => peril != :flood)
  terms
}

const any_peril = "Building $1,000,000 Any peril · Shop"
const but_flood = "Building $1,000,000 Any peril but flood · Shop"

test "a narrowed or widened coverage is shown against its counterpart, and a removed one isn't" {
  narrowed = open_with(business_with(insured(), without_flood()))
  expect change_rows(narrowed) == ["Building −$1,000,000 Coverage narrowed To decide"]
  expect terms_of_cut(narrowed) == [any_peril, but_flood]

  widened = open_with(business_with(without_flood(), insured()))
  expect change_rows(widened) == ["Building +$1,000,000 Coverage widened"]
  expect widened.texts(css(".before-after .terms")) == [but_flood, any_peril]

  removed = open_with(business_with(insured(), insured()[1..]))
  expect change_rows(removed) == ["Building −$1,000,000 Coverage removed To decide"]
  expect terms_of_cut(removed) == [any_peril, "No such term"]
}

test "a coverage that loses an item is shown against its counterpart" {
  property = named(10, "Property", 1_400_000, on: [building, stock])
  tab = open_with(
    business_with([property, insured()[2]], [named(10, "Property", 1_400_000), insured()[2]])
  )
  expect change_rows(tab) == ["Property −$400,000 Coverage narrowed To decide"]
  expect terms_of_cut(tab)
    == ["Property $1,400,000 Any peril · Shop and Stock", "Property $1,400,000 Any peril · Shop"]
}

test "a narrowed coverage's draft adds what was lost, and leaves its counterpart in force" {
  tab = open_with(business_with(insured(), without_flood()))
  tab.click("Price an option")
  buy(tab, "Restore Building", "100")
  expect change_rows(tab) == ["Building $0 Coverage narrowed Restored"]
  expect terms_of_cut(tab) == [any_peril, but_flood]
  tab.click("Policies")
  expect tab.texts(css(".options .amendments")) == ["Building $1,000,000 Flood · Shop"]
}

// The stock is worth less than the deductible, and in the samples that also strike the shop the
// higher limit on income makes up for it. So only the broker's loss shows what was narrowed.
test "a narrowed coverage is shown against its counterpart when only the broker's loss pays less" {
  var narrowed = insured()
  narrowed[1].scope.perils = [:fire]
  deductible = flat(20, 5000)
  var comparison = business_with(insured(on_income: 1000) + [deductible], narrowed + [deductible])
  comparison.items[1].value = 1000
  comparison.items[2].value = 10_000_000
  amounts: List<Amount> = [
    Amount { item: building, amount: 10_000 },
    Amount { item: stock, amount: 1000 },
  ]
  comparison.own_losses = [OwnLoss { peril: :theft, amounts }]
  tab = open_with(comparison)
  expect change_rows(tab)[0] == "Contents −$1,000 Less when several items are hit To decide"
  expect terms_of_cut(tab)
    == ["Contents $400,000 Any peril · Stock", "Contents $400,000 Fire · Stock"]
}

test "a lower limit on a twin that doesn't pay is a cut to decide" {
  tab = open_with(twins_renewed_as([main_cover, less_debris]))
  expect change_rows(tab) == ["Debris removal $0 Lower limit To decide"]
  expect tab.texts(css(".before-after .term-amount")) == ["$25,000", "$1,000"]
  expect tab.is_visible("This limit is lower, though none of the sample losses pays less for it.")
  expect headline_of(tab)
    == "The renewal costs the same. It lowers a limit, though none of the sample losses pays less."
  expect tab.count(css(".headline .bad")) == 1

  expect report_rows(tab, ".summary")
    == ["Debris removal Lower limit No sample loss pays differently $0 To decide"]
  expect tab.texts(css(".case .term-amount")) == ["$25,000", "$1,000"]
}

test "a higher limit on a twin that doesn't pay is an improvement" {
  tab = open_with(swapped(twins_renewed_as([main_cover, less_debris])))
  expect change_rows(tab) == ["Debris removal $0 Higher limit"]
  expect tab.texts(css(".before-after .term-amount")) == ["$1,000", "$25,000"]
  expect headline_of(tab) == "The renewal costs the same. No cuts were found."
}

test "a higher limit on a canceled coverage is an improvement" {
  tab = open_with(flood_limits(100_000, 500_000))
  expect change_rows(tab) == ["Flood $0 Higher limit"]
  expect headline_of(tab).ends_with("No cuts were found.")
}

test "a canceled coverage's lower limit is still a cut when the renewal lifts the exclusion" {
  var comparison = flood_limits(500_000, 100_000)
  comparison.renewal.terms.retain(term => term.rule != :exclusion)
  tab = open_with(comparison)
  expect change_rows(tab)
    == ["Flood $0 Lower limit To decide", "Exclusion 20 +$800,000 No longer excluded"]
  expect report_rows(tab, ".gains")
    == ["Exclusion 20 No longer excluded Flood, $2,100,000 Shop, Stock and Income +$800,000"]
}

test "an unchanged limit isn't a cut for paying in place of a removed coverage" {
  tab = open_with(twins_renewed_as([debris]))
  expect change_rows(tab) == ["Building −$975,000 Coverage removed To decide"]
  expect pairs(tab)
    == ["Building: Removed −$1,000,000", "Debris removal, Debris removal: Unchanged $0"]
  expect headline_of(tab).ends_with("After a fire that costs $1,000,000, it pays $975,000 less.")
}
