import test_tabs { css }
import ../rules/bakery { bakery }
import ../rules/comparison { Comparison }
import ../rules/fixtures {
  building, business_with, coverage, debris, income, insured, main_cover, named, stock, swapped,
  twins_renewed_as,
}
import ../rules/policy { Endorsement, Policy }
import ../rules/terms { Item, Term }
import ./helpers { change_rows, headline_of, open_with, pairs, report_rows }

with test_tabs

test "a coverage that's dropped from beside a larger one is removed, and is a cut to decide" {
  tab = open_with(twins_renewed_as([main_cover]))
  shown: List<Text> = ["Debris removal: Removed −$25,000", "Building, Building: Unchanged $0"]
  expect pairs(tab) == shown
  expect change_rows(tab) == ["Debris removal $0 Coverage removed To decide"]
  expect tab.texts(css(".headline")) == [
    "The renewal costs the same. It drops a coverage, though none of the sample losses pays less.",
  ]

  tab.click("Client report")
  expect pairs(tab) == shown
  expect tab.texts(css(".summary tbody tr"))
    == ["Debris removal Coverage removed No sample loss pays differently $0 To decide"]
  expect tab.texts(css(".case h4")) == ["1. Debris removal Coverage removed To decide"]

  tab.click("Losses")
  tab.type("Peril", "Fire")
  tab.type("Damage to Shop", "1m")
  tab.click("Add to the report")
  tab.click("Client report")
  expect tab.has_text(css(".case.own"), "a fire")
  expect tab.texts(css(".case.own .figure.total")) == ["$1,000,000", "$1,000,000"]
}

test "twins pair by name, in any case" {
  tab = open_with(twins_renewed_as([]))
  tab.click("Policies")
  tab.click("Start from a copy of the expiring terms")
  expect change_rows(tab).is_empty()
  expect pairs(tab)
    == ["Building, Building: Unchanged $0", "Debris removal, Debris removal: Unchanged $0"]

  tab.click("Policies")
  tab.click("Renewal: edit Debris removal")
  tab.type("Name", "DEBRIS REMOVAL")
  tab.type("Limit", "10k")
  tab.click("Save")
  tab.click("Changes")
  expect pairs(tab)
    == ["Building, Building: Unchanged $0", "Debris removal, DEBRIS REMOVAL: Lower limit −$15,000"]
}

test "with no name in common, only the twins that pay are paired" {
  tab = open_with(twins_renewed_as([
    named(20, "Premises", 1_000_000), named(21, "Pollutant cleanup", 25_000),
  ]))
  expect pairs(tab) == [
    "Debris removal: Removed −$25,000",
    "Pollutant cleanup: Added +$25,000",
    "Building, Premises: Renamed $0",
  ]
  expect change_rows(tab)
    == ["Debris removal $0 Coverage removed To decide", "Pollutant cleanup $0 Coverage added"]
}

test "a twin that an endorsement brings is added" {
  var comparison = twins_renewed_as([main_cover, debris])
  comparison.renewal.endorsements = [
    Endorsement { id: 20, name: "Codes", adds: [named(21, "Ordinance or law", 100_000)] },
  ]
  tab = open_with(comparison)
  expect pairs(tab) == [
    "Ordinance or law: Added +$100,000",
    "Building, Building: Unchanged $0",
    "Debris removal, Debris removal: Unchanged $0",
  ]
  expect change_rows(tab) == ["Ordinance or law $0 Coverage added"]

  expect report_rows(tab, ".gains")
    == ["Ordinance or law Coverage added No sample loss pays differently $0"]
}

test "of two equal twins the one that's gone is removed, whichever was entered first" {
  papers = named(10, "Valuable papers", 25_000)
  accounts = named(11, "Accounts receivable", 25_000)
  tab = open_with(Comparison {
    items: [Item { id: building, name: "Records", value: 40_000 }],
    expiring: Policy {
      terms: if each(true, false) { [papers, accounts] } else { [accounts, papers] },
    },
    renewal: Policy { terms: [accounts] },
  })

  expect pairs(tab) == [
    "Valuable papers: Removed −$25,000",
    "Accounts receivable, Accounts receivable: Unchanged $0",
  ]
  expect change_rows(tab) == ["Valuable papers $0 Coverage removed To decide"]
}

test "a dropped twin leaves the bakery's other pairs and its headline as they were" {
  var comparison = bakery()
  comparison.expiring.terms.push(named(19, "Extra expense", 50_000, on: [comparison.items[3].id]))
  tab = open_with(comparison)
  expect pairs(tab) == [
    "Outdoor signs: Removed −$2,500",
    "Extra expense: Removed −$50,000",
    "Spoilage: Removed −$50,000",
    "Data restoration: Added +$25,000",
    "Building, Business personal property, Blanket property: Merged −$300,000",
    "Business income, Time element: Renamed $0",
  ]
  expect tab.texts(css(".progress")) == ["0 of 7 decided"]
  expect change_rows(tab)[6] == "Extra expense $0 Coverage removed To decide"
  expect tab.texts(css(".headline")) == [
    "The renewal costs $4,500 less. After a flood that costs $2,200,000, it pays $500,000 less.",
  ]
}

// Each has a row of its own, besides being what's left of the blanket's lower limit.
test "coverages that an option takes away are each listed as removed" {
  var comparison = bakery()
  comparison.options[1].endorsement.adds.clear()
  comparison.choose(53, true)
  tab = open_with(comparison)
  expect pairs(tab)[..2]
    == ["Building: Removed −$2,400,000", "Business personal property: Removed −$1,200,000"]
  expect change_rows(tab)[6..8] == [
    "Building −$2,395,000 Coverage removed To decide",
    "Business personal property −$1,195,000 Coverage removed To decide",
  ]

  expect report_rows(tab, ".summary").count(row => row.contains("Coverage removed")) == 4
}

// The bakery's signs can only be lost to wind and vandalism.
test "a dropped coverage isn't paired with one for a peril that can't damage its item" {
  var comparison = bakery()
  breakdown = coverage(99, 900_000, [2, 5], perils: [:breakdown])
  comparison.renewal.terms.push(Term { ..breakdown, name: "Equipment breakdown" })
  tab = open_with(comparison)
  expect pairs(tab)[0] == "Outdoor signs: Removed −$2,500"
  expect change_rows(tab).has("Outdoor signs −$2,500 Coverage removed To decide")
}

fn merged_into_twins() -> Comparison {
  var comparison = twins_renewed_as([
    named(10, "Building", 1_300_000, on: [building, stock]),
    named(11, "Debris removal", 25_000, on: [building, stock]),
  ])
  comparison.items.push(Item { id: stock, name: "Stock", value: 300_000 })
  comparison.expiring.terms.push(named(12, "Stock", 300_000, on: [stock]))
  comparison
}

test "a coverage that's merged into the twin that pays isn't removed" {
  tab = open_with(merged_into_twins())
  expect pairs(tab).sorted()
    == ["Building, Stock, Building: Merged $0", "Debris removal, Debris removal: Scope changed $0"]
  expect headline_of(tab) == "The renewal costs the same. No cuts were found."
}

test "a coverage that's split from the twin that pays isn't added" {
  tab = open_with(swapped(merged_into_twins()))
  expect pairs(tab).sorted()
    == ["Building, Building, Stock: Split $0", "Debris removal, Debris removal: Scope changed $0"]
  expect change_rows(tab).is_empty()
}

test "coverages that trade an item are one regrouped row, and the limit that's now shared is the cut" {
  tab = open_with(
    business_with(
      [named(20, "Property", 1_400_000, on: [building, stock]), insured()[2]],
      [insured()[0], named(21, "Stock and income", 1_000_000, on: [stock, income])],
    )
  )
  expect pairs(tab) == ["Property, Earnings, Building, Stock and income: Regrouped −$100,000"]
  expect report_rows(tab, ".summary")
    == ["Stock and income Limit now shared Fire, $1,100,000 Stock and Income −$100,000 To decide"]
}
