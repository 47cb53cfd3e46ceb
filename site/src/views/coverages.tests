import test_tabs { BrowserTab, css }
import ../rules/bakery { bakery }
import ../rules/comparison { Comparison }
import ../rules/fixtures {
  building, coverage, debris, exclusion, flood_limits, less_debris, main_cover, named, option,
  stock, swapped, twins_renewed_as,
}
import ../rules/policy { Endorsement, Policy }
import ../rules/terms { Item, Term }
import ./helpers {
  add_item, buy, change_rows, edit_field, headline_of, noted_in, open_with, pairs, report_rows,
}

with test_tabs

test "a coverage that's dropped from beside a larger one is removed, and is a cut to decide" {
  tab = open_with(twins_renewed_as([main_cover]))
  shown: List<Text> = ["Debris removal: Removed −$25,000", "Building, Building: Unchanged $0"]
  expect pairs(tab) == shown
  expect change_rows(tab) == ["Debris removal $0 Coverage removed To decide"]
  expect tab.texts(css(".headline")) == [
    "The renewal costs the same. It drops a coverage, though none of the sample losses pays less.",
  ]

  tab.click("Client report")
  expect pairs(tab) == shown
  expect tab.texts(css(".summary tbody tr"))
    == ["Debris removal Coverage removed No sample loss pays differently $0 To decide"]
  expect tab.texts(css(".case h4")) == ["1. Debris removal Coverage removed To decide"]

  tab.click("Losses")
  tab.type("Peril", "Fire")
  tab.type("Damage to Shop", "1m")
  tab.click("Add to the report")
  tab.click("Client report")
  expect tab.has_text(css(".case.own"), "a fire")
  expect tab.texts(css(".case.own .figure.total")) == ["$1,000,000", "$1,000,000"]
}

test "a drafted option restores a dropped twin" {
  tab = open_with(twins_renewed_as([main_cover]))
  tab.click("Price an option")
  buy(tab, "Restore Debris removal", "100")
  expect change_rows(tab) == ["Debris removal $0 Coverage removed Restored"]
  expect pairs(tab)
    == ["Building, Building: Unchanged $0", "Debris removal, Debris removal: Unchanged $0"]
}

test "twins pair by name, in any case" {
  tab = open_with(twins_renewed_as([]))
  tab.click("Policies")
  tab.click("Start from a copy of the expiring terms")
  expect change_rows(tab).is_empty()
  expect pairs(tab)
    == ["Building, Building: Unchanged $0", "Debris removal, Debris removal: Unchanged $0"]

  tab.click("Policies")
  tab.click("Renewal: edit Debris removal")
  tab.type("Name", "DEBRIS REMOVAL")
  tab.type("Limit", "10k")
  tab.click("Save")
  tab.click("Changes")
  expect pairs(tab)
    == ["Building, Building: Unchanged $0", "Debris removal, DEBRIS REMOVAL: Lower limit −$15,000"]
}

test "with no name in common, only the twins that pay are paired" {
  tab = open_with(twins_renewed_as([
    named(20, "Premises", 1_000_000), named(21, "Pollutant cleanup", 25_000),
  ]))
  expect pairs(tab) == [
    "Debris removal: Removed −$25,000",
    "Pollutant cleanup: Added +$25,000",
    "Building, Premises: Renamed $0",
  ]
  expect change_rows(tab)
    == ["Debris removal $0 Coverage removed To decide", "Pollutant cleanup $0 Coverage added"]
}

test "a twin that an endorsement brings is added" {
  var comparison = twins_renewed_as([main_cover, debris])
  comparison.renewal.endorsements = [
    Endorsement { id: 20, name: "Codes", adds: [named(21, "Ordinance or law", 100_000)] },
  ]
  tab = open_with(comparison)
  expect pairs(tab) == [
    "Ordinance or law: Added +$100,000",
    "Building, Building: Unchanged $0",
    "Debris removal, Debris removal: Unchanged $0",
  ]
  expect change_rows(tab) == ["Ordinance or law $0 Coverage added"]

  expect report_rows(tab, ".gains")
    == ["Ordinance or law Coverage added No sample loss pays differently $0"]
}

test "of two equal twins the one that's gone is removed, whichever was entered first" {
  papers = named(10, "Valuable papers", 25_000)
  accounts = named(11, "Accounts receivable", 25_000)
  tab = open_with(Comparison {
    items: [Item { id: building, name: "Records", value: 40_000 }],
    expiring: Policy {
      terms: if each(true, false) { [papers, accounts] } else { [accounts, papers] },
    },
    renewal: Policy { terms: [accounts] },
  })

  expect pairs(tab) == [
    "Valuable papers: Removed −$25,000",
    "Accounts receivable, Accounts receivable: Unchanged $0",
  ]
  expect change_rows(tab) == ["Valuable papers $0 Coverage removed To decide"]
}

test "a dropped twin leaves the bakery's other pairs and its headline as they were" {
  var comparison = bakery()
  comparison.expiring.terms.push(named(19, "Extra expense", 50_000, on: [comparison.items[3].id]))
  tab = open_with(comparison)
  expect pairs(tab) == [
    "Outdoor signs: Removed −$2,500",
    "Extra expense: Removed −$50,000",
    "Spoilage: Removed −$50,000",
    "Data restoration: Added +$25,000",
    "Building, Business personal property, Blanket property: Merged −$300,000",
    "Business income, Time element: Renamed $0",
  ]
  expect tab.texts(css(".progress")) == ["0 of 7 decided"]
  expect change_rows(tab)[6] == "Extra expense $0 Coverage removed To decide"
  expect tab.texts(css(".headline")) == [
    "The renewal costs $4,500 less. After a flood that costs $2,200,000, it pays $500,000 less.",
  ]
}

test "a twin that doesn't pay says so, in the policy where it has a twin" {
  tab = open_with(twins_renewed_as([debris]))
  expect noted_in(tab, ".policy.expiring", ".idle") == ["Debris removal"]
  expect tab.texts(css(".idle")) == [
    "Another coverage pays for the same perils and items, so this one pays nothing in the examples until it has an item of its own.",
  ]

  add_item(tab, "Rubble", "50k")
  tab.click("Expiring policy: edit Debris removal")
  tab.click(css("dialog label", text: "Rubble"))
  tab.click(css("dialog label", text: "Shop"))
  tab.click("Save")
  expect tab.count(css(".idle")) == 0
}

test "only the twins in force are said to pay nothing, whatever brings them" {
  var comparison = twins_renewed_as([main_cover, debris])
  comparison.renewal.endorsements = [
    Endorsement { id: 20, name: "Codes", deletes: [11], adds: [named(21, "Ordinance", 100_000)] },
  ]
  adds: List<Term> = [named(31, "Premises", 2_000_000), named(32, "Cleanup", 5000)]
  comparison.options = [option(30, adds, price: 100, name: "More")]
  tab = open_with(comparison)
  expect noted_in(tab, ".policy.renewal", ".idle") == ["Ordinance"]
    and noted_in(tab, ".options", ".idle").is_empty()

  tab.click("Choose More")
  expect noted_in(tab, ".policy.renewal", ".idle") == ["Building", "Ordinance"]
  expect noted_in(tab, ".options", ".idle") == ["Cleanup"]
}

// These used to be shown only as what was left of the blanket's lower limit.
test "coverages that an option takes away are each listed as removed" {
  var comparison = bakery()
  comparison.options[1].endorsement.adds.clear()
  comparison.choose(53, true)
  tab = open_with(comparison)
  expect pairs(tab)[..2]
    == ["Building: Removed −$2,400,000", "Business personal property: Removed −$1,200,000"]
  expect change_rows(tab)[6..8] == [
    "Building −$2,395,000 Coverage removed To decide",
    "Business personal property −$1,195,000 Coverage removed To decide",
  ]

  expect report_rows(tab, ".summary").count(row => row.contains("Coverage removed")) == 4
}

test "the headline tells of a coverage that only an option takes away" {
  var comparison = twins_renewed_as([main_cover])
  comparison.expiring.terms = [main_cover]
  comparison.options = [option(20, [exclusion(21)], deletes: [10], is_chosen: true)]
  tab = open_with(comparison)
  expect tab.texts(css(".headline .bad"))
    == ["After a fire that costs $1,000,000, it pays $1,000,000 less."]
  expect tab.texts(css(".before-after .term-name")) == ["Building", "Exclusion 21"]
}

// The bakery's signs can only be lost to wind and vandalism.
test "a dropped coverage isn't paired with one for a peril that can't damage its item" {
  var comparison = bakery()
  breakdown = coverage(99, 900_000, [2, 5], perils: [:breakdown])
  comparison.renewal.terms.push(Term { ..breakdown, name: "Equipment breakdown" })
  tab = open_with(comparison)
  expect pairs(tab)[0] == "Outdoor signs: Removed −$2,500"
  expect change_rows(tab).has("Outdoor signs −$2,500 Coverage removed To decide")
}

test "a lower limit on a twin that doesn't pay is a cut to decide" {
  tab = open_with(twins_renewed_as([main_cover, less_debris]))
  expect change_rows(tab) == ["Debris removal $0 Lower limit To decide"]
  expect tab.texts(css(".before-after .term-amount")) == ["$25,000", "$1,000"]
  expect tab.is_visible("This limit is lower, though none of the sample losses pays less for it.")
  expect headline_of(tab)
    == "The renewal costs the same. It lowers a limit, though none of the sample losses pays less."
  expect tab.count(css(".headline .bad")) == 1

  expect report_rows(tab, ".summary")
    == ["Debris removal Lower limit No sample loss pays differently $0 To decide"]
  expect tab.texts(css(".case .term-amount")) == ["$25,000", "$1,000"]
}

test "a higher limit on a twin that doesn't pay is an improvement" {
  tab = open_with(swapped(twins_renewed_as([main_cover, less_debris])))
  expect change_rows(tab) == ["Debris removal $0 Higher limit"]
  expect tab.texts(css(".before-after .term-amount")) == ["$1,000", "$25,000"]
  expect headline_of(tab) == "The renewal costs the same. No cuts were found."
}

test "a twin's lower limit stays accepted until it falls further, and its draft restores it" {
  tab = open_with(twins_renewed_as([main_cover, less_debris]))
  tab.click("Accept this cut")
  for (limit, status) in [("2,000", "Accepted"), ("500", "To decide")] {
    edit_field(tab, "Renewal: edit Debris removal", "Limit", limit)
    expect change_rows(tab) == ["Debris removal $0 Lower limit {status}"]
  }

  tab.click("Price an option")
  expect tab.value("Limit") == "$25,000"
  buy(tab, "Restore Debris removal", "100")
  expect change_rows(tab) == ["Debris removal $0 Lower limit Restored"]
  expect pairs(tab)
    == ["Building, Building: Unchanged $0", "Debris removal, Debris removal: Unchanged $0"]
}

fn merged_into_twins() -> Comparison {
  var comparison = twins_renewed_as([
    named(10, "Building", 1_300_000, on: [building, stock]),
    named(11, "Debris removal", 25_000, on: [building, stock]),
  ])
  comparison.items.push(Item { id: stock, name: "Stock", value: 300_000 })
  comparison.expiring.terms.push(named(12, "Stock", 300_000, on: [stock]))
  comparison
}

test "a coverage that's merged into the twin that pays isn't removed" {
  tab = open_with(merged_into_twins())
  expect pairs(tab).sorted()
    == ["Building, Stock, Building: Merged $0", "Debris removal, Debris removal: Scope changed $0"]
  expect headline_of(tab) == "The renewal costs the same. No cuts were found."
}

test "a coverage that's split from the twin that pays isn't added" {
  tab = open_with(swapped(merged_into_twins()))
  expect pairs(tab).sorted()
    == ["Building, Building, Stock: Split $0", "Debris removal, Debris removal: Scope changed $0"]
  expect change_rows(tab).is_empty()
}

test "an unchanged limit isn't a cut for paying in place of a removed coverage" {
  tab = open_with(twins_renewed_as([debris]))
  expect change_rows(tab) == ["Building −$975,000 Coverage removed To decide"]
  expect pairs(tab)
    == ["Building: Removed −$1,000,000", "Debris removal, Debris removal: Unchanged $0"]
  expect headline_of(tab).ends_with("After a fire that costs $1,000,000, it pays $975,000 less.")
}

test "a coverage that an exclusion cancels says so, and names the exclusion" {
  tab = open_with(flood_limits(500_000, 100_000))
  expect noted_in(tab, ".policy.expiring", ".canceled") == ["Flood"]
  expect noted_in(tab, ".policy.renewal", ".canceled") == ["Flood"]
  expect tab.texts(css(".policy.renewal .canceled"))
    == ["This pays nothing in the examples, as all that it covers is excluded. See “Exclusion 20”."]
}

test "its lower limit is a cut, which is accepted and restored as a twin's is" {
  tab = open_with(flood_limits(500_000, 100_000))
  expect change_rows(tab) == ["Flood $0 Lower limit To decide"]
  expect tab.texts(css(".before-after .term-amount")) == ["$500,000", "$100,000"]
  expect headline_of(tab)
    .ends_with("It lowers a limit, though none of the sample losses pays less.")

  tab.click("Accept this cut")
  for (limit, status) in [("200k", "Accepted"), ("50k", "To decide")] {
    edit_field(tab, "Renewal: edit Flood", "Limit", limit)
    expect change_rows(tab) == ["Flood $0 Lower limit {status}"]
  }

  tab.click("Price an option")
  expect tab.value("Limit") == "$500,000"
  buy(tab, "Restore Flood", "100")
  expect change_rows(tab) == ["Flood $0 Lower limit Restored"]
}

test "its higher limit is an improvement" {
  tab = open_with(flood_limits(100_000, 500_000))
  expect change_rows(tab) == ["Flood $0 Higher limit"]
  expect headline_of(tab).ends_with("No cuts were found.")
}

test "a coverage isn't canceled by an exclusion that's deleted, or that spares one of its items" {
  var lifted = flood_limits(500_000, 100_000)
  lifted.expiring.endorsements = [Endorsement { id: 30, name: "Flood back", deletes: [20] }]
  lifted.renewal.endorsements = lifted.expiring.endorsements
  (comparison, loss, cut) = each(
    (lifted, "$500,000", "$400,000"),
    (flood_limits(500_000, 100_000, excluded: [building]), "$400,000", "$300,000"),
  )
  tab = open_with(comparison)
  expect change_rows(tab) == ["Flood −{cut} Lower limit To decide"]
  expect headline_of(tab).ends_with("After a flood that costs {loss}, it pays {cut} less.")
  expect noted_in(tab, ".policies", ".canceled").is_empty()
}

test "the renewal's coverage is only canceled until an option that deletes the exclusion is chosen" {
  var comparison = flood_limits(500_000, 500_000)
  comparison.options = [option(30, [], deletes: [20], price: 100, name: "Flood back")]
  tab = open_with(comparison)
  expect noted_in(tab, ".policy.renewal", ".canceled") == ["Flood"]
  tab.click("Choose Flood back")
  expect noted_in(tab, ".policy.renewal", ".canceled").is_empty()
  expect noted_in(tab, ".policy.expiring", ".canceled") == ["Flood"]
}
