// The notes beside a term on the Policies tab.
import test_tabs { BrowserTab, css }
import ../rules/fixtures {
  building, business_with, cash_value, coinsurance, comparing, coverage, debris, exclusion,
  flood_limits, income, insured, main_cover, named, option, shop, stock, twins_renewed_as,
}
import ../rules/terms { Item, Term }
import ./helpers {
  add_item, change_rows, edit_field, headline_of, noted_in, open_at, open_policies, open_with,
}

with test_tabs

test "a twin that doesn't pay says so, in the policy where it has a twin" {
  tab = open_with(twins_renewed_as([debris]))
  expect noted_in(tab, ".policy.expiring", :idle_twin) == ["Debris removal"]
  expect tab.texts(css(".idle_twin")) == [
    "Another coverage pays for the same perils and items, so this one pays nothing in the examples until it has an item of its own.",
  ]

  add_item(tab, "Rubble", "50k")
  tab.click("Expiring policy: edit Debris removal")
  tab.click(css("dialog label", text: "Rubble"))
  tab.click(css("dialog label", text: "Shop"))
  tab.click("Save")
  expect tab.count(css(".idle_twin")) == 0
}

test "only the twins in force are said to pay nothing, whatever brings them" {
  var comparison = twins_renewed_as([main_cover, debris])
  comparison.renewal.endorsements = [
    Endorsement { id: 20, name: "Codes", deletes: [11], adds: [named(21, "Ordinance", 100_000)] },
  ]
  adds: List<Term> = [named(31, "Premises", 2_000_000), named(32, "Cleanup", 5000)]
  comparison.options = [option(30, adds, price: 100, name: "More")]
  tab = open_with(comparison)
  expect noted_in(tab, ".policy.renewal", :idle_twin) == ["Ordinance"]
    and noted_in(tab, ".options", :idle_twin).is_empty()

  tab.click("Choose More")
  expect noted_in(tab, ".policy.renewal", :idle_twin) == ["Building", "Ordinance"]
  expect noted_in(tab, ".options", :idle_twin) == ["Cleanup"]
}

test "a coverage that an exclusion cancels says so, and names the exclusion" {
  tab = open_with(flood_limits(500_000, 100_000))
  expect noted_in(tab, ".policy.expiring", :canceled) == ["Flood"]
  expect noted_in(tab, ".policy.renewal", :canceled) == ["Flood"]
  expect tab.texts(css(".policy.renewal .canceled"))
    == ["This pays nothing in the examples, as all that it covers is excluded. See “Exclusion 20”."]
}

test "a coverage isn't canceled by an exclusion that's deleted, or that spares one of its items" {
  var lifted = flood_limits(500_000, 100_000)
  lifted.expiring.endorsements = [Endorsement { id: 30, name: "Flood back", deletes: [20] }]
  lifted.renewal.endorsements = lifted.expiring.endorsements
  (comparison, loss, cut) = each(
    (lifted, "$500,000", "$400,000"),
    (flood_limits(500_000, 100_000, excluded: [building]), "$400,000", "$300,000"),
  )
  tab = open_with(comparison)
  expect change_rows(tab) == ["Flood −{cut} Lower limit To decide"]
  expect headline_of(tab).ends_with("After a flood that costs {loss}, it pays {cut} less.")
  expect noted_in(tab, ".policies", :canceled).is_empty()
}

test "the renewal's coverage is only canceled until an option that deletes the exclusion is chosen" {
  var comparison = flood_limits(500_000, 500_000)
  comparison.options = [option(30, [], deletes: [20], price: 100, name: "Flood back")]
  tab = open_with(comparison)
  expect noted_in(tab, ".policy.renewal", :canceled) == ["Flood"]
  tab.click("Choose Flood back")
  expect noted_in(tab, ".policy.renewal", :canceled).is_empty()
  expect noted_in(tab, ".policy.expiring", :canceled) == ["Flood"]
}

test "a narrow coverage says that it pays in place of a larger one, while it's in force" {
  owned: List<Item> = [shop(), Item { id: stock, name: "Stock", value: 300_000 }]
  renewal: List<Term> = [named(10, "Blanket", 1_300_000, on: [building, stock]), debris]
  spoilage = option(20, [named(21, "Spoilage", 5000, on: [stock])], price: 100)
  tab = open_with(comparing(owned, [], renewal, options: [spoilage]))
  expect noted_in(tab, ".policy.renewal", :in_place) == ["Debris removal"]
  expect tab.texts(css(".in_place"))
    == ["Where both apply, this pays in place of Blanket, and not on top of it."]

  tab.click("Choose Option 20")
  expect noted_in(tab, ".options", :in_place) == ["Spoilage"]
}

test "the bakery's spoilage pays in place of its business personal property" {
  tab = open_at("Policies")
  expect noted_in(tab, ".policy.expiring", :in_place) == ["Spoilage"]
  expect tab.texts(css(".in_place"))
    == ["Where both apply, this pays in place of Business personal property, and not on top of it."]
}

test "a clause has a warning beside it if it brings a penalty, or finds no depreciation" {
  clauses: List<Term> = [cash_value(11), coinsurance(12, 80)]
  tab = open_policies(
    [shop()],
    clauses + [named(10, "Building", 1_000_000)],
    clauses + [named(10, "Building", 600_000)],
  )
  tab.click("Policies")
  no_depreciation = "Shop has no depreciation, so this takes nothing off it in the examples."
  expect tab.texts(css(".policy.expiring .clause")) == [no_depreciation]
  expect tab.texts(css(".policy.renewal .clause")) == [
    no_depreciation,
    "This brings a penalty, as Building has $600,000 against a required $800,000.",
  ]

  edit_field(tab, "Edit item Shop", "Depreciation", "25")
  tab.click("Policies")
  expect tab.count(css(".clause")) == 0
}

// Goes to the Policies tab, and reads the notes beside one of the renewal's terms, in order.
fn notes_on(tab: BrowserTab, name: Str) -> List<Text> {
  tab.click("Policies")
  tab.texts(css("[aria-label='Renewal: edit {name}'] > small"))
}

test "a canceled coverage no longer pays in place of another, and a canceled twin has both notes" {
  renewal: List<Term> = [
    named(20, "Blanket", 2_100_000, on: [building, stock, income]),
    Term { ..coverage(21, 50_000, [stock], perils: [:outage]), name: "Spoilage" },
    Term { ..coverage(22, 10_000, [stock], perils: [:outage]), name: "Food" },
  ]
  twin = "Another coverage pays for the same perils and items, so this one pays nothing in the examples until it has an item of its own."
  in_place = "Where both apply, this pays in place of Blanket, and not on top of it."
  canceled =
    "This pays nothing in the examples, as all that it covers is excluded. See “Exclusion 23”."

  tab = open_with(business_with(insured(), renewal))
  expect notes_on(tab, "Spoilage") == [in_place] and notes_on(tab, "Food") == [twin]
  expect notes_on(tab, "Blanket").is_empty()

  excluded = open_with(business_with(insured(), renewal + [exclusion(23, perils: [:outage])]))
  expect notes_on(excluded, "Spoilage") == [canceled]
  expect notes_on(excluded, "Food") == [twin, canceled]
  expect notes_on(excluded, "Blanket").is_empty()
}
