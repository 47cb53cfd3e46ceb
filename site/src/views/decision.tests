import test_tabs { css, open_tab }
import ../rules/comparison { Comparison }
import ../rules/fixtures {
  building, cash_value, coinsurance, flood_limits, items, less_debris, main_cover, named, shop,
  stock, twins_renewed_as,
}
import ../rules/policy { Endorsement, Policy }
import ../rules/terms { Item, Term }
import ./helpers {
  buy, change_rows, edit_field, headline_of, open_policies, open_with, pairs, statuses,
}

with test_tabs

test "an option restores its cut, raises the premium, and leaves the next worst in the headline" {
  tab = open_tab("/")
  expect tab.texts(css(".option small"))
    == ["$1,900 a year. By itself, it pays $434,000 more in the example."]
  tab.click("Separate flood limit for income")
  expect statuses(tab)[..2] == ["Restored", "To decide"]
  expect tab.texts(css(".headline"))
    == ["The renewal costs $2,600 less. After a fire that costs $3,600,000, it pays $295,000 less."]
  expect tab.texts(css(".premiums .renewal dd")) == ["$28,800", "With $1,900 of options"]
  expect tab.texts(css(".worked .figure.total")) == ["$2,000,000", "$1,500,000", "$1,934,000"]
  expect tab.count(css("polyline.quoted")) == 1

  tab.click("Separate flood limit for income")
  expect statuses(tab)[0] == "To decide" and tab.count(css("polyline.quoted")) == 0
}

test "a cheaper option replaces its alternative, and what's left still needs a decision" {
  tab = open_tab("/")
  tab.click("Higher deductible: Flood deductible")
  tab.click("Flat $25,000 flood deductible")
  tab.click("Flat $75,000 flood deductible")
  expect not tab.is_checked("Flat $25,000 flood deductible")
  expect tab.texts(css(".premiums .renewal dd"))[0] == "$27,500"
  expect statuses(tab)[2] == "Partly restored"
  expect tab.texts(css(".standing"))
    == ["With “Flood deductible” at $75,000, the renewal can still pay $50,000 less."]
  tab.click("Accept the rest")
  expect statuses(tab)[2] == "Accepted"

  // What was accepted was the smaller cut.
  tab.click("Flat $75,000 flood deductible")
  expect statuses(tab)[2] == "To decide"
}

test "an accepted cut stays in the headline, outlasts a reload, and can be reopened" {
  tab = open_tab("/")
  tab.click("Accept this cut")
  tab.reload()
  expect statuses(tab)[0] == "Accepted" and tab.texts(css(".progress")) == ["1 of 6 decided"]
  expect tab.has_text(css(".headline"), "it pays $500,000 less")
  tab.click("Reopen")
  expect tab.texts(css(".progress")) == ["0 of 6 decided"]
}

test "a decision can be undone and redone" {
  tab = open_tab("/")
  expect tab.is_disabled("Undo")
  tab.click("Accept this cut")
  tab.press("control+z")
  expect statuses(tab)[0] == "To decide"
  tab.click("Redo")
  expect statuses(tab)[0] == "Accepted"
}

test "two tabs keep each other's decisions, and neither can undo the other's" {
  first = open_tab("/")
  second = open_tab("/")
  first.click("Accept this cut")
  second.click("Coverage removed: Spoilage")
  second.click("Spoilage to $50,000")
  expect statuses(first) == statuses(second) and first.texts(css(".progress")) == ["2 of 6 decided"]
  expect first.is_disabled("Undo")
}

test "an option is drafted for a cut that has none, and only needs its price" {
  tab = open_tab("/")
  tab.click("Coverage removed: Outdoor signs")
  expect tab.is_visible("No option has been priced for this.")
  tab.click("Price an option")
  expect tab.value("Limit") == "$2,500"
  buy(tab, "Restore Outdoor signs", "45")
  expect statuses(tab)[5] == "Restored" and tab.texts(css(".premiums .renewal dd"))[0] == "$26,945"
  expect tab.texts(css(".coverages .badge")).count(badge => badge == "Removed") == 1
}

test "a cash value clause from an endorsement is accepted, lapses as it costs more, and is deleted" {
  roof = Item { id: 2, name: "Roof", value: 200_000, depreciation: 50 }
  policy = Policy { terms: [named(10, "Blanket", 1_200_000, on: [building, roof.id])] }
  endorsement = Endorsement {
    id: 11,
    name: "Roof",
    adds: [cash_value(12, on: [roof.id], perils: [:wind])],
  }

  tab = open_with(Comparison {
    items: [shop(depreciation: 30), roof],
    expiring: policy,
    renewal: Policy { ..policy, endorsements: [endorsement] },
  })

  expect headline_of(tab).ends_with("After a windstorm that costs $200,000, it pays $100,000 less.")
  tab.click("Losses")
  expect tab.texts(css("[aria-label^='Fire, ']")) == ["same", "same", "same"]

  tab.click("Changes")
  tab.click("Accept this cut")
  edit_field(tab, "Edit item Roof", "Depreciation", "40")
  expect statuses(tab) == ["Accepted"]
  edit_field(tab, "Edit item Roof", "Depreciation", "60")
  expect statuses(tab) == ["To decide"]

  tab.click("Price an option")
  expect tab.value("Title") == "Delete Cash value" and tab.count(css("dialog .added")) == 0
  buy(tab, "Delete Cash value", "300")
  expect headline_of(tab) == "The renewal costs $300 more. Every cut that was found is restored."
}

test "higher coinsurance is restored by the old percentage, and partly by one in between" {
  kept = named(10, "Building", 800_000)
  tab = open_policies([shop()], [kept, coinsurance(11, 80)], [kept, coinsurance(11, 100)])
  expect change_rows(tab) == ["Coinsurance −$160,000 Stricter coinsurance To decide"]
  expect headline_of(tab).contains("After a fire that costs $800,000")
  tab.click("Price an option")
  expect tab.value("Percentage") == "80"
  buy(tab, "Restore Coinsurance", "100")
  expect change_rows(tab) == ["Coinsurance $0 Stricter coinsurance Restored"]

  edit_field(tab, "Edit option Restore Coinsurance", "Percentage", "90")
  expect change_rows(tab) == ["Coinsurance −$88,888 Stricter coinsurance Partly restored"]
  expect tab.texts(css(".standing"))
    == ["With “Coinsurance” at 90% coinsurance, the renewal can still pay $88,888 less."]
}

test "a larger penalty's draft only deletes the clause, as the old one would take as much" {
  clause = coinsurance(12, 80, on: [building])
  tab = open_policies(
    [shop(), items[1]],
    [named(10, "Building", 800_000), named(11, "Stock", 100_000, on: [stock]), clause],
    [named(13, "Blanket", 900_000, on: [building, stock]), clause],
  )
  tab.click("Price an option")
  expect tab.value("Title") == "Delete Coinsurance" and tab.count(css("dialog .added")) == 0
  buy(tab, "Delete Coinsurance", "100")
  expect statuses(tab) == ["Restored"]
}

test "an acceptance of coinsurance that costs nothing lapses when its percentage rises" {
  terms: List<Term> = [named(10, "Building", 1_000_000)]
  tab = open_policies([shop()], terms, terms + [cash_value(11), coinsurance(12, 80)])
  tab.click("Accept this cut")
  tab.click("Stricter coinsurance: Coinsurance")
  tab.click("Accept this cut")
  tab.reload()
  expect statuses(tab) == ["Accepted", "Accepted"]
  edit_field(tab, "Renewal: edit Coinsurance", "Percentage", "90")
  expect change_rows(tab)
    == ["Cash value $0 Now at cash value Accepted", "Coinsurance $0 Stricter coinsurance To decide"]
}

test "a drafted option restores a removed twin" {
  tab = open_with(twins_renewed_as([main_cover]))
  tab.click("Price an option")
  buy(tab, "Restore Debris removal", "100")
  expect change_rows(tab) == ["Debris removal $0 Coverage removed Restored"]
  expect pairs(tab)
    == ["Building, Building: Unchanged $0", "Debris removal, Debris removal: Unchanged $0"]
}

test "a twin's lower limit stays accepted until it falls further, and its draft restores it" {
  tab = open_with(twins_renewed_as([main_cover, less_debris]))
  tab.click("Accept this cut")
  for (limit, status) in [("2,000", "Accepted"), ("500", "To decide")] {
    edit_field(tab, "Renewal: edit Debris removal", "Limit", limit)
    expect change_rows(tab) == ["Debris removal $0 Lower limit {status}"]
  }

  tab.click("Price an option")
  expect tab.value("Limit") == "$25,000"
  buy(tab, "Restore Debris removal", "100")
  expect change_rows(tab) == ["Debris removal $0 Lower limit Restored"]
  expect pairs(tab)
    == ["Building, Building: Unchanged $0", "Debris removal, Debris removal: Unchanged $0"]
}

test "a canceled coverage's lower limit stays accepted until it falls further, and its draft restores it" {
  tab = open_with(flood_limits(500_000, 100_000))
  expect change_rows(tab) == ["Flood $0 Lower limit To decide"]
  expect tab.texts(css(".before-after .term-amount")) == ["$500,000", "$100,000"]
  expect headline_of(tab)
    .ends_with("It lowers a limit, though none of the sample losses pays less.")

  tab.click("Accept this cut")
  for (limit, status) in [("200k", "Accepted"), ("50k", "To decide")] {
    edit_field(tab, "Renewal: edit Flood", "Limit", limit)
    expect change_rows(tab) == ["Flood $0 Lower limit {status}"]
  }

  tab.click("Price an option")
  expect tab.value("Limit") == "$500,000"
  buy(tab, "Restore Flood", "100")
  expect change_rows(tab) == ["Flood $0 Lower limit Restored"]
}

test "a canceled coverage's acceptance lapses once it can pay, and holds again after Undo" {
  tab = open_with(flood_limits(500_000, 100_000))
  tab.click("Accept this cut")
  tab.reload()
  tab.click("Policies")
  for side in ["Expiring policy", "Renewal"] {
    tab.click("{side}: edit Exclusion 20")
    tab.click("Delete")
  }

  expect change_rows(tab) == ["Flood −$400,000 Lower limit To decide"]
  tab.click("Undo")
  tab.click("Undo")
  expect change_rows(tab) == ["Flood $0 Lower limit Accepted"]
}
