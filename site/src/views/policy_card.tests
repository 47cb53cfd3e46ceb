import test_tabs { css }
import ../rules/bakery { bakery }
import ../rules/comparison { Comparison }
import ../rules/policy { Policy }
import ./helpers { add_item, change_rows, open_at, open_with }

with test_tabs

test "raising a limit to what was paid takes its cut away" {
  tab = open_at("Policies")
  tab.click("Renewal: edit Blanket property")
  expect tab.value("Limit") == "$3,300,000"
  tab.type("Limit", "3.5m")
  tab.click("Save")
  expect change_rows(tab).has("Blanket property −$95,000 Limit now shared To decide")
}

// 72 hours of 1,400,000 a year is 11,506, where the old deductible was 5,000.
test "a waiting period is found as a higher deductible, and as an extra one" {
  tab = open_at("Policies")
  tab.click("Renewal: add deductible")
  tab.type("Name", "Waiting period")
  tab.type("Basis", "A waiting period")
  tab.type("Hours", "72")
  tab.click(css("dialog label", text: "Business income"))
  tab.click("Save")
  rows = change_rows(tab)
  expect rows.has("Waiting period −$6,506 Higher deductible To decide")
  expect rows.any(
    row => row.starts_with("Standard deductible −") and row.contains("Extra deductible")
  )
}

test "a coverage needs its items, and a coverage of $1 is shown as removed" {
  tab = open_at("Policies")
  add_item(tab, "Cash", "100")
  tab.click("Expiring policy: add coverage")
  tab.type("Name", "Petty cash")
  tab.type("Limit", "1")
  tab.click("Save")
  expect tab.texts(css("dialog .alert")) == ["Choose the items that “Petty cash” covers."]
  tab.click(css("dialog label", text: "Cash"))
  tab.click("Save")
  expect change_rows(tab)
    .any(row => row.starts_with("Petty cash") and row.contains("Coverage removed"))
  expect tab.texts(css(".coverages .badge")).count(badge => badge == "Removed") == 3
}

test "a deleted term comes back with Undo, and a half-made edit is dropped at Escape" {
  tab = open_at("Policies")
  tab.click("Renewal: edit Time element")
  tab.click("Delete")
  expect tab.count(css(".policy.renewal .term-name", text: "Time element")) == 0
  tab.click("Undo")
  tab.click("Renewal: edit Time element")
  tab.type("Limit", "5")
  tab.press("escape")
  tab.click("Renewal: edit Time element")
  expect tab.value("Limit") == "$1,400,000"
}

test "a premium is read as it's typed, and one that can't be is put back" {
  tab = open_at("Policies")
  tab.type("Renewal: yearly premium", "33k")
  tab.press("enter")
  tab.type("Renewal: yearly premium", "cheap")
  tab.press("enter")
  expect tab.value("Renewal: yearly premium") == "$33,000"
  expect tab.has_text(css(".toast"), "Enter the premium in whole dollars")
  tab.click("Changes")
  expect tab.has_text(css(".headline"), "The renewal costs $1,600 more.")
}

// A comparison that repeats an id can't be read back, so it must never be saved.
test "a copy that would repeat an id from a hand-written file is refused, and the work is kept" {
  var comparison = Comparison { ..bakery(), client: "By hand", renewal: Policy {} }
  comparison.options[0].endorsement.adds[0].id = comparison.expiring.terms[0].id
  tab = open_with(comparison)
  tab.click("Policies")
  tab.click("Start from a copy of the expiring terms")
  expect tab.has_text(css(".toast"), "two entries would have had the same id")
  expect tab.count(css(".policy.renewal .term-name")) == 0
  tab.reload()
  expect tab.texts(css(".client")) == ["By hand"]
}

// Every coverage has to be on one of the client's items, or it can't pair with its own copy.
test "a form can't save a term on an item that another tab has deleted meanwhile" {
  first = open_at("Policies")
  add_item(first, "Cash", "100")
  first.click("Expiring policy: add coverage")
  first.type("Name", "Petty cash")
  first.type("Limit", "1")
  first.click(css("dialog label", text: "Cash"))

  second = open_at("Policies")
  second.click("Edit item Cash")
  second.click("Delete")
  first.click("Save")
  expect first.texts(css("dialog .alert"))
    == ["“Petty cash” names an item that has been deleted. Choose its items again."]

  first.click(css("dialog label", text: "Stock"))
  first.click("Save")
  expect second.count(css(".policy.expiring .term-name", text: "Petty cash")) == 1
}
