import test_tabs { BrowserTab, css, open_tab }

with test_tabs

fn statuses(tab: BrowserTab) -> List<Text> { tab.texts(css(".change .badge")) }

test "an option restores its cut, raises the premium, and leaves the next worst in the headline" {
  tab = open_tab("/")
  expect tab.texts(css(".option small"))
    == ["$1,900 a year. By itself, it pays $434,000 more in the example."]
  tab.click("Separate flood limit for income")
  expect statuses(tab)[..2] == ["Restored", "To decide"]
  expect tab.texts(css(".headline"))
    == ["The renewal costs $2,600 less. After a fire that costs $3,600,000, it pays $295,000 less."]
  expect tab.texts(css(".premiums .renewal dd")) == ["$28,800", "With $1,900 of options"]
  expect tab.texts(css(".worked .figure.total")) == ["$2,000,000", "$1,500,000", "$1,934,000"]
  expect tab.count(css("polyline.quoted")) == 1

  tab.click("Separate flood limit for income")
  expect statuses(tab)[0] == "To decide" and tab.count(css("polyline.quoted")) == 0
}

test "a cheaper option replaces its alternative, and what's left still needs a decision" {
  tab = open_tab("/")
  tab.click("Higher deductible: Flood deductible")
  tab.click("Flat $25,000 flood deductible")
  tab.click("Flat $75,000 flood deductible")
  expect not tab.is_checked("Flat $25,000 flood deductible")
  expect tab.texts(css(".premiums .renewal dd"))[0] == "$27,500"
  expect statuses(tab)[2] == "Partly restored"
  expect tab.texts(css(".standing"))
    == ["With “Flood deductible” at $75,000, the renewal can still pay $50,000 less."]
  tab.click("Accept the rest")
  expect statuses(tab)[2] == "Accepted"

  // What was accepted was the smaller cut.
  tab.click("Flat $75,000 flood deductible")
  expect statuses(tab)[2] == "To decide"
}

test "an accepted cut stays in the headline, outlasts a reload, and can be reopened" {
  tab = open_tab("/")
  tab.click("Accept this cut")
  tab.reload()
  expect statuses(tab)[0] == "Accepted" and tab.texts(css(".progress")) == ["1 of 6 decided"]
  expect tab.has_text(css(".headline"), "it pays $500,000 less")
  tab.click("Reopen")
  expect tab.texts(css(".progress")) == ["0 of 6 decided"]
}

test "a decision can be undone and redone" {
  tab = open_tab("/")
  expect tab.is_disabled("Undo")
  tab.click("Accept this cut")
  tab.press("control+z")
  expect statuses(tab)[0] == "To decide"
  tab.click("Redo")
  expect statuses(tab)[0] == "Accepted"
}

test "two tabs keep each other's decisions, and neither can undo the other's" {
  first = open_tab("/")
  second = open_tab("/")
  first.click("Accept this cut")
  second.click("Coverage removed: Spoilage")
  second.click("Spoilage to $50,000")
  expect statuses(first) == statuses(second) and first.texts(css(".progress")) == ["2 of 6 decided"]
  expect first.is_disabled("Undo")
}

test "an option is drafted for a cut that has none, and only needs its price" {
  tab = open_tab("/")
  tab.click("Coverage removed: Outdoor signs")
  expect tab.is_visible("No option has been priced for this.")
  tab.click("Price an option")
  expect tab.value("Limit") == "$2,500"
  tab.type("Price for the year", "45")
  tab.click("Save")
  tab.click("Restore Outdoor signs")
  expect statuses(tab)[5] == "Restored" and tab.texts(css(".premiums .renewal dd"))[0] == "$26,945"
  expect tab.texts(css(".coverages .badge")).count(badge => badge == "Removed") == 1
}
