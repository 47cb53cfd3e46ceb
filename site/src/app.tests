import test_tabs { css, open_tab }
import ./rules/money { max_dollars }
import ./views/helpers {
  add_item, add_term, buy, change_rows, edit_field, headline_of, open_with, statuses,
}

with test_tabs

test "the first screen sets the saving against the worst cut" {
  tab = open_tab("/")
  expect tab.texts(css(".headline")) == [
    "The renewal costs $4,500 less. After a flood that costs $2,200,000, it pays $500,000 less.",
  ]
  expect tab.count(css(".headline .bad")) == 1
  expect tab.texts(css(".premiums dd"))
    == ["$31,400", "Harbor Mutual", "$26,900", "Keystone Casualty"]
}

test "README.md's first comparison gives the figures that it shows" {
  tab = open_tab("/")
  tab.click("New comparison")
  add_item(tab, "Shop", "500,000")

  tab.type("Expiring policy: yearly premium", "6,000")
  add_term(tab, "Expiring policy: add coverage", "Building", "Limit", "500,000", ticked: ["Shop"])
  add_term(tab, "Expiring policy: add deductible", "Standard", "Amount", "5,000")

  tab.type("Renewal: yearly premium", "5,000")
  tab.click("Start from a copy of the expiring terms")
  edit_field(tab, "Renewal: edit Standard", "Amount", "25,000")
  tab.click("Policies")
  add_term(tab, "Renewal: add shared limit", "Flood limit", "Limit", "100,000", ticked: ["Flood"])
  expect change_rows(tab) == [
    "Flood limit −$395,000 Lower limit To decide",
    "Standard −$20,000 Higher deductible To decide",
  ]
  expect headline_of(tab)
    == "The renewal costs $1,000 less. After a flood that costs $500,000, it pays $395,000 less."

  tab.click("Price an option")
  expect tab.value("Limit") == "$500,000"
  buy(tab, "Restore Building", "400")
  tab.click("Higher deductible: Standard")
  tab.click("Accept this cut")
  expect statuses(tab) == ["Restored", "Accepted"]

  tab.click("Client report")
  expect headline_of(tab)
    == "The renewal costs $600 less. After a fire that costs $25,000, it pays $20,000 less."
  expect tab.is_visible("Print")
}

test "coverages are paired, and those with no counterpart come first" {
  tab = open_tab("/")
  expect tab.texts(css(".coverages .badge")) == ["Removed", "Removed", "Added", "Merged", "Renamed"]
  expect tab.texts(css(".coverages .term-name")) == [
    "Outdoor signs", "Spoilage", "Data restoration", "Building", "Business personal property",
    "Blanket property", "Business income", "Time element",
  ]
  expect tab.texts(css(".coverages td:last-child"))
    == ["−$2,500", "−$50,000", "+$25,000", "−$300,000", "$0"]
}

test "every screen fits a phone, with no figure cut off" {
  tab = open_tab("/")
  tab.resize(375, 800)
  tab.click("Separate flood limit for income")
  expect not tab.overflows_horizontally(css(".worked :has(> table)"))
  for screen in ["Policies", "Changes", "Losses", "Client report"] {
    tab.click(screen)
    expect not tab.overflows_horizontally(css("html"))
  }
}

test "no run of clicks and typing breaks the page" {
  set_time_limit(3m)
  tab = open_tab("/")
  tab.click(each("Policies", "Changes", "Losses", "Client report"))
  tab.run_random_steps(40)
}

// A premium is left out, since half of one is another figure.
const focused_words = "main :is(textarea, input:not([type=checkbox], [aria-label$=premium])):focus"

test "every field of words on a screen is saved as it's typed" {
  (screen, field_count) = each(("Policies", 3), ("Changes", 0), ("Client report", 2))
  tab = open_tab("/")
  tab.click(screen)
  var typed = 0
  for _ in 0..tab.count(css("main :is(button, input, textarea, [tabindex='0'])")) {
    tab.press("tab")
    if tab.count(css(focused_words)) == 0 { continue }
    typed += 1
    tab.type(css(focused_words), "Words {typed}")
    expect (tab.stored(:local, "comparison") else "").contains("Words {typed}")
  }

  expect typed == field_count
}

// The flood deductible is then 3% of four items of ten billion each.
test "the largest values are worked out exactly" {
  var comparison = bakery()
  for edit item in comparison.items { item.value = max_dollars }
  tab = open_with(comparison)
  tab.click("Higher deductible: Flood deductible")
  expect tab.texts(css(".outcome"))
    == ["After a flood that costs $2,100,000, the renewal pays $2,000,000 less."]
  tab.click("Loss of $40,000,000,000")
  expect tab.texts(css(".worked .figure"))[2..4] == ["−$25,000", "−$1,200,000,000"]
  tab.click("Losses")
  expect tab.texts(css("[aria-label='Flood, Everything']")) == ["−$2M"]
}

test "a coverage that could never pay is still a cut to decide" {
  var comparison = bakery()
  comparison.expiring.terms[3].rule = :coverage(0)
  tab = open_with(comparison)
  tab.click("Coverage removed: Outdoor signs")
  expect tab.count(css(".chart")) == 0
  tab.click("Accept this cut")
  tab.click("Client report")
  expect tab.texts(css(".summary tbody tr")).last()
    == "Outdoor signs Coverage removed No sample loss pays differently $0 Accepted"
}

test "the headline says so once every cut is restored" {
  var comparison = bakery()
  comparison.expiring.terms.retain(term => term.name != "Outdoor signs")
  comparison.options[4].endorsement.adds[0].rule = :shared_limit(100_000)
  for option in [50, 53, 55, 59, 61] { comparison.choose(option, true) }
  tab = open_with(comparison)
  expect tab.texts(css(".headline"))
    == ["The renewal costs $90 less. Every cut that was found is restored."]
  expect tab.count(css(".headline .good")) == 1
}
