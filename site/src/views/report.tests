import test_tabs { BrowserTab, css, open_tab }
import ../rules/fixtures { named }
import ../rules/money { Dollars, max_dollars }
import ../rules/terms { Item }
import ./helpers { open_at, open_policies }

with test_tabs

fn decided() -> BrowserTab {
  tab = open_tab("/")
  tab.click("Separate flood limit for income")
  tab.click("Higher deductible: Flood deductible")
  tab.click("Flat $75,000 flood deductible")
  tab.click("Accept the rest")
  tab.click("Coverage removed: Outdoor signs")
  tab.click("Accept this cut")
  tab.click("Client report")
  tab
}

test "the report lists every cut with its decision, including those that have none" {
  tab = decided()
  expect tab.texts(css(".summary td:nth-child(3)"))
    == ["−$500,000", "−$295,000", "−$125,000", "−$100,000", "−$50,000", "−$2,500"]
  expect tab.texts(css(".summary td:nth-child(4)")) == [
    "Restored",
    "To decide",
    "Accepted Can still pay $50,000 less",
    "To decide",
    "To decide",
    "Accepted",
  ]
  expect tab.has_text(css(".report-controls .alert"), "3 cuts are still to decide")
  expect tab.texts(css(".gains td:nth-child(3)")) == ["+$25,000", "+$2,500"]
  expect tab.texts(css(".paper .coverages .badge"))[..3] == ["Removed", "Removed", "Added"]
}

test "the report prices just the chosen options" {
  expect decided().texts(css(".charges tbody tr")) == [
    "Renewal as quoted $26,900",
    "Option: Separate flood limit for income +$1,900",
    "Option: Flat $75,000 flood deductible +$600",
    "Renewal in all $29,400",
    "Expiring policy $31,400",
  ]
}

// With both flood options, the property's 1,584,000 less 75,000 still reaches its limit.
test "each cut has a worked example, with the options beside the quote where they matter" {
  expect decided().texts(css(".case .figure.total")) == [
    "$2,000,000", "$1,500,000", "$2,000,000",
    "$3,595,000", "$3,300,000",
    "$125,000", "$0", "$75,000",
    "$100,000", "$0",
    "$50,000", "$0",
    "$2,500", "$0",
  ]
}

test "a restored cut whose example still falls short says why" {
  tab = open_tab("/")
  tab.click("Separate flood limit for income")
  tab.click("Client report")
  expect tab.texts(css(".aftermath")) == [
    "Option chosen: Separate flood limit for income, at $1,900 a year.",
    "This cut is restored. What's still short here comes from another in this report.",
  ]
}

test "the broker's name, advice and own losses are in the report" {
  tab = open_at("Losses")
  tab.type("Damage to Stock", "40k")
  tab.click("Add to the report")
  tab.click("Client report")
  tab.type("Prepared by", "Ines Ward")
  tab.type("Your advice to the client", "Buy back the flood cover.")
  tab.focus("Print")
  expect tab.has_text(css(".byline"), "For Millrace Bakery · Prepared by Ines Ward")
  expect tab.texts(css(".advice")) == ["Buy back the flood cover."]
  expect tab.texts(css(".case.own .figure.total")) == ["$15,000", "$15,000"]
  tab.click("Leave this out")
  expect tab.count(css(".case.own")) == 0
}

test "advice is printed and kept, even if its field still has the focus" {
  tab = open_at("Client report")
  tab.type("Your advice to the client", "Buy back the flood cover.")
  expect tab.texts(css(".advice")) == ["Buy back the flood cover."]
  tab.reload()
  tab.click("Client report")
  expect tab.value("Your advice to the client") == "Buy back the flood cover."
}

test "each visit to a field is one step to undo, and spaces are kept until it ends" {
  tab = open_at("Client report")
  for field in ["Prepared by", "Your advice to the client"] {
    for typed in ["Ines", "Ines ", "Ines Ward "] {
      tab.type(field, typed)
      expect tab.value(field) == typed
    }
  }

  tab.focus("Print")
  expect tab.value("Your advice to the client") == "Ines Ward"
  tab.type("Your advice to the client", "")
  for left in [("Ines Ward", "Ines Ward"), ("Ines Ward", ""), ("", "")] {
    tab.click("Undo")
    expect (tab.value("Prepared by"), tab.value("Your advice to the client")) == left
  }

  expect tab.is_disabled("Undo")
}

test "a printout has the report and none of the controls" {
  tab = open_at("Client report")
  expect ["Print", "Policies", "Undo"].all(control => tab.is_visible(control))
  tab.set_printing(true)
  expect not ["Print", "Policies", "Undo"].any(control => tab.is_visible(control))
  expect tab.is_visible("Worked examples")
}

// One policy has a coverage at full value for each item, and the other has a blanket on them all.
fn blanket_report(items: List<Item>, limit: Dollars, is_split: Bool) -> BrowserTab {
  apart = items.map(item => named(100 + item.id, item.name, item.value, on: [item.id]))
  blanket = [named(100, "Blanket", limit, on: items.map(item => item.id))][..].list()
  tab = if is_split {
    open_policies(items, blanket, apart)
  } else {
    open_policies(items, apart, blanket)
  }

  tab.click("Client report")
  tab
}

// What's inside the margins of a Letter page, in pixels.
const letter_width = 695
const letter_height = 935

fn print_on_letter(tab: BrowserTab) {
  tab.resize(letter_width, letter_height)
  tab.set_printing(true)
}

// The most lines that any of these takes. A line is about a third taller than its letters.
fn most_lines(tab: BrowserTab, selector: Str) -> F64 {
  letters = tab.bounding_boxes(css(".coverages .figure"))[0].height
  tallest = tab.bounding_boxes(css(selector)).map(box => box.height).max()
    else panic("the report has no {selector}")
  (tallest / (letters * 1.3)).round()
}

test "a dozen coverages can be read beside their blanket, on screen and on one page" {
  set_time_limit(2m)
  (count, is_split) = (each(12, 18), each(false, true))
  items = List.filled_by(count, at => Item {
    id: at + 1,
    name: "Location {at / 3 + 1} {["building", "contents", "income"][at % 3]}",
    value: 500_000,
  })

  tab = blanket_report(items, 2_000_000, is_split)
  tab.resize(1300, 900)
  for is_printed in [false, true] {
    if is_printed { print_on_letter(tab) }

    // A column that's too narrow for one of these words would take three lines for a name.
    expect most_lines(tab, ".coverages .term-name") <= 2.0
    expect most_lines(tab, ".coverages .term-amount") == 1.0
    expect not tab.overflows_horizontally(css(".coverages :has(> table)"))
    expect count > 12 or tab.bounding_box(css(".coverages")).height <= F64(letter_height)
  }
}

// Each name is one word, so it's broken if it takes a second line.
test "no term in the report breaks a word or a sum, however many items a coverage lists" {
  set_time_limit(4m)
  (count, value) = each<(Int, Dollars)>((2, max_dollars), (7, 5000), (40, max_dollars))
  words = ["Telecommunications", "Stock", "Improvements"]
  items = List.filled_by(count, at => Item { id: at + 1, name: words[at % 3], value })
  tab = blanket_report(items, value, each(false, true))
  for width in [1300, 900, 700, 375, letter_width] {
    if width == letter_width { print_on_letter(tab) } else { tab.resize(width, 900) }
    expect most_lines(tab, ".paper :is(.term-name, .term-amount)") == 1.0
    expect not tab.overflows_horizontally(css(".coverages :has(> table)"))

    paper = tab.bounding_box(css(".paper"))
    expect tab.bounding_boxes(css(".paper :is(.term > *, .figure)")).all(
      box => box.x.round() >= paper.x.round()
        and (box.x + box.width).round() <= (paper.x + paper.width).round()
    )
  }
}
