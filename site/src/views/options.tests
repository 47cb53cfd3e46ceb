import test_tabs { BrowserTab, css, open_tab }
import ../rules/comparison { Comparison }
import ../rules/fixtures { comparing, named, option, shop, stock }
import ../rules/saving { write_comparison }
import ../rules/terms { Item, Term }
import ./helpers { headline_of, open_with }

with test_tabs

// The renewal removes Stock, and two options each add it back without deleting anything.
fn stock_offered_twice(is_chosen: Bool) -> Comparison {
  kept: List<Term> = [named(10, "Building", 1_000_000)]
  comparing(
    [shop(), Item { id: stock, name: "Stock", value: 300_000 }],
    kept + [named(11, "Stock", 300_000, on: [stock])],
    kept,
    options: [
      option(20, [named(21, "Stock", 100_000, on: [stock])], price: 400, is_chosen: is_chosen),
      option(22, [named(23, "STOCK", 300_000, on: [stock])], price: 900, is_chosen: is_chosen),
      option(24, [named(25, "Debris removal", 25_000)], price: 50),
      option(26, [named(27, "Ordinance or law", 25_000)], price: 60),
    ],
  )
}

fn expect_only_the_larger(tab: BrowserTab) {
  tab.click("Changes")
  expect headline_of(tab) == "The renewal costs $900 more. Every cut that was found is restored."
  expect not tab.is_checked("Option 20") and tab.is_checked("Option 22")
}

test "of two options that add the same coverage, only the last that's chosen is charged for" {
  tab = open_with(stock_offered_twice(false))
  tab.click("Option 20")
  tab.click("Option 22")
  expect_only_the_larger(tab)
}

test "a comparison that the browser kept with both chosen opens with the dearer, and can be edited" {
  tab = open_with(stock_offered_twice(true))
  expect_only_the_larger(tab)
  tab.click("Policies")
  tab.type("Client", "The shop")
  tab.reload()
  expect tab.texts(css(".client")) == ["The shop"]
  expect_only_the_larger(tab)
}

test "a file with both chosen opens with the dearer" {
  tab = open_tab("/")
  tab.add_file("shop.json", "application/json", write_comparison(stock_offered_twice(true)).bytes)
  tab.type(css("input[type=file]"), "shop.json")
  expect_only_the_larger(tab)
}

test "options that add twins of different names can be chosen together" {
  tab = open_with(stock_offered_twice(false))
  tab.click("Policies")
  tab.click("Choose Option 24")
  tab.click("Choose Option 26")
  tab.click("Changes")
  expect headline_of(tab).starts_with("The renewal costs $110 more.")
}
