import test_tabs { BrowserTab, css, open_tab }
import ../rules/comparison { Comparison }
import ../rules/fixtures { adding, building, named, stock }
import ../rules/policy { Policy }
import ../rules/saving { write_comparison }
import ../rules/terms { Item, Term }
import ./helpers { headline_of, open_with }

with test_tabs

// The renewal drops Stock, and two options each add it back without deleting anything.
fn shop(is_chosen: Bool) -> Comparison {
  kept: List<Term> = [named(10, "Building", 1_000_000)]
  Comparison {
    items: [
      Item { id: building, name: "Shop", value: 1_000_000 },
      Item { id: stock, name: "Stock", value: 300_000 },
    ],
    expiring: Policy { terms: kept + [named(11, "Stock", 300_000, on: [stock])] },
    renewal: Policy { terms: kept },
    options: [
      adding(20, 400, [named(21, "Stock", 100_000, on: [stock])], is_chosen: is_chosen),
      adding(22, 900, [named(23, "STOCK", 300_000, on: [stock])], is_chosen: is_chosen),
      adding(24, 50, [named(25, "Debris removal", 25_000)]),
      adding(26, 60, [named(27, "Ordinance or law", 25_000)]),
    ],
  }
}

fn expect_only_the_larger(tab: BrowserTab) {
  tab.click("Changes")
  expect headline_of(tab) == "The renewal costs $900 more. Every cut that was found is restored."
  expect not tab.is_checked("Option 20") and tab.is_checked("Option 22")
}

test "of two options that add the same coverage, only the last that's chosen is charged for" {
  tab = open_with(shop(false))
  tab.click("Option 20")
  tab.click("Option 22")
  expect_only_the_larger(tab)
}

test "a comparison that the browser kept with both chosen opens with the dearer, and can be edited" {
  tab = open_with(shop(true))
  expect_only_the_larger(tab)
  tab.click("Policies")
  tab.type("Client", "The shop")
  tab.reload()
  expect tab.texts(css(".client")) == ["The shop"]
  expect_only_the_larger(tab)
}

test "a file with both chosen opens with the dearer" {
  tab = open_tab("/")
  tab.add_file("shop.json", "application/json", write_comparison(shop(true)).bytes)
  tab.type(css("input[type=file]"), "shop.json")
  expect_only_the_larger(tab)
}

test "options that add twins of different names can be chosen together" {
  tab = open_with(shop(false))
  tab.click("Policies")
  tab.click("Choose Option 24")
  tab.click("Choose Option 26")
  tab.click("Changes")
  expect headline_of(tab).starts_with("The renewal costs $110 more.")
}
