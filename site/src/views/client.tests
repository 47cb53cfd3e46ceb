import test_tabs { css }
import ./helpers { add_item, edit_field, open_at }

with test_tabs

test "a new item is listed with its perils and value" {
  tab = open_at("Policies")
  tab.click("Add an item")
  tab.type("Name", " Cash ")
  tab.type("Full value", "8k")
  tab.click("Theft")
  tab.click("Fire")
  tab.click("Save")
  expect tab.texts(css(".items tbody tr:last-child td")) == ["Cash", "Fire, theft", "$8,000"]
}

test "a mistake is explained, and Cancel keeps nothing" {
  tab = open_at("Policies")
  tab.click("Add an item")
  for (name, value, message) in [
    ("", "5", "Give the item a name."),
    ("stock", "5", "There's already an item called “stock”."),
    ("Cash", "lots", "Enter the value in whole dollars"),
    ("Cash", "0", "has to be worth something"),
  ] {
    tab.type("Name", name)
    tab.type("Full value", value)
    tab.click("Save")
    expect tab.has_text(css("dialog .alert"), message)
  }

  tab.click("Cancel")
  expect tab.count(css(".items tbody tr")) == 6 and tab.is_disabled("Undo")
}

test "a lower value shrinks the cuts that depend on it" {
  tab = open_at("Policies")
  edit_field(tab, "Edit item Building", "Full value", "2.2m")
  expect tab.texts(css(".change-amount"))[..4]
    == ["−$500,000", "−$119,000", "−$100,000", "−$95,000"]
}

test "an item can only be deleted if no term names it" {
  tab = open_at("Policies")
  tab.click("Edit item Outdoor signs")
  tab.click("Delete")
  expect tab.has_text(css("dialog .alert"), "“Outdoor signs” names this item.")
  tab.click("Cancel")

  add_item(tab, "Cash", "1")
  tab.click("Edit item Cash")
  tab.click("Delete")
  expect tab.count(css(".items tbody tr")) == 6 and tab.count(css("dialog")) == 0
}

test "an item's depreciation is a whole percentage, and blank means none" {
  tab = open_at("Policies")
  tab.click("Edit item Building")
  expect tab.value("Depreciation") == ""
  for refused in ["101", "−1", "-1", "12.5", "%"] {
    tab.type("Depreciation", refused)
    tab.click("Save")
    expect tab.texts(css("dialog .alert"))
      == ["Enter the depreciation as a whole percentage from 0 to 100, or leave it blank."]
  }

  tab.type("Depreciation", "100%")
  tab.click("Save")
  tab.reload()
  tab.click("Policies")
  expect tab.texts(css(".items tbody td:last-child"))[..2]
    == ["$2,400,000 100% depreciation", "$900,000"]

  tab.click("Edit item Building")
  expect tab.value("Depreciation") == "100"
  tab.type("Depreciation", " ")
  tab.click("Save")
  expect tab.texts(css(".items tbody td:last-child"))[0] == "$2,400,000"
}
