import test_tabs { css, open_tab }
import ./helpers { add_item, add_term, change_rows, edit_field }

with test_tabs

test "a comparison is built from nothing, with the renewal as an edited copy" {
  tab = open_tab("/")
  tab.click("New comparison")
  for screen in ["Changes", "Losses", "Client report"] {
    tab.click(screen)
    expect tab.is_visible("There's nothing to compare yet")
  }

  tab.click("Enter the policies")
  add_item(tab, "Shop", "500k")
  add_term(tab, "Expiring policy: add coverage", "Premises", "Limit", "500k", ticked: ["Shop"])
  expect change_rows(tab) == ["Premises −$500,000 Coverage removed To decide"]

  tab.click("Policies")
  tab.click("Start from a copy of the expiring terms")
  expect change_rows(tab).is_empty()
  expect tab.texts(css(".headline")) == ["The renewal costs the same. No cuts were found."]

  edit_field(tab, "Renewal: edit Premises", "Limit", "450k")
  expect change_rows(tab) == ["Premises −$50,000 Lower limit To decide"]
}

test "work is only replaced after asking, and a saved file brings it back" {
  tab = open_tab("/")
  tab.click("Accept this cut")
  tab.click("Save as a file")
  saved = tab.downloads()[0]
  expect saved.name == "Millrace Bakery renewal.json"

  tab.click("New comparison")
  tab.click("Cancel")
  expect tab.texts(css(".progress")) == ["1 of 6 decided"]
  tab.click("New comparison")
  tab.click("Replace")
  expect tab.value("Client") == ""

  tab.add_file("bakery.json", "application/json", saved.body)
  tab.type(css("input[type=file]"), "bakery.json")
  expect tab.texts(css(".progress")) == ["1 of 6 decided"]
}

test "a file that isn't a comparison changes nothing" {
  tab = open_tab("/")
  tab.add_file("notes.json", "application/json", `{"client":"Someone"}`.bytes)
  tab.type(css("input[type=file]"), "notes.json")
  expect tab.has_text(css(".toast"), "That file isn't a saved comparison")
  expect tab.texts(css(".client")) == ["Millrace Bakery"]
}

test "damaged storage is reported" {
  tab = open_tab("/")
  tab.store(:local, "comparison", "\{")
  tab.reload()
  expect tab.has_text(css("main > .alert"), "couldn't be read")
}
