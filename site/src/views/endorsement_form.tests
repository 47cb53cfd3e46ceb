import test_tabs { css, role }
import ./helpers { change_rows, open_at }

with test_tabs

test "an endorsement that changes a term strikes out the old one, and counts in the comparison" {
  tab = open_at("Policies")
  tab.click("Renewal: add endorsement")
  tab.type("Title", "Reduced income")
  tab.click("Save")
  expect tab.texts(css("dialog .alert"))
    == ["“Reduced income” has to add, change or delete a term."]
  tab.click("Change a term")
  tab.click(role(:menuitem, "Time element ($1,400,000)"))
  tab.type("Limit", "1m")
  tab.click("Save")
  expect tab.texts(css(".policy.renewal del .term-name")) == ["Time element", "Flood exclusion"]
  expect change_rows(tab).has("Time element −$395,000 Lower limit To decide")
}

test "deleting an endorsement brings back the term that it deleted" {
  tab = open_at("Policies")
  tab.click("Renewal: edit Flood endorsement")
  tab.click("Delete")
  expect change_rows(tab)[0] == "Flood exclusion −$2,000,000 Now excluded To decide"
}

test "an option needs a price, and changes nothing until it's chosen" {
  tab = open_at("Policies")
  tab.click("Add an option")
  tab.type("Title", "Full sewer backup")
  tab.type("Deletes these terms", "sewer")
  tab.click(role(:option, "Sewer backup exclusion"))
  tab.click("Save")
  expect tab.has_text(css("dialog .alert"), "Enter the price")
  tab.type("Price for the year", "900")
  tab.click("Save")
  expect change_rows(tab)[3] == "Sewer backup exclusion −$100,000 Now excluded To decide"

  tab.click("Policies")
  tab.click("Choose Full sewer backup")
  expect change_rows(tab)[3] == "Sewer backup exclusion $0 Now excluded Restored"
  expect tab.texts(css(".premiums .renewal dd"))[0] == "$27,800"
}

test "a chosen option stays chosen when it's edited, and drops any that it now replaces" {
  tab = open_at("Policies")
  tab.click("Choose Spoilage to $50,000")
  tab.click("Choose Blanket limit of $3,600,000")
  tab.click("Edit option Spoilage to $50,000")
  tab.click("Change a term")
  tab.click(role(:menuitem, "Blanket property ($3,300,000)"))
  tab.click("Save")
  expect tab.is_checked("Choose Spoilage to $50,000")
  expect not tab.is_checked("Choose Blanket limit of $3,600,000")
}

test "an added term can be taken out again before saving" {
  tab = open_at("Policies")
  tab.click("Edit option Spoilage to $50,000")
  tab.click("Add a term")
  tab.click(role(:menuitem, "New exclusion"))
  tab.click("Save")
  expect tab.texts(css("dialog .alert")) == ["Give the exclusion a name."]
  tab.click(css("[aria-label='Added exclusion'] button"))
  tab.click("Save")
  expect tab.count(css("dialog")) == 0
}

test "each option is listed with its price and what it does" {
  tab = open_at("Policies")
  expect tab.texts(css(".options td:nth-child(3)"))
    == ["$1,900", "$420", "$1,450", "$600", "$380", "$260"]
  expect tab.texts(css(".options .amendments"))[5]
    == "Deletes “Power failure exclusion” Spoilage $50,000 Power outage · Stock"
}
