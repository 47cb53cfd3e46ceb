import test_tabs { css, open_tab }

with test_tabs

test "the first screen sets the saving against the worst cut" {
  tab = open_tab("/")
  expect tab.texts(css(".headline")) == [
    "The renewal costs $4,500 less. After a flood that costs $2,200,000, it pays $500,000 less.",
  ]
  expect tab.texts(css(".premiums dd"))
    == ["$31,400", "Harbor Mutual", "$26,900", "Keystone Casualty"]
}

test "coverages are paired, and those with no counterpart come first" {
  tab = open_tab("/")
  expect tab.texts(css(".coverages .badge")) == ["Removed", "Removed", "Added", "Merged", "Renamed"]
  expect tab.texts(css(".coverages .term-name")) == [
    "Outdoor signs", "Spoilage", "Data restoration", "Building", "Business personal property",
    "Blanket property", "Business income", "Time element",
  ]
  expect tab.texts(css(".coverages td:last-child"))
    == ["−$2,500", "−$50,000", "+$25,000", "−$300,000", "$0"]
}

test "every screen fits a phone, with no figure cut off" {
  tab = open_tab("/")
  tab.resize(375, 800)
  tab.click("Separate flood limit for income")
  expect not tab.overflows_horizontally(css(".worked :has(> table)"))
  for screen in ["Policies", "Changes", "Losses", "Client report"] {
    tab.click(screen)
    expect not tab.overflows_horizontally(css("html"))
  }
}

test "no run of clicks and typing breaks the page" {
  set_time_limit(3m)
  tab = open_tab("/")
  tab.click(each("Policies", "Changes", "Losses", "Client report"))
  tab.run_random_steps(40)
}
