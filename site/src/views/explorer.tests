import test_tabs { BrowserTab, css, open_tab }
import ../rules/fixtures { coinsurance, named, shop }
import ./helpers { open_policies }

with test_tabs

test "sample losses lie at and between the points where the payouts turn" {
  tab = open_tab("/")
  tab.click("Coverage removed: Spoilage")
  expect tab.texts(css(".sample"))
    == ["$2.5K same", "$5K same", "$30K −$25K", "$55K −$50K", "$180K −$50K", "$300K −$50K"]
  expect tab.texts(css(".sample.turning span")) == ["$5K", "$55K"]
  expect tab.texts(css(".turn")) == ["At $55,000, the expiring policy's “Spoilage” runs out."]
}

test "a sample is worked out when it's picked, and is forgotten at the next cut" {
  tab = open_tab("/")
  tab.click("Loss of $5,000,000")
  expect tab.texts(css(".outcome"))
    == ["After a flood that costs $5,000,000, the renewal pays $500,000 less."]
  expect tab.texts(css(".chart .size")).last() == "$5M"
  tab.click("Coverage removed: Outdoor signs")
  expect tab.texts(css(".outcome"))
    == ["After a windstorm that costs $7,500, the renewal pays $2,500 less."]
}

// The plot runs from 54 to 498 across, for losses up to 4,000,000, and from 264 up to 10, for
// payouts up to 2,000,000.
test "the chart draws each payout to scale" {
  tab = open_tab("/")
  expect tab.texts(css(".chart .level")) == ["$0", "$500K", "$1M", "$1.5M", "$2M"]
  expiring = tab.attribute(css("polyline.expiring"), "points") else ""
  renewal = tab.attribute(css("polyline.renewal"), "points") else ""
  expect expiring.ends_with(" 498.0,10.0") and renewal.ends_with(" 498.0,73.5")
  expect renewal.contains(" 70.7,264.0 ") and renewal.contains(" 237.2,73.5 ")
  expect tab.attribute(css("circle.renewal"), "cy") == "73.5"
  expect tab.texts(css(".chart .gap")) == ["−$500K"]
}

test "dragging across the chart moves the loss, and hovering doesn't" {
  tab = open_tab("/")
  chart = css(".chart")
  width = tab.bounding_box(chart).width
  tab.point_at(chart, width * 0.2, 50.0)
  expect tab.has_text(css(".outcome"), "costs $2,200,000")
  tab.pointer_down()
  tab.point_at(chart, width * 0.99, 50.0)
  tab.pointer_up()
  tab.point_at(chart, width * 0.2, 50.0)
  expect tab.has_text(css(".outcome"), "costs $4,000,000")
}

fn points(tab: BrowserTab, shape: Str) -> Text { tab.attribute(css(shape), "points") else "" }

test "the shading lies between the lines, and an option lifts the renewal's off the quote's" {
  tab = open_tab("/")
  expect points(tab, ".shortfall").contains(" 498.0,10.0 498.0,73.5 ")
  expect points(tab, ".surplus").contains(" 498.0,73.5 498.0,73.5 ")
  tab.click("Separate flood limit for income")
  expect points(tab, "polyline.quoted").ends_with(" 498.0,73.5")
  expect points(tab, "polyline.renewal:not(.quoted)").ends_with(" 498.0,10.0")
}

// The example is at 200,000, and the payouts meet at 799,997.
test "the chart of a heavy penalty reaches to where the payouts meet again" {
  kept = named(10, "Building", 200_000)
  tab = open_policies([shop()], [kept], [kept, coinsurance(11, 80)])
  expect tab.texts(css(".chart .gap")) == ["−$150K"]
    and tab.texts(css(".chart .size")).last() == "$1M"
  expect points(tab, "polyline.expiring").contains(" 142.8,10.0 ")
  expect points(tab, "polyline.renewal").contains(" 142.8,200.5 ")
  expect points(tab, "polyline.renewal").contains(" 409.2,10.0 ")
  tab.click("Loss of $799,997")
  expect tab.texts(css(".turn")) == ["At $799,997, the renewal's “Building” runs out."]
}
