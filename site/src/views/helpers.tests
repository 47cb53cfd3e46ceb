// The steps that the page's tests share.
import test_tabs { BrowserTab, css, open_tab }
import ../rules/comparison { Comparison }
import ../rules/fixtures { comparing }
import ../rules/notes { Topic }
import ../rules/saving { write_comparison }
import ../rules/terms { Item, Term }

pub fn open_at(screen: Str) -> BrowserTab {
  tab = open_tab("/")
  tab.click(screen)
  tab
}

pub fn open_with(comparison: Comparison) -> BrowserTab {
  tab = open_tab("/")
  tab.store(:local, "comparison", write_comparison(comparison))
  tab.reload()
  tab
}

pub fn open_policies(items: List<Item>, expiring: List<Term>, renewal: List<Term>) -> BrowserTab {
  open_with(comparing(items, expiring, renewal))
}

pub fn add_item(tab: BrowserTab, name: Str, value: Str) {
  tab.click("Add an item")
  tab.type("Name", name)
  tab.type("Full value", value)
  tab.click("Save")
}

// Presses one of a policy's Add buttons, and gives the new term a name and one amount.
pub fn add_term(
  tab: BrowserTab,
  button: Str,
  name: Str,
  field: Str,
  typed: Str,
  ticked: List<Text> = [],
) {
  tab.click(button)
  tab.type("Name", name)
  tab.type(field, typed)
  for label in ticked { tab.click(css("dialog label", text: label)) }
  tab.click("Save")
}

// Changes one field of an entry on the Policies tab, and goes to the list of changes.
pub fn edit_field(tab: BrowserTab, entry: Str, field: Str, typed: Str) {
  tab.click("Policies")
  tab.click(entry)
  tab.type(field, typed)
  tab.click("Save")
  tab.click("Changes")
}

// Saves the draft that's open, and chooses it by its title.
pub fn buy(tab: BrowserTab, title: Str, price: Str) {
  tab.type("Price for the year", price)
  tab.click("Save")
  tab.click(title)
}

// Goes to the list of changes, and reads each row.
pub fn change_rows(tab: BrowserTab) -> List<Text> {
  tab.click("Changes")
  tab.texts(css(".change"))
}

pub fn statuses(tab: BrowserTab) -> List<Text> { tab.texts(css(".change .badge")) }

// Reads each row of the pairs: its coverages, what happened, and the change in limits.
pub fn pairs(tab: BrowserTab) -> List<Text> {
  figures = tab.texts(css(".coverages .figure"))
  var rows = List<Text>()
  for at, badge in tab.texts(css(".coverages .badge")) {
    names = tab.texts(css(".coverages tbody tr:nth-child({at + 1}) .term-name"))
    rows.push("{names.join(", ")}: {badge} {figures[at]}")
  }

  rows
}

// Goes to the client's report, and reads each row of one of its tables.
pub fn report_rows(tab: BrowserTab, table: Str) -> List<Text> {
  tab.click("Client report")
  tab.texts(css("{table} tbody tr"))
}

// Goes to the Policies tab, and names the terms in one part of it whose first note is on a topic.
pub fn noted_in(tab: BrowserTab, part: Str, topic: Topic) -> List<Text> {
  tab.click("Policies")
  tab.texts(css("{part} .term:has(+ .{topic.name}) .term-name"))
}

pub fn headline_of(tab: BrowserTab) -> Text { tab.texts(css(".headline"))[0] }

// Settles a fire to one item on the Losses tab, and reads each step of the worked example.
pub fn worked_fire(tab: BrowserTab, item: Str, damage: Str) -> List<Text> {
  tab.click("Losses")
  tab.type("Peril", "Fire")
  tab.type("Damage to {item}", damage)
  tab.texts(css(".own-loss .worked tbody tr"))
}
