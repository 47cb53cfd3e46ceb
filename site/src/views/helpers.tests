import test_tabs { BrowserTab, css, open_tab }
import ../rules/comparison { Comparison }
import ../rules/fixtures { comparing }
import ../rules/saving { write_comparison }
import ../rules/terms { Item, Term }

pub fn open_at(screen: Str) -> BrowserTab {
  tab = open_tab("/")
  tab.click(screen)
  tab
}

pub fn open_with(comparison: Comparison) -> BrowserTab {
  tab = open_tab("/")
  tab.store(:local, "comparison", write_comparison(comparison))
  tab.reload()
  tab
}

// Goes to the list of changes, and reads each row.
pub fn change_rows(tab: BrowserTab) -> List<Text> {
  tab.click("Changes")
  tab.texts(css(".change"))
}

pub fn headline_of(tab: BrowserTab) -> Text { tab.texts(css(".headline"))[0] }

pub fn open_policies(items: List<Item>, expiring: List<Term>, renewal: List<Term>) -> BrowserTab {
  open_with(comparing(items, expiring, renewal))
}

// Settles a fire to one item on the Losses tab, and reads each step of the worked example.
pub fn worked_fire(tab: BrowserTab, item: Str, damage: Str) -> List<Text> {
  tab.click("Losses")
  tab.type("Peril", "Fire")
  tab.type("Damage to {item}", damage)
  tab.texts(css(".own-loss .worked tbody tr"))
}
