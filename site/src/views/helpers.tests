import test_tabs { BrowserTab, css, open_tab }
import ../rules/comparison { Comparison }
import ../rules/saving { write_comparison }

pub fn open_at(screen: Str) -> BrowserTab {
  tab = open_tab("/")
  tab.click(screen)
  tab
}

pub fn open_with(comparison: Comparison) -> BrowserTab {
  tab = open_tab("/")
  tab.store(:local, "comparison", write_comparison(comparison))
  tab.reload()
  tab
}

// Goes to the list of changes, and reads each row.
pub fn change_rows(tab: BrowserTab) -> List<Text> {
  tab.click("Changes")
  tab.texts(css(".change"))
}

pub fn headline_of(tab: BrowserTab) -> Text { tab.texts(css(".headline"))[0] }
