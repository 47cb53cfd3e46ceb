import test_tabs { BrowserTab, css, open_tab }

pub fn open_at(screen: Str) -> BrowserTab {
  tab = open_tab("/")
  tab.click(screen)
  tab
}

// Goes to the list of changes, and reads each row.
pub fn change_rows(tab: BrowserTab) -> List<Text> {
  tab.click("Changes")
  tab.texts(css(".change"))
}
