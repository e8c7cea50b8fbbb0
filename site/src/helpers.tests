import test_tabs { BrowserTab, open_blank_tab }

// Every frame is really painted, so the tests ask for few of them.
pub fn open_court(address: Str = "/") -> BrowserTab {
  tab = open_blank_tab()
  tab.resize(1280, 800)
  tab.set_frame_rate(4)
  tab.visit(address)
  tab
}
