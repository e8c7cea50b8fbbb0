import test_tabs { BrowserTab, css, open_blank_tab, wait }

// Every frame is really painted, so the tests ask for few of them.
pub fn open_court(address: Str = "/") -> BrowserTab {
  tab = open_blank_tab()
  tab.resize(1280, 800)
  tab.set_frame_rate(4)
  tab.visit(address)
  tab
}

// Gives the speech, and goes straight to the verdict.
pub fn plead(tab: BrowserTab, speech: Str) {
  tab.type("Your speech", speech)
  tab.click("Deliver the speech")
  wait(1050ms)
  tab.click("Skip to the verdict")
}

pub fn verdict_shown(tab: BrowserTab) -> List<Text> { tab.texts(css(".outcome :is(h2, p)")) }
pub fn tally(tab: BrowserTab) -> Text { tab.texts(css(".tally")).join("") }
pub fn limits(tab: BrowserTab) -> List<Text> { tab.texts(css(".limit")) }

// Returns the whole of the checked version, as the page shows it.
pub fn ask_lysias(tab: BrowserTab) -> Text {
  tab.click("Ask Lysias")
  while tab.is_enabled("Ask for more") { tab.click("Ask for more") }
  tab.texts(css("blockquote"))[0]
}
