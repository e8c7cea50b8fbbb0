// What the page tests do to the page, and read back from it.
import test_tabs { BrowserTab, css, open_blank_tab, wait }

// Every frame is really painted, so the tests ask for few of them.
pub fn open_court(address: Str = "/") -> BrowserTab {
  tab = open_blank_tab()
  tab.resize(1280, 800)
  tab.set_frame_rate(4)
  tab.visit(address)
  tab
}

pub fn case_link(number: Int) -> Text { css("nav a:nth-child({number})") }

// Gives the speech, and goes straight to the verdict.
pub fn plead(tab: BrowserTab, speech: Str) {
  tab.type("Your speech", speech)
  tab.click("Deliver the speech")
  wait(1050ms)
  tab.click("Skip to the verdict")
}

// Returns the whole of the checked version, as the page shows it.
pub fn ask_lysias(tab: BrowserTab) -> Text {
  tab.click("Ask Lysias")
  while tab.is_enabled("Ask for more") { tab.click("Ask for more") }
  tab.texts(css("blockquote"))[0]
}

// Returns what's then on the tablet.
pub fn brought_back(tab: BrowserTab) -> Text {
  tab.click("Bring it back")
  tab.value("Your speech")
}

pub fn heading(tab: BrowserTab) -> Text { tab.texts(css("main header h2")).join("") }
pub fn thoughts(tab: BrowserTab) -> List<Text> { tab.texts(css(".thoughts li")) }
pub fn labels(tab: BrowserTab) -> List<Text> { tab.texts(css(".marked small")) }
pub fn tally(tab: BrowserTab) -> Text { tab.texts(css(".tally")).join("") }
pub fn remark(tab: BrowserTab) -> Text { tab.texts(css(".remark")).join("") }
pub fn told(tab: BrowserTab) -> List<Text> { tab.texts(css(".told .fact")) }
pub fn limits(tab: BrowserTab) -> List<Text> { tab.texts(css(".limit")) }
pub fn best(tab: BrowserTab) -> List<Text> { tab.texts(css(".best")) }
pub fn verdict_shown(tab: BrowserTab) -> List<Text> { tab.texts(css(".outcome :is(h2, p)")) }

// The wreaths that come with the verdict, and those that show among all the case links.
pub fn prize(tab: BrowserTab) -> Text { tab.name_of(css(".outcome .wreaths")) }
pub fn wreaths_in_all(tab: BrowserTab) -> Int { tab.count(css("nav svg.won")) }

// The newest comes first.
pub fn notices(tab: BrowserTab) -> List<Text> {
  tab.texts(css(".toast")).map(notice => Text(notice.cut_text("Undo").0.trim()))
}
