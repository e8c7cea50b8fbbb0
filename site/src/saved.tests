import test_tabs { BrowserTab, css }
import ./helpers { case_link, open_court, plead }
import ./rules/case_one { at_33 }

with test_tabs

const work = "Doris observed Kleon. He took my goat."

// Where the player wrote it, after this tab had opened the case.
type Origin = this_tab | another_tab | another_tab_before_coming_back

// Every way in which the page writes a draft.
type Overwrite = typing | swapping | wiping | starting_over | bringing_back | undoing

fn write_the_work(tab: BrowserTab, origin: Origin) {
  writer = if origin == :this_tab { tab } else { open_court("/?case=1") }
  writer.type("Your speech", work)
  if origin == :another_tab_before_coming_back {
    tab.click(case_link(2))
    tab.back()
    expect tab.value("Your speech") == work
  }
}

// Returns false if there's nothing to undo.
fn undo_the_oldest(tab: BrowserTab) -> Bool {
  button = css(".toast:last-child button", text: "Undo")
  if tab.count(button) == 0 { return false }
  tab.click(button)
  true
}

test "a draft can always be got back, unless the player was editing it" {
  set_time_limit(120s)
  (origin, overwrite) = (each(Origin.all), each(Overwrite.all))
  tab = open_court("/?case=1")
  if overwrite == :bringing_back { plead(tab, at_33) }
  tab.type("Your speech", "Kleon purloined")
  if overwrite == :undoing { tab.click("Wipe") }
  write_the_work(tab, origin)
  if tab.value("Your speech") == work and overwrite is :typing | :swapping { return }
  match overwrite {
    :typing => tab.type("Your speech", "Kleon purloined my")
    :swapping => tab.click(css(".swap"))
    :wiping => tab.click("Wipe")
    :starting_over => tab.click("Start over")
    :bringing_back => tab.click("Bring it back")
    :undoing => tab.click("Undo")
  }

  expect tab.value("Your speech") != work
  for _ in 0..3 {
    if tab.value("Your speech") != work { expect undo_the_oldest(tab) }
  }

  expect tab.value("Your speech") == work
  tab.reload()
  expect tab.value("Your speech") == work
}

test "a tab's own drafts are never taken for another's, even if they couldn't be saved" {
  tab = open_court("/?case=1")
  tab.type("Your speech", "Doris")
  tab.set_storage_full(each(false, true))
  tab.type("Your speech", "Doris observed")
  tab.hide()
  tab.show()
  tab.type("Your speech", work)
  tab.click(case_link(2))
  tab.back()
  expect tab.value("Your speech") == work and tab.count("Undo") == 0
  tab.click("Wipe")
  expect tab.count("Undo") == 1
}
