// Drafts and bests in the browser's storage, and saves that this version didn't write.
import test_tabs { BrowserTab, css, role }
import ./helpers {
  best, brought_back, case_link, heading, notices, open_court, plead, tally, verdict_shown,
  wreaths_in_all,
}
import ./rules/case_one { at_33, at_34, at_34_with_stops, at_35, at_43 }
import ./rules/docket { story_cases }

with test_tabs

const work = "Doris observed Kleon. He took my goat."

// Where the player wrote it, after this tab had opened the case.
type Origin = this_tab | another_tab | another_tab_before_coming_back

// Every way in which the page writes a draft.
type Overwrite = typing | swapping | wiping | starting_over | bringing_back | undoing

const geese_saw_too = "Myrto sold Kleon my goat. He rode it, woke the geese, fled them and the "
  + "guards. They saw him."

const guards_saw = "Myrto sold Kleon my goat. He rode it, woke the geese, fled them, fled the "
  + "guards, who saw him."

fn write_the_work(tab: BrowserTab, origin: Origin) {
  writer = if origin == :this_tab { tab } else { open_court("/?case=1") }
  writer.type("Your speech", work)
  if origin == :another_tab_before_coming_back {
    tab.click(case_link(2))
    tab.back()
    expect tab.value("Your speech") == work
  }
}

// Returns false if there's nothing to undo.
fn undo_the_oldest(tab: BrowserTab) -> Bool {
  button = css(".toast:last-child button", text: "Undo")
  if tab.count(button) == 0 { return false }
  tab.click(button)
  true
}

// Opens case 1 from a save whose kept speech costs 34.
fn open_with_best(spent: Int) -> BrowserTab {
  save = `{"drafts":{"The Stolen Goat":"Kleon took"},"speeches":{"The Stolen Goat":"SPEECH"},`
    + `"bests":{"The Stolen Goat":BEST,"The Crooked Sale":47}}`
  tab = open_court("/?case=1")
  tab.store(:local, "progress", save.replace("SPEECH", at_34_with_stops).replace("BEST", "{spent}"))
  tab.reload()
  tab
}

test "each case keeps its own draft, even an empty one" {
  tab = open_court()
  tab.type("Your speech", "Kleon took")
  tab.click(case_link(3))
  tab.type("Your speech", "")
  tab.reload()
  expect heading(tab) == "The Goat in the Jar" and tab.value("Your speech") == ""
  tab.back()
  expect tab.value("Your speech") == "Kleon took" and tally(tab) == "9 of 43 drops"
}

test "a draft can always be got back, unless the player was editing it" {
  set_time_limit(120s)
  (origin, overwrite) = (each(Origin.all), each(Overwrite.all))
  tab = open_court("/?case=1")
  if overwrite == :bringing_back { plead(tab, at_33) }
  tab.type("Your speech", "Kleon purloined")
  if overwrite == :undoing { tab.click("Wipe") }
  write_the_work(tab, origin)
  if tab.value("Your speech") == work and overwrite is :typing | :swapping { return }
  match overwrite {
    :typing => tab.type("Your speech", "Kleon purloined my")
    :swapping => tab.click(css(".swap"))
    :wiping => tab.click("Wipe")
    :starting_over => tab.click("Start over")
    :bringing_back => tab.click("Bring it back")
    :undoing => tab.click("Undo")
  }

  expect tab.value("Your speech") != work
  for _ in 0..3 {
    if tab.value("Your speech") != work { expect undo_the_oldest(tab) }
  }

  expect tab.value("Your speech") == work
  tab.reload()
  expect tab.value("Your speech") == work
}

test "a tab's own drafts are never taken for another's, even if they couldn't be saved" {
  tab = open_court("/?case=1")
  tab.type("Your speech", "Doris")
  tab.set_storage_full(each(false, true))
  tab.type("Your speech", "Doris observed")
  tab.hide()
  tab.show()
  tab.type("Your speech", work)
  tab.click(case_link(2))
  tab.back()
  expect tab.value("Your speech") == work and tab.count("Undo") == 0
  tab.click("Wipe")
  expect tab.count("Undo") == 1
}

test "the best win is kept, and a loss isn't" {
  tab = open_court()
  plead(tab, "I hit Kleon.")
  expect best(tab) == [] and tab.count("Next case") == 0
  plead(tab, at_43)
  expect tab.name_of(case_link(1)) == "Case 1: The Stolen Goat, 1 of 3 wreaths"
  expect wreaths_in_all(tab) == 1
  plead(tab, at_33)
  plead(tab, at_43)
  expect best(tab) == ["Your best is 33."] and wreaths_in_all(tab) == 3
}

test "the game can be played when the browser's storage is full" {
  tab = open_court()
  tab.set_storage_full(true)
  plead(tab, at_33)
  expect verdict_shown(tab)[0] == "The jury finds for you!"
}

test "a best from before speeches were kept has no button, until a win matches it" {
  set_time_limit(120s)
  tab = open_court("/?case=1")
  earlier = `{"drafts":{"The Stolen Goat":"Kleon took"},"bests":{"The Stolen Goat":34}}`
  tab.store(:local, "progress", earlier)
  tab.reload()
  expect best(tab) == ["Your best is 34."] and wreaths_in_all(tab) == 2
  expect tab.value("Your speech") == "Kleon took" and tab.count("Bring it back") == 0
  plead(tab, at_35)
  expect best(tab) == ["Your best is 34."] and tab.count("Bring it back") == 0
  plead(tab, at_34)
  tab.click("Revise it")
  tab.click("Wipe")
  expect best(tab) == ["Your best is 34."] and brought_back(tab) == at_34
}

test "a kept speech that's now heard differently has no button, until a win matches its best" {
  set_time_limit(120s)
  tab = open_court("/?case=6")
  earlier = `{"drafts":{},"bests":{"The Sacred Geese":70},"speeches":{"The Sacred Geese":"SPEECH"}}`
  tab.store(:local, "progress", earlier.replace("SPEECH", geese_saw_too))
  tab.reload()
  plead(tab, geese_saw_too)
  expect verdict_shown(tab)
    == ["The jury finds against you.", "The jury has it wrong. It thinks: “The geese saw Kleon.”"]
  expect best(tab) == ["Your best is 70."] and wreaths_in_all(tab) == 3
  expect tab.count("Bring it back") == 0
  plead(tab, guards_saw)
  expect verdict_shown(tab)[1] == "You took 70 drops, and beat Lysias by 1!"
  tab.type("Your speech", "")
  tab.reload()
  expect best(tab) == ["Your best is 70."] and brought_back(tab) == guards_saw
}

test "a sound save opens with its draft, its best and its wreaths" {
  tab = open_with_best(34)
  expect tab.value("Your speech") == "Kleon took" and best(tab) == ["Your best is 34."]
  expect wreaths_in_all(tab) == 3
}

test "one damaged entry in a save hides all progress, with no notice" {
  tab = open_with_best(33)
  expect tab.value("Your speech") == story_cases()[0].long_speech and best(tab) == []
  expect wreaths_in_all(tab) == 0 and notices(tab) == [] and tab.count(role(:alert)) == 0
}
