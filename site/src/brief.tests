import test_tabs { BrowserTab, css, wait }
import ./helpers { ask_lysias, open_court, plead, tally, verdict_shown }

with test_tabs

const at_35 = "Kleon stole my goat, it bit him. Doris saw him."
const at_34 = "Kleon took my goat, it bit him. Doris saw him."

fn best(tab: BrowserTab) -> List<Text> { tab.texts(css(".best")) }

fn brought_back(tab: BrowserTab) -> Text {
  tab.click("Bring it back")
  tab.value("Your speech")
}

test "a winning speech can be brought back on another visit, and that can be undone" {
  tab = open_court("/?case=1")
  plead(tab, at_35)
  expect tab.is_disabled("Bring it back")
  tab.type("Your speech", "Kleon took")
  tab.reload()
  expect tab.value("Your speech") == "Kleon took" and best(tab) == ["Your best is 35."]
  expect brought_back(tab) == at_35
  expect tab.is_disabled("Bring it back") and tab.is_focused("Your speech")
  tab.click("Undo")
  expect tab.value("Your speech") == "Kleon took"
}

test "a cheaper win replaces it, and a tie, a dearer win and a loss don't" {
  set_time_limit(120s)
  tab = open_court("/?case=1")
  plead(tab, at_35)
  for speech in [
    at_34,
    "Kleon took my goat. It bit him. Doris saw him.",
    "Kleon stole my goat. My goat bit Kleon. Doris saw him.",
  ] {
    plead(tab, speech)
    expect verdict_shown(tab)[0] == "The jury finds for you!"
  }

  plead(tab, "Kleon took my goat.")
  expect best(tab) == ["Your best is 34."] and brought_back(tab) == at_34
  expect verdict_shown(tab) == [] and tally(tab) == "34 of 43 drops"
  tab.click(css("nav a:nth-child(2)"))
  expect best(tab) == [] and tab.count("Bring it back") == 0
}

test "a best from before speeches were kept has no button, until a win matches it" {
  set_time_limit(120s)
  tab = open_court("/?case=1")
  earlier = `{"drafts":{"The Stolen Goat":"Kleon took"},"bests":{"The Stolen Goat":34}}`
  tab.store(:local, "progress", earlier)
  tab.reload()
  expect best(tab) == ["Your best is 34."] and tab.count(css("nav svg.won")) == 2
  expect tab.value("Your speech") == "Kleon took" and tab.count("Bring it back") == 0
  plead(tab, at_35)
  expect best(tab) == ["Your best is 34."] and tab.count("Bring it back") == 0
  plead(tab, at_34)
  tab.click("Revise it")
  tab.click("Wipe")
  expect best(tab) == ["Your best is 34."] and brought_back(tab) == at_34
}

const geese_saw_too = "Myrto sold Kleon my goat. He rode it, woke the geese, fled them and the "
  + "guards. They saw him."

const guards_saw = "Myrto sold Kleon my goat. He rode it, woke the geese, fled them, fled the "
  + "guards, who saw him."

test "a kept speech that's now heard differently has no button, until a win matches its best" {
  set_time_limit(120s)
  tab = open_court("/?case=6")
  earlier = `{"drafts":{},"bests":{"The Sacred Geese":70},"speeches":{"The Sacred Geese":"SPEECH"}}`
  tab.store(:local, "progress", earlier.replace("SPEECH", geese_saw_too))
  tab.reload()
  plead(tab, geese_saw_too)
  expect verdict_shown(tab)
    == ["The jury finds against you.", "The jury has it wrong. It thinks: “The geese saw Kleon.”"]
  expect best(tab) == ["Your best is 70."] and tab.count(css("nav svg.won")) == 3
  expect tab.count("Bring it back") == 0
  plead(tab, guards_saw)
  expect verdict_shown(tab)[1] == "You took 70 drops, and beat Lysias by 1!"
  tab.type("Your speech", "")
  tab.reload()
  expect best(tab) == ["Your best is 70."] and brought_back(tab) == guards_saw
}

test "a lot keeps its speech too, exactly as it was typed" {
  set_time_limit(120s)
  tab = open_court("/?lot=451")
  speech = "  “" + ask_lysias(tab).upper_ascii().replace(". ", " …\n") + "”\n"
  plead(tab, speech)
  tab.type("Your speech", speech.trim())
  tab.visit("/?lot=452")
  expect tab.count("Bring it back") == 0
  tab.visit("/?lot=451")
  expect best(tab) == ["Your best is 70."] and brought_back(tab) == speech
}

test "bringing a speech back calls off the one that's being delivered" {
  tab = open_court("/?case=1")
  plead(tab, at_35)
  tab.type("Your speech", at_34)
  tab.click("Deliver the speech")
  wait(2s)
  expect brought_back(tab) == at_35
  wait(4s)
  expect verdict_shown(tab) == [] and best(tab) == ["Your best is 35."]
}

test "two tabs that plead at once keep the cheaper speech, whichever ends first" {
  set_time_limit(120s)
  (cheaper, dearer) = (open_court("/?case=1"), open_court("/?case=1"))
  cheaper.type("Your speech", at_34)
  dearer.type("Your speech", at_35)
  for tab in if each(false, true) { [cheaper, dearer] } else { [dearer, cheaper] } {
    tab.click("Deliver the speech")
    wait(500ms)
  }

  wait(5s)
  expect best(cheaper) == ["Your best is 34."] and cheaper.is_disabled("Bring it back")
  expect best(dearer) == ["Your best is 34."] and brought_back(dearer) == at_34
}
