// The speech that earned each best, and Bring it back.
import test_tabs { wait }
import ./helpers {
  ask_lysias, best, brought_back, case_link, open_court, plead, tally, verdict_shown,
}
import ./rules/case_one { at_34, at_34_with_stops, at_35, at_41 }

with test_tabs

test "a winning speech can be brought back on another visit, and that can be undone" {
  tab = open_court("/?case=1")
  plead(tab, at_35)
  expect tab.is_disabled("Bring it back")
  tab.type("Your speech", "Kleon took")
  tab.reload()
  expect tab.value("Your speech") == "Kleon took" and best(tab) == ["Your best is 35."]
  expect brought_back(tab) == at_35
  expect tab.is_disabled("Bring it back") and tab.is_focused("Your speech")
  tab.click("Undo")
  expect tab.value("Your speech") == "Kleon took"
}

test "a cheaper win replaces the kept speech, and a tie, a dearer win and a loss don't" {
  set_time_limit(120s)
  tab = open_court("/?case=1")
  plead(tab, at_35)
  for speech in [at_34, at_34_with_stops, at_41] {
    plead(tab, speech)
    expect verdict_shown(tab)[0] == "The jury finds for you!"
  }

  plead(tab, "Kleon took my goat.")
  expect best(tab) == ["Your best is 34."] and brought_back(tab) == at_34
  expect verdict_shown(tab) == [] and tally(tab) == "34 of 43 drops"
  tab.click(case_link(2))
  expect best(tab) == [] and tab.count("Bring it back") == 0
}

test "a lot keeps its speech too, exactly as it was typed" {
  set_time_limit(120s)
  tab = open_court("/?lot=451")
  speech = "  “" + ask_lysias(tab).upper_ascii().replace(". ", " …\n") + "”\n"
  plead(tab, speech)
  tab.type("Your speech", speech.trim())
  tab.visit("/?lot=452")
  expect tab.count("Bring it back") == 0
  tab.visit("/?lot=451")
  expect best(tab) == ["Your best is 70."] and brought_back(tab) == speech
}

test "bringing a speech back calls off the one that's being delivered" {
  tab = open_court("/?case=1")
  plead(tab, at_35)
  tab.type("Your speech", at_34)
  tab.click("Deliver the speech")
  wait(2s)
  expect brought_back(tab) == at_35
  wait(4s)
  expect verdict_shown(tab) == [] and best(tab) == ["Your best is 35."]
}
