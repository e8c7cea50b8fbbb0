import test_tabs { css, wait }
import ./helpers {
  ask_lysias, best, brought_back, case_link, limits, open_court, plead, prize, remark, tally,
  thoughts, verdict_shown, wreaths_in_all,
}
import ./rules/case_one { at_34, at_34_with_stops, at_35, at_38, at_39, at_40, at_41 }

with test_tabs

test "a winning speech can be brought back on another visit, and that can be undone" {
  tab = open_court("/?case=1")
  plead(tab, at_35)
  expect tab.is_disabled("Bring it back")
  tab.type("Your speech", "Kleon took")
  tab.reload()
  expect tab.value("Your speech") == "Kleon took" and best(tab) == ["Your best is 35."]
  expect brought_back(tab) == at_35
  expect tab.is_disabled("Bring it back") and tab.is_focused("Your speech")
  tab.click("Undo")
  expect tab.value("Your speech") == "Kleon took"
}

test "a cheaper win replaces it, and a tie, a dearer win and a loss don't" {
  set_time_limit(120s)
  tab = open_court("/?case=1")
  plead(tab, at_35)
  for speech in [at_34, at_34_with_stops, at_41] {
    plead(tab, speech)
    expect verdict_shown(tab)[0] == "The jury finds for you!"
  }

  plead(tab, "Kleon took my goat.")
  expect best(tab) == ["Your best is 34."] and brought_back(tab) == at_34
  expect verdict_shown(tab) == [] and tally(tab) == "34 of 43 drops"
  tab.click(case_link(2))
  expect best(tab) == [] and tab.count("Bring it back") == 0
}

test "a best from before speeches were kept has no button, until a win matches it" {
  set_time_limit(120s)
  tab = open_court("/?case=1")
  earlier = `{"drafts":{"The Stolen Goat":"Kleon took"},"bests":{"The Stolen Goat":34}}`
  tab.store(:local, "progress", earlier)
  tab.reload()
  expect best(tab) == ["Your best is 34."] and wreaths_in_all(tab) == 2
  expect tab.value("Your speech") == "Kleon took" and tab.count("Bring it back") == 0
  plead(tab, at_35)
  expect best(tab) == ["Your best is 34."] and tab.count("Bring it back") == 0
  plead(tab, at_34)
  tab.click("Revise it")
  tab.click("Wipe")
  expect best(tab) == ["Your best is 34."] and brought_back(tab) == at_34
}

const geese_saw_too = "Myrto sold Kleon my goat. He rode it, woke the geese, fled them and the "
  + "guards. They saw him."

const guards_saw = "Myrto sold Kleon my goat. He rode it, woke the geese, fled them, fled the "
  + "guards, who saw him."

test "a kept speech that's now heard differently has no button, until a win matches its best" {
  set_time_limit(120s)
  tab = open_court("/?case=6")
  earlier = `{"drafts":{},"bests":{"The Sacred Geese":70},"speeches":{"The Sacred Geese":"SPEECH"}}`
  tab.store(:local, "progress", earlier.replace("SPEECH", geese_saw_too))
  tab.reload()
  plead(tab, geese_saw_too)
  expect verdict_shown(tab)
    == ["The jury finds against you.", "The jury has it wrong. It thinks: “The geese saw Kleon.”"]
  expect best(tab) == ["Your best is 70."] and wreaths_in_all(tab) == 3
  expect tab.count("Bring it back") == 0
  plead(tab, guards_saw)
  expect verdict_shown(tab)[1] == "You took 70 drops, and beat Lysias by 1!"
  tab.type("Your speech", "")
  tab.reload()
  expect best(tab) == ["Your best is 70."] and brought_back(tab) == guards_saw
}

test "a lot keeps its speech too, exactly as it was typed" {
  set_time_limit(120s)
  tab = open_court("/?lot=451")
  speech = "  “" + ask_lysias(tab).upper_ascii().replace(". ", " …\n") + "”\n"
  plead(tab, speech)
  tab.type("Your speech", speech.trim())
  tab.visit("/?lot=452")
  expect tab.count("Bring it back") == 0
  tab.visit("/?lot=451")
  expect best(tab) == ["Your best is 70."] and brought_back(tab) == speech
}

test "bringing a speech back calls off the one that's being delivered" {
  tab = open_court("/?case=1")
  plead(tab, at_35)
  tab.type("Your speech", at_34)
  tab.click("Deliver the speech")
  wait(2s)
  expect brought_back(tab) == at_35
  wait(4s)
  expect verdict_shown(tab) == [] and best(tab) == ["Your best is 35."]
}

test "two tabs that plead at once keep the cheaper speech, whichever ends first" {
  set_time_limit(120s)
  (cheaper, dearer) = (open_court("/?case=1"), open_court("/?case=1"))
  cheaper.type("Your speech", at_34)
  dearer.type("Your speech", at_35)
  for tab in if each(false, true) { [cheaper, dearer] } else { [dearer, cheaper] } {
    tab.click("Deliver the speech")
    wait(500ms)
  }

  wait(5s)
  expect best(cheaper) == ["Your best is 34."] and cheaper.is_disabled("Bring it back")
  expect best(dearer) == ["Your best is 34."] and brought_back(dearer) == at_34
}

test "a cracked pot's last drop wins the wreath that it would with a sound one" {
  tab = open_court("/?case=1&pot=cracked")
  tab.type("Your speech", at_39)
  expect tally(tab) == "39 of 39 drops" and limits(tab) == ["39", "38", "33"]
  plead(tab, at_39)
  expect prize(tab) == "1 of 3 wreaths"
  tab.click("Cracked pot")
  expect limits(tab) == ["43", "38", "33"] and best(tab) == ["Your best is 39."]
  plead(tab, at_38)
  tab.click("Cracked pot")
  plead(tab, tab.value("Your speech"))
  expect best(tab) == ["Your best is 38."] and prize(tab) == "2 of 3 wreaths"
}

test "a letter more than the cracked pot holds loses, and then wins with the sound one" {
  tab = open_court("/?case=1&pot=cracked")
  tab.type("Your speech", at_40)
  expect tally(tab) == "40 of 39 drops" and tab.texts(css(".dry")) == ["m", "."]
  expect remark(tab) == "The speech is 1 letter too long."
  tab.click("Deliver the speech")
  wait(1s + 90ms * 38 + 45ms)
  expect tally(tab) == "39 of 39 drops"
  expect thoughts(tab) == ["Kleon stole goat", "Doris saw Kleon"]
  wait(90ms)
  expect verdict_shown(tab) == ["The water ran out.", "The speech is 1 letter too long."]
  expect thoughts(tab) == ["Kleon stole goat", "Doris saw Kleon"]
  expect best(tab) == []
  tab.click("Cracked pot")
  expect verdict_shown(tab) == [] and tab.value("Your speech") == at_40
  plead(tab, at_40)
  expect prize(tab) == "1 of 3 wreaths" and best(tab) == ["Your best is 40."]
}

test "a best that the cracked pot can't hold stands, with its wreath and its speech" {
  set_time_limit(120s)
  tab = open_court("/?case=1")
  plead(tab, at_40)
  tab.click("Cracked pot")
  expect verdict_shown(tab) == [] and tab.is_focused("Cracked pot")
  expect best(tab) == ["Your best is 40."] and wreaths_in_all(tab) == 1
  tab.click("Wipe")
  expect brought_back(tab) == at_40
  expect remark(tab) == "The speech is 1 letter too long."
  plead(tab, at_34_with_stops)
  expect prize(tab) == "2 of 3 wreaths"
  for _ in 0..2 {
    tab.type("Your speech", "")
    expect best(tab) == ["Your best is 34."] and brought_back(tab) == at_34_with_stops
    tab.click("Cracked pot")
  }
}

test "a change of pot calls off the delivery, and keeps the draft" {
  set_time_limit(120s)
  (address, control, pot) = each(
    ("/?case=1", "Cracked pot", 39),
    ("/?case=1&pot=cracked", "Cracked pot", 43),
    ("/?case=1&pot=cracked", "Case 1: The Stolen Goat, 0 of 3 wreaths", 43),
  )

  tab = open_court(address)
  tab.type("Your speech", at_34)
  tab.click("Deliver the speech")
  wait(each(500ms, 2500ms))
  tab.click(control)
  expect tab.is_visible("Deliver the speech") and tally(tab) == "34 of {pot} drops"
  wait(4s)
  expect verdict_shown(tab) == [] and best(tab) == [] and tab.value("Your speech") == at_34
}

test "where a tenth would leave too little, the pot says so, and Lysias's version still wins" {
  tab = open_court("/?case=11")
  expect tab.count(css(".leak")) == 0
  tab.click("Cracked pot")
  expect limits(tab) == ["85", "85", "85"] and tab.count(css(".leak")) == 1
  plead(tab, ask_lysias(tab))
  expect prize(tab) == "3 of 3 wreaths"

  // Here he needs just what a whole tenth leaves.
  tab.visit("/?case=5&pot=cracked")
  expect limits(tab) == ["59", "59", "59"] and tab.count(css(".leak")) == 0
}

test "two tabs that plead at once each go by their own pot, and keep their own drafts" {
  set_time_limit(120s)
  (sound, cracked) = (open_court("/?case=1"), open_court("/?case=1"))
  cracked.type("Your speech", at_40)
  sound.type("Your speech", at_41)
  cracked.click("Cracked pot")
  expect cracked.value("Your speech") == at_40 and not sound.is_checked("Cracked pot")
  sound.click("Deliver the speech")
  cracked.click("Deliver the speech")
  wait(5s)
  expect verdict_shown(cracked)[0] == "The water ran out." and prize(sound) == "1 of 3 wreaths"
  expect best(cracked) == ["Your best is 41."] and best(sound) == ["Your best is 41."]
}
