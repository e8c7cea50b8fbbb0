import test_tabs { css }
import ./helpers { brought_back, case_link, notices, open_court, plead, tally }
import ./rules/case_one { at_34 }
import ./rules/docket { story_cases }

with test_tabs

test "a briefer word is put in everywhere, and saves what it said" {
  tab = open_court()
  tab.type("Your speech", "Kleon purloined my nanny goat. My nanny goat bit him.")
  expect tab.texts(css(".swap strong")) == ["took", "goat"]
  expect tab.texts(css(".swap small")) == ["−5", "−10"] and tally(tab) == "42 of 43 drops"
  tab.click(css(".swap:last-child"))
  expect tab.value("Your speech") == "Kleon purloined my goat. My goat bit him."
  expect tally(tab) == "32 of 43 drops" and tab.texts(css(".swap strong")) == ["took"]
}

test "wiping the tablet can be undone" {
  tab = open_court()
  tab.type("Your speech", "Kleon took")
  tab.click("Wipe")
  expect tab.value("Your speech") == "" and tab.is_focused("Your speech")
  tab.click("Undo")
  expect tab.value("Your speech") == "Kleon took"
}

test "starting over brings back the long speech" {
  tab = open_court()
  expect tab.is_disabled("Start over")
  tab.type("Your speech", "Kleon took")
  tab.click("Start over")
  expect tally(tab) == "169 of 43 drops"
}

test "an undo that comes after changing case goes to the case that was wiped" {
  tab = open_court()
  tab.type("Your speech", "Kleon took")
  tab.click("Wipe")
  tab.click(case_link(2))
  tab.click("Undo")
  expect tab.value("Your speech").starts_with("In broad daylight")
  tab.back()
  expect tab.value("Your speech") == "Kleon took"
}

test "and it shows at once if that case has been opened again" {
  tab = open_court()
  tab.type("Your speech", "Kleon took")
  tab.click("Wipe")
  tab.click(case_link(2))
  tab.back()
  tab.click("Undo")
  expect tab.value("Your speech") == "Kleon took"
}

test "undoing a wipe doesn't lose what's been written since" {
  tab = open_court()
  tab.type("Your speech", "Kleon took")
  tab.click("Wipe")
  tab.type("Your speech", "Doris saw Kleon.")
  tab.click("Undo")
  expect tab.value("Your speech") == "Kleon took"
  tab.click("Undo")
  expect tab.value("Your speech") == "Doris saw Kleon."
}

test "each change of speech says what it did, unless there was nothing to lose" {
  tab = open_court("/?case=1")
  plead(tab, at_34)
  tab.click("Revise it")
  tab.click("Wipe")
  expect notices(tab) == ["The tablet is wiped."]
  tab.click("Start over")
  expect notices(tab) == ["The tablet is wiped."]
  expect brought_back(tab) == at_34
  expect notices(tab) == ["Your best speech is back.", "The tablet is wiped."]
  tab.click(css(".toast:first-child button", text: "Undo"))
  expect tab.value("Your speech") == story_cases()[0].long_speech
  expect notices(tab) == ["The earlier draft is back.", "The tablet is wiped."]
}
