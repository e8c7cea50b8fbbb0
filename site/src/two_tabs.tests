// Two tabs that share one save. saved.tests has getting back a draft that another tab wrote.
import test_tabs { wait }
import ./helpers { best, brought_back, case_link, open_court, plead, prize, verdict_shown }
import ./rules/case_one { at_33, at_34, at_35, at_40, at_41, at_43 }

with test_tabs

test "a case opens with its latest draft, whichever tab that was written in" {
  (first, second) = (open_court("/?case=1"), open_court("/?case=2"))
  second.type("Your speech", "Doris saw me, hit Kleon.")
  first.click(case_link(2))
  expect first.value("Your speech") == "Doris saw me, hit Kleon."
}

test "two tabs keep each other's wins, and leave each other's tablets alone" {
  (first, second) = (open_court("/?case=1"), open_court("/?case=1"))
  second.type("Your speech", "Kleon")
  plead(first, at_33)
  expect second.value("Your speech") == "Kleon"
  plead(second, at_43)
  expect best(first) == ["Your best is 33."]
  expect best(second) == ["Your best is 33."]
}

test "two tabs in different cases lose none of each other's wins or drafts" {
  set_time_limit(120s)
  (first, second) = (open_court("/?case=1"), open_court("/?case=2"))
  second_speech = "Kleon sold my goat to Doris. It bit her. She saw me. She hit him."
  first.type("Your speech", at_33)
  second.type("Your speech", second_speech)
  first.click("Deliver the speech")
  second.click("Deliver the speech")
  wait(6s)
  first.reload()
  expect best(first) == ["Your best is 33."]
  expect first.value("Your speech") == at_33
  first.visit("/?case=2")
  expect best(first) == ["Your best is 47."]
  expect first.value("Your speech") == second_speech
}

test "two tabs that plead at once keep the cheaper speech, whichever ends first" {
  set_time_limit(120s)
  (cheaper, dearer) = (open_court("/?case=1"), open_court("/?case=1"))
  cheaper.type("Your speech", at_34)
  dearer.type("Your speech", at_35)
  for tab in if each(false, true) { [cheaper, dearer] } else { [dearer, cheaper] } {
    tab.click("Deliver the speech")
    wait(500ms)
  }

  wait(5s)
  expect best(cheaper) == ["Your best is 34."] and cheaper.is_disabled("Bring it back")
  expect best(dearer) == ["Your best is 34."] and brought_back(dearer) == at_34
}

test "two tabs that plead at once each go by their own pot, and keep their own drafts" {
  set_time_limit(120s)
  (sound, cracked) = (open_court("/?case=1"), open_court("/?case=1"))
  cracked.type("Your speech", at_40)
  sound.type("Your speech", at_41)
  cracked.click("Cracked pot")
  expect cracked.value("Your speech") == at_40 and not sound.is_checked("Cracked pot")
  sound.click("Deliver the speech")
  cracked.click("Deliver the speech")
  wait(5s)
  expect verdict_shown(cracked)[0] == "The water ran out." and prize(sound) == "1 of 3 wreaths"
  expect best(cracked) == ["Your best is 41."] and best(sound) == ["Your best is 41."]
}
