import test_tabs { css, wait }
import ./helpers {
  case_link, open_court, prize, remark, tally, thoughts, told, verdict_shown, wreaths_in_all,
}
import ./rules/case_one { at_33, at_34_with_stops }

with test_tabs

test "the long speech tells everything, and is far too long" {
  tab = open_court()
  expect told(tab) == ["Kleon stole my goat.", "Doris saw Kleon.", "My goat bit Kleon."]
  expect tally(tab) == "169 of 43 drops"
  expect remark(tab) == "The speech is 126 letters too long."
}

test "a line break ends a sentence, even after a comma" {
  tab = open_court("/?case=1")
  tab.type("Your speech", "Kleon took my goat, which bit him. Doris saw him.")
  expect tally(tab) == "37 of 43 drops" and remark(tab) == "It fits, and the jury has it all."
  expect tab.is_visible("There's no briefer word to offer just now.")
  tab.type("Your speech", "Kleon took my goat,\nwhich bit him. Doris saw him.")
  expect tally(tab) == "37 of 43 drops"
  expect remark(tab) == "Use “which” only straight after a complete clause."
  tab.type("Your speech", "Kleon took my goat\nit bit him\nDoris saw him")
  expect tally(tab) == "34 of 43 drops" and remark(tab) == "It fits, and the jury has it all."
}

test "a speech is given a drop at a time, and the jury follows as it goes" {
  tab = open_court()
  tab.type("Your speech", at_34_with_stops)
  tab.click("Deliver the speech")
  expect tally(tab) == "0 of 43 drops" and thoughts(tab) == []
  wait(1s + 90ms * 13 + 45ms)
  expect tally(tab) == "14 of 43 drops" and thoughts(tab) == []
  expect tab.texts(css(".marked .dry"))[..2] == ["t", "."]
  wait(90ms)
  expect tally(tab) == "15 of 43 drops" and thoughts(tab) == ["Kleon stole goat"]
  expect told(tab) == ["Kleon stole my goat."]
  wait(2s)
  expect verdict_shown(tab)
    == ["The jury finds for you!", "You took 34 drops. Lysias can do it in 33."]
  expect prize(tab) == "2 of 3 wreaths"
}

test "the long speech is cut off when the water stops" {
  tab = open_court()
  tab.click("Deliver the speech")
  wait(5s)
  expect verdict_shown(tab)[0] == "The water ran out." and thoughts(tab) == []
}

test "writing during the delivery calls it off" {
  tab = open_court()
  tab.type("Your speech", at_34_with_stops)
  tab.click("Deliver the speech")
  wait(2s)
  tab.type("Your speech", "Kleon")
  wait(4s)
  expect verdict_shown(tab) == [] and tally(tab) == "5 of 43 drops"
}

test "walking out in the middle of a speech wins nothing" {
  tab = open_court()
  tab.type("Your speech", at_33)
  tab.click("Deliver the speech")
  wait(2s)
  tab.click(case_link(2))
  wait(3s)
  expect verdict_shown(tab) == [] and wreaths_in_all(tab) == 0
}

test "a double click neither skips the speech nor gives it twice" {
  tab = open_court()
  tab.double_click("Deliver the speech")
  wait(1s + 90ms * 4 + 45ms)
  expect verdict_shown(tab) == [] and tally(tab) == "5 of 43 drops"
}

test "the longest case fits a phone, and delivering brings the jury into view" {
  tab = open_court("/?case=8")
  tab.resize(360, 640)
  wait(1s)
  expect not tab.overflows_horizontally(css("html"))
  tab.click("Deliver the speech")
  wait(1s)
  court = tab.bounding_box(css("canvas"))
  expect court.height > court.width and court.y > -1.0 and court.y + court.height < 641.0
}

test "nothing that's clicked or typed at random breaks the page" {
  set_time_limit(120s)
  open_court().run_random_steps(60)
}
