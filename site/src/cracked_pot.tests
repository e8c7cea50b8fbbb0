// Playing with a cracked pot, and its switch and address. stage.tests has how it's drawn.
import test_tabs { css, wait }
import ./helpers {
  ask_lysias, best, brought_back, case_link, heading, limits, open_court, plead, prize, remark,
  tally, thoughts, verdict_shown, wreaths_in_all,
}
import ./rules/case_one { at_33, at_34, at_34_with_stops, at_38, at_39, at_40 }

with test_tabs

test "a cracked pot's last drop wins the wreath that it would with a sound one" {
  tab = open_court("/?case=1&pot=cracked")
  tab.type("Your speech", at_39)
  expect tally(tab) == "39 of 39 drops" and limits(tab) == ["39", "38", "33"]
  plead(tab, at_39)
  expect prize(tab) == "1 of 3 wreaths"
  tab.click("Cracked pot")
  expect limits(tab) == ["43", "38", "33"] and best(tab) == ["Your best is 39."]
  plead(tab, at_38)
  tab.click("Cracked pot")
  plead(tab, tab.value("Your speech"))
  expect best(tab) == ["Your best is 38."] and prize(tab) == "2 of 3 wreaths"
}

test "a letter more than the cracked pot holds loses, and then wins with the sound one" {
  tab = open_court("/?case=1&pot=cracked")
  tab.type("Your speech", at_40)
  expect tally(tab) == "40 of 39 drops" and tab.texts(css(".dry")) == ["m", "."]
  expect remark(tab) == "The speech is 1 letter too long."
  tab.click("Deliver the speech")
  wait(1s + 90ms * 38 + 45ms)
  expect tally(tab) == "39 of 39 drops"
  expect thoughts(tab) == ["Kleon stole goat", "Doris saw Kleon"]
  wait(90ms)
  expect verdict_shown(tab) == ["The water ran out.", "The speech is 1 letter too long."]
  expect thoughts(tab) == ["Kleon stole goat", "Doris saw Kleon"]
  expect best(tab) == []
  tab.click("Cracked pot")
  expect verdict_shown(tab) == [] and tab.value("Your speech") == at_40
  plead(tab, at_40)
  expect prize(tab) == "1 of 3 wreaths" and best(tab) == ["Your best is 40."]
}

test "where a tenth would leave too little, the pot says so, and Lysias's version still wins" {
  tab = open_court("/?case=11")
  expect tab.count(css(".leak")) == 0
  tab.click("Cracked pot")
  expect limits(tab) == ["85", "85", "85"] and tab.count(css(".leak")) == 1
  plead(tab, ask_lysias(tab))
  expect prize(tab) == "3 of 3 wreaths"

  // Here he needs just what a whole tenth leaves.
  tab.visit("/?case=5&pot=cracked")
  expect limits(tab) == ["59", "59", "59"] and tab.count(css(".leak")) == 0
}

test "a best that the cracked pot can't hold stands, with its wreath and its speech" {
  set_time_limit(120s)
  tab = open_court("/?case=1")
  plead(tab, at_40)
  tab.click("Cracked pot")
  expect verdict_shown(tab) == [] and tab.is_focused("Cracked pot")
  expect best(tab) == ["Your best is 40."] and wreaths_in_all(tab) == 1
  tab.click("Wipe")
  expect brought_back(tab) == at_40
  expect remark(tab) == "The speech is 1 letter too long."
  plead(tab, at_34_with_stops)
  expect prize(tab) == "2 of 3 wreaths"
  for _ in 0..2 {
    tab.type("Your speech", "")
    expect best(tab) == ["Your best is 34."] and brought_back(tab) == at_34_with_stops
    tab.click("Cracked pot")
  }
}

test "a change of pot calls off the delivery, and keeps the draft" {
  set_time_limit(120s)
  (address, control, pot) = each(
    ("/?case=1", "Cracked pot", 39),
    ("/?case=1&pot=cracked", "Cracked pot", 43),
    ("/?case=1&pot=cracked", "Case 1: The Stolen Goat, 0 of 3 wreaths", 43),
  )

  tab = open_court(address)
  tab.type("Your speech", at_34)
  tab.click("Deliver the speech")
  wait(each(500ms, 2500ms))
  tab.click(control)
  expect tab.is_visible("Deliver the speech") and tally(tab) == "34 of {pot} drops"
  wait(4s)
  expect verdict_shown(tab) == [] and best(tab) == [] and tab.value("Your speech") == at_34
}

test "a lot's address can crack its pot, and any other value of pot is ignored" {
  tab = open_court("/?lot=11&pot=cracked")
  expect tab.is_checked("Cracked pot") and tally(tab).ends_with(" of 70 drops")
  expect limits(tab) == ["70", "70", "68"]
  (facts, long_speech) = (tab.texts(css(".fact")), tab.value("Your speech"))
  for address in ["/?lot=11", "/?lot=11&pot=banana", "/?lot=11&pot=Cracked", "/?lot=11&pot="] {
    tab.visit(address)
    expect not tab.is_checked("Cracked pot") and tally(tab).ends_with(" of 77 drops")
    expect limits(tab) == ["77", "72", "68"]
    expect tab.texts(css(".fact")) == facts and tab.value("Your speech") == long_speech
  }
}

test "an address can crack the pot without naming a case" {
  tab = open_court("/?pot=cracked")
  expect heading(tab) == "The Stolen Goat" and tally(tab) == "169 of 39 drops"
}

test "the switch writes the case into the address, even if it wasn't there" {
  (opened, sound) = each(("/", "/?case=1"), ("/?case=2&lot=11&pot=banana", "/?lot=11"))
  tab = open_court(opened)
  tab.click("Cracked pot")
  expect tab.address() == "{sound}&pot=cracked"
  tab.click("Cracked pot")
  expect tab.address() == sound
}

test "the next case has a sound pot, which the keyboard can crack, and a reload leaves so" {
  tab = open_court("/?case=1&pot=cracked")
  plead(tab, at_33)
  tab.click("Next case")
  expect heading(tab) == "The Crooked Sale" and tally(tab).ends_with(" of 49 drops")
  expect not tab.is_checked("Cracked pot")
  tab.focus("Word list")
  tab.press("shift+tab")
  tab.press("space")
  expect tally(tab).ends_with(" of 45 drops") and tab.is_focused("Cracked pot")
  tab.reload()
  expect heading(tab) == "The Crooked Sale" and tally(tab).ends_with(" of 45 drops")
  expect tab.is_checked("Cracked pot")
}

test "Draw lots and the case links open a sound pot, and Back returns to the cracked one" {
  tab = open_court("/?case=1&pot=cracked")
  tab.click(each(Text("Draw lots"), case_link(1), case_link(3)))
  expect not tab.is_checked("Cracked pot") and not tab.address().contains("pot")
  tab.back()
  expect tab.is_checked("Cracked pot") and tally(tab) == "169 of 39 drops"
}
