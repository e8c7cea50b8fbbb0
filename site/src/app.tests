import test_tabs { css, wait }
import ./helpers {
  ask_lysias, best, case_link, heading, limits, open_court, plead, tally, told, verdict_shown,
  wreaths_in_all,
}
import ./rules/case_one { at_33, at_43 }

with test_tabs

test "a win leads on to the next case, which has its own facts, pot and targets" {
  tab = open_court()
  plead(tab, at_33)
  expect heading(tab) == "The Stolen Goat"
  tab.click("Next case")
  expect heading(tab) == "The Crooked Sale" and verdict_shown(tab) == []
  expect told(tab)
    == ["Kleon sold my goat to Doris.", "My goat bit Doris.", "Doris saw me.", "Doris hit Kleon."]
  expect limits(tab) == ["49", "45", "41"]
}

test "the best win is kept, and a loss isn't" {
  tab = open_court()
  plead(tab, "I hit Kleon.")
  expect best(tab) == [] and tab.count("Next case") == 0
  plead(tab, at_43)
  expect tab.name_of(case_link(1)) == "Case 1: The Stolen Goat, 1 of 3 wreaths"
  expect wreaths_in_all(tab) == 1
  plead(tab, at_33)
  plead(tab, at_43)
  expect best(tab) == ["Your best is 33."] and wreaths_in_all(tab) == 3
}

test "coming back opens the first case that isn't won" {
  tab = open_court()
  plead(tab, at_43)
  tab.reload()
  expect heading(tab) == "The Crooked Sale"
}

test "each case keeps its own draft, even an empty one" {
  tab = open_court()
  tab.type("Your speech", "Kleon took")
  tab.click(case_link(3))
  tab.type("Your speech", "")
  tab.reload()
  expect heading(tab) == "The Goat in the Jar" and tab.value("Your speech") == ""
  tab.back()
  expect tab.value("Your speech") == "Kleon took" and tally(tab) == "9 of 43 drops"
}

test "walking out in the middle of a speech wins nothing" {
  tab = open_court()
  tab.type("Your speech", at_33)
  tab.click("Deliver the speech")
  wait(2s)
  tab.click(case_link(2))
  wait(3s)
  expect verdict_shown(tab) == [] and wreaths_in_all(tab) == 0
}

test "an address that names no case opens the first" {
  tab = open_court("/?case=12")
  expect heading(tab) == "The Stolen Goat"
  for address in ["/?case=goat", "/?case=0", "/?lot=0", "/?lot=99999999999999999999"] {
    tab.visit(address)
    expect heading(tab) == "The Stolen Goat"
  }
}

test "a lot can be shared by its address, and won" {
  tab = open_court()
  tab.click("Draw lots")
  lot = tab.address().cut('=').1 else panic("the address names no lot")
  expect heading(tab) == "Lot {lot}"
  facts = told(tab)
  tab.reload()
  expect facts.size >= 5 and told(tab) == facts
  plead(tab, ask_lysias(tab))
  tab.click("Next case")
  expect heading(tab).starts_with("Lot ") and heading(tab) != "Lot {lot}"
}

// The page runs as JavaScript, and the tests of the rules as native code.
test "a shared address deals in the browser just what the rules do" {
  tab = open_court("/?lot=451")
  expect told(tab)[0] == "Doris gave my goat to Kleon."
  expect limits(tab) == ["77", "73", "70"]
  for lot in [1, 451, 999] {
    tab.visit("/?case=2&lot={lot}")
    case = case_for(lot)
    expect heading(tab) == "Lot {lot}" and tab.value("Your speech") == case.long_speech
    expect told(tab) == case.trial.facts.map(fact => fact.sentence())
    expect limits(tab) == case.trial.wreath_limits().map(limit => "{limit}")
  }
}

test "the homecoming leads on through the last three cases, and then to the lots" {
  set_time_limit(120s)
  (number, next) =
    each((8, "The Two Prowlers"), (9, "The Flying Cheese"), (10, "The Hue and Cry"), (11, "Lot "))
  tab = open_court("/?case={number}")
  plead(tab, ask_lysias(tab))
  tab.click("Next case")
  expect heading(tab).starts_with(next)
}

test "every case can be reached on a phone" {
  set_time_limit(120s)
  tab = open_court()
  width = each(390, 320)
  tab.resize(width, 800)
  links = tab.bounding_boxes(css("nav a"))
  expect links.size == 11 and not tab.overflows_horizontally(css("html"))
  for link in links {
    expect link.x >= 0.0 and link.width >= 24.0 and link.x + link.width <= F64(width)
  }

  tab.click(case_link(11))
  expect heading(tab) == "The Hue and Cry"
}

test "the game can be played when the browser's storage is full" {
  tab = open_court()
  tab.set_storage_full(true)
  plead(tab, at_33)
  expect verdict_shown(tab)[0] == "The jury finds for you!"
}

test "two tabs keep each other's wins, and leave each other's tablets alone" {
  (first, second) = (open_court("/?case=1"), open_court("/?case=1"))
  second.type("Your speech", "Kleon")
  plead(first, at_33)
  expect second.value("Your speech") == "Kleon"
  plead(second, at_43)
  expect best(first) == ["Your best is 33."]
  expect best(second) == ["Your best is 33."]
}

test "two tabs in different cases lose none of each other's wins or drafts" {
  set_time_limit(120s)
  (first, second) = (open_court("/?case=1"), open_court("/?case=2"))
  second_speech = "Kleon sold my goat to Doris. It bit her. She saw me. She hit him."
  first.type("Your speech", at_33)
  second.type("Your speech", second_speech)
  first.click("Deliver the speech")
  second.click("Deliver the speech")
  wait(6s)
  first.reload()
  expect best(first) == ["Your best is 33."]
  expect first.value("Your speech") == at_33
  first.visit("/?case=2")
  expect best(first) == ["Your best is 47."]
  expect first.value("Your speech") == second_speech
}

test "a case opens with its latest draft, whichever tab that was written in" {
  (first, second) = (open_court("/?case=1"), open_court("/?case=2"))
  second.type("Your speech", "Doris saw me, hit Kleon.")
  first.click(case_link(2))
  expect first.value("Your speech") == "Doris saw me, hit Kleon."
}

test "a lot's address can crack its pot, and any other value of pot is ignored" {
  tab = open_court("/?lot=11&pot=cracked")
  expect tab.is_checked("Cracked pot") and tally(tab).ends_with(" of 70 drops")
  expect limits(tab) == ["70", "70", "68"]
  (facts, long_speech) = (tab.texts(css(".fact")), tab.value("Your speech"))
  for address in ["/?lot=11", "/?lot=11&pot=banana", "/?lot=11&pot=Cracked", "/?lot=11&pot="] {
    tab.visit(address)
    expect not tab.is_checked("Cracked pot") and tally(tab).ends_with(" of 77 drops")
    expect limits(tab) == ["77", "72", "68"]
    expect tab.texts(css(".fact")) == facts and tab.value("Your speech") == long_speech
  }
}

test "the switch writes the case into the address, even if it wasn't there" {
  (opened, sound) = each(("/", "/?case=1"), ("/?case=2&lot=11&pot=banana", "/?lot=11"))
  tab = open_court(opened)
  tab.click("Cracked pot")
  expect tab.address() == "{sound}&pot=cracked"
  tab.click("Cracked pot")
  expect tab.address() == sound
}

test "the next case has a sound pot, which the keyboard can crack, and a reload leaves so" {
  tab = open_court("/?case=1&pot=cracked")
  plead(tab, at_33)
  tab.click("Next case")
  expect heading(tab) == "The Crooked Sale" and tally(tab).ends_with(" of 49 drops")
  expect not tab.is_checked("Cracked pot")
  tab.focus("Word list")
  tab.press("shift+tab")
  tab.press("space")
  expect tally(tab).ends_with(" of 45 drops") and tab.is_focused("Cracked pot")
  tab.reload()
  expect heading(tab) == "The Crooked Sale" and tally(tab).ends_with(" of 45 drops")
  expect tab.is_checked("Cracked pot")
}

test "Draw lots and the case links open a sound pot, and Back returns to the cracked one" {
  tab = open_court("/?case=1&pot=cracked")
  tab.click(each(Text("Draw lots"), case_link(1), case_link(3)))
  expect not tab.is_checked("Cracked pot") and not tab.address().contains("pot")
  tab.back()
  expect tab.is_checked("Cracked pot") and tally(tab) == "169 of 39 drops"
}
