import test_tabs { css }
import ./helpers {
  ask_lysias, case_link, heading, limits, open_court, plead, told, verdict_shown, wreaths_in_all,
}
import ./rules/case_one { at_33, at_43 }

with test_tabs

test "a win leads on to the next case, which has its own facts, pot and limits" {
  tab = open_court()
  plead(tab, at_33)
  expect heading(tab) == "The Stolen Goat"
  tab.click("Next case")
  expect heading(tab) == "The Crooked Sale" and verdict_shown(tab) == []
  expect told(tab)
    == ["Kleon sold my goat to Doris.", "My goat bit Doris.", "Doris saw me.", "Doris hit Kleon."]
  expect limits(tab) == ["49", "45", "41"]
}

test "the homecoming leads on through the last three cases, and then to the lots" {
  set_time_limit(120s)
  (number, next) =
    each((8, "The Two Prowlers"), (9, "The Flying Cheese"), (10, "The Hue and Cry"), (11, "Lot "))
  tab = open_court("/?case={number}")
  plead(tab, ask_lysias(tab))
  tab.click("Next case")
  expect heading(tab).starts_with(next)
}

test "coming back opens the first case that isn't won" {
  tab = open_court()
  plead(tab, at_43)
  tab.reload()
  expect heading(tab) == "The Crooked Sale"
}

test "once every case is won, coming back opens the first" {
  tab = open_court()
  bests = story_cases().map(case => "\"{case.title}\":{case.trial.pot}").join(",")
  tab.store(:local, "progress", `{"bests":{BESTS}}`.replace("BESTS", bests))
  tab.reload()
  expect wreaths_in_all(tab) == 11 and heading(tab) == "The Stolen Goat"
}

test "an address that names no case opens the first" {
  tab = open_court("/?case=12")
  expect heading(tab) == "The Stolen Goat"
  for address in ["/?case=goat", "/?case=0", "/?lot=0", "/?lot=99999999999999999999"] {
    tab.visit(address)
    expect heading(tab) == "The Stolen Goat"
  }
}

test "a lot that there isn't gives way to the case, which names the tab" {
  tab = open_court("/?lot=1000&case=3")
  expect heading(tab) == "The Goat in the Jar"
  expect tab.title() == "The Goat in the Jar · Before the Water Runs Out"
}

test "a lot can be shared by its address, and won" {
  tab = open_court()
  tab.click("Draw lots")
  lot = tab.address().cut('=').1 else panic("the address names no lot")
  expect heading(tab) == "Lot {lot}"
  facts = told(tab)
  tab.reload()
  expect facts.size >= 5 and told(tab) == facts
  plead(tab, ask_lysias(tab))
  tab.click("Next case")
  expect heading(tab).starts_with("Lot ") and heading(tab) != "Lot {lot}"
}

// The page runs as JavaScript, and the tests of the rules as native code.
test "a shared address deals in the browser just what the rules do" {
  tab = open_court("/?lot=451")
  expect told(tab)[0] == "Doris gave my goat to Kleon."
  expect limits(tab) == ["77", "73", "70"]
  for lot in [1, 451, 999] {
    tab.visit("/?case=2&lot={lot}")
    case = case_for(lot)
    expect heading(tab) == "Lot {lot}" and tab.value("Your speech") == case.long_speech
    expect told(tab) == case.trial.facts.map(fact => fact.sentence())
    expect limits(tab) == case.trial.wreath_limits().map(limit => "{limit}")
  }
}

test "every case can be reached on a phone" {
  set_time_limit(120s)
  tab = open_court()
  width = each(390, 320)
  tab.resize(width, 800)
  links = tab.bounding_boxes(css("nav a"))
  expect links.size == 11 and not tab.overflows_horizontally(css("html"))
  for link in links {
    expect link.x >= 0.0 and link.width >= 24.0 and link.x + link.width <= F64(width)
  }

  tab.click(case_link(11))
  expect heading(tab) == "The Hue and Cry"
}
