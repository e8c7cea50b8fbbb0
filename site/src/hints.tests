import test_tabs { css, role }
import ./helpers { ask_lysias, case_link, open_court, plead, prize, verdict_shown }
import ./rules/docket { story_cases }

with test_tabs

test "Lysias gives his version a clause at a time" {
  tab = open_court("/?case=2")
  tab.click("Ask Lysias")
  expect tab.texts(css("blockquote")) == ["Doris saw me, …"]
  tab.click("Ask for more")
  expect tab.texts(css("blockquote")) == ["Doris saw me, hit Kleon. …"]
  tab.click(case_link(3))
  expect tab.count(css("blockquote")) == 0
}

test "in every case, what Lysias shows wins all three wreaths" {
  set_time_limit(120s)
  tab = open_court("/?case={each(1..=story_cases().size)}")
  plead(tab, ask_lysias(tab))
  expect verdict_shown(tab)[0] == "The jury finds for you!"
  expect prize(tab) == "3 of 3 wreaths"
}

test "the word list has this case's words and their costs" {
  tab = open_court()
  tab.click("Word list")
  expect tab.texts(css(".synonym:first-child"))
    == ["Kleon 5", "Doris 5", "goat 4", "took 4", "bit 3", "saw 3"]
  tab.press("escape")
  expect tab.count(role(:dialog)) == 0
}
