import test_tabs { css, role }
import ./helpers { ask_lysias, case_link, open_court, plead, prize, verdict_shown }
import ./rules/docket { story_cases }
import ./rules/jury { hear }
import ./rules/words { split_words }

with test_tabs

test "Lysias gives his version a clause at a time" {
  tab = open_court("/?case=2")
  tab.click("Ask Lysias")
  expect tab.texts(css("blockquote")) == ["Doris saw me, …"]
  tab.click("Ask for more")
  expect tab.texts(css("blockquote")) == ["Doris saw me, hit Kleon. …"]
  tab.click(case_link(3))
  expect tab.count(css("blockquote")) == 0
}

test "in every case, what Lysias shows wins all three wreaths" {
  set_time_limit(120s)
  tab = open_court("/?case={each(1..=story_cases().size)}")
  plead(tab, ask_lysias(tab))
  expect verdict_shown(tab)[0] == "The jury finds for you!"
  expect prize(tab) == "3 of 3 wreaths"
}

test "the word list has this case's words and their costs" {
  tab = open_court()
  tab.click("Word list")
  expect tab.texts(css(".synonym:first-child"))
    == ["Kleon 5", "Doris 5", "goat 4", "took 4", "bit 3", "saw 3"]
  tab.press("escape")
  expect tab.count(role(:dialog)) == 0
}

test "How to play and the word list give every pronoun" {
  tab = open_court()
  tab.click(each("How to play", "Word list"))
  words = split_words(tab.texts(role(:dialog))[0])
  for pronoun in ["he", "she", "it", "they", "them", "we", "us", "who", "which"] {
    expect words.any(word => word.text == pronoun)
  }
}

test "How to play mentions the switch" {
  tab = open_court()
  tab.click("How to play")
  expect tab.has_text(role(:dialog), "turn on Cracked pot")
}

test "the jury follows every example in the help" {
  tab = open_court()
  tab.click("How to play")
  hearings = tab.texts(css("q")).map(example => hear(example))
  expect hearings.map(hearing => hearing.beliefs().size) == [2, 8, 3, 3, 8, 3, 2, 1]
  expect hearings.all(hearing => hearing.muddles.is_empty())
  expect hearings[0].beliefs()[1].sentence() == "Kleon ate the cart."
  tab.click("Close")
  expect tab.count(role(:dialog)) == 0
}
