import test_tabs { css, role }
import ./helpers { open_court }
import ./rules/jury { hear }
import ./rules/words { split_words }

with test_tabs

test "How to play and the word list give every pronoun" {
  tab = open_court()
  tab.click(each("How to play", "Word list"))
  words = split_words(tab.texts(role(:dialog))[0])
  for pronoun in ["he", "she", "it", "they", "them", "we", "us", "who", "which"] {
    expect words.any(word => word.text == pronoun)
  }
}

test "How to play mentions the switch" {
  tab = open_court()
  tab.click("How to play")
  expect tab.has_text(role(:dialog), "turn on Cracked pot")
}

test "the jury follows every example in the help" {
  tab = open_court()
  tab.click("How to play")
  hearings = tab.texts(css("q")).map(example => hear(example))
  expect hearings.map(hearing => hearing.beliefs().size) == [2, 8, 3, 3, 8, 3, 2, 1]
  expect hearings.all(hearing => hearing.muddles.is_empty())
  expect hearings[0].beliefs()[1].sentence() == "Kleon ate the cart."
  tab.click("Close")
  expect tab.count(role(:dialog)) == 0
}
