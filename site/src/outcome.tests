import test_tabs { css, wait }
import ./helpers { labels, open_court, plead, prize, tally, thoughts, verdict_shown }
import ./rules/case_one { at_33, at_43 }

with test_tabs

test "matching Lysias earns every wreath" {
  tab = open_court()
  plead(tab, at_33)
  expect verdict_shown(tab)[1] == "You took 33 drops, just as Lysias would."
  expect prize(tab) == "3 of 3 wreaths"
}

test "“who” and “which” can win the first case" {
  tab = open_court()
  plead(tab, "Doris saw Kleon, who took my goat, which bit him.")
  expect verdict_shown(tab)
    == ["The jury finds for you!", "You took 37 drops. Lysias can do it in 33."]
  expect prize(tab) == "2 of 3 wreaths"
  expect labels(tab) == ["Kleon", "goat", "Kleon"]
}

test "a list of doers after “, and” can win the banquet" {
  tab = open_court("/?case=7")
  plead(
    tab,
    "Kleon gave Timon my goat, and he and Myrto kissed it. It ate my figs, broke a jar, a lyre and "
      + "a cart.",
  )
  expect verdict_shown(tab)
    == ["The jury finds for you!", "You took 74 drops, and beat Lysias by 9!"]
  expect prize(tab) == "3 of 3 wreaths"
  expect labels(tab) == ["Timon", "goat", "goat"]
}

test "borrowed articles cost nothing" {
  tab = open_court("/?case=7")
  plead(
    tab,
    "Kleon gave Timon my goat, and he and Myrto kissed it. It ate my figs, broke a jar, lyre and "
      + "cart.",
  )
  expect verdict_shown(tab)
    == ["The jury finds for you!", "You took 72 drops, and beat Lysias by 11!"]
  expect prize(tab) == "3 of 3 wreaths"
}

test "the very last drop is enough, and one more letter isn't" {
  tab = open_court()
  plead(tab, at_43)
  expect verdict_shown(tab)[0] == "The jury finds for you!" and prize(tab) == "1 of 3 wreaths"
  plead(tab, "Kleon stole my goat. Doris saw Kleon. The goat bit Kleon.")
  expect verdict_shown(tab) == ["The water ran out.", "The speech is 1 letter too long."]
  expect thoughts(tab) == ["Kleon stole goat", "Doris saw Kleon"]
  expect tab.texts(css(".untold .fact")) == ["My goat bit Kleon."]
}

test "a brief speech loses if the jury misunderstands it" {
  tab = open_court()
  plead(tab, "Kleon took my goat. Doris saw him. It bit her.")
  expect verdict_shown(tab) == [
    "The jury finds against you.",
    "The jury has it wrong. It thinks: “My goat bit Doris.”",
    "The jury hasn't heard: “My goat bit Kleon.”",
  ]

  expect tab.count(css(".outcome .wreaths")) == 0
  tab.click("Revise it")
  expect tab.is_focused("Your speech") and tally(tab) == "34 of 43 drops"
}

test "saying nothing loses" {
  tab = open_court()
  tab.type("Your speech", "")
  tab.click("Deliver the speech")
  wait(2s)
  expect verdict_shown(tab)[0] == "The jury finds against you."
}

test "the verdict doesn't hold against a speech what the water cut off" {
  tab = open_court()
  plead(tab, "{at_43} I ate Doris. Zonk.")
  expect tab.count(css(".mistaken")) == 0 and thoughts(tab).size == 3
  expect verdict_shown(tab) == ["The water ran out.", "The speech is 13 letters too long."]
  plead(tab, "I ate Doris. Zonk. {at_43}")
  expect verdict_shown(tab) == [
    "The water ran out.",
    "The jury doesn't know the word “Zonk”.",
    "The jury has it wrong. It thinks: “I ate Doris.”",
    "The speech is 13 letters too long.",
  ]
}

test "a mistake past the water's cut can take back a fact from before it" {
  tab = open_court("/?case=1")
  plead(tab, "Kleon took my goat. Doris saw him. Alas, it bit him, Doris and he.")
  expect thoughts(tab).size == 2
    and verdict_shown(tab) == [
      "The water ran out.",
      "The speech is 5 letters too long.",
      "The jury hasn't heard: “My goat bit Kleon.”",
    ]

  plead(tab, "Kleon took my goat. Doris saw him. Alas, it bit him, Doris and me.")
  expect thoughts(tab).size == 4
    and verdict_shown(tab) == [
      "The water ran out.",
      "The jury has it wrong. It thinks: “My goat bit Doris.”",
      "The speech is 5 letters too long.",
    ]
}
