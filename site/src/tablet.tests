import test_tabs { BrowserTab, css }
import ./helpers { labels, open_court, remark, tally, thoughts, told }
import ./rules/case_one { at_43 }

with test_tabs

const five_of_them = "Kleon, Timon, Doris, Myrto and the guards hit me."
const five_of_us = "The guards, cheese, Timon, Myrto and I saw a cheese."

fn expect_legible_labels(tab: BrowserTab) {
  boxes = tab.bounding_boxes(css(".marked small"))
  words = tab.bounding_boxes(css(".marked span:has(small)"))
  (page, tablet) = (tab.bounding_box(css("html")), tab.bounding_box(css(".tablet")))
  for label in boxes {
    expect boxes.count(other => other.overlaps(label)) == 1
    expect not words.any(word => word.overlaps(label))
    expect label.y >= tablet.y and label.x >= 0.0 and label.x + label.width <= page.width
  }

  expect tab.bounding_box(css(".marked")) == tab.bounding_box("Your speech")
}

test "each pronoun is labeled with the jury's choice, and a wrong one is spelled out" {
  tab = open_court()
  tab.type("Your speech", "Kleon took my goat. Doris saw him and a dog. It bit her.")
  expect labels(tab) == ["Kleon", "dog", "Doris"]
  expect tab.texts(css(".mistaken .fact")) == ["Doris saw the dog.", "The dog bit Doris."]
  expect remark(tab) == "The jury has it wrong. It thinks: “Doris saw the dog.”"
}

test "a group's label names every member, and each is tagged in a bubble of his own" {
  tab = open_court()
  tab.type("Your speech", "Kleon and Timon took my goat. It bit them.")
  expect labels(tab) == ["goat", "Kleon, Timon"]
  expect thoughts(tab) == [
    "Kleon stole goat",
    "Timon stole goat (wrong)",
    "goat bit Kleon, “it” = goat, “them” = Kleon",
    "goat bit Timon, “it” = goat, “them” = Timon (wrong)",
  ]
}

test "each label stands right over its pronoun, even one in the wrong form or without water" {
  tab = open_court()
  tab.type("Your speech", "Kleon took my goat. It bit he. Doris caught sight of him, hit it.")
  expect labels(tab) == ["goat", "Kleon", "Kleon", "goat"]
  words = tab.bounding_boxes(css(".marked span:has(small)"))
  for index, label in tab.bounding_boxes(css(".marked small")) {
    word = words[index]
    expect (label.x + label.width / 2.0 - word.x - word.width / 2.0).abs() < 1.0
    expect (label.y + label.height - word.y).abs() < 1.0
  }
}

test "the labels of pronouns that are side by side don't cover each other, or the words" {
  tab = open_court()
  tab.resize(each(1280, 360), 800)
  tab.type(
    "Your speech",
    "Myrto sold the guards the cheese. I gave her it. It bit them. I hid it in it. It, it, it and "
      + "she saw it. I sold it them. They hit it.",
  )
  expect tab.count(css(".marked small")) == 15
  expect_legible_labels(tab)
}

test "a group's label can be read in full wherever it falls, on a phone too" {
  set_time_limit(120s)
  tab = open_court()
  tab.resize(each(1280, 390, 320), 800)
  tab.type("Your speech", "{five_of_them} They saw them.")
  expect labels(tab) == List.filled(2, Text("Kleon, Timon, Doris, Myrto, guards"))
  expect_legible_labels(tab)
  tab.type(
    "Your speech",
    "I and Kleon hit us. {five_of_them} {five_of_us} I hit\nus. It hit us,it,us and it. "
      + "I gave us them, saw us, it and us. ".repeat(2),
  )
  expect_legible_labels(tab)
}

test "an unknown word is marked and explained" {
  tab = open_court()
  tab.type("Your speech", "Kleon Nicked my goat.")
  expect tab.texts(css(".marked .muddle")) == ["Nicked"]
  expect remark(tab) == "The jury doesn't know the word “Nicked”."
}

test "a hyphen is heard as a dash, and a link that's said twice is marked and explained" {
  tab = open_court()
  tab.type("Your speech", "Kleon took my nanny-goat - and Doris then saw him -- it bit him.")
  expect told(tab).size == 3 and tab.count(css(".mistaken")) == 0
  tab.type("Your speech", "Kleon threw a cheese at Doris and AT me.")
  expect tab.texts(css(".marked .muddle")) == ["AT"]
  expect remark(tab) == "Say “AT” only once for each verb. One can serve a whole list."
}

test "the letters that there's no water for are marked" {
  tab = open_court()
  tab.type("Your speech", at_43)
  expect tally(tab) == "43 of 43 drops" and tab.count(css(".dry")) == 0
  expect tab.count(css(".tally.over")) == 0
  tab.type("Your speech", "Kleon stole my goat. Doris saw Kleon. The goat bit Kleon")
  expect tab.texts(css(".dry")) == ["n"] and remark(tab) == "The speech is 1 letter too long."
  expect tab.count(css(".tally.over")) == 1
}

test "the tablet holds 1,000 characters, whether they're pasted or typed" {
  set_time_limit(120s)
  tab = open_court("/?case=1")
  pasted = "I saw Kleon. ".repeat(80)
  tab.press_in("Your speech", "control+a")
  tab.paste("Your speech", pasted)
  expect tab.value("Your speech") == pasted[..1000] and tally(tab) == "693 of 43 drops"
  tab.press("x")
  expect tab.value("Your speech") == pasted[..1000] and tally(tab) == "693 of 43 drops"

  // The same key is taken once there's room.
  tab.press("backspace")
  tab.press("x")
  expect tab.value("Your speech") == pasted[..999] + "x"
}

test "the marked-up copy lies exactly behind the field" {
  set_time_limit(120s)
  tab = open_court()
  tab.type(
    "Your speech",
    "Kleon took my goat, and it bit him. ".repeat(12) + "m".repeat(200) + "\n",
  )
  expect tab.bounding_box(css(".marked")) == tab.bounding_box("Your speech")
  expect not tab.overflows_horizontally(css("html"))
}
