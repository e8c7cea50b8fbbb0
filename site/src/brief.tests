import test_tabs { css }
import ./helpers { open_court, remark, tally, told }

with test_tabs

test "facts are ticked off as they're typed" {
  tab = open_court()
  tab.type("Your speech", "")
  expect told(tab) == [] and tally(tab) == "0 of 43 drops"
  tab.type("Your speech", "Doris saw Kleon!")
  expect told(tab) == ["Doris saw Kleon."] and tally(tab) == "13 of 43 drops"
  expect remark(tab) == "The jury hasn't heard: “Kleon stole my goat.”"
  tab.type("Your speech", "Doris saw Kleon! He took my goat. It bit him.")
  expect told(tab).size == 3 and tally(tab) == "33 of 43 drops"
}

test "the first eight false beliefs are listed, and the rest are counted" {
  tab = open_court()
  tab.type("Your speech", "Kleon, Timon and Doris hit the dog, the mule and the jar.")
  expect tab.texts(css(".mistaken .fact")) == [
    "Kleon hit the dog.",
    "Kleon hit the mule.",
    "Kleon hit the jar.",
    "Timon hit the dog.",
    "Timon hit the mule.",
    "Timon hit the jar.",
    "Doris hit the dog.",
    "Doris hit the mule.",
  ]

  expect tab.texts(css(".more")) == ["and 1 more"]
  tab.type("Your speech", "Kleon and Timon hit and bit the dog and the mule.")
  expect tab.count(css(".mistaken")) == 8 and tab.count(css(".more")) == 0
}

test "neither a true belief nor a repeated one is counted among the rest" {
  tab = open_court()
  tab.type(
    "Your speech",
    "Kleon took my goat. Kleon, Timon and Doris hit, bit and kissed the dog, the mule and the jar. "
      + "Doris saw Kleon, kissed the jar.",
  )
  expect tab.count(css(".mistaken")) == 8 and tab.texts(css(".more")) == ["and 19 more"]
}
