expect drops("") == 0
expect drops("Kleon stole my goat.") == 16
expect drops(" ,.;!?\n-'7 🐐") == 0

// A letter costs one drop however many bytes it takes, and however its accent is written.
expect drops("κλεψύδρα") == 8
expect drops("caf\u{e9}") == 4 and drops("cafe\u{301}") == 4

expect said_with("It bit him.", 4) == "It bi"
expect said_with("It bit him.", 5) == "It bit "
expect said_with("It bit him.", 8) == "It bit him."
expect said_with("It bit him.", 0) == ""
expect said_with("“It bit him.”", -1) == "“"
expect said_with("κλεψύδρα", 3) == "κλε"
expect said_with("cafe\u{301}, 🐐 s", 4) == "cafe\u{301}, 🐐 "

test "a speech costs what its parts do" (first: Text, second: Text) {
  expect drops(first + second) == drops(first) + drops(second)
}

test "what gets said uses all the water, or else is the whole speech" (speech: Text, water: u8) {
  said = said_with(speech, water)
  expect speech.starts_with(said)
  expect drops(said) == min(Int(water), drops(speech))
  expect (said == speech) == (drops(speech) <= water)
}
