import ./facts { fact }
import ./jury { hear }

fn described(speech: Str, heard: Int = 9999) -> List<Text> {
  facts = [fact(:kleon, :sell, :goat, third: :doris), fact(:speaker, :see, :kleon)]
  bubbles_for(hear(speech), facts, heard).map(bubble => bubble.description())
}

test "bubbles come in the order of the speech, and show each pronoun's meaning" {
  expect described("I saw Kleon. Zonk. Doris bought my goat from him. It bit her.") == [
    "I saw Kleon",
    "Puzzled by “Zonk”",
    "Kleon sold goat to Doris, “him” = Kleon",
    "goat bit Doris, “it” = goat, “her” = Doris (wrong)",
  ]
}

test "a thought comes only when its last word has been said" {
  expect described("I saw Kleon. Zonk.", heard: 10) == []
  expect described("I saw Kleon. Zonk.", heard: 11) == ["I saw Kleon"]
}

test "a full jury keeps the latest thoughts" {
  shown = described("Zonk. " + "I saw Kleon. ".repeat(7) + "Zap.")
  expect shown.size == 8 and shown[0] == "I saw Kleon" and shown[7] == "Puzzled by “Zap”"
}

test "a tag is the pronoun itself, and stays with its figure when a deed is turned round" {
  bubbles = bubbles_for(hear("Kleon saw Doris and a jar. SHE got It from him."), [], 9999)
  expect bubbles[2] == :picture(Picture {
    doer: Actor { thing: :kleon, pronoun: "him" },
    deed: :give,
    target: Actor { thing: :jar, pronoun: "it" },
    third: Actor { thing: :doris, pronoun: "she" },
    is_true: false,
  })
}

test "each member of a group is tagged with the pronoun in its own bubble" {
  expect described("Doris and I saw Kleon. He sold my goat to us.")[2..] == [
    "Kleon sold goat to Doris, “he” = Kleon, “us” = Doris",
    "Kleon sold goat to me, “he” = Kleon, “us” = me (wrong)",
  ]
}
