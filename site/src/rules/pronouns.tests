import ./words { split_words }

fn last_word_of(speech: Str) -> Thing? {
  words = split_words(speech)
  referent(words, words.size - 1)
}

expect last_word_of("Kleon hit Timon. He") == some(:timon)
expect last_word_of("Timon hit Kleon. He") == some(:kleon)

// Things that don't fit are passed over, however many sentences that takes.
expect last_word_of("Kleon saw Doris. The goat ate my figs. I hit him") == some(:kleon)
expect last_word_of("Kleon saw Doris. The goat ate my figs. I hit her") == some(:doris)
expect last_word_of("Kleon saw Doris. The goat ate my figs. I hit it") == some(:goat)
expect last_word_of("Kleon saw Doris. The goat ate my figs. I hit them") == some(:figs)

// Jurors don't ask what would make sense.
expect last_word_of("Kleon hid the cheese in the cart and ate it") == some(:cart)
expect last_word_of("Timon saw Kleon. Kleon hit him") == some(:kleon)

// Naming a thing again, by any of its names, makes it the most recent.
expect last_word_of("The goat bit the dog. I saw the bleating quadruped. It") == some(:goat)

// Two people aren't one named thing, and the speaker is never "he".
expect last_word_of("Kleon and Doris saw me. They") is none
expect last_word_of("Your humble petitioner saw Doris. He") is none

test "a pronoun never looks ahead" { expect referent(split_words("He saw Kleon"), 0) is none }

fn labels_fitting(pronoun: Str) -> Text {
  fitting = Thing.all.filter(thing => last_word_of("{thing.label}. {pronoun}") == some(thing))
  fitting.map(thing => thing.label).join(" ")
}

test "what each pronoun fits" {
  expect labels_fitting(each("he", "him")) == "Kleon Timon"
  expect labels_fitting(each("she", "her")) == "Doris Myrto"
  expect labels_fitting("it") == "goat dog mule cheese jar cloak lyre cart"
  expect labels_fitting(each("they", "them")) == "guards geese figs coins"
}
