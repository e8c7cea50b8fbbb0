import ./jury { hear }

fn last_word_of(speech: Str) -> List<Thing> {
  hearing = hear(speech)
  referents(hearing.words, hearing.listed, hearing.words.size - 1)
}

expect last_word_of("Kleon hit Timon. He") == [:timon]
expect last_word_of("Timon hit Kleon. He") == [:kleon]

// Things that don't fit are passed over, however many sentences that takes.
expect last_word_of("Kleon saw Doris. The goat ate my figs. I hit him") == [:kleon]
expect last_word_of("Kleon saw Doris. The goat ate my figs. I hit her") == [:doris]
expect last_word_of("Kleon saw Doris. The goat ate my figs. I hit it") == [:goat]
expect last_word_of("Kleon saw Doris. The goat ate my figs. I hit them") == [:figs]

// Jurors don't ask what would make sense.
expect last_word_of("Kleon hid the cheese in the cart and ate it") == [:cart]
expect last_word_of("Timon saw Kleon. Kleon hit him") == [:kleon]

// Naming a thing again, by any of its names, makes it the most recent.
expect last_word_of("The goat bit the dog. I saw the bleating quadruped. It") == [:goat]

// The speaker is never "he".
expect last_word_of("Your humble petitioner saw Doris. He") == []

test "a pronoun never looks ahead" { expect referents(hear("He saw Kleon").words, Map(), 0) == [] }

fn labels_fitting(pronoun: Str) -> Text {
  fitting = Thing.all.filter(thing => last_word_of("{thing.label}. {pronoun}") == [thing])
  fitting.map(thing => thing.label).join(" ")
}

test "what each pronoun fits" {
  expect labels_fitting(each("he", "him")) == "Kleon Timon"
  expect labels_fitting(each("she", "her")) == "Doris Myrto"
  expect labels_fitting("it") == "goat dog mule cheese jar cloak lyre cart"
  expect labels_fitting(each("they", "them")) == "guards geese figs coins"
  expect labels_fitting(each("we", "us")) == ""
  expect labels_fitting("who") == "Kleon Timon Doris Myrto guards goat dog mule geese"
  expect labels_fitting("which") == "goat dog mule geese figs cheese jar cloak lyre cart coins"
}

test "a group is “we” if the speaker is in it, and otherwise “they”" {
  speech = "Kleon and Doris saw Myrto and me."
  expect last_word_of("{speech} They") == [:kleon, :doris]
  expect last_word_of("{speech} We") == [:myrto, :speaker]
  expect last_word_of("Kleon and Doris saw me. We") == []
  expect last_word_of("I and your humble petitioner saw Kleon. We") == []
}

test "a group is more recent than its members, and less so than what comes next" {
  expect last_word_of("I saw Kleon and the geese. They") == [:kleon, :geese]
  expect last_word_of("Kleon and Doris saw the geese. They") == [:geese]
  expect last_word_of("I saw the geese and me. They") == [:geese]
  expect last_word_of("Kleon and Doris saw the geese and them. They") == [:geese]
}

test "a pronoun brings all that it stands for into a list, and each member counts once" {
  expect last_word_of("Kleon and Doris saw them, Myrto and him. They") == [:kleon, :doris, :myrto]
  expect last_word_of("Kleon and Doris saw the geese. He and she hit them") == [:kleon, :doris]
  expect last_word_of("Kleon and Doris saw me. They and I hit us") == [:kleon, :doris, :speaker]
}

test "nouns in different lists make no group" {
  expect last_word_of("I hit Kleon and Doris saw them") == []
  expect last_word_of("I gave Doris a jar. They") == []
}

test "only a list that the jury has followed names a group" {
  expect last_word_of("Kleon and Doris zonked me. They") == [:kleon, :doris]
  expect last_word_of("I zonked Kleon and Doris. They") == []
  expect last_word_of("Kleon, Doris hit me. They") == []
}

test "a group fits “who” or “which” only if every member does" {
  expect last_word_of("I hit the guards and a dog, who") == [:guards, :dog]
  expect last_word_of("I hit the guards and a dog, which") == [:dog]
  expect last_word_of("I hit a dog and jar, which") == [:dog, :jar]
  expect last_word_of("I hit a dog and jar, who") == [:dog]
  expect last_word_of("Kleon hit Doris and me, who") == [:doris]
}
