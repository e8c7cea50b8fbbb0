import ./lexicon { Verb }
import ./water { drops }

fn texts(speech: Str) -> List<Text> { split_words(speech).map(word => word.text) }
fn meanings(speech: Str) -> List<Meaning> { split_words(speech).map(word => word.meaning) }

expect texts("") == []

expect texts("KLEON made  off with my nanny-goat!")
  == ["kleon", "made off with", "my", "nanny goat", "!"]

expect meanings("gave chase to") == [:verb(Verb { deed: :chase })]
expect meanings("gave it to") == [:verb(Verb { deed: :give }), :pronoun(:it), :link(:to)]
expect meanings("fled, alas") == [:verb(Verb { deed: :chase, is_turned: true }), :comma, :flourish]

// Punctuation breaks a phrase up.
expect meanings("nanny. goat") == [:unknown, :stop, :name(:goat)]

// Digits and pictures are free, so they mustn't be able to stand for anything.
expect meanings("🐐 g0at 8 &") == [:unknown, :unknown, :unknown, :unknown]

test "the words come in order, and hold every letter of the speech" (speech: Text) {
  var end = 0, letters = 0
  for word in split_words(speech) {
    expect end <= word.from < word.to
    end = word.to
    letters += drops(speech[word.from..word.to])
  }

  expect letters == drops(speech)
}

test "which marks end a sentence, which join clauses, and which are only gaps" {
  for mark in ".!?;:…\n".chars { expect meanings("{mark}") == [:stop] }
  for mark in ",—–".chars { expect meanings("{mark}") == [:comma] }
  for mark in " \t\r\u{a0}-\"“”()".chars { expect meanings("{mark}") == [] }
  for mark in "0123456789#$%&'*+/<=>@[]^_|~".chars { expect meanings("{mark}") == [:unknown] }
}
