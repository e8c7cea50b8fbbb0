import ./lexicon { Verb }
import ./water { drops }

fn texts(speech: Str) -> List<Text> { split_words(speech).map(word => word.text) }
fn meanings(speech: Str) -> List<Meaning> { split_words(speech).map(word => word.meaning) }

expect texts("") == []

expect texts("KLEON made  off with my nanny-goat!")
  == ["kleon", "made off with", "my", "nanny goat", "!"]

expect meanings("gave chase to") == [:verb(Verb { deed: :chase })]
expect meanings("gave it to") == [:verb(Verb { deed: :give }), :pronoun(:it), :link(:to)]
expect meanings("fled, alas") == [:verb(Verb { deed: :chase, is_turned: true }), :comma, :flourish]

// Punctuation breaks a phrase up.
expect meanings("nanny. goat") == [:unknown, :stop, :name(:goat)]

// Digits and pictures are free, so they mustn't be able to stand for anything.
expect meanings("🐐 g0at 8 &") == [:unknown, :unknown, :unknown, :unknown]

test "the words come in order, and hold every letter of the speech" (speech: Text) {
  var end = 0, letters = 0
  for word in split_words(speech) {
    expect end <= word.from < word.to
    end = word.to
    letters += drops(speech[word.from..word.to])
  }

  expect letters == drops(speech)
}

test "which marks end a sentence, which join clauses, and which are only gaps" {
  for mark in ".!?;:…\n".chars { expect meanings("{mark}") == [:stop] }
  for mark in ",—–-".chars { expect meanings("{mark}") == [:comma] }
  for mark in " \t\r\u{a0}\"“”()".chars { expect meanings("{mark}") == [] }
  for mark in "0123456789#$%&'*+/<=>@[]^_|~".chars { expect meanings("{mark}") == [:unknown] }
}

// What can stand beside a dash, and whether it's all letters.
const neighbors: List<(Text, Bool)> = [
  ("I", true), ("nanny", true), ("goat", true), ("THEN", true), ("é", true), ("山", true),
  (" ", false), ("\n", false), (",", false), (".", false), ("“", false), (")", false),
  ("8", false), ("🐐", false), ("–", false),
]

test "any run of hyphens is one dash, but a single one between two letters is a space" (
  first: u8,
  rest: List<(u8, u8)>,
) {
  start = neighbors[Int(first) % neighbors.size]
  var typed: Text = start.0, printed: Text = start.0, follows_letter = start.1
  for (hyphens, next) in rest {
    count = Int(hyphens) % 4
    (after, is_letter) = neighbors[Int(next) % neighbors.size]
    mark = match count {
      0 => ""
      1 if follows_letter and is_letter => " "
      else => "—"
    }

    typed.add("-".repeat(count) + after)
    printed.add(mark + after)
    follows_letter = is_letter
  }

  expect meanings(typed) == meanings(printed)
  expect meanings("-{typed}-") == meanings("—{printed}—")
}
