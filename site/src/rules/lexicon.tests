import ./english
import ./water { drops }

fn meaning_of(phrase: Str) -> Meaning? { look_up(phrase)?.meaning }

test "no phrase has two meanings" { expect dictionary.size == entries().size }

test "every phrase is short enough to be looked for" {
  for (phrase, _) in entries() { expect phrase.words().list().size <= longest_phrase }
}

fn get_briefer(synonyms: [Text]) -> Bool {
  costs = synonyms.map(synonym => drops(synonym))
  costs == costs.sorted().reversed()
}

test "synonyms run from the longest to the briefest" {
  for thing in Thing.all { expect get_briefer(names_for(thing)) }
  for deed in Deed.all {
    expect get_briefer(plain_verbs_for(deed)) and get_briefer(turned_verbs_for(deed))
  }
}

test "the jury knows every label that the page shows" {
  for thing in Thing.all {
    expect meaning_of(thing.label.lower_ascii()) == some(:name(thing))
  }

  for deed in Deed.all { expect meaning_of(deed.label) == some(:verb(Verb { deed })) }
}

fn in_english() -> List<(Text, Meaning)> {
  var known: List<(Text, Meaning)> = [
    ("a", :article(:a)), ("an", :article(:a)), ("my", :article(:my)), ("the", :article(:the)),
    ("at", :link(:at)), ("from", :link(:from)), ("in", :link(:inside)), ("to", :link(:to)),
    ("he", :pronoun(:he)), ("her", :pronoun(:her)), ("him", :pronoun(:him)), ("it", :pronoun(:it)),
    ("she", :pronoun(:she)), ("them", :pronoun(:them)), ("they", :pronoun(:they)),
    ("us", :pronoun(:us)), ("we", :pronoun(:we)), ("which", :pronoun(:which)),
    ("who", :pronoun(:who)), ("and", :conjunction), ("but", :but), ("then", :then),
  ]
  for (name, thing) in english.names { known.push((name.lower_ascii(), :name(thing))) }
  for (verb, deed) in english.verbs { known.push((verb, :verb(Verb { deed }))) }
  for (verb, deed) in english.turned_verbs {
    known.push((verb, :verb(Verb { deed, is_turned: true })))
  }

  for word in english.empty_words { known.push((word, :flourish)) }
  known
}

test "each word means what it does in English" {
  for (phrase, meaning) in in_english() {
    expect (phrase, meaning_of(phrase)) == (phrase, some(meaning))
  }
}

test "the jury knows no word whose meaning hasn't been checked" {
  checked = in_english().map(((phrase, _)) => phrase)
  expect dictionary.keys().filter(phrase => not checked.has(phrase)) == []
}

fn tied_to(place: Place) -> List<Text> {
  dictionary.filter((_, sense) => sense.place == some(place)).keys().sorted()
}

test "only these words are tied to a place by their form" {
  expect tied_to(:subject) == ["he", "i", "she", "they", "we", "which", "who"]
  expect tied_to(:object) == ["her", "him", "me", "them", "us"]
}

test "a phrase is said to end in a link just when that's its last word" {
  for phrase, sense in dictionary {
    link = Link.all.first_where(it => " {phrase}".ends_with(" {it.word()}"))
    expect (phrase, sense.ends_in) == (phrase, link)
  }
}
