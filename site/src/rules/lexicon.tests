import ./water { drops }

test "no phrase has two meanings" { expect dictionary.size == entries().size }

test "every phrase is short enough to be looked for" {
  for (phrase, _) in entries() { expect phrase.words().list().size <= longest_phrase }
}

fn get_briefer(synonyms: [Text]) -> Bool {
  costs = synonyms.map(synonym => drops(synonym))
  costs == costs.sorted().reversed()
}

test "synonyms run from the longest to the briefest" {
  for thing in Thing.all { expect get_briefer(names_for(thing)) }
  for deed in Deed.all {
    expect get_briefer(plain_verbs_for(deed)) and get_briefer(turned_verbs_for(deed))
  }
}

test "the jury knows every label that the page shows" {
  for thing in Thing.all {
    expect meaning_of(thing.label.lower_ascii()) == some(:name(thing))
  }

  for deed in Deed.all { expect meaning_of(deed.label) == some(:verb(Verb { deed })) }
}
