// The part of the lexicon that one case needs.
import ./facts { Deed, Fact, Thing }
import ./lexicon { Verb, names_for }

// Each list of synonyms has the briefest first. A turned verb comes with an example of its use.
pub data Entry { synonyms: List<Text>, example: Text? = none }

pub fn nouns_in(facts: [Fact]) -> List<Entry> {
  cast = facts.flat_map(fact => fact.cast())
  Thing.all
    .filter(thing => cast.has(thing))
    .map(thing => Entry { synonyms: names_for(thing).reversed() })
}

pub fn verbs_in(facts: [Fact]) -> List<Entry> {
  var entries = List<Entry>()
  for deed in Deed.all {
    fact = facts.first_where(it => it.deed == deed) else continue
    entries.push(Entry { synonyms: Verb { deed }.synonyms().reversed() })
    turned = Verb { deed, is_turned: true }.synonyms().reversed()
    if turned.first() is some(verb) {
      entries.push(Entry { synonyms: turned, example: turned_sentence(fact, verb) })
    }
  }

  entries
}

fn turned_sentence(fact: Fact, verb: Str) -> Text {
  third = fact.third else return "{fact.target.as_subject()} {verb} {fact.doer.phrase()}."
  "{third.as_subject()} {verb} {fact.target.phrase()} from {fact.doer.phrase()}."
}
