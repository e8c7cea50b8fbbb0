// Every word and phrase that the jury knows.
import ./facts { Deed, Gender, Link, Thing }

// A word's place in its clause: before the verb, or after it.
pub type Place = subject | object

// A pronoun that changes with its place has a row for each. It fits the things of its gender, if it
// has one, and `pronouns` says what else it fits.
pub table Pronoun | gender: Gender? | place: Place? {
  he              | :male           | :subject
  him             | :male           | :object
  she             | :female         | :subject
  her             | :female         | :object
  it              | :neuter         | none
  they            | :plural         | :subject
  them            | :plural         | :object
  we              | none            | :subject
  us              | none            | :object
  who             | none            | :subject
  which           | none            | :subject
}

pub type Article = the | a | my

// A turned verb tells a deed from the other side, so "I fled the dog" means that the dog chased me,
// and "I got it from Doris" that Doris gave it to me.
pub data Verb { deed: Deed, is_turned: Bool = false }

pub fn Verb.link(self) -> Link? {
  if @is_turned and @deed.link is not none { :from } else { @deed.link }
}

// "But" is like the conjunction "and", except that it never joins nouns. "Then" is like a comma,
// except that it can stand between a doer and his verb.
pub type Meaning =
  | name(Thing)
  | pronoun(Pronoun)
  | verb(Verb)
  | article(Article)
  | link(Link)
  | conjunction
  | but
  | comma
  | then
  | stop
  | flourish
  | unknown

// All that the grammar knows of a phrase, since it never looks at the spelling. `place` is the only
// one that its form allows, if any, and `ends_in` is the link that's its last word.
pub data Sense { meaning: Meaning, place: Place? = none, ends_in: Link? = none }

// Each list of synonyms runs from the longest to the briefest.
pub table names_for(thing: Thing) -> List<Text> {
  :speaker => ["your humble petitioner", "me", "I"]
  :kleon   => ["Kleon son of Kleonymos", "Kleon the tanner", "Kleon"]
  :timon   => ["Timon the misanthrope", "old Timon", "Timon"]
  :doris   => ["Doris the cheesemonger", "Doris"]
  :myrto   => ["Myrto the priestess", "Myrto"]
  :guards  => ["Scythian archers", "constables", "guards"]
  :goat    => ["bleating quadruped", "nanny goat", "goat"]
  :dog     => ["Molossian hound", "hound", "dog"]
  :mule    => ["beast of burden", "pack animal", "mule"]
  :geese   => ["honking waterfowl", "waterfowl", "geese"]
  :figs    => ["fruits of the orchard", "dried fruits", "figs"]
  :cheese  => ["wheel of cheese", "cheese"]
  :jar     => ["earthenware vessel", "amphora", "jar"]
  :cloak   => ["woollen garment", "cloak", "cape"]
  :lyre    => ["stringed instrument", "kithara", "lyre"]
  :cart    => ["wheeled conveyance", "wagon", "cart"]
  :coins   => ["silver drachmas", "drachmas", "coins"]
}

// These names change with their place, as pronouns do.
table place_of(name: Str) -> Place? {
  "I"  => :subject
  "me" => :object
  else => none
}

table plain_verbs_for(deed: Deed) -> List<Text> {
  :steal => ["made off with", "purloined", "stole", "took"]
  :eat   => ["made a meal of", "devoured", "ate"]
  :bite  => ["sank teeth into", "nipped", "bit"]
  :chase => ["gave chase to", "pursued", "chased"]
  :hit   => ["dealt a blow to", "struck", "hit"]
  :see   => ["caught sight of", "observed", "saw"]
  :smash => ["made smithereens of", "shattered", "broke"]
  :kiss  => ["bestowed a kiss upon", "smooched", "kissed"]
  :ride  => ["climbed astride", "mounted", "rode"]
  :wake  => ["disturbed the sleep of", "awakened", "woke"]
  :sell  => ["auctioned off", "peddled", "sold"]
  :give  => ["handed over", "presented", "gave"]
  :hide  => ["secreted away", "concealed", "hid"]
  :throw => ["catapulted", "hurled", "threw"]
}

table turned_verbs_for(deed: Deed) -> List<Text> {
  :chase => ["took flight from", "ran from", "fled"]
  :ride  => ["transported", "carried", "bore"]
  :sell  => ["purchased", "bought"]
  :give  => ["received", "got"]
  else   => []
}

// These verbs have just said a link, so "ran from the dog and from the geese" says it twice.
table link_ending(verb: Str) -> Link? {
  "gave chase to" or "dealt a blow to" => :to
  "took flight from" or "ran from"     => :from
  else                                 => none
}

// This is empty for a deed that can't be turned round.
pub fn Verb.synonyms(self) -> List<Text> {
  if @is_turned { turned_verbs_for(@deed) } else { plain_verbs_for(@deed) }
}

// These cost water and tell the jury nothing. None of them names anything, so that none can change
// what a pronoun means.
const flourishes: List<Text> = [
  "alas", "as is well known", "at dead of night", "believe it or not", "beloved", "blameless",
  "brazenly", "enormous", "finally", "furthermore", "greedily", "hear this", "in broad daylight",
  "indeed", "innocent", "meanwhile", "most", "naturally", "needless to say", "poor", "priceless",
  "promptly", "quite rightly", "shamelessly", "thereupon", "truly", "very", "wicked",
  "without shame", "worse still", "wretched",
]

const dictionary = build_dictionary()

// No phrase has more words than this.
pub const longest_phrase = 4

// The phrase has to be in lower case, with single spaces.
pub fn look_up(phrase: Str) -> Sense? { dictionary.get(phrase) }

fn build_dictionary() -> Map<Text, Sense> {
  Map.of(entries(), ((phrase, sense)) => (phrase.lower_ascii(), sense))
}

fn entries() -> List<(Text, Sense)> {
  var entries: List<(Text, Sense)> = [
    ("an", Sense { meaning: :article(:a) }),
    ("and", Sense { meaning: :conjunction }),
    ("but", Sense { meaning: :but }),
    ("then", Sense { meaning: :then }),
  ]
  for thing in Thing.all {
    for name in names_for(thing) {
      entries.push((name, Sense { meaning: :name(thing), place: place_of(name) }))
    }
  }

  for deed in Deed.all {
    for verb in [Verb { deed }, Verb { deed, is_turned: true }] {
      for synonym in verb.synonyms() {
        entries.push((synonym, Sense { meaning: :verb(verb), ends_in: link_ending(synonym) }))
      }
    }
  }

  for pronoun in Pronoun.all {
    entries.push((pronoun.name, Sense { meaning: :pronoun(pronoun), place: pronoun.place }))
  }

  for article in Article.all {
    entries.push((article.name, Sense { meaning: :article(article) }))
  }

  for link in Link.all {
    entries.push((link.word(), Sense { meaning: :link(link), ends_in: link }))
  }

  for flourish in flourishes { entries.push((flourish, Sense { meaning: :flourish })) }
  entries
}
