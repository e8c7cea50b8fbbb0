// Everything that a speech can be about: who and what there is, and what they can do.

// A thing's gender decides which pronoun fits it. Only "I" and "me" fit the speaker.
pub type Gender = first_person | male | female | neuter | plural
pub type Kind = person | animal | food | goods

// "Mine" means the speaker's.
pub table Thing | label: Str | gender: Gender | kind: Kind | is_mine: Bool {
  speaker       | "me"       | :first_person  | :person    | false
  kleon         | "Kleon"    | :male          | :person    | false
  timon         | "Timon"    | :male          | :person    | false
  doris         | "Doris"    | :female        | :person    | false
  myrto         | "Myrto"    | :female        | :person    | false
  guards        | "guards"   | :plural        | :person    | false
  goat          | "goat"     | :neuter        | :animal    | true
  dog           | "dog"      | :neuter        | :animal    | false
  mule          | "mule"     | :neuter        | :animal    | false
  geese         | "geese"    | :plural        | :animal    | false
  figs          | "figs"     | :plural        | :food      | true
  cheese        | "cheese"   | :neuter        | :food      | false
  jar           | "jar"      | :neuter        | :goods     | false
  cloak         | "cloak"    | :neuter        | :goods     | true
  lyre          | "lyre"     | :neuter        | :goods     | false
  cart          | "cart"     | :neuter        | :goods     | false
  coins         | "coins"    | :plural        | :goods     | false
}

// "Kleon" and "me" stand alone, but "goat" and "guards" need a word such as "the".
pub fn Thing.needs_article(self) -> Bool { @kind != :person or @gender == :plural }

// "A goat" could be any goat, so it won't do for the speaker's own.
pub fn Thing.can_take_a(self) -> Bool { @gender == :neuter and not @is_mine }

// The little word that brings in a third party, as in "sold the goat to Doris".
pub type Link = to | from | inside | at

pub fn Link.word(self) -> Str {
  if self == :inside { "in" } else { @name }
}

pub table Deed | label: Str | link: Link? {
  steal        | "stole"    | none
  eat          | "ate"      | none
  bite         | "bit"      | none
  chase        | "chased"   | none
  hit          | "hit"      | none
  see          | "saw"      | none
  smash        | "broke"    | none
  kiss         | "kissed"   | none
  ride         | "rode"     | none
  wake         | "woke"     | none
  sell         | "sold"     | :to
  give         | "gave"     | :to
  hide         | "hid"      | :inside
  throw        | "threw"    | :at
}

// Who did what. A deed that has a link also has a third party.
pub data Fact { doer: Thing, deed: Deed, target: Thing, third: Thing? = none }

pub fn fact(doer: Thing, deed: Deed, target: Thing, third: Thing? = none) -> Fact {
  Fact { doer, deed, target, third }
}

pub fn Fact.cast(self) -> List<Thing> {
  var cast: List<Thing> = [@doer, @target]
  if @third is some(third) { cast.push(third) }
  cast
}

// The fact in plain words, such as "Kleon sold my goat to Doris."
pub fn Fact.sentence(self) -> Text {
  var sentence = "{@doer.as_subject()} {@deed.label} {@target.phrase()}"
  if (@deed.link, @third) is (some(link), some(third)) {
    sentence.add(" {link.word()} {third.phrase()}")
  }

  sentence + "."
}

pub fn Thing.phrase(self) -> Text {
  if not @needs_article() { return @label }
  if @is_mine { "my {@label}" } else { "the {@label}" }
}

pub fn Thing.as_subject(self) -> Text {
  if self == :speaker { "I" } else { capitalized(@phrase()) }
}

pub fn capitalized(text: Str) -> Text {
  first = text.first_chars(1)
  first.upper_ascii() + text[first.size..]
}

expect fact(:kleon, :sell, :goat, third: :doris).sentence() == "Kleon sold my goat to Doris."
expect fact(:speaker, :hide, :figs, third: :jar).sentence() == "I hid my figs in the jar."
expect fact(:guards, :chase, :speaker).sentence() == "The guards chased me."
