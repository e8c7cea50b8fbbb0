// Cases drawn by lot, for after the story. The same number always gives the same case, so this
// draws only with `below` and `sample`, which Stet promises not to change between releases.
import random { Rng }
import ./cases { Case, Filing }
import ./facts { Deed, Fact, Kind, Thing, capitalized }
import ./lexicon { Verb, names_for }

// There are few enough lots for a test to try every one.
pub const highest_lot = 999
pub type Lot = Int where 1 <= it <= highest_lot

const lesson = "A new case, drawn by lot. Send this page's address to a friend, and see who needs "
  + "less water."

pub fn case_for(lot: Lot) -> Case {
  var rng = random.new(lot)
  facts = draw_facts(edit rng)
  long_speech = facts.map(fact => long_sentence(fact, edit rng)).join(" ")
  Filing("Lot {lot}", lesson, facts, long_speech, spare: u8(facts.size + 2)).admit()
}

pub fn lots_to_draw(open: Lot?) -> List<Int> {
  // Any lot can come up but the one that's open, and nothing else can.
  claim every number: Int {
    result.has(number) == (1 <= number <= highest_lot and open != some(number))
  }

  var lots = List<Int>()
  for lot in 1..=highest_lot {
    if open != some(lot) { lots.push(lot) }
  }

  lots
}

// A small cast keeps running into itself, which is what makes the pronouns tricky.
fn draw_cast(edit rng: Rng) -> List<Thing> {
  var cast: List<Thing> = [:goat]
  for (kind, count) in [(Kind.person, 3), (:animal, 1), (:food, 1), (:goods, 2)] {
    cast.extend(rng.sample(Thing.all.filter(thing => thing.kind == kind and thing != :goat), count))
  }

  cast
}

fn draw_facts(edit rng: Rng) -> List<Fact> {
  cast = draw_cast(edit rng)
  count = 5 + rng.below(3)
  var facts = List<Fact>()
  while facts.size < count {
    deed = pick(Deed.all, edit rng)
    choices = likely_facts(deed, cast).filter(fact => can_follow(facts, fact))
    if not choices.is_empty() { facts.push(pick(choices, edit rng)) }
  }

  facts
}

fn likely_facts(deed: Deed, cast: [Thing]) -> List<Fact> {
  thirds = cast.filter(thing => can_be_third(deed, thing)).map(thing => some(thing))
  var facts = List<Fact>()
  for doer in cast.filter(thing => can_do(deed, thing)) {
    for target in cast.filter(thing => thing != doer and can_undergo(deed, thing)) {
      if deed == :steal and doer == :speaker and target.is_mine { continue }
      if deed.link is none { facts.push(Fact { doer, deed, target }) }
      for third in thirds.filter(thing => thing != some(doer) and thing != some(target)) {
        facts.push(Fact { doer, deed, target, third })
      }
    }
  }

  facts
}

// The goat starts it all, and nothing comes back once it's been eaten or broken.
fn can_follow(earlier: [Fact], fact: Fact) -> Bool {
  if earlier.is_empty() { return fact.cast().has(:goat) }
  not earlier.has(fact)
    and not earlier.any(it => it.deed is :eat | :smash and fact.cast().has(it.target))
}

fn is_alive(thing: Thing) -> Bool { thing.kind is :person | :animal }

fn can_do(deed: Deed, thing: Thing) -> Bool {
  match deed {
    :bite => thing.kind == :animal
    :eat | :chase | :see | :smash | :wake => is_alive(thing)
    else => thing.kind == :person
  }
}

fn can_undergo(deed: Deed, thing: Thing) -> Bool {
  match deed {
    :bite | :chase | :hit | :see | :kiss | :wake => is_alive(thing)
    :steal | :sell | :give | :hide => thing.kind != :person
    :eat => thing.kind == :food
    :smash => thing is :jar | :lyre | :cart
    :ride => thing is :goat | :mule | :cart
    :throw => not is_alive(thing) and thing != :cart
  }
}

fn can_be_third(deed: Deed, thing: Thing) -> Bool {
  match deed {
    :sell | :give => thing.kind == :person
    :hide => thing is :jar | :cart | :cloak
    :throw => is_alive(thing)
    else => false
  }
}

const openers: List<Text> = [
  "alas", "believe it or not", "in broad daylight", "meanwhile", "needless to say", "worse still",
]

fn long_sentence(fact: Fact, edit rng: Rng) -> Text {
  opener = capitalized(pick(openers, edit rng))
  verb = Verb { deed: fact.deed }.synonyms()[rng.below(2)]
  sentence = "{opener}, {long_phrase(fact.doer)} {verb} {long_phrase(fact.target)}"
  (some(link), some(third)) = (fact.deed.link, fact.third) else return "{sentence}."
  "{sentence} {link.word()} {long_phrase(third)}."
}

fn long_phrase(thing: Thing) -> Text { thing.phrase().replace(thing.label, names_for(thing)[0]) }

fn pick<T: Copy>(choices: [T], edit rng: Rng) -> T { choices[rng.below(choices.size)] }
