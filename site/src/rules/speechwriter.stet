// Lysias, the speechwriter, who looks for a brief way to tell a case. He tries every order of the
// facts, with pronouns, joined clauses and turned verbs. This never uses lists, so it can be
// beaten. Nothing relies on his being right, since `Trial.checking` puts his speech to the jury.
import ./facts { Fact, Gender, Thing, capitalized }
import ./lexicon { Place, Pronoun, Verb, names_for }
import ./water { drops }

// One way to put a fact. `objects` are the nouns after the verb, each with the word before it.
data Phrasing { subject: Thing, verb: Text, objects: List<(Text, Thing)> }

// All that decides what the rest of a speech will cost. `told` has a bit for each fact, and
// `latest` the most recently named thing of each gender.
data Memory { told: Int = 0, subject: Thing? = none, latest: [Thing?; 5] = [none; 5] }

data Draft { text: Text = "", cost: Int = 0, memory: Memory = Memory {}, named: List<Thing> = [] }

// The work doubles with each fact, so this suits no more than about ten.
pub fn write_briefly(facts: [Fact]) -> Text {
  choices = facts.map(phrasings)
  var drafts: List<Draft> = [Draft {}]
  for _ in facts { drafts = add_one_fact(drafts, choices) }
  best = drafts.min_by(draft => draft.cost) else panic("every fact has a phrasing")
  best.text + "."
}

// Of the drafts that leave the jury with the same memory, only the cheapest is worth keeping.
fn add_one_fact(drafts: [Draft], choices: [List<Phrasing>]) -> List<Draft> {
  var cheapest = Map<Memory, Draft>()
  for draft in drafts {
    for index, phrasings in choices {
      if (draft.memory.told & (1 << index)) != 0 { continue }
      for phrasing in phrasings {
        var longer = draft
        longer.tell(phrasing)
        longer.memory.told |= 1 << index
        if cheapest.get(longer.memory) is some(rival) and rival.cost <= longer.cost { continue }
        cheapest[longer.memory] = longer
      }
    }
  }

  cheapest.values()
}

fn phrasings(fact: Fact) -> List<Phrasing> {
  var found = List<Phrasing>()
  for verb in [Verb { deed: fact.deed }, Verb { deed: fact.deed, is_turned: true }] {
    word = verb.synonyms().last() else continue
    for (subject, objects) in arrangements(fact, verb) {
      found.push(Phrasing { subject, verb: word, objects })
    }
  }

  found
}

fn arrangements(fact: Fact, verb: Verb) -> List<(Thing, List<(Text, Thing)>)> {
  (some(link), some(third)) = (verb.link(), fact.third) else {
    if verb.is_turned { return [(fact.target, [("", fact.doer)])] }
    return [(fact.doer, [("", fact.target)])]
  }

  linked = " {link.word()}"
  if verb.is_turned { return [(third, [("", fact.target), (linked, fact.doer)])] }
  if link != :to { return [(fact.doer, [("", fact.target), (linked, third)])] }
  [(fact.doer, [("", fact.target), (linked, third)]), (fact.doer, [("", third), ("", fact.target)])]
}

fn Draft.tell(edit self, phrasing: Phrasing) {
  if @memory.subject == some(phrasing.subject) {
    @say(",")
  } else {
    if not @text.is_empty() { @say(". ") }
    subject = @mention(phrasing.subject, :subject)
    @say(capitalized(subject))
    @memory.subject = phrasing.subject
  }

  @say(" {phrasing.verb}")
  for (lead, thing) in phrasing.objects {
    object = @mention(thing, :object)
    @say("{lead} {object}")
  }
}

fn Draft.say(edit self, words: Str) {
  @text.add(words)
  @cost += drops(words)
}

// Returns the briefest way to refer to the thing here, and remembers that it's been named.
fn Draft.mention(edit self, thing: Thing, place: Place) -> Text {
  if thing == :speaker {
    return if place == :subject { "I" } else { "me" }
  }

  if @memory.latest[Int(thing.gender)] == some(thing) { return pronoun_for(thing.gender, place) }
  @memory.latest[Int(thing.gender)] = thing
  is_new = not @named.has(thing)
  if is_new { @named.push(thing) }
  name = names_for(thing).last() else panic("everything has a name")
  if not thing.needs_article() { return name }
  article = if thing.is_mine { "my" } else if is_new and thing.can_take_a() { "a" } else { "the" }
  "{article} {name}"
}

fn pronoun_for(gender: Gender, place: Place) -> Text {
  pronoun =
    Pronoun.all.first_where(it => it.gender == some(gender) and (it.place else place) == place)
  pronoun?.name else panic("only the speaker has no pronoun")
}
