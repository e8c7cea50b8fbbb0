// What the jury makes of a speech.
import ./facts { Deed, Fact, Thing }
import ./grammar { Clause, parse }
import ./muddles { Muddle, advice }
import ./parts { split_sentences }
import ./pronouns { referent, stands_for }
import ./words { Word, split_words }

// Someone or something in a thought, and the position of the word that put it there.
pub data Role { thing: Thing, at: Int }

pub data Thought { doer: Role, deed: Deed, target: Role, third: Role? }

pub fn Thought.fact(self) -> Fact {
  third = @third.map(role => role.thing)
  Fact { doer: @doer.thing, deed: @deed, target: @target.thing, third }
}

pub fn Thought.roles(self) -> List<Role> {
  var roles: List<Role> = [@doer, @target]
  if @third is some(third) { roles.push(third) }
  roles
}

// The position of the word that completes the thought.
pub fn Thought.last_word(self) -> Int { max(max(@doer.at, @target.at), @third?.at else 0) }

spec fn is_faithful(thought: Thought, words: [Word]) -> Bool {
  stands_for(words, thought.doer.at, thought.doer.thing)
    and stands_for(words, thought.target.at, thought.target.thing)
    and if thought.third is some(third) { stands_for(words, third.at, third.thing) }
}

pub type Hearing {
  pub readonly speech: Text,
  pub readonly words: List<Word>,
  pub readonly thoughts: List<Thought>,
  pub readonly muddles: List<Muddle>,
}
  // No juror ever pictures anyone but the one that the rule for pronouns picks.
  claim every thought in @thoughts { is_faithful(thought, @words) }

pub fn hear(speech: Str) -> Hearing {
  claim result.speech == speech

  words = split_words(speech)
  var clauses = List<Clause>(), muddles = stray_pronouns(words)
  for sentence in split_sentences(words) {
    (found, muddle) = parse(sentence)
    clauses.extend(found)
    if muddle is some(lost) and not muddles.any(other => other.at == lost.at) { muddles.push(lost) }
  }

  muddles.sort_by(muddle => muddle.at)
  thoughts = clauses.filter_map(clause => picture(clause, words))
  Hearing { speech, words, thoughts, muddles }
}

fn stray_pronouns(words: [Word]) -> List<Muddle> {
  var muddles = List<Muddle>()
  for at, word in words {
    if word.meaning is :pronoun(_) and referent(words, at) is none {
      muddles.push(Muddle { at, trouble: :nobody_fits })
    }
  }

  muddles
}

// A clause can't be pictured if one of its pronouns stands for nothing.
fn picture(clause: Clause, words: [Word]) -> Thought? {
  claim if result is some(thought) { is_faithful(thought, words) }

  doer = try role_at(words, clause.doer)
  target = try role_at(words, clause.target)
  var third: Role? = none
  if clause.third is some(at) { third = try role_at(words, at) }
  Thought { doer, deed: clause.deed, target, third }
}

fn role_at(words: [Word], at: Int) -> Role? { Role { thing: try referent(words, at), at } }

// Everything that the jury now believes, each fact once.
pub fn Hearing.beliefs(self) -> List<Fact> {
  claim every thought in @thoughts { result.has(thought.fact()) }
  claim every belief in result {
    any thought in @thoughts { thought.fact() == belief }
  }

  var beliefs = List<Fact>()
  for thought in @thoughts {
    if not beliefs.has(thought.fact()) { beliefs.push(thought.fact()) }
  }

  beliefs
}

// The word at this position, just as it was typed.
pub fn Hearing.typed(self, at: Int) -> Str { @speech[@words[at].from..@words[at].to] }

pub fn Hearing.advice_on(self, muddle: Muddle) -> Text { advice(muddle.trouble, @typed(muddle.at)) }
