// What the jury makes of a speech.
import ./facts { Deed, Fact, Thing }
import ./grammar { Clause, is_made_of_nouns, is_used, lists_in, parse }
import ./muddles { Muddle, advice }
import ./parts { Part, has_substance, matches_its_word, split_sentences }
import ./pronouns { Listed, is_listed_truly, list_things, overlong_lists, referents, stands_for }
import ./words { Word, lie_in_order, split_words }

part proofs/jury

// Someone or something in a thought, and the position of the word that put it there.
pub data Role { thing: Thing, at: Int }

pub data Thought { doer: Role, deed: Deed, target: Role, third: Role? }

pub fn Thought.fact(self) -> Fact {
  claim result.doer == @doer.thing and result.deed == @deed and result.target == @target.thing
  claim result.third == @third?.thing

  third = @third.map(role => role.thing)
  Fact { doer: @doer.thing, deed: @deed, target: @target.thing, third }
}

// The position of the word that completes the thought.
pub fn Thought.last_word(self) -> Int {
  claim @doer.at <= result and @target.at <= result
  claim if @third is some(third) { third.at <= result }
  claim if @doer.at >= 0 {
    result == @doer.at or result == @target.at or some(result) == @third?.at
  }

  max(max(@doer.at, @target.at), @third?.at else 0)
}

pub spec fn is_faithful(thought: Thought, words: [Word], listed: Listed) -> Bool {
  stands_for(words, listed, thought.doer.at, thought.doer.thing)
    and stands_for(words, listed, thought.target.at, thought.target.thing)
    and if thought.third is some(third) { stands_for(words, listed, third.at, third.thing) }
}

// The thought has this clause's deed, and takes each role from the word that the clause gives it.
spec fn comes_from(thought: Thought, clause: Clause) -> Bool {
  thought.doer.at == clause.doer
    and thought.deed == clause.deed
    and thought.target.at == clause.target
    and thought.third?.at == clause.third
}

spec fn stands_for_something(words: [Word], listed: Listed, at: Int) -> Bool {
  any thing: Thing { stands_for(words, listed, at, thing) }
}

// The word is a pronoun, and nothing that fits it has been named.
spec fn is_stray(words: [Word], listed: Listed, at: Int) -> Bool {
  0 <= at < words.size
    and words[at].meaning is :pronoun(_)
    and not stands_for_something(words, listed, at)
}

// What the word says has reached the jurors' thoughts.
pub spec fn is_taken_in(words: [Word], at: Int, thoughts: [Thought]) -> Bool {
  0 <= at < words.size and match words[at].meaning {
    :name(_) | :pronoun(_) => any thought in thoughts {
      thought.doer.at == at or thought.target.at == at or thought.third?.at == some(at)
    }
    :verb(verb) => any thought in thoughts { thought.deed == verb.deed }
    :unknown => false
    else => true
  }
}

pub type Hearing {
  pub readonly speech: Text,
  pub readonly words: List<Word>,
  pub readonly listed: Listed,
  pub readonly thoughts: List<Thought>,
  pub readonly muddles: List<Muddle>,
}
  claim lie_in_order(@words, @speech.size)
  // No juror ever pictures anyone but those that the rule for pronouns picks.
  claim every thought in @thoughts { is_faithful(thought, @words, @listed) }
  // A pronoun that stands for nothing always muddles the jury.
  claim every at in 0..@words.size {
    if is_stray(@words, @listed, at) {
      any muddle in @muddles {
        muddle.at == at and muddle.trouble is :nobody_fits | :relative_misused(_)
      }
    }
  }
  // Whatever the grammar, nothing slips past a jury that isn't muddled.
  claim if @muddles.is_empty() {
    every at in 0..@words.size { is_taken_in(@words, at, @thoughts) }
  }

pub fn hear(speech: Str) -> Hearing {
  spec sentences = split_sentences(result.words)
  spec overlong = overlong_lists(result.listed)
  claim result.speech == speech and result.words == split_words(speech)
  claim is_listed_truly(result.words, lists_in(sentences), result.listed, result.words.size)

  // The jury pictures each clause, true or false, in every way that its words allow. So it drops
  // none that it can picture, and what's said of a group, it thinks of each member.
  claim every sentence in sentences {
    every clause in parse(sentence, overlong).0 {
      every thought: Thought {
        if comes_from(thought, clause) and is_faithful(thought, result.words, result.listed) {
          result.thoughts.has(thought)
        }
      }
    }
  }

  // It makes none up.
  claim every thought in result.thoughts {
    any sentence in sentences {
      any clause in parse(sentence, overlong).0 { comes_from(thought, clause) }
    }
  }

  // It's muddled wherever the grammar gets lost, and otherwise only by a stray pronoun.
  claim every sentence in sentences {
    if parse(sentence, overlong).1 is some(lost) {
      any muddle in result.muddles { muddle.at == lost.at }
    }
  }

  claim every muddle in result.muddles {
    is_stray(result.words, result.listed, muddle.at)
      or any sentence in sentences { parse(sentence, overlong).1 == muddle }
  }

  words = split_words(speech)
  all_sentences = split_sentences(words)
  listed = list_things(words, lists_in(all_sentences))
  (clauses, lost) = follow(all_sentences, overlong_lists(listed))
  muddles = one_for_each_word(stray_pronouns(words, listed), lost)
  thoughts = picture_all(clauses, words, listed)
  proof if muddles.is_empty() {
    nothing_slips_past(words, listed, all_sentences, clauses, thoughts)
  }

  Hearing { speech, words, listed, thoughts, muddles }
}

// Returns the sentences' clauses, and a muddle for each sentence in which the jury gets lost.
fn follow(sentences: [List<Part>], overlong: [Int]) -> (List<Clause>, List<Muddle>) {
  claim every sentence in sentences {
    every clause in parse(sentence, overlong).0 { result.0.has(clause) }
  }

  claim every clause in result.0 {
    any sentence in sentences { parse(sentence, overlong).0.has(clause) }
  }

  claim every sentence in sentences {
    if parse(sentence, overlong).1 is some(lost) { result.1.has(lost) }
  }

  claim every muddle in result.1 {
    any sentence in sentences { parse(sentence, overlong).1 == muddle }
  }

  claim if result.1.is_empty() { use_every_part(result.0, sentences) }

  var clauses = List<Clause>(), muddles = List<Muddle>()
  for sentence in sentences {
    (found, muddle) = parse(sentence, overlong)
    clauses.extend(found)
    if muddle is some(lost) { muddles.push(lost) }
  }

  (clauses, muddles)
}

// Puts the muddles in the order of the speech. Where the jury gets lost at a stray pronoun, the
// advice is that nothing fits it, unless it's a misused relative, which no fit would mend.
fn one_for_each_word(strays: [Muddle], lost: [Muddle]) -> List<Muddle> {
  claim every stray in strays {
    any muddle in result {
      muddle == stray or (muddle.at == stray.at and muddle.trouble is :relative_misused(_))
    }
  }

  claim every other in lost {
    any muddle in result { muddle.at == other.at }
  }

  claim every muddle in result { strays.has(muddle) or lost.has(muddle) }

  misused = lost.filter(muddle => muddle.trouble is :relative_misused(_))
  kept = at_other_words(strays, misused)
  (kept + at_other_words(lost, kept)).sorted_by(muddle => muddle.at)
}

fn at_other_words(muddles: [Muddle], taken: [Muddle]) -> List<Muddle> {
  words = Set.of(taken.map(muddle => muddle.at))
  muddles.filter(muddle => not words.has(muddle.at))
}

fn stray_pronouns(words: [Word], listed: Listed) -> List<Muddle> {
  claim every at in 0..words.size {
    if is_stray(words, listed, at) { result.has(Muddle { at, trouble: :nobody_fits }) }
  }

  claim every muddle in result { is_stray(words, listed, muddle.at) }

  var muddles = List<Muddle>()
  for at, word in words {
    if word.meaning is :pronoun(_) and referents(words, listed, at).is_empty() {
      muddles.push(Muddle { at, trouble: :nobody_fits })
    }
  }

  muddles
}

fn picture_all(clauses: [Clause], words: [Word], listed: Listed) -> List<Thought> {
  claim every thought in result {
    is_faithful(thought, words, listed) and any clause in clauses { comes_from(thought, clause) }
  }

  claim every clause in clauses {
    every thought: Thought {
      if comes_from(thought, clause) and is_faithful(thought, words, listed) { result.has(thought) }
    }
  }

  var thoughts = List<Thought>()
  for clause in clauses { thoughts.extend(picture(clause, words, listed)) }
  thoughts
}

// There's a thought for each member of a group, and none if a pronoun stands for nothing.
fn picture(clause: Clause, words: [Word], listed: Listed) -> List<Thought> {
  claim every thought in result {
    comes_from(thought, clause) and is_faithful(thought, words, listed)
  }

  claim every thought: Thought {
    if comes_from(thought, clause) and is_faithful(thought, words, listed) { result.has(thought) }
  }

  doers = roles_at(words, listed, clause.doer)
  targets = roles_at(words, listed, clause.target)
  thirds = thirds_at(words, listed, clause.third)
  every_way(doers, clause.deed, targets, thirds)
}

fn every_way(doers: [Role], deed: Deed, targets: [Role], thirds: [Role?]) -> List<Thought> {
  claim every doer in doers {
    every target in targets {
      every third in thirds { result.has(Thought { doer, deed, target, third }) }
    }
  }

  claim every thought in result {
    doers.has(thought.doer)
      and thought.deed == deed
      and targets.has(thought.target)
      and thirds.has(thought.third)
  }

  var thoughts = List<Thought>()
  for doer in doers {
    for target in targets {
      for third in thirds { thoughts.push(Thought { doer, deed, target, third }) }
    }
  }

  thoughts
}

fn roles_at(words: [Word], listed: Listed, at: Int) -> List<Role> {
  claim every role in result { role.at == at and stands_for(words, listed, at, role.thing) }
  claim every thing: Thing {
    if stands_for(words, listed, at, thing) { result.has(Role { thing, at }) }
  }

  referents(words, listed, at).map(thing => Role { thing, at })
}

fn thirds_at(words: [Word], listed: Listed, third: Int?) -> List<Role?> {
  claim match third {
    none => result == [none]
    some(at) => (every found in result {
      found is some(role) and role.at == at and stands_for(words, listed, at, role.thing)
    })
      and every thing: Thing {
        if stands_for(words, listed, at, thing) { result.has(some(Role { thing, at })) }
      }
  }

  at = third else return [none]
  roles_at(words, listed, at).map(role => some(role))
}

// Everything that the jury now believes, each fact once.
pub fn Hearing.beliefs(self) -> List<Fact> {
  claim every thought in @thoughts { result.has(thought.fact()) }
  claim every belief in result {
    any thought in @thoughts { thought.fact() == belief }
  }

  Set.of(@thoughts.map(thought => thought.fact())).keys()
}

// The word at this position, just as it was typed.
pub fn Hearing.typed(self, at: Int) -> Str { @speech[@words[at].from..@words[at].to] }

pub fn Hearing.advice_on(self, muddle: Muddle) -> Text { advice(muddle.trouble, @typed(muddle.at)) }
