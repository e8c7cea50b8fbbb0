// How jurors decide who or what a word stands for.
import ./facts { Thing }
import ./lexicon { Pronoun }
import ./words { Word }

// The rule. A name stands for its own thing, and a pronoun for the most recently named thing that
// fits it, however silly that is.
pub spec fn stands_for(words: [Word], at: Int, thing: Thing) -> Bool {
  0 <= at < words.size and match words[at].meaning {
    :name(named) => named == thing
    :pronoun(pronoun) => thing.gender == pronoun.gender and any earlier in 0..at {
      words[earlier].meaning == :name(thing)
        and every between in earlier + 1..at { not names_a_fit(words[between], pronoun) }
    }
    else => false
  }
}

spec fn names_a_fit(word: Word, pronoun: Pronoun) -> Bool {
  word.meaning is :name(thing) and thing.gender == pronoun.gender
}

// What the word at this position stands for, if anything.
pub fn referent(words: [Word], at: Int) -> Thing? {
  require 0 <= at < words.size
  claim every thing: Thing { (result == some(thing)) == stands_for(words, at, thing) }

  match words[at].meaning {
    :name(thing) => thing
    :pronoun(pronoun) => {
      for earlier in reverse 0..at {
        if words[earlier].meaning is :name(thing) and thing.gender == pronoun.gender {
          return thing
        }
      }

      none
    }
    else => none
  }
}
