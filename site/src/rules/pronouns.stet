// How jurors decide who or what a word stands for.
import ./facts { Thing }
import ./lexicon { Pronoun }
import ./lists { longest_list }
import ./words { Word }

part proofs/pronouns

// The things that each list of nouns stands for, by the position of its last item.
pub type Listed = Map<Int, Set<Thing>>

// The rule. A name stands for its own thing, and a pronoun for the most recently named thing or
// group that fits it, however silly that is. A group is named just after its last item.
pub spec fn stands_for(words: [Word], listed: Listed, at: Int, thing: Thing) -> Bool {
  opaque

  0 <= at < words.size and match words[at].meaning {
    :name(named) => named == thing
    :pronoun(pronoun) => any earlier in 0..at {
      (every between in earlier + 1..at {
        not ends_a_fit(listed, between, pronoun) and not names_a_fit(words[between], pronoun)
      })
        and if ends_a_fit(listed, earlier, pronoun) {
          listed.get(earlier) is some(members) and members.has(thing)
        } else {
          names_a_fit(words[earlier], pronoun) and words[earlier].meaning == :name(thing)
        }
    }
    else => false
  }
}

spec fn suits(thing: Thing, pronoun: Pronoun) -> Bool {
  match pronoun {
    :he | :him => thing.gender == :male
    :she | :her => thing.gender == :female
    :it => thing.gender == :neuter
    :they | :them => thing.gender == :plural
    :we | :us => false
    :who => (thing.kind == :person or thing.kind == :animal) and thing != :speaker
    :which => thing.kind != :person
  }
}

spec fn names_a_fit(word: Word, pronoun: Pronoun) -> Bool {
  word.meaning is :name(thing) and suits(thing, pronoun)
}

// A list ends at this position, and names a group that fits the pronoun.
spec fn ends_a_fit(listed: Listed, at: Int, pronoun: Pronoun) -> Bool {
  listed.get(at) is some(members) and group_suits(members, pronoun)
}

spec fn group_suits(members: Set<Thing>, pronoun: Pronoun) -> Bool {
  2 <= members.size <= 5 and match pronoun {
    :they | :them => not members.has(:speaker)
    :we | :us => members.has(:speaker)
    :who | :which => every member in members { suits(member, pronoun) }
    else => false
  }
}

// The harm to avoid is a pronoun that drags someone in. Only "we" and "us" ever take in the
// speaker, and they always do. "He", "she" and "it" never take in two.
pub proof fn nobody_is_dragged_in(
  words: [Word],
  listed: Listed,
  at: Int,
  pronoun: Pronoun,
  thing: Thing,
) {
  require stands_for(words, listed, at, thing) and words[at].meaning == :pronoun(pronoun)
  claim stands_for(words, listed, at, :speaker) == (pronoun is :we | :us)
  claim if pronoun is :he | :him | :she | :her | :it {
    every other: Thing { other == thing or not stands_for(words, listed, at, other) }
  }
}

// All that the word at this position stands for, each thing once.
pub fn referents(words: [Word], listed: Listed, at: Int) -> List<Thing> {
  require 0 <= at < words.size
  claim every thing: Thing { result.has(thing) == stands_for(words, listed, at, thing) }

  match words[at].meaning {
    :name(thing) => [thing]
    :pronoun(pronoun) => {
      for earlier in reverse 0..at {
        invariant every between in earlier + 1..at {
          not ends_a_fit(listed, between, pronoun) and not names_a_fit(words[between], pronoun)
        }

        if listed.get(earlier) is some(members) and fits_group(pronoun, members) {
          prove ends_a_fit(listed, earlier, pronoun)
          return members.keys()
        }

        if words[earlier].meaning is :name(thing) and fits(pronoun, thing) { return [thing] }
      }

      []
    }
    else => []
  }
}

fn fits(pronoun: Pronoun, thing: Thing) -> Bool {
  claim result == suits(thing, pronoun)

  match pronoun {
    :who => thing != :speaker and thing.kind is :person | :animal
    :which => thing.kind is not :person
    else => pronoun.gender == some(thing.gender)
  }
}

fn fits_group(pronoun: Pronoun, members: Set<Thing>) -> Bool {
  claim result == group_suits(members, pronoun)

  if members.size < 2 or members.size > longest_list { return false }
  if pronoun is :who | :which { return members.all(member => fits(pronoun, member)) }
  if members.has(:speaker) { pronoun is :we | :us } else { pronoun is :they | :them }
}

// The list runs from the word at `first` to the one at `last`.
spec fn list_stands_for(
  words: [Word],
  listed: Listed,
  first: Int,
  last: Int,
  thing: Thing,
) -> Bool {
  any item in first..last + 1 { stands_for(words, listed, item, thing) }
}

// Earlier in the sentence, a list that stands for too many things has lost the jury.
spec fn is_lost_by(words: [Word], listed: Listed, at: Int) -> Bool {
  any earlier in 0..at {
    listed.get(earlier) is some(things)
      and things.size > 5
      and every between in earlier + 1..at { words[between].meaning != :stop }
  }
}

// Every list that the jury gets to before `end` stands for all that its items do, and for nothing
// else. `lists` has the position of each one's first item, by that of its last.
pub spec fn is_listed_truly(words: [Word], lists: Map<Int, Int>, listed: Listed, end: Int) -> Bool {
  opaque

  (every last: Int {
    listed.has(last)
      == (0 <= last < end and lists.has(last) and not is_lost_by(words, listed, last))
  })
    and every last, things in listed {
      lists.get(last) is some(first) and every thing: Thing {
        things.has(thing) == list_stands_for(words, listed, first, last, thing)
      }
    }
}

// This goes from left to right, since a pronoun in one list can stand for the group of another.
pub fn list_things(words: [Word], lists: Map<Int, Int>) -> Listed {
  claim is_listed_truly(words, lists, result, words.size)

  var listed: Listed = Map(), is_lost = false
  for last, word in words {
    invariant is_listed_truly(words, lists, listed, last)
    invariant is_lost == is_lost_by(words, listed, last)

    if not is_lost and lists.get(last) is some(first) {
      things = things_in(words, listed, first, last)
      is_lost = things.size > longest_list
      spec before = listed
      spec added = things
      listed[last] = things
      proof adding_a_list(words, lists, before, listed, first, last, added)
    } else if word.meaning == :stop {
      is_lost = false
    }
  }

  listed
}

fn things_in(words: [Word], listed: Listed, first: Int, last: Int) -> Set<Thing> {
  claim every thing: Thing {
    result.has(thing) == list_stands_for(words, listed, first, last, thing)
  }

  var things = Set<Thing>()
  for item in first..last + 1 { things.extend(referents(words, listed, item)) }

  things
}

// The last item of each list that stands for too many things.
pub fn overlong_lists(listed: Listed) -> List<Int> {
  claim every at: Int {
    result.has(at) == (listed.get(at) is some(things) and things.size > 5)
  }

  var found = List<Int>()
  for last, things in listed {
    if things.size > longest_list { found.push(last) }
  }

  found
}
