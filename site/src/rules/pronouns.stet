// How jurors decide who or what a word stands for.
import ./facts { Thing }
import ./grammar { longest_list }
import ./lexicon { Pronoun }
import ./words { Word }

// The things that each list of nouns stands for, by the position of its last item.
pub type Listed = Map<Int, Set<Thing>>

// The rule. A name stands for its own thing, and a pronoun for the most recently named thing or
// group that fits it, however silly that is. A group is named just after its last item.
pub spec fn stands_for(words: [Word], listed: Listed, at: Int, thing: Thing) -> Bool {
  0 <= at < words.size and match words[at].meaning {
    :name(named) => named == thing
    :pronoun(pronoun) => any earlier in 0..at {
      (every between in earlier + 1..at {
        not ends_a_fit(listed, between, pronoun) and not names_a_fit(words[between], pronoun)
      })
        and if ends_a_fit(listed, earlier, pronoun) {
          listed.get(earlier) is some(members) and members.has(thing)
        } else {
          names_a_fit(words[earlier], pronoun) and words[earlier].meaning == :name(thing)
        }
    }
    else => false
  }
}

spec fn suits(thing: Thing, pronoun: Pronoun) -> Bool {
  match pronoun {
    :he | :him => thing.gender == :male
    :she | :her => thing.gender == :female
    :it => thing.gender == :neuter
    :they | :them => thing.gender == :plural
    :we | :us => false
    :who => (thing.kind == :person or thing.kind == :animal) and thing != :speaker
    :which => thing.kind != :person
  }
}

spec fn names_a_fit(word: Word, pronoun: Pronoun) -> Bool {
  word.meaning is :name(thing) and suits(thing, pronoun)
}

// A list ends at this position, and names a group that fits the pronoun.
spec fn ends_a_fit(listed: Listed, at: Int, pronoun: Pronoun) -> Bool {
  listed.get(at) is some(members) and 2 <= members.size <= 5 and match pronoun {
    :they | :them => not members.has(:speaker)
    :we | :us => members.has(:speaker)
    :who | :which => every member in members { suits(member, pronoun) }
    else => false
  }
}

// All that the word at this position stands for, each thing once.
pub fn referents(words: [Word], listed: Listed, at: Int) -> List<Thing> {
  require 0 <= at < words.size
  claim every thing: Thing { result.has(thing) == stands_for(words, listed, at, thing) }

  match words[at].meaning {
    :name(thing) => [thing]
    :pronoun(pronoun) => {
      for earlier in reverse 0..at {
        if listed.get(earlier) is some(members) and fits_group(pronoun, members) {
          return members.keys()
        }

        if words[earlier].meaning is :name(thing) and fits(pronoun, thing) { return [thing] }
      }

      []
    }
    else => []
  }
}

fn fits(pronoun: Pronoun, thing: Thing) -> Bool {
  match pronoun {
    :who => thing != :speaker and thing.kind is :person | :animal
    :which => thing.kind is not :person
    else => pronoun.gender == some(thing.gender)
  }
}

fn fits_group(pronoun: Pronoun, members: Set<Thing>) -> Bool {
  if members.size < 2 or members.size > longest_list { return false }
  if pronoun is :who | :which { return members.all(member => fits(pronoun, member)) }
  if members.has(:speaker) { pronoun is :we | :us } else { pronoun is :they | :them }
}

// The list runs from the word at `first` to the one at `last`.
spec fn list_stands_for(
  words: [Word],
  listed: Listed,
  first: Int,
  last: Int,
  thing: Thing,
) -> Bool {
  any item in first..last + 1 { stands_for(words, listed, item, thing) }
}

// Earlier in the sentence, a list that stands for too many things has lost the jury.
spec fn is_lost_by(words: [Word], listed: Listed, at: Int) -> Bool {
  any earlier in 0..at {
    listed.get(earlier) is some(things)
      and things.size > 5
      and every between in earlier + 1..at { words[between].meaning != :stop }
  }
}

// Every list that the jury gets to stands for all that its items do, and for nothing else. `lists`
// has the position of each one's first item, by that of its last.
pub spec fn is_listed_truly(words: [Word], lists: Map<Int, Int>, listed: Listed) -> Bool {
  (every last in 0..words.size {
    listed.has(last) == (lists.has(last) and not is_lost_by(words, listed, last))
  })
    and every last, things in listed {
      lists.get(last) is some(first) and every thing: Thing {
        things.has(thing) == list_stands_for(words, listed, first, last, thing)
      }
    }
}

// This goes from left to right, since a pronoun in one list can stand for the group of another.
pub fn list_things(words: [Word], lists: Map<Int, Int>) -> Listed {
  claim is_listed_truly(words, lists, result)

  var listed: Listed = Map(), is_lost = false
  for last, word in words {
    if not is_lost and lists.get(last) is some(first) {
      var things = Set<Thing>()
      for item in first..=last { things.extend(referents(words, listed, item)) }
      is_lost = things.size > longest_list
      listed[last] = things
    } else if word.meaning == :stop {
      is_lost = false
    }
  }

  listed
}

// The last item of each list that stands for too many things.
pub fn too_long(listed: Listed) -> List<Int> {
  claim every at: Int {
    result.has(at) == (listed.get(at) is some(things) and things.size > 5)
  }

  var found = List<Int>()
  for last, things in listed {
    if things.size > longest_list { found.push(last) }
  }

  found
}
