// The steps by which `list_things` goes from one list to the next.
part of pronouns

// What a word stands for depends only on the lists that end before it.
proof fn later_lists_change_nothing(words: [Word], before: Listed, after: Listed, at: Int) {
  require at <= words.size
  require every earlier in 0..at { identical(after.get(earlier), before.get(earlier)) }
  claim every thing: Thing {
    stands_for(words, after, at, thing) == stands_for(words, before, at, thing)
  }

  claim is_lost_by(words, after, at) == is_lost_by(words, before, at)
}

proof fn adding_a_list(
  words: [Word],
  lists: Map<Int, Int>,
  before: Listed,
  after: Listed,
  first: Int,
  last: Int,
  things: Set<Thing>,
) {
  require 0 <= last < words.size and is_listed_truly(words, lists, before, last)
  require lists.get(last) == some(first) and not is_lost_by(words, before, last)
  require every thing: Thing {
    things.has(thing) == list_stands_for(words, before, first, last, thing)
  }

  require identical(after.get(last), some(things))
  require every other: Int {
    other == last or identical(after.get(other), before.get(other))
  }

  claim is_listed_truly(words, lists, after, last + 1)
  claim is_lost_by(words, after, last + 1) == (things.size > 5)

  prove every at in 0..last + 1 {
    is_lost_by(words, after, at) == is_lost_by(words, before, at) and every thing: Thing {
      stands_for(words, after, at, thing) == stands_for(words, before, at, thing)
    }
  } by {
    later_lists_change_nothing(words, before, after, at)
  }

  prove every start: Int {
    every end in 0..last + 1 {
      every thing: Thing {
        list_stands_for(words, after, start, end, thing)
          == list_stands_for(words, before, start, end, thing)
      }
    }
  }
}
