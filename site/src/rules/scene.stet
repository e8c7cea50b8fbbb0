// What the court's picture has to show.
import ./facts { Deed, Fact, Thing }
import ./jury { Hearing, Role, Thought, is_faithful }
import ./pronouns { stands_for }

pub const jury_size = 8

// `pronoun` is the word that put this thing in the juror's mind, unless it was named.
pub data Actor { thing: Thing, pronoun: Text? = none }

pub data Picture { doer: Actor, deed: Deed, target: Actor, third: Actor?, is_true: Bool }

// A puzzled juror is stuck on a word.
pub type Bubble = picture(Picture) | puzzle(Text)

pub type Mood = waiting | listening | won | lost

// The first juror has the first bubble, and so on.
pub data Scene { pot: Int, is_cracked: Bool, drops_left: Int, bubbles: List<Bubble>, mood: Mood }

// How much of its water the pot still has, from 0 to 1.
pub fn Scene.fullness(self) -> F64 { F64(max(@drops_left, 0)) / F64(max(@pot, 1)) }

// The word at this position stands for the figure, which is tagged with it if it's a pronoun.
spec fn plays(actor: Actor, hearing: Hearing, at: Int) -> Bool {
  words = hearing.words
  0 <= at < words.size
    and stands_for(words, hearing.listed, at, actor.thing)
    and match actor.pronoun {
      some(tag) => words[at].meaning is :pronoun(_) and tag == words[at].text
      none => words[at].meaning is :name(_)
    }
}

spec fn depicts(picture: Picture, thought: Thought, hearing: Hearing, facts: [Fact]) -> Bool {
  plays(picture.doer, hearing, thought.doer.at)
    and picture.deed == thought.deed
    and plays(picture.target, hearing, thought.target.at)
    and picture.is_true == facts.has(thought.fact())
    and match (picture.third, thought.third) {
      (some(actor), some(role)) => plays(actor, hearing, role.at)
      (none, none) => true
      else => false
    }
}

// The word at this position has been said to its end.
pub spec fn is_heard(hearing: Hearing, at: Int, heard: Int) -> Bool {
  0 <= at < hearing.words.size and hearing.words[at].to <= heard
}

// The bubble shows a thought or a muddle that has come by now.
spec fn was_heard(bubble: Bubble, hearing: Hearing, facts: [Fact], heard: Int) -> Bool {
  match bubble {
    :picture(picture) => any thought in hearing.thoughts {
      is_heard(hearing, thought.last_word(), heard) and depicts(picture, thought, hearing, facts)
    }
    :puzzle(word) => any muddle in hearing.muddles {
      is_heard(hearing, muddle.at, heard) and word == hearing.typed(muddle.at)
    }
  }
}

// How many thoughts and muddles have come by now, at the word at position `from` or after it.
spec fn ideas_since(hearing: Hearing, from: Int, heard: Int) -> Int {
  hearing.thoughts.count(
    thought => from <= thought.last_word() and is_heard(hearing, thought.last_word(), heard)
  ) + hearing.muddles.count(muddle => from <= muddle.at and is_heard(hearing, muddle.at, heard))
}

// Whether the word at this position ends within the bytes that have been heard.
pub fn has_been_said(hearing: Hearing, at: Int, heard: Int) -> Bool {
  claim result == is_heard(hearing, at, heard)

  hearing.words[at].to <= heard
}

// What the jurors have in mind once they've heard this many bytes of the speech. If there are more
// thoughts than jurors, they keep the latest.
pub fn bubbles_for(hearing: Hearing, facts: [Fact], heard: Int) -> List<Bubble> {
  claim result.size == min(ideas_since(hearing, 0, heard), jury_size)

  // A juror shows only what's been said, and shows the choice that the rule for pronouns makes.
  claim every bubble in result { was_heard(bubble, hearing, facts, heard) }

  // No thought goes unshown, unless the later ones take up the whole jury.
  claim every thought in hearing.thoughts {
    if is_heard(hearing, thought.last_word(), heard)
        and ideas_since(hearing, thought.last_word(), heard) <= jury_size {
      any bubble in result {
        bubble is :picture(picture) and depicts(picture, thought, hearing, facts)
      }
    }
  }

  latest(ideas_heard(hearing, facts, heard))
}

// Each bubble comes with the position of the word that completes it.
fn ideas_heard(hearing: Hearing, facts: [Fact], heard: Int) -> List<(Int, Bubble)> {
  claim every idea in result { was_heard(idea.1, hearing, facts, heard) }
  claim every from: Int {
    result.count(((at, _)) => from <= at) == ideas_since(hearing, from, heard)
  }

  claim every thought in hearing.thoughts {
    if is_heard(hearing, thought.last_word(), heard) {
      any idea in result {
        idea.0 == thought.last_word()
          and idea.1 is :picture(picture)
          and depicts(picture, thought, hearing, facts)
      }
    }
  }

  var found = List<(Int, Bubble)>()
  for thought in hearing.thoughts {
    found.push((thought.last_word(), :picture(picture_of(thought, hearing, facts))))
  }

  for muddle in hearing.muddles { found.push((muddle.at, :puzzle(hearing.typed(muddle.at)))) }
  found.retain(((at, _)) => has_been_said(hearing, at, heard))
  found
}

fn latest(ideas: [(Int, Bubble)]) -> List<Bubble> {
  claim result.size == min(ideas.size, jury_size)
  claim every bubble in result {
    any idea in ideas { idea.1 == bubble }
  }

  claim every idea in ideas {
    if ideas.count(((at, _)) => idea.0 <= at) <= jury_size { result.has(idea.1) }
  }

  sorted = ideas.sorted_by(((at, _)) => at)
  first = max(sorted.size - jury_size, 0)
  prove every index, idea in sorted {
    ideas.count(((at, _)) => idea.0 <= at) >= sorted.size - index
  } by {
    prove sorted[index..].count(((at, _)) => idea.0 <= at) == sorted.size - index
  }

  sorted[first..].map(((_, bubble)) => bubble)
}

fn picture_of(thought: Thought, hearing: Hearing, facts: [Fact]) -> Picture {
  claim if is_faithful(thought, hearing.words, hearing.listed) {
    depicts(result, thought, hearing, facts)
  }

  Picture {
    doer: actor_of(thought.doer, hearing),
    deed: thought.deed,
    target: actor_of(thought.target, hearing),
    third: thought.third.map(role => actor_of(role, hearing)),
    is_true: facts.has(thought.fact()),
  }
}

fn actor_of(role: Role, hearing: Hearing) -> Actor {
  word = hearing.words[role.at]
  Actor { thing: role.thing, pronoun: if word.meaning is :pronoun(_) { word.text } else { none } }
}

// The few words under a picture, such as "Kleon sold goat to Doris".
pub fn Picture.caption(self) -> Text {
  doer = if @doer.thing == :speaker { "I" } else { @doer.thing.label }
  caption = "{doer} {@deed.label} {@target.thing.label}"
  (some(link), some(third)) = (@deed.link, @third) else return caption
  "{caption} {link.word()} {third.thing.label}"
}

// The bubble in words, for someone who can't see it.
pub fn Bubble.description(self) -> Text {
  picture = match self {
    :picture(picture) => picture
    :puzzle(word) => return "Puzzled by “{word}”"
  }

  var description = picture.caption()
  for actor in [some(picture.doer), some(picture.target), picture.third].filter_map(it => it) {
    if actor.pronoun is some(word) { description.add(", “{word}” = {actor.thing.label}") }
  }

  if picture.is_true { description } else { description + " (wrong)" }
}
