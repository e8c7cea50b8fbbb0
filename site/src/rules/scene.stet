// What the court's picture has to show.
import ./facts { Deed, Fact, Thing }
import ./jury { Hearing, Role, Thought }

pub const jury_size = 8

// `pronoun` is the word that put this thing in the juror's mind, unless it was named.
pub data Actor { thing: Thing, pronoun: Text? = none }

pub data Picture { doer: Actor, deed: Deed, target: Actor, third: Actor?, is_true: Bool }

// A puzzled juror is stuck on a word.
pub type Bubble = picture(Picture) | puzzle(Text)

pub type Mood = waiting | listening | won | lost

// The first juror has the first bubble, and so on.
pub data Scene { pot: Int, drops_left: Int, bubbles: List<Bubble>, mood: Mood }

// How much of its water the pot still has, from 0 to 1.
pub fn Scene.fullness(self) -> F64 { F64(max(@drops_left, 0)) / F64(max(@pot, 1)) }

// What the jurors have in mind once they've heard this many bytes of the speech. If there are more
// thoughts than jurors, they keep the latest.
pub fn bubbles_for(hearing: Hearing, facts: [Fact], heard: Int) -> List<Bubble> {
  var found = List<(Int, Bubble)>()
  for thought in hearing.thoughts {
    found.push((thought.last_word(), :picture(picture_of(thought, hearing, facts))))
  }

  for muddle in hearing.muddles { found.push((muddle.at, :puzzle(hearing.typed(muddle.at)))) }
  found.retain(((at, _)) => hearing.words[at].to <= heard)
  found.sort_by(((at, _)) => at)
  found[max(found.size - jury_size, 0)..].map(((_, bubble)) => bubble)
}

fn picture_of(thought: Thought, hearing: Hearing, facts: [Fact]) -> Picture {
  Picture {
    doer: actor_of(thought.doer, hearing),
    deed: thought.deed,
    target: actor_of(thought.target, hearing),
    third: thought.third.map(role => actor_of(role, hearing)),
    is_true: facts.has(thought.fact()),
  }
}

fn actor_of(role: Role, hearing: Hearing) -> Actor {
  word = hearing.words[role.at]
  Actor { thing: role.thing, pronoun: if word.meaning is :pronoun(_) { word.text } else { none } }
}

// The few words under a picture, such as "Kleon sold goat to Doris".
pub fn Picture.caption(self) -> Text {
  doer = if @doer.thing == :speaker { "I" } else { @doer.thing.label }
  caption = "{doer} {@deed.label} {@target.thing.label}"
  (some(link), some(third)) = (@deed.link, @third) else return caption
  "{caption} {link.word()} {third.thing.label}"
}

// The bubble in words, for someone who can't see it.
pub fn Bubble.description(self) -> Text {
  picture = match self {
    :picture(picture) => picture
    :puzzle(word) => return "Puzzled by “{word}”"
  }

  var description = picture.caption()
  for actor in [some(picture.doer), some(picture.target), picture.third].filter_map(it => it) {
    if actor.pronoun is some(word) { description.add(", “{word}” = {actor.thing.label}") }
  }

  if picture.is_true { description } else { description + " (wrong)" }
}
