// An orator who knows what he means, and says it in every way that the help allows. He keeps his
// own account of the pronouns and has his own dictionary, so he shares no mistake with the jury.
import random { Rng }
import ./english
import ./facts { Deed, Fact, Thing }
import ./jury { hear }
import ./markup { mark_up }
import ./swaps { swaps_for, with_swap }
import ./verdict { judge }
import ./water { drops }

// All that he means by one name or pronoun.
type Noun = List<Thing>

// `named` has each thing and group that he has named, `meant` the facts that he has told, and
// `pronouns_meant` what each of his pronouns was for.
// A parted pair is two nouns with a comma before their "and", as in "my goat, and the jar".
// `to_borrow` is the article of the item before, while he's in a list. `avoids_commas` holds for
// his next word, and keeps them away from a "then" that follows a doer.
type Orator {
  rng: Rng,
  cast: List<Thing>,
  speech: Text = "",
  named: List<Noun> = [],
  meant: List<Fact> = [],
  pronouns_meant: List<Noun> = [],
  ends_in_parted_pair: Bool = false,
  ends_in_subject_form: Bool = false,
  to_borrow: Text? = none,
  avoids_commas: Bool = false,
}

// The forms for before the verb and for after it.
table pronouns_for(thing: Thing) -> (Str, Str) {
  :speaker                             => ("I", "me")
  :kleon or :timon                     => ("he", "him")
  :doris or :myrto                     => ("she", "her")
  :guards or :geese or :figs or :coins => ("they", "them")
  else                                 => ("it", "it")
}

fn pronouns_for_all(things: [Thing]) -> (Text, Text) {
  if things.size > 1 {
    return if things.has(:speaker) { ("we", "us") } else { ("they", "them") }
  }

  (subject, object) = pronouns_for(things[0])
  (subject, object)
}

table link_for(deed: Deed, is_turned: Bool) -> Str? {
  :sell or :give | true  => "from"
  :sell or :give | false => "to"
  :hide          | _     => "in"
  :throw         | _     => "at"
  _              | _     => none
}

// A small cast makes for many pronouns, and for several things that each could mean.
fn orate(seed: Int) -> Orator {
  var rng = random.new(seed)
  cast = rng.sample(Thing.all, 6)
  var orator = Orator { rng, cast }
  for _ in 0..=orator.rng.below(3) { orator.say_sentence() }
  orator
}

const joints: List<Text> = [",", "—", "then", "and", "but", ", and", "— and", ", and then"]

fn Orator.say_sentence(edit self) {
  var doers = @say_nouns(is_subject: true)
  @maybe_say_then()
  @say_predicate(doers)
  while @rng.chance(0.5) {
    if @rng.chance(0.3) and @say_relative() is some(doer) {
      doers = [doer]
      @maybe_say_then()
    } else if @rng.chance(0.5) {
      joint = @pick(joints)
      @say(joint)
      if @say_new_doers(joint) is some(new_doers) {
        doers = new_doers
        is_plainly_new = joint is "but" | ", and" | "— and" | ", and then"
        if is_plainly_new or @ends_in_subject_form { @maybe_say_then() }
      }
    } else {
      // After a parted pair, a bare "then" would make a doer of its second noun.
      joint = @pick(joints)
      @say(if joint == "then" and @ends_in_parted_pair { ", then" } else { joint })
    }

    @say_predicate(doers)
  }

  @say(@pick([".", "!", "?", ";", ":", "…", "\n"]))
}

fn Orator.maybe_say_then(edit self) {
  if not @rng.chance(0.3) { return }
  @avoids_commas = true
  @say("then")
  @avoids_commas = true
}

const people: List<Thing> = [:kleon, :timon, :doris, :myrto, :guards]
const animals: List<Thing> = [:goat, :dog, :mule, :geese]

fn can_be(relative: Str, thing: Thing) -> Bool {
  if thing == :speaker { return false }
  if relative == "who" { people.has(thing) or animals.has(thing) } else { not people.has(thing) }
}

// He says nothing if nothing fits.
fn Orator.say_relative(edit self) -> Noun? {
  relative = @pick(["who", "which"])
  things = copy try @named.last_where(it => it.all(thing => can_be(relative, thing)))
  if @rng.chance(0.7) { @say(@pick(joints)) }
  @say(relative)
  @pronouns_meant.push(things)
  things
}

// He says only what can be taken one way. After a bare "and", a list of doers would sound like more
// targets. And beside other nouns, the comma in a parted pair can sound like the start of a clause.
fn Orator.say_new_doers(edit self, joint: Str) -> List<Noun>? {
  match joint {
    "but" => @say_nouns(is_subject: true)
    "and" if @ends_in_parted_pair => none
    "and" => [@say_noun(is_subject: true)]
    "," | "—" | "then" if @ends_in_parted_pair => [@say_noun(is_subject: true)]
    "," | "—" | "then" => @say_nouns(is_subject: true)
    else => @say_nouns(is_subject: true, can_part_a_pair: false)
  }
}

fn Orator.say_predicate(edit self, doers: [Noun]) {
  @to_borrow = none
  var verbs = List<(Deed, Bool)>()
  count = @list_size()
  for index in 0..count {
    @say_list_joint(index, count)
    is_turned = @rng.chance(0.3)
    known = if is_turned { english.turned_verbs } else { english.verbs }
    (word, deed) =
      @pick(known.filter(it => index == count - 1 or link_for(it.1, is_turned) is none))
    @say(word)
    verbs.push((deed, is_turned))
  }

  link = link_for(verbs[count - 1].0, verbs[count - 1].1)
  var others = List<Noun>()
  if link == some("to") and @rng.chance(0.5) { others = @say_nouns(is_subject: false) }
  targets = @say_nouns(is_subject: false)
  if others.is_empty() and link is some(word) {
    @say(word)
    others = @say_nouns(is_subject: false)
  }

  for doer in doers {
    for (deed, is_turned) in verbs {
      for target in targets {
        if link_for(deed, is_turned) is none {
          if is_turned { @mean(target, deed, doer, none) } else { @mean(doer, deed, target, none) }
          continue
        }

        for other in others {
          if is_turned {
            @mean(other, deed, target, doer)
          } else {
            @mean(doer, deed, target, other)
          }
        }
      }
    }
  }
}

fn Orator.mean(edit self, doers: Noun, deed: Deed, targets: Noun, thirds: Noun?) {
  for doer in doers {
    for target in targets {
      match thirds {
        some(things) => @meant.extend(things.map(third => Fact { doer, deed, target, third }))
        none => @meant.push(Fact { doer, deed, target })
      }
    }
  }
}

fn Orator.say_nouns(edit self, is_subject: Bool, can_part_a_pair: Bool = true) -> List<Noun> {
  var nouns = List<Noun>(), things = Set<Thing>()
  count = @list_size()
  for index in 0..count {
    joint_start = @speech.size
    if count == 2 and index == 1 and not can_part_a_pair {
      @speech.add("and ")
    } else {
      @say_list_joint(index, count)
    }

    is_parted = count == 2 and @speech[joint_start..].has(',')
    nouns.push(@say_noun(is_subject, so_far: things.keys()))
    things.extend(nouns[index])
    @ends_in_parted_pair = is_parted
  }

  @to_borrow = none
  if count > 1 and things.size > 1 { @named.push(things.keys()) }
  nouns
}

// He never takes the list so far past five different things.
fn Orator.say_noun(edit self, is_subject: Bool, so_far: [Thing] = []) -> Noun {
  @ends_in_parted_pair = false
  to_borrow = @to_borrow.take()
  groups = @named.filter(it => it.size > 1 and @is_latest(it))
  choices = @cast.map(thing => List.filled(1, thing)) + groups
  things = @pick(choices.filter(it => Set.of(it + so_far).size <= 5))
  forms = pronouns_for_all(things)
  pronoun = if is_subject { forms.0 } else { forms.1 }
  if things == [:speaker] {
    @say(@pick([pronoun, "your humble petitioner"]))
  } else if things.size > 1 or (@is_latest(things) and @rng.chance(0.8)) {
    @say(pronoun)
    @pronouns_meant.push(things)
  } else {
    @say_name(things[0], to_borrow)
  }

  things
}

fn Orator.is_latest(self, things: [Thing]) -> Bool {
  @named.last_where(it => pronouns_for_all(it) == pronouns_for_all(things)) == things
}

fn Orator.say_name(edit self, thing: Thing, to_borrow: Text?) {
  articles: List<Text> = match thing {
    :kleon | :timon | :doris | :myrto => []
    :goat | :figs | :cloak => ["my", "the"]
    :guards | :geese | :coins => ["the"]
    _ if @named.has([thing]) => ["the"]
    else => ["a", "an", "the"]
  }

  if to_borrow is some(article) and articles.has(article) and @rng.chance(0.7) {
    @to_borrow = article
  } else if not articles.is_empty() {
    article = @pick(articles)
    @say(article)
    @to_borrow = article
  }

  @say(@pick(english.names.filter(it => it.1 == thing)).0)
  @named.push([thing])
}

fn Orator.list_size(edit self) -> Int { @pick([1, 1, 1, 1, 1, 1, 2, 2, 3, 5]) }

fn Orator.say_list_joint(edit self, index: Int, count: Int) {
  if index > 0 {
    @say(if index < count - 1 { "," } else { @pick(["and", ", and"]) })
  }
}

fn Orator.say(edit self, words: Str) {
  if @rng.chance(0.1) { @say_flourish() }
  @avoids_commas = false
  @ends_in_subject_form = words is "I" | "he" | "she" | "we" | "they"
  if @can_hyphenate(words) and @rng.chance(0.2) { @speech = @speech[..@speech.size - 1] + "-" }
  typed = words.replace("—", @pick(["—", "–", "-", "--", "---"]))
  @speech.add(if @rng.chance(0.1) { typed.upper_ascii() } else { typed })
  @speech.add(@pick([" ", " ", " ", "  ", "\t", "\u{a0}", " “", "” ", " (", ") ", `"`]))
}

// A hyphen does for a space only straight between two letters.
fn Orator.can_hyphenate(self, next: Str) -> Bool {
  said = @speech.strip_suffix(" ") else return false
  [said.bytes.last(), next.bytes.first()].all(byte => byte is some('a'..='z' | 'A'..='Z'))
}

// Like the long speeches, he often sets a flourish off with commas.
fn Orator.say_flourish(edit self) {
  flourish = @pick(english.empty_words)
  @speech.add(
    if not @avoids_commas and @rng.chance(0.5) { ", {flourish}, " } else { "{flourish} " }
  )
}

fn Orator.pick<T: Copy>(edit self, choices: [T]) -> T { choices[@rng.below(choices.size)] }

test "the jury thinks just what the orator meant, and the tablet labels his pronouns so" (
  seed: u32,
) {
  for speech_number in 0..10 {
    orator = orate(10 * Int(seed) + speech_number)
    hearing = hear(orator.speech)
    expect hearing.muddles == []
    expect hearing.thoughts.map(thought => thought.fact()) == orator.meant
    labels = mark_up(hearing, 40).map(piece => piece.means).filter(means => not means.is_empty())
    expect labels == orator.pronouns_meant
  }
}

test "his speech wins with a drop for each letter, and with just the facts that he meant" (
  seed: u32,
) {
  orator = orate(seed)
  hearing = hear(orator.speech)
  letters = Size(orator.speech.bytes.count(byte => byte is 'a'..='z' | 'A'..='Z'))
  expect judge(hearing, orator.meant, letters).is_won()
  expect not judge(hearing, orator.meant, letters - 1).is_won()
  for untrue in orator.meant {
    expect not judge(hearing, orator.meant.filter(fact => fact != untrue), letters).is_won()
  }
}

test "a briefer word saves what it says, and never changes what he meant" (seed: u32) {
  orator = orate(seed)
  hearing = hear(orator.speech)
  for swap in swaps_for(hearing) {
    swapped = hear(with_swap(hearing, swap))
    expect swapped.thoughts.map(thought => thought.fact()) == orator.meant and swapped.muddles == []
    expect 0 < swap.saving == drops(hearing.speech) - drops(swapped.speech)
  }
}

test "nor does one that's taken while the speech has a typo in it" (seed: u32) {
  orator = orate(seed)
  words = hear(orator.speech).words
  at = words[Int(seed) % words.size].from
  hearing = hear(orator.speech[..at] + "zonk " + orator.speech[at..])
  for swap in swaps_for(hearing) {
    mended = hear(with_swap(hearing, swap).replace("zonk ", ""))
    expect mended.thoughts.map(thought => thought.fact()) == orator.meant and mended.muddles == []
  }
}
