import random { Rng }
import ./english
import ./facts { fact }

fn thinks(speech: Str) -> List<Text> { hear(speech).thoughts.map(it => it.fact().sentence()) }

fn advice_for(speech: Str) -> List<Text> {
  hearing = hear(speech)
  hearing.muddles.map(muddle => hearing.advice_on(muddle))
}

fn roles_in(thought: Thought) -> List<Role> {
  [some(thought.doer), some(thought.target), thought.third].filter_map(it => it)
}

fn say_once(link: Str) -> Text {
  "Say “{link}” only once for each verb. One can serve a whole list."
}

fn leave_out(link: Str) -> Text { "The jury can't use “{link}” here. Leave that part out." }

fn only_doer(word: Str) -> Text { "“{word}” has to be the only doer, so put its verb next." }

fn no_a_for(noun: Str) -> Text {
  "“{noun}” can't take “a” or “an” here. They're only for one new thing that isn't yours."
}

// One for each way in which a clause can end.
const complete_clauses: List<Text> = [
  "Kleon hit me",
  "Kleon fled the dog",
  "Kleon hit me, the dog and the mule",
  "Kleon hit me, and Doris and I saw and bit him",
  "Kleon sold my goat to Doris",
  "Kleon sold Doris my goat",
  "Kleon sold Doris my goat and the jar",
  "Kleon sold Doris, alas, my goat",
  "Kleon got my goat from Doris",
  "Kleon hid my goat in the jar",
  "Kleon threw the jar at me",
  "Kleon threw the jar at Doris and me",
  "Kleon sold Doris and me my goat",
  "Kleon gave chase to me",
  "Kleon ran from the dog",
]

const joints: List<Text> = ["", ",", " and", ", and", " but", " then", " alas", ", alas,"]

const four_hit_a_dog = "Kleon, Timon, Doris and Myrto hit a dog."

const babble: List<Text> = [
  "Kleon", "Doris", "I", "me", "my goat", "a dog", "the geese", "he", "him", "her", "it", "them",
  "hit", "fled", "sold", "got", "hid", "to", "from", "in", "and", ",", ".", "alas", "the", "zonk",
  "we", "us", "who", "which", "mule",
]

// Most babble is muddled, so this starts the speech off well, and a test has to try a great many.
fn babbled(edit rng: Rng) -> Text {
  "Kleon saw my goat {rng.sample(babble, 1 + rng.below(6)).join(" ")}"
}

// Pronouns, and the order of muddles.

expect hear("Kleon stole my goat. It bit him.").beliefs()
  == [fact(:kleon, :steal, :goat), fact(:goat, :bite, :kleon)]

expect hear("I saw Kleon. I observed him.").beliefs() == [fact(:speaker, :see, :kleon)]

test "a careless pronoun is pictured just as it was said" {
  expect hear("Kleon hid the cheese in the cart and ate it.").beliefs()[1]
    == fact(:kleon, :eat, :cart)
  expect hear("Kleon hit him.").beliefs() == [fact(:kleon, :hit, :kleon)]
}

test "a joined clause keeps a doer that a pronoun would lose" {
  expect hear("Kleon woke Timon. He took a jar.").beliefs()[1] == fact(:timon, :steal, :jar)
  expect hear("Kleon woke Timon and took a jar.").beliefs()[1] == fact(:kleon, :steal, :jar)
}

test "a pronoun that stands for nothing loses its clause, and is reported once" {
  speech = "Doris saw HIM. I hit her. It"
  expect hear(speech).beliefs() == [fact(:speaker, :hit, :doris)]
  expect advice_for(speech)
    == ["Nothing that fits “HIM” has been named yet.", "Nothing that fits “It” has been named yet."]
}

test "muddles come in the order of the speech, so the advice is for the first" {
  hearing = hear("Zonk. I saw him.")
  expect hearing.muddles.map(muddle => hearing.typed(muddle.at)) == ["Zonk", "him"]
}

// Groups.

test "what's said of a group is thought of each member" {
  expect thinks("Kleon and Timon took my goat. It bit them.")
    == ["Kleon stole my goat.", "Timon stole my goat.", "My goat bit Kleon.", "My goat bit Timon."]
  expect thinks("Kleon threw a jar at Doris and Myrto. They hit him.") == [
    "Kleon threw the jar at Doris.",
    "Kleon threw the jar at Myrto.",
    "Doris hit Kleon.",
    "Myrto hit Kleon.",
  ]

  expect thinks("Kleon gave Doris and me a jar. We broke it.") == [
    "Kleon gave the jar to Doris.",
    "Kleon gave the jar to me.",
    "Doris broke the jar.",
    "I broke the jar.",
  ]
}

test "a group with the speaker is “we” or “us”, and never “they”" {
  speech = "Doris and I saw Kleon. We hit him. They saw us."
  expect thinks(speech) == ["Doris saw Kleon.", "I saw Kleon.", "Doris hit Kleon.", "I hit Kleon."]
  expect advice_for(speech) == ["Nothing that fits “They” has been named yet."]
  expect advice_for("Doris and I saw Kleon. He hit we.")
    == ["“we” is the wrong form here. It's “I hit him”, but “he hit me”."]
}

test "groups and things take their turns as the most recent" {
  expect thinks("The geese bit Doris and Myrto. They saw Kleon. She hit him.")[2..]
    == ["Doris saw Kleon.", "Myrto saw Kleon.", "Myrto hit Kleon."]
  expect thinks("Kleon woke Doris and Myrto. The geese bit them.")[2..]
    == ["The geese bit the geese."]
  expect thinks("The geese bit Kleon and him. They saw me.")[2..] == ["The geese saw me."]
}

test "a list can stand for five different things, and no more" {
  five = "{four_hit_a_dog} They and the geese saw it."
  expect advice_for(five) == []
    and thinks(five)[4..]
      == ["Kleon", "Timon", "Doris", "Myrto", "The geese"].map(doer => "{doer} saw the dog.")
  expect advice_for("{four_hit_a_dog} They, he, she and the geese saw it.") == []
  six = "{four_hit_a_dog} They, the geese and the guards saw it."
  expect advice_for(six) == ["By “guards”, the list is too long for the jury to remember."]
  expect thinks(six) == thinks(four_hit_a_dog)
}

test "a list of six things loses the jury just as one of six items does" {
  frame = each(
    "I saw it, and LIST hit Timon and me, bit it.",
    "I saw it, hit LIST, bit Timon and me.",
    "I saw it, took and gave it to LIST.",
    "I saw it, gave LIST it.",
  )
  speech = "{four_hit_a_dog} {frame} They saw us. Doris and I hit us."
  by_things = speech.replace("LIST", "they, the geese and the guards")
  by_items = speech.replace("LIST", "it, it, it, it, the geese and the guards")
  in_its_place = if frame.contains("and LIST") {
    by_things
  } else {
    by_things.replace("they", "them")
  }

  expect thinks(in_its_place) == thinks(by_items)
    and advice_for(in_its_place) == advice_for(by_items)
}

// Where a new clause begins.

test "a list of doers can follow “, and”" {
  pair = "Kleon took my goat, and Doris and I saw him."
  expect thinks(pair) == ["Kleon stole my goat.", "Doris saw Kleon.", "I saw Kleon."]
  three = "Kleon took my goat, and Doris, Myrto, and I saw him."
  expect thinks(three)
    == ["Kleon stole my goat.", "Doris saw Kleon.", "Myrto saw Kleon.", "I saw Kleon."]
  expect advice_for(pair) == [] and advice_for(three) == []
}

test "the last “, and” begins the clause, but not if it would leave half a list" {
  expect thinks("Kleon took my goat, and the jar, and Doris saw him.")
    == ["Kleon stole my goat.", "Kleon stole the jar.", "Doris saw Kleon."]
  expect thinks("Kleon hit me, Timon, and Doris and Myrto saw him.")
    == ["Kleon hit me.", "Kleon hit Timon.", "Kleon hit Doris.", "Myrto saw Timon."]
}

test "the jury goes by the comma, and not by sense" {
  expect thinks("Kleon took my goat and Doris and Myrto saw him.")
    == ["Kleon stole my goat.", "Kleon stole Doris.", "Myrto saw Kleon."]
  expect thinks("Kleon took my goat, and the jar and Doris saw him.")
    == ["Kleon stole my goat.", "The jar saw Kleon.", "Doris saw Kleon."]
}

test "the nouns after a link run on into the next doers just as targets do" {
  expect thinks("Kleon threw a jar at Doris and Myrto saw him.")
    == ["Kleon threw the jar at Doris.", "Myrto saw Kleon."]
  expect thinks("Kleon threw a jar at Doris and Myrto, and I saw him.")
    == ["Kleon threw the jar at Doris.", "Kleon threw the jar at Myrto.", "I saw Kleon."]
}

test "“then” doesn't part the doers after “, and” from their verb" {
  speech = "Kleon took my goat, and Doris and I then saw him."
  expect thinks(speech) == ["Kleon stole my goat.", "Doris saw Kleon.", "I saw Kleon."]
  expect advice_for(speech) == []
}

test "where nothing else shows a new doer, “then” is a comma, and the old one carries on" {
  (goat, jar, figs) = ("Kleon stole my goat.", "Kleon stole the jar.", "Kleon ate my figs.")
  expect thinks("Kleon took my goat and the jar then ate the figs.") == [goat, jar, figs]
  expect thinks("Kleon took my goat, and the jar, then ate the figs.") == [goat, jar, figs]
  expect thinks("Kleon took my goat, the jar, and the lyre then ate the figs.")
    == [goat, jar, "Kleon stole the lyre.", figs]
  expect thinks("Kleon took my goat and Doris then saw him.")
    == [goat, "Kleon stole Doris.", "Kleon saw Kleon."]
}

// “Who” and “which”.

test "“who” and “which” mean the latest that fits, and carry on to later verbs" {
  expect thinks("Kleon hid my goat in a jar, which bit him.")[1..] == ["The jar bit Kleon."]
  expect thinks("Kleon hid my goat in a jar, who bit him.")[1..] == ["My goat bit Kleon."]
  expect thinks("Kleon hit Doris and Myrto who saw him, bit him.")[2..]
    == ["Doris saw Kleon.", "Myrto saw Kleon.", "Doris bit Kleon.", "Myrto bit Kleon."]
  expect thinks("Kleon hit Doris and a jar, who saw him.")[2..] == ["Doris saw Kleon."]
  expect advice_for("Kleon hit Doris, which saw him.")
    == ["Nothing that fits “which” has been named yet."]
}

test "“who” can follow any complete clause, however it's joined, and leaves that clause as it was" {
  clause = each(complete_clauses)
  for joint in joints {
    speech = "{clause}{joint} who woke me."
    told = thinks(clause)
    expect advice_for(speech) == [] and thinks(speech)[..told.size] == told
    expect thinks(speech).last()?.ends_with(" woke me.") == some(true)
  }
}

test "anywhere else “who” is out of place, whether or not anything fits it" {
  word = each("who", "which", "Who")
  opening = each("", "I saw my goat. ")
  for speech in [
    "Kleon, {word} took my goat, hit me.",
    "Kleon hit me. {word} saw him?",
    "{word} hit me?",
    "I hit {word}.",
    "Kleon hit {word}.",
    "Kleon and {word} hit me.",
    "Kleon hit me, Doris {word} saw him.",
    "Kleon sold my goat, {word} bit him, to Doris.",
    "Kleon sold my goat to {word}.",
    "Kleon gave Doris {word} saw him a jar.",
  ] {
    expect advice_for(opening + speech) == ["Use “{word}” only straight after a complete clause."]
  }

  expect thinks("Kleon hit me. {word} saw him?") == ["Kleon hit me."]
}

test "a “who” that's in its place waits for its verb like any doer" {
  expect advice_for("Kleon hit Doris, who")
    == ["At “who”, the jury is waiting to hear what was done."]
  expect advice_for("Kleon hit Doris, who zonked") == ["The jury doesn't know the word “zonked”."]
}

test "a “which” that's in its place can fit nothing, and lose the jury at its verb as well" {
  expect advice_for("Kleon hit Doris, which zonked.")
    == ["Nothing that fits “which” has been named yet.", "The jury doesn't know the word “zonked”."]
}

test "a “who” that's in its place, but has a noun next, is told to be the only doer" {
  cheese = "Doris and I kissed my goat. Kleon took it, rode it, threw a cheese at us, which we ate."
  expect advice_for(cheese) == [only_doer("which")]
  expect advice_for("I saw Kleon, who and Doris hit me.") == [only_doer("who")]
}

test "“who” has to be the only doer before any noun or pronoun, whether or not anything fits it" {
  clause = each(complete_clauses)
  word = each("who", "which", "Who")
  for next in [
    "Doris", "and Doris", ", alas, Doris", "I", "we", "him", "it", "and which", "my goat", "goat",
    "the poor dog", "my dog", "a goat", "the Kleon",
  ] {
    speech = "{clause}, {word} {next} saw him."
    expect advice_for(speech)[0] == only_doer(word)
    expect thinks(speech) == thinks(clause)
  }
}

test "a “who” is never told that it's out of place where a verb next would have done" {
  var rng = random.new(2), told = 0
  for _ in 0..10000 {
    hearing = hear(babbled(edit rng))
    muddle = hearing.muddles.first() else continue
    if not hearing.advice_on(muddle).ends_with("after a complete clause.") { continue }
    told += 1
    expect advice_for("{hearing.speech[..hearing.words[muddle.at].to]} hit me") != []
  }

  expect told > 20
}

// The advice on links.

test "a clause that isn't complete still asks for its own link" {
  expect advice_for("Kleon sold my goat from Doris.")
    == ["At “from”, the jury is waiting for “to” and a name."]
}

test "a part that the clause has no place for is to be left out" {
  speech = each("Kleon took my goat from me.", "Kleon stole my goat, from me.")
  expect thinks(speech) == ["Kleon stole my goat."]
  expect advice_for(speech) == [leave_out("from")]
  expect advice_for("Kleon hit me in the cart.") == [leave_out("in")]
  expect advice_for("Kleon threw a cheese at Doris in a cart.") == [leave_out("in")]
}

test "a link that's said twice is told to be said once, and not to be left out" {
  twice = "Kleon threw a cheese at Doris and at me."
  expect advice_for(twice) == [say_once("at")]
  expect thinks(twice) == ["Kleon threw the cheese at Doris."]
  expect advice_for("Kleon bought a jar from Doris and from Timon.") == [say_once("from")]
}

test "a link that's said again after half a list finds the jury waiting for a verb" {
  speech = "Kleon threw a cheese at Doris, Timon and at me."
  expect thinks(speech) == ["Kleon threw the cheese at Doris."]
  expect advice_for(speech) == ["At “at”, the jury is waiting to hear what was done."]
}

test "any link after any complete clause is to be left out, unless that clause has just used it" {
  clause = each(complete_clauses)
  link = each("to", "from", "in", "at", "FROM")
  expected = if clause.contains(" {link.lower_ascii()} ") {
    say_once(link)
  } else {
    leave_out(link)
  }

  expect advice_for(clause) == []
  for joint in joints {
    for rest in ["", " Timon", " the cart, Myrto hit me"] {
      speech = "{clause}{joint} {link}{rest}."
      expect advice_for(speech) == [expected]
      expect thinks(speech) == thinks(clause)
    }
  }

  expect advice_for("{clause}. {link} me.")
    == ["At “{link}”, the jury is waiting to hear who did it."]

  // Neither an earlier clause's link counts, nor the same word in a flourish.
  expect advice_for("{clause}, hit Doris in broad daylight, needless to say, {link} me.")
    == [leave_out(link)]
}

test "whatever the verb, a link is to be said once just where that would mend the speech" {
  verb = each(english.verbs + english.turned_verbs).0
  for link in ["to", "from", "in", "at"] {
    opening = if verb.ends_with(" {link}") { "I {verb}" } else { "I {verb} the jar {link}" }
    is_mended = advice_for("{opening} Doris and Myrto.") == []
    expect (advice_for("{opening} Doris and {link} Myrto.") == [say_once(link)]) == is_mended
  }
}

// The advice on articles.

test "the advice for an item that can't borrow its article" {
  expect advice_for("Kleon took my goat and jar.")
    == ["You can't say “my jar” of what isn't yours."]
  speech = each("Kleon hit the dog and mule bit him.", "Kleon hit the dog, Doris and mule.")
  expect advice_for(speech) == ["“mule” needs a word such as “the” in front of it."]
  expect thinks(speech) == ["Kleon hit the dog."]
}

test "the advice on “a” quotes only the noun" {
  expect advice_for("Kleon broke a jar. Doris saw an amphora.") == [no_a_for("amphora")]
  expect advice_for("Kleon broke a jar and amphora.") == [no_a_for("amphora")]
  expect advice_for("Kleon took a goat.") == [no_a_for("goat")]
}

test "that advice is the same for every noun and either article, typed or borrowed" {
  (name, thing) = each(english.names.filter(it => it.1.needs_article()))
  other = if thing == :dog { "mule" } else { "dog" }
  for noun in [Text(name), name.upper_ascii()] {
    for lead in ["a", "an", "An enormous", "a {other} and", "an enormous {other} and"] {
      expect advice_for("I saw the {name}. I hit {lead} {noun}.") == [no_a_for(noun)]
    }
  }
}

test "the advice for an article that isn't wanted, or that has no noun" {
  expect advice_for("The Kleon saw me.") == ["“Kleon” needs no word such as “the” in front of it."]
  expect advice_for("I saw the.") == ["“the” needs a noun after it."]
}

// The advice on missing words.

test "the advice for a missing target, joint or “and”, and for an “and” that leads nowhere" {
  expect advice_for("Kleon stole.") == ["At “stole”, the jury is waiting to hear whom, or what."]
  expect advice_for("I saw Kleon he hit me.")
    == ["“he” needs a full stop, a comma or “and” before it."]
  expect advice_for("Kleon, Doris hit me.")
    == ["A list needs an “and” before its last item, “Doris”."]
  expect advice_for("I saw Kleon and.") == ["The jury is waiting for something after “and”."]
}

// Any speech at all.

test "a speech that the jury follows has no noun left out of its thoughts" {
  var rng = random.new(1), followed = 0
  for _ in 0..10000 {
    hearing = hear(babbled(edit rng))
    if not hearing.muddles.is_empty() { continue }
    followed += 1
    roles = hearing.thoughts.flat_map(thought => roles_in(thought))
    for at, word in hearing.words {
      expect word.meaning is not :unknown
      if word.meaning is :name(_) | :pronoun(_) { expect roles.any(role => role.at == at) }
    }
  }

  expect followed > 100
}

test "any text at all can be heard and advised on" (speech: Text) {
  hearing = hear(speech)
  for muddle in hearing.muddles { expect not hearing.advice_on(muddle).is_empty() }
}

// Lists of groups multiply one another, and this is about as far as the tablet lets that go.
test "a full tablet of groups is heard to its end" {
  set_time_limit(120s)
  us = "us,us,us,us and us"
  speech =
    "Kleon,Timon,Doris,Myrto and I hit me. We,we,we,we and we " + "gave {us} {us},".repeat(21)
  hearing = hear(speech)
  expect speech.size <= 1000 and hearing.muddles == []
  expect hearing.thoughts.size == 5 + 21 * 25 * 25 * 25 and hearing.beliefs().size == 5 + 5 * 5 * 5
}
