import ./parts { split_sentences }
import ./words { split_words }

// Each clause as "doer deed target third", in the words that were typed.
fn clauses(speech: Str) -> List<Text> {
  words = split_words(speech)
  split_sentences(words).flat_map(sentence => parse(sentence, []).0).map(found => {
    third = found.third.map(at => " {words[at].text}") else ""
    "{words[found.doer].text} {found.deed.name} {words[found.target].text}{third}"
  })
}

// The first muddle, and the word that it blames.
fn trouble(speech: Str) -> (Text, Trouble)? {
  words = split_words(speech)
  muddle = try split_sentences(words).filter_map(sentence => parse(sentence, []).1).first()
  (words[muddle.at].text, muddle.trouble)
}

test "sentences, with or without flourishes" {
  expect clauses("Kleon stole my goat. It bit him") == ["kleon steal goat", "it bite him"]
  ornate = "And then, alas, Kleon, most shamelessly, stole my poor, innocent goat, indeed!"
  expect clauses(ornate) == ["kleon steal goat"] and trouble(ornate) is none
  expect clauses("Alas! ... ,") == [] and trouble("Alas! ... ,") is none
}

test "a joined clause keeps its doer, until another is named" {
  expect clauses("Kleon hit Timon and took a jar") == ["kleon hit timon", "kleon steal jar"]
  expect clauses("I saw it, rode it then hit it") == ["i see it", "i ride it", "i hit it"]
  expect clauses("Kleon hit me and Doris saw him, bit him")
    == ["kleon hit me", "doris see him", "doris bite him"]
}

test "lists of doers, verbs and targets" {
  expect clauses("Kleon and I saw it") == ["kleon see it", "i see it"]
  expect clauses("I took, rode and sold it to her") == ["i steal it", "i ride it", "i sell it her"]
  expect clauses("I hit it, him and her, saw them")
    == ["i hit it", "i hit him", "i hit her", "i see them"]
  expect clauses("I hit it, he and she saw me") == ["i hit it", "he see me", "she see me"]
}

test "four ways to tell of a sale" {
  expect clauses("Kleon sold it to Doris") == ["kleon sell it doris"]
  expect clauses("Kleon sold Doris it") == ["kleon sell it doris"]
  expect clauses("Doris bought it from Kleon") == ["kleon sell it doris"]
  expect clauses("Kleon sold her it and them") == ["kleon sell it her", "kleon sell them her"]
}

test "a turned verb swaps the doer and the target, and its subject carries on" {
  expect clauses("I fled the dog, hit it") == ["dog chase i", "i hit it"]
}

test "what came before a muddle, and the sentences after it, are still understood" {
  expect clauses("I saw it and zonked it, hit it. He bit me") == ["i see it", "he bite me"]
}

test "articles" {
  expect trouble("I saw goat") == some(("goat", :article_missing))
  expect trouble("The Kleon saw me") == some(("kleon", :article_unwanted))
  expect trouble("I saw the") == some(("the", :article_dangling))
  expect trouble("I saw my dog") == some(("dog", :not_mine))
  expect trouble("I saw a goat") == some(("goat", :not_just_any))
  expect trouble("I saw a geese") == some(("geese", :not_just_any))
  expect trouble("I saw a dog. I hit a hound") == some(("hound", :not_just_any))
  expect trouble("I saw a dog. I hit the hound") is none
}

test "a briefer form can't stand in the wrong place" {
  expect trouble("Kleon hit I") == some(("i", :wrong_form))
  expect trouble("I hit he") == some(("he", :wrong_form))
  expect trouble("Her hit me") == some(("her", :wrong_form))
  expect trouble("I gave he it") == some(("he", :wrong_form))
  expect trouble("I threw it at they") == some(("they", :wrong_form))
}

test "missing pieces" {
  expect trouble("I saw the unicorn") == some(("unicorn", :unknown_word))
  expect trouble("I saw it. Hit it") == some(("hit", :doer_missing))
  expect trouble("Kleon") == some(("kleon", :verb_missing))
  expect trouble("Kleon and hit me") == some(("hit", :verb_missing))
  expect trouble("Kleon stole") == some(("stole", :target_missing))
  expect trouble("Kleon sold it") == some(("it", :link_missing(:to)))
  expect trouble("Kleon hid it at the jar") == some(("at", :link_missing(:inside)))
  expect trouble("Kleon hid the jar it") == some(("it", :link_missing(:inside)))
  expect trouble("I saw it he hit me") == some(("he", :join_missing))
  expect trouble("I saw, hit it") == some(("hit", :and_missing))
  expect trouble("Kleon, I hit it") == some(("i", :and_missing))
  expect trouble("I saw it and") == some(("and", :and_dangling))
  expect trouble("I saw it, it, it, it and him") is none
  expect trouble("I saw it, it, it, it, it and him") == some(("him", :list_too_long))
}

test "each form stands only in its own place" {
  (subject, object) =
    each(("i", "me"), ("he", "him"), ("she", "her"), ("they", "them"), ("we", "us"))
  expect trouble("{subject} hit {object}") is none
  expect trouble("{object} hit it") == some((object, :wrong_form))
  expect trouble("It hit {subject}") == some((subject, :wrong_form))
}

test "only “to” can be dropped to save its water" {
  expect trouble("I threw him it") == some(("it", :link_missing(:at)))
  expect trouble("I got him it") == some(("it", :link_missing(:from)))
  expect trouble("I bought him it") == some(("it", :link_missing(:from)))
}

test "“and” can't split a clause" {
  expect trouble("I hit and him") == some(("him", :target_missing))
  expect trouble("I sold it and to her") == some(("to", :link_missing(:to)))
  expect trouble("I sold it to and her") == some(("her", :target_missing))
}

test "a comma after an article joins nothing" {
  expect clauses("I sold Doris my poor, innocent goat") == ["i sell goat doris"]
  expect trouble("I saw it my poor, innocent goat bit me") == some(("goat", :join_missing))
}

test "a flourish between commas doesn't part a doer from his verb, or a buyer from his goods" {
  expect clauses("Doris saw Kleon and my poor bleating quadruped, quite rightly, bit him")
    == ["doris see kleon", "bleating quadruped bite him"]
  expect clauses("Kleon sold Doris, alas, my goat") == ["kleon sell goat doris"]
}

test "what comes after “but” isn't another target" {
  expect clauses("Kleon took my goat but Doris and Timon saw him")
    == ["kleon steal goat", "doris see him", "timon see him"]
}

test "a flourish between commas still does for a comma where one is needed" {
  expect clauses("I hit it, alas, he saw me, thereupon, bit me")
    == ["i hit it", "he see me", "he bite me"]
  expect clauses("I sold it, alas, him and them to her")
    == ["i sell it her", "i sell him her", "i sell them her"]
}

test "one comma or “then” after a list of targets keeps the doer" {
  joint = each(",", ", promptly", ", alas, then", ", then, alas,")
  expect clauses("I hit him and it{joint} saw her") == ["i hit him", "i hit it", "i see her"]
}

test "“but” can join verbs, and not nouns" {
  expect clauses("I saw but fled it") == ["i see it", "it chase i"]
  expect trouble("Kleon but Doris hit me") == some(("doris", :verb_missing))
  expect trouble("I hit him but her") == some(("her", :wrong_form))
}

// Every way to join a run of nouns. A run has the joint that comes before each noun but its first.
fn runs_of(noun_count: Int) -> List<List<Text>> {
  var runs: List<List<Text>> = [[]]
  for _ in 1..noun_count {
    runs = runs.flat_map(run => [",", " and", ", and"].map(joint => run + [Text(joint)]))
  }

  runs
}

// How many of the nouns are targets, by the README's rule.
fn targets_in(run: [Text]) -> Int {
  whole = whole_counts(run)
  targets_by_comma(run) else whole[whole.size - 1]
}

fn whole_counts(run: [Text]) -> List<Int> {
  counts = List.filled_by(run.size, index => index + 1)
  counts.filter(count => count == 1 or run[count - 2].ends_with("and"))
}

fn targets_by_comma(run: [Text]) -> Int? {
  whole_counts(run).last_where(count => {
    run[count - 1] == ", and" and (count == run.size or run[run.size - 1].ends_with("and"))
  })
}

test "however nouns run on from targets into doers, the clause begins where the rule says" {
  set_time_limit(120s)
  (opening, told) = each(("Kleon hit it", "kleon hit it"), ("I hid me in it", "i hide me it"))
  noun_count = each(2..=10)
  for run in runs_of(noun_count) {
    speech = opening + run.map(joint => "{joint} it").join("") + " saw me"
    targets = targets_in(run)
    doers = noun_count - targets
    if targets > 5 or doers > 5 {
      expect trouble(speech) == some(("it", :list_too_long))
    } else if doers > 1 and run[run.size - 1] == "," {
      expect trouble(speech) == some(("it", :and_missing))
    } else {
      expect clauses(speech)
        == List.filled(targets, Text(told)) + List.filled(doers, Text("it see me"))
      expect trouble(speech) is none
    }
  }
}

fn reading(speech: Str) -> (List<Text>, (Text, Trouble)?) { (clauses(speech), trouble(speech)) }

test "“then” before a verb is passed over just where the rule says, and is otherwise a comma" {
  set_time_limit(120s)
  opening = each("Kleon hit it", "I hid me in it", "I gave her it")
  last = each("I", "he", "she", "we", "they", "it", "him", "me", "Doris", "the jar")
  for run in runs_of(each(2..=5)) {
    nouns = "{opening}{run.join(" it")} {last}"
    is_passed_over = targets_by_comma(run) is not none or last is "I" | "he" | "she" | "we" | "they"
    (tight, parted) = (reading("{nouns} saw me"), reading("{nouns}, saw me"))
    for gap in [" then", " alas then", " then most promptly"] {
      expect reading("{nouns}{gap} saw me") == if is_passed_over { tight } else { parted }
    }

    for gap in [", then", " then,", " — then", ", alas, then", " then, alas,"] {
      expect reading("{nouns}{gap} saw me") == parted
    }
  }
}

test "only a comma before the “and” decides, whatever flourishes are round it" {
  decisive = each(", and", " — and", " then and", ", alas, and", ", alas and", ", and then")
  expect clauses("I hit him{decisive} Doris and Timon saw it")
    == ["i hit him", "doris see it", "timon see it"]
  idle = each(" and", " and,", " and then", " and, alas,", " and poor, innocent")
  expect clauses("I hit him{idle} Doris and Timon saw it")
    == ["i hit him", "i hit doris", "timon see it"]
}

test "the comma leaves a list of targets alone if no new doer follows" {
  expect clauses("I hit him, and Doris and Timon, saw it")
    == ["i hit him", "i hit doris", "i hit timon", "i see it"]
  expect clauses("I sold it, and him and them to her")
    == ["i sell it her", "i sell him her", "i sell them her"]
}

test "a list can follow any link" {
  expect clauses("I sold it to him and her") == ["i sell it him", "i sell it her"]
  expect clauses("I got it from him and her") == ["him give it i", "her give it i"]
  expect clauses("I hid it in him and her") == ["i hide it him", "i hide it her"]
  expect clauses("I threw it at him, her and them")
    == ["i throw it him", "i throw it her", "i throw it them"]
  expect trouble("I threw it at him and she") == some(("she", :wrong_form))
  expect trouble("I threw it at it, it, it, it, it and him") == some(("him", :list_too_long))
}

test "a list of third parties can come first" {
  gap = each("", " alas", ", alas,")
  expect clauses("I gave him and her{gap} it and them")
    == ["i give it him", "i give it her", "i give them him", "i give them her"]
  expect clauses("I gave him, her, and me{gap} it, he saw me")
    == ["i give it him", "i give it her", "i give it me", "he see me"]
  expect trouble("I gave him and she{gap} it") == some(("she", :wrong_form))
  expect trouble("I gave it, it, it, it, it and him{gap} it") == some(("him", :list_too_long))
  expect trouble("I gave him, her it") == some(("her", :link_missing(:to)))
  expect trouble("I threw him and her{gap} it") == some(("it", :link_missing(:at)))
}

test "what comes first has to be a noun, with no “and” before it" {
  expect trouble("I sold stole it") == some(("stole", :target_missing))
  expect trouble("I sold to it") == some(("to", :target_missing))
  expect trouble("I sold and him it") == some(("him", :target_missing))
  expect trouble("I sold zonk it") == some(("zonk", :unknown_word))
  expect trouble("I sold who it") == some(("who", :relative_misused(:out_of_place)))
}

test "an aside can be a comma in the list that comes first, or in the one before “to”" {
  expect clauses("I gave him, alas, her and me it")
    == ["i give it him", "i give it her", "i give it me"]
  expect clauses("I gave him and her, alas, it and them to me")
    == ["i give him me", "i give her me", "i give it me", "i give them me"]
}

test "a deed that has no third party is done once, however many the last verb has" {
  expect clauses("I took and sold it to him and her")
    == ["i steal it", "i sell it him", "i sell it her"]
}

test "an item borrows the article of the one before it, in any list" {
  expect clauses("I broke a jar, lyre and cart") == ["i smash jar", "i smash lyre", "i smash cart"]
  expect clauses("The dog and geese bit me") == ["dog bite me", "geese bite me"]
  expect clauses("I hid it in my cloak and figs") == ["i hide it cloak", "i hide it figs"]
  expect clauses("I gave a dog and poor mule it") == ["i give it dog", "i give it mule"]
  expect trouble("I saw my goat, cloak, a dog and mule") is none
  expect trouble("I sold my goat and cloak") == some(("cloak", :link_missing(:to)))
}

test "a borrowed article has to suit its noun" {
  expect trouble("I saw the jar, my goat, cloak and dog") == some(("dog", :not_mine))
  expect trouble("I saw a dog and goat") == some(("goat", :not_just_any))
  expect trouble("I saw a dog and hound") == some(("hound", :not_just_any))
  expect trouble("A dog, mule and geese saw me") == some(("geese", :not_just_any))
  expect trouble("I sold my goat and dog to him") == some(("dog", :not_mine))
  expect trouble("I saw the dog and Doris") is none
}

test "nothing is borrowed from another list, or across an item that has no article" {
  speech = each(
    "I hit the dog and mule bit me",
    "I hit my goat and mule bit me",
    "I hit the dog, mule and cart bit me",
    "I hit the dog, and mule and cart bit me",
    "I hit the dog but mule",
    "I hit the dog. Mule bit me",
    "I hit the dog mule",
    "I hit the dog, mule zonked me",
    "The dog hit mule",
    "I gave the dog, alas, mule",
    "I hid the dog in mule",
    "I hit the dog, Doris and mule",
    "I hit the dog, cart, it and mule",
    "I hit mule and the dog",
  )
  expect trouble(speech) == some(("mule", :article_missing))
}

test "a list that goes wrong is heard as far as it would be with its articles typed" {
  (borrowing, typed) = each(
    ("my goat and jar", "my goat and my jar"),
    ("a jar and lyre and goat", "a jar and a lyre and a goat"),
    ("a jar, lyre and goat", "a jar, a lyre and a goat"),
    ("a jar, lyre and my cart", "a jar, a lyre and my cart"),
    ("a jar, lyre and zonk", "a jar, a lyre and zonk"),
    ("a jar, lyre and", "a jar, a lyre and"),
  )
  expect clauses("I saw {borrowing}") == clauses("I saw {typed}")
  expect trouble("I saw {borrowing}") == trouble("I saw {typed}")
  expect clauses("I saw {typed}") != [] and trouble("I saw {typed}") is not none
}
