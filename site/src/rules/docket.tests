import ./jury { hear }
import ./scene { jury_size }
import ./speechwriter { write_briefly }
import ./water { drops }

test "each long speech tells the whole truth, and needs at least twice the water" {
  case = each(story_cases())
  verdict = case.trial.judge(hear(case.long_speech))
  expect verdict.untold == [] and verdict.mistaken == [] and not verdict.is_muddled
  expect drops(case.long_speech) >= 2 * case.trial.pot
}

// The facts as separate sentences, in the briefest words but with no pronouns.
fn plainly(case: Case) -> Text {
  case.trial.facts.map(told => told.sentence()).join(" ").replace("stole", "took")
}

test "briefer words are enough for the first case, and for none of the others" {
  for index, case in story_cases() {
    verdict = case.trial.judge(hear(plainly(case)))
    expect verdict.untold == [] and verdict.is_won() == (index == 0)
  }
}

// These were written by hand from each case's lesson, and not by Lysias.
const answers: List<Text> = [
  "Kleon stole my goat. Doris saw him. It bit him.",
  "Kleon sold my goat to Doris. It bit her. She saw me. She hit him.",
  "Doris hid my goat in the jar. She hit my goat. It broke the jar, ate a cheese.",
  "Kleon woke Timon, stole the mule, rode it, saw my goat. He threw a lyre at Kleon.",
  "A dog saw me, bit Doris. She hit it, gave my goat to Myrto. She kissed it. It bit her.",
  "Kleon bought my goat from Myrto, rode it, woke the geese, fled them. The guards saw him, "
    + "chased him.",
  "Kleon gave Timon my goat. He and Myrto kissed it. It ate my figs, broke a jar, a lyre and a "
    + "cart.",
  "Kleon took my cape, hid my goat in my cape, threw the coins at the guards, fled them. They saw "
    + "my goat, gave me it. I kissed it. It ate my cape.",
  "Kleon and Timon woke my goat. It bit them. Doris saw them. They fled a dog.",
  "Kleon took my goat, rode it. Doris and I kissed it. He threw a cheese at us. We ate it.",
  "Kleon woke the geese, who woke Doris and Myrto. They woke the guards, who hit him, gave me my "
    + "goat. It ate my figs.",
]

test "each case can be won by a person" {
  index = each(0..story_cases().size)
  expect story_cases()[index].trial.judge(hear(answers[index])).is_won()
}

// What the speech costs, if it wins the case with this number.
fn wins_at(number: Int, speech: Str) -> Int? {
  if story_cases()[number - 1].trial.judge(hear(speech)).is_won() { drops(speech) } else { none }
}

test "a true speech with “then” after a new doer wins" {
  expect wins_at(1, "Kleon took my goat, and Doris then saw him. It bit him.") == some(41)
  expect wins_at(1, "Doris saw Kleon, and he then took my goat. It bit him.") == some(40)
  expect wins_at(1, "Doris saw Kleon and he then took my goat. It bit him.") == some(40)
}

test "a true speech wins with its dashes typed as hyphens" {
  for dash in [" — ", " - ", " -- ", "--", "- "] {
    expect wins_at(1, "Kleon took my goat{dash}it bit him{dash}Doris saw him.") == some(34)
  }

  expect wins_at(1, "Kleon took my goat and Doris -- alas -- saw him. It bit him.") == some(41)
  expect wins_at(1, "Kleon took my nanny-goat. It bit him. Doris saw him.") == some(39)
  banquet =
    "Kleon gave Timon my goat - and he and Myrto kissed it. It ate my figs, broke a jar, lyre and "
      + "cart."
  expect wins_at(7, banquet) == some(72)
}

test "lists beat Lysias at the banquet, as its lesson says" {
  expect drops(answers[6]) < story_cases()[6].trial.par()
}

test "the titles differ, since saved progress goes by them" {
  expect Set.of(story_cases().map(case => case.title)).size == story_cases().size
}

test "the titles and the pots are those that players' bests were saved with" {
  expect story_cases().map(case => "{case.title} {case.trial.par()}/{case.trial.pot}") == [
    "The Stolen Goat 33/43",
    "The Crooked Sale 41/49",
    "The Goat in the Jar 52/58",
    "The Midnight Ride 57/62",
    "The Temple Offering 59/65",
    "The Sacred Geese 71/76",
    "The Ruined Banquet 83/87",
    "The Goat Comes Home 101/106",
    "The Two Prowlers 52/57",
    "The Flying Cheese 61/66",
    "The Hue and Cry 85/87",
  ]
}

test "a cracked pot loses a tenth, except in the six cases where Lysias needs some of that" {
  expect story_cases().map(case => case.trial.cracked().pot)
    == [39, 45, 53, 57, 59, 71, 83, 101, 52, 61, 85]
}

test "in the first eight cases, Lysias keeps to his old English" {
  trial = story_cases()[each(0..8)].trial
  expect trial.checked == write_briefly(trial.facts)
}

test "in the last three he uses the lesson's word, and his old English wouldn't fit" {
  (index, word) = each((8, "they"), (9, "we"), (10, "who"))
  case = story_cases()[index]
  expect case.lesson.contains("“{word}”") and case.trial.facts.size <= jury_size
  expect hear(case.trial.checked).words.any(it => it.text == word)
  expect drops(write_briefly(case.trial.facts)) > case.trial.pot
}
