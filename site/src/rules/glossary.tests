import ./docket { story_cases }
import ./facts { fact }
import ./jury { hear }

test "a verb that can be turned round is listed both ways" {
  expect verbs_in([fact(:dog, :chase, :speaker)]) == [
    Entry { synonyms: ["chased", "pursued", "gave chase to"] },
    Entry { synonyms: ["fled", "ran from", "took flight from"], example: "I fled the dog." },
  ]
}

test "every example tells one of its case's facts" {
  facts = each(story_cases()).trial.facts
  for example in verbs_in(facts).filter_map(entry => entry.example) {
    beliefs = hear(example).beliefs()
    expect beliefs.size == 1 and facts.has(beliefs[0])
  }
}
