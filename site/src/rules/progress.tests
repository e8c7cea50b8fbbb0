import json
import ./case_one { at_33, at_34, at_34_untidy, at_35, at_41 }
import ./docket { story_cases }
import ./jury { hear }
import ./lots { case_for }

const title = "The Stolen Goat"

// Speeches for the first case, each with its cost if it wins.
table Plea     | speech: Str           | cost: Int? {
  at_33        | at_33                 | 33
  at_34        | at_34                 | 34
  at_34_untidy | at_34_untidy          | 34
  at_35        | at_35                 | 35
  at_41        | at_41                 | 41
  unfinished   | "Kleon took my goat." | none
  untrue       | "Kleon took my goat, it bit her. Doris saw him." | none
}

// This is just what the page saved before it kept speeches.
fn saved_earlier(best: Int) -> Progress {
  json.decode<Progress>(`{"drafts":{"Lot 7":"Kleon took"},"bests":{"The Stolen Goat":` + "{best}}}")
}

fn reloaded(progress: Progress) -> Progress { json.decode<Progress>(json.encode(progress)) }

test "the kept speech is the first of the cheapest wins, unless an older best beats them all" (
  pleas: List<Plea>,
) {
  earlier: Int? = each(none, some(34), some(43))
  case = story_cases()[0]
  var progress = if earlier is some(best) { saved_earlier(best) } else { Progress() }
  for plea in pleas {
    progress.record_draft(title, plea.speech)
    progress.record_verdict(case, hear(plea.speech))
    progress = reloaded(progress)
  }

  best = (pleas.filter_map(plea => plea.cost) + [earlier].filter_map(it => it)).min()
  first = pleas.first_where(plea => plea.cost is not none and plea.cost == best)
  expect progress.bests.get(title) == best
  expect progress.speeches.get(title) == first?.speech
  expect progress.drafts.has("Lot 7") == (earlier is not none)
}

test "a speech is kept only for the case that it won, be that a story case or a lot" {
  (story, lot) = (story_cases()[0], case_for(451))
  var progress = Progress()
  progress.record_verdict(lot, hear(at_34))
  expect progress.speeches.is_empty() and progress.bests.is_empty()
  progress.record_verdict(story, hear(at_34))
  progress.record_verdict(lot, hear(lot.trial.checked))
  expect progress.speeches.keys() == [title, "Lot 451"]
  expect progress.speeches.values() == [Text(at_34), lot.trial.checked]
}

test "a kept speech that no longer wins is treated just as if its best had none" (
  pleas: List<Plea>,
) {
  case = story_cases()[0]
  var speechless = saved_earlier(34)
  var stale = Progress {
    ..speechless,
    speeches: Map.of([title], it => (Text(it), Text(Plea.untrue.speech))),
  }

  expect stale.kept_speech(case) is none and stale.wreaths(case) == 2
  for plea in pleas {
    speechless.record_verdict(case, hear(plea.speech))
    stale.record_verdict(case, hear(plea.speech))
    expect stale.bests == speechless.bests
    expect stale.kept_speech(case) == speechless.speeches.get(title)
  }
}

test "a speech that won while every hyphen was a space keeps its best, its wreaths and its draft" {
  speech: Text = "Kleon took my nanny - goat. It bit him. Doris saw him."
  saved = Progress {
    drafts: Map.of([title], it => (Text(it), speech)),
    bests: Map.of([title], it => (Text(it), 39)),
    speeches: Map.of([title], it => (Text(it), speech)),
  }

  (case, progress) = (story_cases()[0], reloaded(saved))
  expect progress.kept_speech(case) is none
  expect progress.bests.get(title) == some(39) and progress.wreaths(case) == 1
  expect progress.drafts.get(title) == speech
}

test "with a cracked pot, a speech is recorded as usual if it fits, and otherwise not at all" (
  pleas: List<(Plea, Bool)>,
) {
  case = story_cases()[0]
  var progress = Progress(), all_sound = Progress()
  for (plea, is_cracked) in pleas {
    progress.record_verdict(if is_cracked { case.cracked() } else { case }, hear(plea.speech))
    if not is_cracked or plea != :at_41 { all_sound.record_verdict(case, hear(plea.speech)) }
    expect progress == all_sound
    expect progress.kept_speech(case.cracked()) == all_sound.speeches.get(title)
    expect progress.wreaths(case.cracked()) == all_sound.wreaths(case)
  }
}

test "a speech that's too long for the cracked pot is still kept, and still has its wreath" {
  case = story_cases()[0]
  var progress = Progress()
  progress.record_verdict(case, hear(at_41))
  expect progress.kept_speech(case.cracked()) == at_41
  expect progress.wreaths(case.cracked()) == 1
}
