import ./jury { hear }
import ./scene { jury_size }

test "every lot can be won, and its long speech tells the whole truth but is too long" {
  set_time_limit(120s)
  case = case_for(each(1..=highest_lot))
  expect case.trial.judge(hear(case.trial.checked)).is_won()
  verdict = case.trial.judge(hear(case.long_speech))
  expect verdict.untold == [] and verdict.mistaken == [] and not verdict.is_muddled
  expect verdict.drops_left < 0 and 5 <= case.trial.facts.size <= jury_size
}

test "a lot is the same for everyone, and differs from the next" {
  expect case_for(7).long_speech == case_for(7).long_speech
  expect case_for(7).trial.facts != case_for(8).trial.facts
}
