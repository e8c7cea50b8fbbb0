// What stands between a speech and a win, in words.
import ./facts { Fact }
import ./jury { Hearing }
import ./muddles { Muddle }
import ./scene { has_been_said, is_heard }
import ./sitting { Phase, beliefs_so_far, bytes_heard }
import ./trial { Trial }
import ./verdict { Verdict, false_beliefs, wins }
import ./water { drops }

pub type Fault = muddle(Muddle) | mistaken(Fact) | speech_too_long(letters: Int) | untold(Fact)

// There's at most one fault of each kind, and the most pressing comes first.
pub fn faults(trial: Trial, hearing: Hearing, phase: Phase) -> List<Fault> {
  // The lectern says that a speech will do whenever there's no fault.
  claim if phase is :drafting | :decided {
    result.is_empty() == wins(hearing, trial.facts, trial.pot)
  }

  // Each fault is true of the jury as the player sees it, which may not have heard everything.
  claim every fault in result {
    match fault {
      :muddle(muddle) => hearing.muddles.has(muddle)
      :mistaken(fact) =>
        beliefs_so_far(trial, hearing, phase).has(fact) and not trial.facts.has(fact)
      :speech_too_long(letters) => 0 < letters == drops(hearing.speech) - trial.pot
      :untold(fact) => trial.facts.has(fact) and not beliefs_so_far(trial, hearing, phase).has(fact)
    }
  }

  claim every fault in result {
    if fault is :muddle(muddle) {
      is_heard(hearing, muddle.at, bytes_heard(trial, hearing, phase))
    }
  }

  // A false belief is always pointed out.
  claim every fact: Fact {
    if beliefs_so_far(trial, hearing, phase).has(fact) and not trial.facts.has(fact) {
      any fault in result { fault is :mistaken(_) }
    }
  }

  verdict = trial.judge(hearing)
  heard = bytes_heard(trial, hearing, phase)
  mistaken = false_beliefs(beliefs_so_far(trial, hearing, phase).keys(), trial.facts)
  var found = List<Fault>()
  if hearing.muddles.first_where(it => has_been_said(hearing, it.at, heard)) is some(muddle) {
    found.push(:muddle(muddle))
  }

  if mistaken.first() is some(belief) { found.push(:mistaken(belief)) }
  if verdict.drops_left < 0 { found.push(:speech_too_long(-verdict.drops_left)) }
  if verdict.untold.first() is some(fact) { found.push(:untold(fact)) }
  found
}

pub fn Fault.remark(self, hearing: Hearing) -> Text {
  match self {
    :muddle(muddle) => hearing.advice_on(muddle)
    :mistaken(belief) => "The jury has it wrong. It thinks: “{belief.sentence()}”"
    :speech_too_long(letters) => "The speech is {letters.with_noun("letter", "letters")} too long."
    :untold(fact) => "The jury hasn't heard: “{fact.sentence()}”"
  }
}

pub fn headline(verdict: Verdict) -> Str {
  claim (result == "The jury finds for you!") == verdict.is_won()
  claim (result == "The water ran out.") == (verdict.drops_left < 0)

  if verdict.is_won() { return "The jury finds for you!" }
  if verdict.drops_left < 0 { "The water ran out." } else { "The jury finds against you." }
}

// How a winning speech compares with the checked one.
pub fn praise(spent: Int, par: Int) -> Text {
  if spent < par {
    return "You took {spent} drops, and beat Lysias by {par - spent}!"
  }

  if spent == par { return "You took {spent} drops, just as Lysias would." }
  "You took {spent} drops. Lysias can do it in {par}."
}

expect [32, 33, 34].map(spent => praise(spent, 33)) == [
  "You took 32 drops, and beat Lysias by 1!",
  "You took 33 drops, just as Lysias would.",
  "You took 34 drops. Lysias can do it in 33.",
]
