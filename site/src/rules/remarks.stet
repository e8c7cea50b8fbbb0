// What stands between a speech and a win, in words.
import ./jury { Hearing }
import ./verdict { Verdict }

// There's at most one remark of each kind, and the most pressing comes first.
pub fn faults(hearing: Hearing, verdict: Verdict) -> List<Text> {
  // The lectern says that a speech will do whenever there's no remark.
  claim if verdict.is_muddled == not hearing.muddles.is_empty() {
    result.is_empty() == verdict.is_won()
  }

  var remarks = List<Text>()
  if hearing.muddles.first() is some(muddle) { remarks.push(hearing.advice_on(muddle)) }
  if verdict.mistaken.first() is some(belief) {
    remarks.push("The jury has it wrong. It thinks: “{belief.sentence()}”")
  }

  if verdict.drops_left < 0 {
    remarks.push("The speech is {(-verdict.drops_left).with_noun("letter", "letters")} too long.")
  }

  if verdict.untold.first() is some(fact) {
    remarks.push("The jury hasn't heard: “{fact.sentence()}”")
  }

  remarks
}

pub fn headline(verdict: Verdict) -> Str {
  claim (result == "The jury finds for you!") == verdict.is_won()
  claim (result == "The water ran out.") == (verdict.drops_left < 0)

  if verdict.is_won() { return "The jury finds for you!" }
  if verdict.drops_left < 0 { "The water ran out." } else { "The jury finds against you." }
}

// How a winning speech compares with the checked one.
pub fn praise(spent: Int, par: Int) -> Text {
  if spent < par {
    return "You took {spent} drops, and beat Lysias by {par - spent}!"
  }

  if spent == par { return "You took {spent} drops, just as Lysias would." }
  "You took {spent} drops. Lysias can do it in {par}."
}

expect [32, 33, 34].map(spent => praise(spent, 33)) == [
  "You took 32 drops, and beat Lysias by 1!",
  "You took 33 drops, just as Lysias would.",
  "You took 34 drops. Lysias can do it in 33.",
]
