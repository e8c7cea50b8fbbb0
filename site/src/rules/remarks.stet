// What stands between a speech and a win, in words.
import ./jury { Hearing }
import ./verdict { Verdict }

// There's at most one remark of each kind, and the most pressing comes first.
pub fn faults(hearing: Hearing, verdict: Verdict) -> List<Text> {
  var remarks = List<Text>()
  if hearing.muddles.first() is some(muddle) { remarks.push(hearing.advice_on(muddle)) }
  if verdict.mistaken.first() is some(belief) {
    remarks.push("The jury has it wrong. It thinks: “{belief.sentence()}”")
  }

  if verdict.drops_left < 0 {
    remarks.push("The speech is {(-verdict.drops_left).with_noun("letter", "letters")} too long.")
  }

  if verdict.untold.first() is some(fact) {
    remarks.push("The jury hasn't heard: “{fact.sentence()}”")
  }

  remarks
}
