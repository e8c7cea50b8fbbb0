// A case that's ready for court, with water in its pot.
import ./facts { Fact }
import ./jury { Hearing, hear }
import ./verdict { Verdict, judge, wins }
import ./water { drops }

pub type Trial {
  pub readonly facts: List<Fact>,
  pub readonly pot: Size,
  pub readonly checked: Text,
}
  // The pot always holds enough for a version that the game has checked.
  claim drops(@checked) <= @pot
  claim wins(hear(@checked), @facts, @pot)

// Fills the pot with enough for the proposed speech and some to spare. There's no trial if the jury
// wouldn't be won by that speech, so whoever proposes it needn't be trusted.
pub fn Trial.checking(proposed: Str, facts: [Fact], spare: u8) -> Trial? {
  claim (result is not none) == wins(hear(proposed), facts, drops(proposed) + spare)
  claim if result is some(trial) {
    trial.checked == proposed and trial.facts == facts and trial.pot == drops(proposed) + spare
  }

  pot = Size(drops(proposed) + spare)
  if not judge(hear(proposed), facts, pot).is_won() { return none }
  Trial { facts, pot, checked: proposed }
}

pub fn Trial.judge(self, hearing: Hearing) -> Verdict {
  claim result.is_won() == wins(hearing, @facts, @pot)

  judge(hearing, @facts, @pot)
}

// A speaker has to stop when the water does.
pub fn Trial.letters_allowed(self, speech: Str) -> Int { min(drops(speech), @pot) }

// What the checked version costs.
pub fn Trial.par(self) -> Int {
  claim result == drops(@checked) and result <= @pot

  drops(@checked)
}

// The most that a speech can cost and still earn one, two and three wreaths.
pub fn Trial.wreath_limits(self) -> [Int; 3] { [@pot, (@pot + @par()) / 2, @par()] }

pub fn Trial.wreaths_for(self, spent: Int) -> Int {
  // Fitting the pot earns one, getting halfway to Lysias two, and matching him three.
  claim 0 <= result <= 3
  claim (result >= 1) == (spent <= @pot)
  claim (result >= 2) == (2 * (@pot - spent) >= @pot - drops(@checked))
  claim (result == 3) == (spent <= drops(@checked))

  @wreath_limits().count(limit => spent <= limit)
}
