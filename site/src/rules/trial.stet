// A case that's ready for court, with water in its pot.
import ./facts { Fact }
import ./jury { Hearing, hear }
import ./verdict { Verdict, judge, wins }
import ./water { drops }

// `pot` is what the pot in front of the player holds, and `sound_pot` what it would with no crack.
pub type Trial {
  pub readonly facts: List<Fact>,
  pub readonly pot: Size,
  pub readonly sound_pot: Size,
  pub readonly is_cracked: Bool = false,
  pub readonly checked: Text,
}
  // The pot always holds enough for a version that the game has checked.
  claim drops(@checked) <= @pot
  claim wins(hear(@checked), @facts, @pot)
  claim hear(@checked).speech == @checked
  // Only a crack loses water, and never more than a tenth.
  claim if @is_cracked { 0 <= 10 * (@sound_pot - @pot) <= @sound_pot } else { @pot == @sound_pot }

// Fills the pot with enough for the proposed speech and some to spare. There's no trial if the jury
// wouldn't be won by that speech, so whoever proposes it needn't be trusted.
pub fn Trial.checking(proposed: Str, facts: [Fact], spare: u8) -> Trial? {
  claim (result is not none) == wins(hear(proposed), facts, drops(proposed) + spare)
  claim if result is some(trial) {
    trial.checked == proposed and trial.facts == facts and trial.pot == drops(proposed) + spare
  }

  claim if result is some(trial) { not trial.is_cracked }

  pot = Size(drops(proposed) + spare)
  if not judge(hear(proposed), facts, pot).is_won() { return none }
  Trial { facts, pot, sound_pot: pot, checked: proposed }
}

// A crack loses a tenth of the water, but never any that the checked version needs.
pub fn Trial.cracked(self) -> Trial {
  claim identical(result, Trial { ..self, pot: result.pot, is_cracked: true })

  // The type allows no more than a tenth, and a drop more would be too much for it or for Lysias.
  claim 10 * (@sound_pot - result.pot + 1) > @sound_pot or result.pot == drops(@checked)

  Trial { ..self, pot: Size(max(@less_a_tenth(), @par())), is_cracked: true }
}

// Whether the leak had to stop short, to leave enough for the checked version.
pub fn Trial.has_leaked_less(self) -> Bool { @is_cracked and @pot > @less_a_tenth() }

fn Trial.less_a_tenth(self) -> Int { @sound_pot - @sound_pot / 10 }

pub fn Trial.judge(self, hearing: Hearing) -> Verdict {
  claim result.is_won() == wins(hearing, @facts, @pot)

  judge(hearing, @facts, @pot)
}

// A speaker has to stop when the water does.
pub fn Trial.letters_allowed(self, speech: Str) -> Int { min(drops(speech), @pot) }

// What the checked version costs.
pub fn Trial.par(self) -> Int {
  claim result == drops(@checked) and result <= @pot

  drops(@checked)
}

// The most that a speech can cost and still win one, two and three wreaths with this pot.
pub fn Trial.wreath_limits(self) -> [Int; 3] {
  claim every index in 0..3 {
    every spent: Int {
      (spent <= result[index]) == (spent <= @pot and @wreaths_for(spent) > index)
    }
  }

  [one, two, three] = @sound_limits()
  [min(one, @pot), min(two, @pot), min(three, @pot)]
}

fn Trial.sound_limits(self) -> [Int; 3] { [@sound_pot, (@sound_pot + @par()) / 2, @par()] }

pub fn Trial.wreaths_for(self, spent: Int) -> Int {
  // Fitting the sound pot earns one, getting halfway to Lysias two, and matching him three.
  claim 0 <= result <= 3
  claim (result >= 1) == (spent <= @sound_pot)
  claim (result >= 2) == (2 * (@sound_pot - spent) >= @sound_pot - drops(@checked))
  claim (result == 3) == (spent <= drops(@checked))

  @sound_limits().count(limit => spent <= limit)
}
