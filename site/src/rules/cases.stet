// What the player is given for each day in court.
import ./facts { Fact }
import ./speechwriter { write_briefly }
import ./trial { Trial }

// `long_speech` is true to the facts, and far too long for the pot.
pub data Case { title: Text, lesson: Text, long_speech: Text, trial: Trial }

// It keeps its title, and so its draft, its best and its kept speech.
pub fn Case.cracked(self) -> Case { Case { ..self, trial: @trial.cracked() } }

// A case for which Lysias has proposed a speech, but which has no pot until that's been checked.
pub type Filing {
  title: Text,
  lesson: Text,
  facts: List<Fact>,
  long_speech: Text,
  proposed: Text,
  spare: u8,
}

// `spare` is how many drops the pot will hold beyond what Lysias needs. His search knows only his
// old English, so where he knows more, `version` is what he writes.
pub fn Filing.new(
  title: Str,
  lesson: Str,
  facts: [Fact],
  long_speech: Str,
  spare: u8,
  version: Text? = none,
) -> Filing {
  Filing { title, lesson, facts, long_speech, proposed: version else write_briefly(facts), spare }
}

pub fn Filing.admit(self) -> Case {
  trial =
    Trial.checking(@proposed, @facts, @spare) else panic("the jury didn't accept what Lysias wrote")

  Case { title: @title, lesson: @lesson, long_speech: @long_speech, trial }
}
