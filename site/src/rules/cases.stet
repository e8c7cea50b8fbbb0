// What the player is given for each day in court.
import ./facts { Fact }
import ./speechwriter { write_briefly }
import ./trial { Trial }

// `long_speech` is true to the facts, and far too long for the pot.
pub data Case { title: Text, lesson: Text, long_speech: Text, trial: Trial }

// `spare` is how many drops the pot holds beyond what Lysias needs.
pub fn prepare(title: Str, lesson: Str, facts: [Fact], long_speech: Str, spare: u8) -> Case {
  trial = Trial.checking(write_briefly(facts), facts, spare)
    else panic("the jury didn't accept what Lysias wrote")

  Case { title, lesson, long_speech, trial }
}
