// The course of a day in court, from writing the speech to hearing the verdict.
import ./jury { Hearing }
import ./scene { Mood, Scene, bubbles_for }
import ./trial { Trial }
import ./water { drops, said_with }

// While the player is drafting, the jury rehearses the whole speech, however long it is.
pub type Phase = drafting | filling | speaking(letters_said: Int) | decided

// The water that has run, or would run, by this point.
pub fn Phase.spent(self, speech: Str) -> Int {
  match self {
    :filling => 0
    :speaking(letters_said) => letters_said
    :drafting | :decided => drops(speech)
  }
}

pub fn scene_for(trial: Trial, hearing: Hearing, phase: Phase) -> Scene {
  spent = phase.spent(hearing.speech)
  heard = said_with(hearing.speech, if phase == :drafting { spent } else { min(spent, trial.pot) })
  mood: Mood = match phase {
    :drafting | :filling => :waiting
    :speaking(_) => :listening
    :decided => if trial.judge(hearing).is_won() { :won } else { :lost }
  }

  bubbles = bubbles_for(hearing, trial.facts, heard.size)
  Scene { pot: trial.pot, drops_left: trial.pot - spent, bubbles, mood }
}
