// The course of a day in court, from writing the speech to hearing the verdict.
import ./facts { Fact }
import ./jury { Hearing }
import ./scene { Mood, Scene, bubbles_for }
import ./trial { Trial }
import ./water { drops, said_with }

// While the player is drafting, the jury rehearses the whole speech, however long it is.
pub type Phase = drafting | filling | speaking(letters_said: Int) | decided

// The water that has run, or would run, by this point.
pub fn Phase.spent(self, speech: Str) -> Int {
  match self {
    :filling => 0
    :speaking(letters_said) => letters_said
    :drafting | :decided => drops(speech)
  }
}

fn bytes_heard(trial: Trial, hearing: Hearing, phase: Phase) -> Int {
  if phase == :drafting { return hearing.speech.size }
  said_with(hearing.speech, min(phase.spent(hearing.speech), trial.pot)).size
}

// What the jury believes by this point, each fact once.
pub fn beliefs_so_far(trial: Trial, hearing: Hearing, phase: Phase) -> Set<Fact> {
  heard = bytes_heard(trial, hearing, phase)
  thoughts = hearing.thoughts.filter(thought => hearing.words[thought.last_word()].to <= heard)
  Set.of(thoughts.map(thought => thought.fact()))
}

pub fn scene_for(trial: Trial, hearing: Hearing, phase: Phase) -> Scene {
  mood: Mood = match phase {
    :drafting | :filling => :waiting
    :speaking(_) => :listening
    :decided => if trial.judge(hearing).is_won() { :won } else { :lost }
  }

  bubbles = bubbles_for(hearing, trial.facts, bytes_heard(trial, hearing, phase))
  Scene { pot: trial.pot, drops_left: trial.pot - phase.spent(hearing.speech), bubbles, mood }
}
