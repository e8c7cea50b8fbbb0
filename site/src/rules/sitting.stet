// The course of a day in court, from writing the speech to hearing the verdict.
import ./facts { Fact }
import ./jury { Hearing }
import ./scene { Mood, Scene, bubbles_for, has_been_said, is_heard }
import ./trial { Trial }
import ./verdict { wins }
import ./water { drops, said_with }

// While the player is drafting, the jury rehearses the whole speech, however long it is.
pub type Phase = drafting | filling | speaking(letters_said: Int) | decided

// The water that has run, or would run, by this point.
pub fn Phase.spent(self, speech: Str) -> Int {
  match self {
    :filling => 0
    :speaking(letters_said) => letters_said
    :drafting | :decided => drops(speech)
  }
}

pub fn bytes_heard(trial: Trial, hearing: Hearing, phase: Phase) -> Int {
  spec speech = hearing.speech
  claim 0 <= result <= speech.size and speech.is_boundary(result)
  claim match phase {
    :drafting => result == speech.size
    :filling => drops(speech[..result]) == 0
    :speaking(letters_said) => if 0 <= letters_said <= trial.letters_allowed(speech) {
      drops(speech[..result]) == letters_said
    }
    :decided => drops(speech[..result]) == min(drops(speech), trial.pot)
  }

  // In court, the jury never hears a letter that there was no drop for, and hears out any speech
  // that fits.
  claim phase == :drafting or drops(speech[..result]) <= trial.pot
  claim if phase == :decided { (result == speech.size) == (drops(speech) <= trial.pot) }

  if phase == :drafting { return hearing.speech.size }
  said_with(hearing.speech, min(phase.spent(hearing.speech), trial.pot)).size
}

// What the jury believes by this point, each fact once.
pub fn beliefs_so_far(trial: Trial, hearing: Hearing, phase: Phase) -> Set<Fact> {
  claim every fact: Fact {
    result.has(fact) == any thought in hearing.thoughts {
      thought.fact() == fact
        and is_heard(hearing, thought.last_word(), bytes_heard(trial, hearing, phase))
    }
  }

  heard = bytes_heard(trial, hearing, phase)
  thoughts = hearing.thoughts.filter(thought => has_been_said(hearing, thought.last_word(), heard))
  Set.of(thoughts.map(thought => thought.fact()))
}

pub fn scene_for(trial: Trial, hearing: Hearing, phase: Phase) -> Scene {
  claim result.bubbles == bubbles_for(hearing, trial.facts, bytes_heard(trial, hearing, phase))
  claim result.pot == trial.pot and result.is_cracked == trial.is_cracked
  claim result.drops_left
    == trial.pot - match phase {
      :drafting | :decided => drops(hearing.speech)
      :filling => 0
      :speaking(letters_said) => letters_said
    }

  claim (result.mood == :won) == (phase == :decided and wins(hearing, trial.facts, trial.pot))
  claim (result.mood == :lost) == (phase == :decided and not wins(hearing, trial.facts, trial.pot))

  // The picture never belies a win, with a juror who's puzzled or wrong.
  claim if result.mood == :won {
    every bubble in result.bubbles { bubble is :picture(picture) and picture.is_true }
  }

  mood: Mood = match phase {
    :drafting | :filling => :waiting
    :speaking(_) => :listening
    :decided => if trial.judge(hearing).is_won() { :won } else { :lost }
  }

  bubbles = bubbles_for(hearing, trial.facts, bytes_heard(trial, hearing, phase))
  Scene {
    pot: trial.pot,
    is_cracked: trial.is_cracked,
    drops_left: trial.pot - phase.spent(hearing.speech),
    bubbles,
    mood,
  }
}
