import ./facts { fact }
import ./jury { hear }

fn scene_at(speech: Str, phase: Phase) -> Scene {
  trial = Trial.checking("I saw Kleon.", [fact(:speaker, :see, :kleon)], 2) else panic("it wins")
  scene_for(trial, hear(speech), phase)
}

test "the jury cheers only once a winning speech is over" {
  phases: List<Phase> = [:drafting, :filling, :speaking(9), :decided]
  expect phases.map(phase => scene_at("I saw Kleon.", phase).mood)
    == [:waiting, :waiting, :listening, :won]
  expect scene_at("I hit Kleon.", :decided).mood == :lost
}

test "a rehearsal goes on past the water, but the real thing doesn't" {
  expect scene_at("I observed Kleon.", :drafting).bubbles.size == 1
  expect scene_at("I observed Kleon.", :decided).bubbles == []
}
