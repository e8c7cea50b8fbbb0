// What's kept between visits. Both maps go by a case's title.
import json { Json }
import ./cases { Case }
import ./jury { Hearing }
import ./verdict { wins }
import ./water { drops }

pub data Progress { drafts: Map<Text, Text> = Map(), bests: Map<Text, Int> = Map() }
Progress is Json

// Only a win is kept, and only at what the speech really cost.
pub fn Progress.record_verdict(edit self, case: Case, hearing: Hearing) {
  spec cost = drops(hearing.speech)
  claim if wins(hearing, case.trial.facts, case.trial.pot) {
    @bests.get(case.title) == some(min(cost, (old @bests).get(case.title) else cost))
  } else {
    identical(self, old self)
  }

  claim every other: Text {
    other == case.title or @bests.get(other) == (old @bests).get(other)
  }

  claim identical(self, Progress { ..old self, bests: @bests })

  if not case.trial.judge(hearing).is_won() { return }
  spent = drops(hearing.speech)
  @bests[case.title] = min(spent, @bests.get(case.title) else spent)
}

pub fn Progress.record_draft(edit self, title: Str, speech: Str) {
  claim @drafts.get(title) == speech
  claim every other: Text {
    other == title or @drafts.get(other) == (old @drafts).get(other)
  }

  claim identical(self, Progress { ..old self, drafts: @drafts })

  @drafts[title] = speech
}

pub fn Progress.wreaths(self, case: Case) -> Int {
  best = @bests.get(case.title) else return 0
  case.trial.wreaths_for(best)
}

// No verdict ever costs the player a wreath, in that case or in another.
pub fn no_wreath_is_lost(before: Progress, tried: Case, hearing: Hearing, case: Case) -> Bool {
  claim result

  var after = before
  after.record_verdict(tried, hearing)
  after.wreaths(case) >= before.wreaths(case)
}
