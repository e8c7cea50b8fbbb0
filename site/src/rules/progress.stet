// What's kept between visits. Both maps go by a case's title.
import json { Json }
import ./cases { Case }

pub data Progress { drafts: Map<Text, Text> = Map(), bests: Map<Text, Int> = Map() }
Progress is Json

pub fn Progress.record_win(edit self, title: Str, spent: Int) {
  claim @bests.get(title) == some(min(spent, (old @bests).get(title) else spent))

  @bests[title] = min(spent, @bests.get(title) else spent)
}

pub fn Progress.wreaths(self, case: Case) -> Int {
  best = @bests.get(case.title) else return 0
  case.trial.wreaths_for(best)
}
