// What's kept between visits. The maps go by a case's title.
import json { Json }
import ./cases { Case }
import ./jury { Hearing, hear }
import ./verdict { judge, wins }
import ./water { drops }

// A best that was saved before speeches were kept has none in `speeches`. One that's there may have
// won only while the jury knew less English, so read it with `kept_speech`.
pub type Progress {
  pub readonly drafts: Map<Text, Text> = Map(),
  pub readonly bests: Map<Text, Int> = Map(),
  pub readonly speeches: Map<Text, Text> = Map(),
}
  // A kept speech costs exactly the best that's shown with it.
  claim every title, speech in @speeches { @bests.get(title) == some(drops(speech)) }

pub Progress is Json

pub fn Progress.new() -> Progress { Progress {} }

// A speech that no longer wins counts as none, though its best stands. It only has to win with the
// sound pot, or a crack could hide it.
pub fn Progress.kept_speech(self, case: Case) -> Text? {
  claim match @speeches.get(case.title) {
    some(speech) if wins(hear(speech), case.trial.facts, case.trial.sound_pot) => result == speech
    else => result is none
  }

  claim if result is some(speech) { @bests.get(case.title) == some(drops(speech)) }

  speech = try @speeches.get(case.title)
  if judge(hear(speech), case.trial.facts, case.trial.sound_pot).is_won() { speech } else { none }
}

// Only a win is kept, and only at what the speech really cost.
pub fn Progress.record_verdict(edit self, case: Case, hearing: Hearing) {
  spec cost = drops(hearing.speech)
  spec is_won = wins(hearing, case.trial.facts, case.trial.pot)
  claim if is_won {
    @bests.get(case.title) == some(min(cost, (old @bests).get(case.title) else cost))
  } else {
    identical(self, old self)
  }

  // Nothing is won with more letters than the pot in front of the player holds.
  claim if cost > case.trial.pot { identical(self, old self) }

  // Only a cheaper win replaces a kept speech. If there's none, a win that's no dearer than the
  // best supplies one.
  spec kept = (old self).kept_speech(case)
  spec is_keeper = is_won and match kept {
    some(speech) => cost < drops(speech)
    none => cost <= ((old @bests).get(case.title) else cost)
  }

  claim if is_keeper {
    @speeches.get(case.title) == hearing.speech
  } else {
    identical(self, old self)
  }

  claim every other: Text {
    other == case.title or @bests.get(other) == (old @bests).get(other)
  }

  claim every other: Text {
    other == case.title or @speeches.get(other) == (old @speeches).get(other)
  }

  claim identical(self, Progress { ..old self, bests: @bests, speeches: @speeches })

  if not case.trial.judge(hearing).is_won() { return }
  spent = drops(hearing.speech)
  if @bests.get(case.title) is some(best) {
    if spent > best or (spent == best and @kept_speech(case) is not none) { return }
  }

  @bests[case.title] = spent
  @speeches[case.title] = hearing.speech
}

pub fn Progress.record_draft(edit self, title: Str, speech: Str) {
  claim @drafts.get(title) == speech
  claim every other: Text {
    other == title or @drafts.get(other) == (old @drafts).get(other)
  }

  claim identical(self, Progress { ..old self, drafts: @drafts })

  @drafts[title] = speech
}

pub fn Progress.wreaths(self, case: Case) -> Int {
  best = @bests.get(case.title) else return 0
  case.trial.wreaths_for(best)
}

// No verdict ever costs the player a wreath, in that case or in another.
pub fn no_wreath_is_lost(before: Progress, tried: Case, hearing: Hearing, case: Case) -> Bool {
  claim result

  var after = before
  after.record_verdict(tried, hearing)
  after.wreaths(case) >= before.wreaths(case)
}

// Nor does a verdict with either pot leave the player without a speech that's at least as brief.
pub fn no_kept_speech_is_lost(before: Progress, case: Case, is_cracked: Bool, speech: Str) -> Bool {
  claim result

  kept = before.kept_speech(case) else return true
  var after = before
  after.record_verdict(if is_cracked { case.cracked() } else { case }, hear(speech))
  after.kept_speech(case) is some(now) and drops(now) <= drops(kept)
}

// Cracking the pot hides nothing that the player has. Drafts and bests go by the title.
pub proof fn a_crack_hides_nothing(progress: Progress, case: Case) {
  claim case.cracked().title == case.title and case.cracked().long_speech == case.long_speech
  claim progress.kept_speech(case.cracked()) == progress.kept_speech(case)
  claim progress.wreaths(case.cracked()) == progress.wreaths(case)
}

// A speech that fits the cracked pot is recorded just as it would be with the sound one.
pub fn a_crack_changes_no_record(before: Progress, case: Case, hearing: Hearing) -> Bool {
  claim if drops(hearing.speech) <= case.cracked().trial.pot { result }

  var sound = before, cracked = before
  sound.record_verdict(case, hearing)
  cracked.record_verdict(case.cracked(), hearing)
  cracked == sound
}
