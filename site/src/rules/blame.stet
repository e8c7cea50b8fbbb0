// Which word the jury blames when it gets lost, and for what. Each check fails with a Muddle.
import ./lexicon { Place }
import ./lists { Objects, longest_list }
import ./muddles { Muddle, Trouble }
import ./nouns { Noun }
import ./parts { Part }

// The jury can't go on at the part `at`, or at the last if the sentence has run out. It blames that
// part's own flaw if it has one, since that's the better explanation.
pub fn blame(sentence: [Part], at: Int, otherwise: Trouble) -> Muddle {
  part = sentence.get(at)
    else return Muddle { at: sentence[sentence.size - 1].at, trouble: otherwise }

  Muddle { at: part.at, trouble: flaw_alone(part) else otherwise }
}

// "Who" or "which" has to be the only doer.
pub fn check_relative(relative: Part, next: Part?) {
  if next?.sort is some(:noun(_) | :relative) {
    fail Muddle { at: relative.at, trouble: :relative_misused(:not_only_doer) }
  }
}

// Each noun of a list has to suit its article and its place.
pub fn check_nouns(nouns: [Part], place: Place) {
  claim if succeeds {
    every noun in nouns { noun.flaw() is none }
  }

  for index, noun in nouns {
    flaw = if index == 0 { flaw_alone(noun) } else { noun.flaw() }
    if flaw is some(trouble) { fail Muddle { at: noun.at, trouble } }
    if noun.sort is :noun(Noun { place: some(form), .. }) and form != place {
      fail Muddle { at: noun.at, trouble: :wrong_form }
    }
  }
}

// A list of nouns or verbs can't be too long, and needs its "and". `overlong` is as for `parse`.
pub fn check_list(items: [Part], overlong: [Int]) {
  last = items[items.size - 1]
  if items.size > longest_list or overlong.has(last.at) {
    fail Muddle { at: last.at, trouble: :list_too_long }
  }

  if items.size > 1 and last.joint is not :conjunction(_) | :but {
    fail Muddle { at: last.at, trouble: :and_missing }
  }
}

pub fn check_uncut(objects: Objects) {
  if objects.cut_by is some(part) and part.flaw() is some(trouble) {
    fail Muddle { at: part.at, trouble }
  }
}

// What's wrong with a part that follows no other item of a list, and begins no relative clause.
fn flaw_alone(part: Part) -> Trouble? {
  if part.sort == :relative { return :relative_misused(:out_of_place) }
  if part.is_bare() { :article_missing } else { part.flaw() }
}
