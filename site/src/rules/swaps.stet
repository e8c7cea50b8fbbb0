// Briefer words for the ones in a speech.
import ./jury { Hearing, hear }
import ./lexicon { Meaning, names_for }
import ./water { drops }
import ./words { Word }

// `phrase` is the longer wording as the lexicon has it, and `typed` as it was first typed. `saving`
// is for all the places where it's used.
pub data Swap { key phrase: Text, typed: Text, briefer: Text, saving: Int }

pub fn swaps_for(hearing: Hearing) -> List<Swap> {
  var swaps = Map<Text, Swap>()
  for at, word in hearing.words {
    briefer = briefer_word(hearing, at) else continue
    first_use = Swap { phrase: word.text, typed: hearing.typed(at), briefer, saving: 0 }
    saving = drops(word.text) - drops(briefer) + if an_before(hearing, at) is none { 0 } else { 1 }
    swaps.get_or_insert(word.text, first_use).saving += saving
  }

  swaps.values()
}

// Makes the swap everywhere. It works backward, so that the words still to come don't move.
pub fn with_swap(hearing: Hearing, swap: Swap) -> Text {
  var speech: Text = hearing.speech
  for at, word in reverse hearing.words {
    if word.text == swap.phrase and briefer_word(hearing, at) is some(briefer) {
      speech = replaced(speech, word, briefer)
      if an_before(hearing, at) is some(an) {
        speech = replaced(speech, an, hearing.typed(at - 1)[..1])
      }
    }
  }

  speech
}

fn briefer_word(hearing: Hearing, at: Int) -> Text? {
  word = hearing.words[at]
  briefest = try synonyms(word.meaning).last()

  // A form such as "me" is tied to its place, where the briefer "I" wouldn't do.
  if word.place is not none or drops(briefest) >= drops(word.text) { return none }
  if word.meaning != :name(:speaker) { return briefest }

  // Only the grammar can tell whether the speaker is "I" or "me" here, and not while it's lost.
  if not hearing.muddles.is_empty() { return none }
  with_i = hear(replaced(hearing.speech, word, "I"))
  if with_i.muddles.is_empty() and with_i.thoughts == hearing.thoughts { "I" } else { "me" }
}

// None of the briefest nouns begins with a vowel, so an "an" right before one becomes "a".
fn an_before(hearing: Hearing, at: Int) -> Word? {
  word = try hearing.words.get(at - 1)
  if word.text == "an" { word } else { none }
}

fn synonyms(meaning: Meaning) -> List<Text> {
  match meaning {
    :name(thing) => names_for(thing)
    :verb(verb) => verb.synonyms()
    else => []
  }
}

fn replaced(speech: Str, word: Word, by: Str) -> Text {
  speech[..word.from] + by + speech[word.to..]
}
