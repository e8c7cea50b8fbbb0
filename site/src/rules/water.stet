// What speaking costs. This is the only place where water is counted.
import unicode

// Each letter costs one drop, in any alphabet. Spaces and punctuation are free.
pub fn drops(speech: Str) -> Int {
  claim result == speech.char_list().count(unicode.is_letter)

  var count = 0
  for character in speech.char_list() {
    if unicode.is_letter(character) { count += 1 }
  }

  count
}

// The part of a speech that gets said before this much water has run out. It stops just short of
// the first letter that there's no drop for.
pub fn said_with(speech: Str, water: Int) -> Str {
  claim speech.starts_with(result)

  // The cut agrees with the cost: what's said uses all the water, unless it's the whole speech.
  claim drops(result) == min(max(water, 0), drops(speech))
  claim (result == speech) == (drops(speech) <= max(water, 0))
  claim result == speech or unicode.is_letter(speech.char_list()[result.char_list().size])

  var spent = 0, at = 0
  for character in speech.chars {
    invariant 0 <= at <= speech.size and speech.is_boundary(at) and _rest == speech[at..]
    invariant spent == drops(speech[..at]) and spent <= max(water, 0)

    proof cut_between_characters(speech, at)
    if unicode.is_letter(character) {
      if spent >= water { return speech[..at] }
      spent += 1
    }

    spec before = at
    at += character.utf8_size()
    proof cut_between_characters(speech[..at], before)
    prove speech[..at][before..].char_list() == [character]
  }

  speech
}

proof fn cut_between_characters(speech: Str, at: Int) {
  require speech.is_boundary(at)
  claim speech.char_list() == speech[..at].char_list() + speech[at..].char_list()

  utf8_chars_cut(speech, at)
}
