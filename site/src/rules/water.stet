// What speaking costs. This is the only place where water is counted.
import unicode

// Each letter costs one drop, in any alphabet. Spaces and punctuation are free.
pub fn drops(speech: Str) -> Int {
  claim result == speech.char_list().count(unicode.is_letter)

  var count = 0
  for character in speech.char_list() {
    if unicode.is_letter(character) { count += 1 }
  }

  count
}

// The part of a speech that gets said before this much water has run out. It stops just short of
// the first letter that there's no drop for.
pub fn said_with(speech: Str, water: Int) -> Str {
  var left = water
  for (at, character) in unicode.char_indices(speech) {
    if not unicode.is_letter(character) { continue }
    if left <= 0 { return speech[..at] }
    left -= 1
  }

  speech
}
