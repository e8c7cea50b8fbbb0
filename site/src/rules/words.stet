// Cuts a speech into the words and phrases of the lexicon.
import unicode
import ./facts { Link }
import ./lexicon { Meaning, Place, Sense, longest_phrase, look_up }

// A word, a known phrase or a punctuation mark. It was typed at the bytes from..to, and `text` is
// what's there, in lower case and with single spaces. The rest is its `Sense` in the lexicon.
pub data Word {
  from: Int,
  to: Int,
  text: Text,
  meaning: Meaning,
  place: Place? = none,
  ends_in: Link? = none,
}

// Each word is a stretch of the speech that isn't empty, and comes after the one before.
pub spec fn lie_in_order(words: [Word], size: Int) -> Bool {
  (every word in words { 0 <= word.from < word.to <= size }) and every later in 0..words.size {
    every earlier in 0..later { words[earlier].to <= words[later].from }
  }
}

// None of the letters from A to Z that come before `end` has been left out of the words.
spec fn skip_no_letter(words: [Word], speech: Str, end: Int) -> Bool {
  every byte in 0..min(end, speech.size) {
    if speech[byte] is 'a'..='z' | 'A'..='Z' {
      any word in words { word.from <= byte < word.to }
    }
  }
}

// Where phrases overlap the longest wins, so "gave chase to" has nothing to do with giving.
pub fn split_words(speech: Str) -> List<Word> {
  claim lie_in_order(result, speech.size) and skip_no_letter(result, speech, speech.size)

  tokens = split_tokens(speech)
  var words = List<Word>(), at = 0
  while at < tokens.size {
    invariant 0 <= at <= tokens.size and every taken in 0..at {
      any word in words {
        word.from <= tokens[taken].from and tokens[taken].to <= word.to
      }
    }

    invariant every word in words {
      if at < tokens.size { word.to <= tokens[at].from }
    }

    (word, length) = longest_match(tokens[at..])
    words.push(word)
    at += length
  }

  words
}

// Returns the word that the tokens begin with, and how many of them it takes up.
fn longest_match(tokens: [Word]) -> (Word, Int) {
  claim 1 <= result.1 <= tokens.size
  claim result.0.from == tokens[0].from and result.0.to == tokens[result.1 - 1].to

  for length in reverse 1..=min(longest_phrase, tokens.size) {
    text = tokens[..length].map(token => token.text).join(" ")
    Sense { meaning, place, ends_in } = look_up(text) else continue
    (from, to) = (tokens[0].from, tokens[length - 1].to)
    return (Word { from, to, text, meaning, place, ends_in }, length)
  }

  (tokens[0], 1)
}

// Splits at spaces and punctuation. Anything else belongs to a word, so that a stray digit or
// symbol is reported and not skipped.
fn split_tokens(speech: Str) -> List<Word> {
  claim lie_in_order(result, speech.size) and skip_no_letter(result, speech, speech.size)

  var tokens = List<Word>(), start = 0, end = 0, previous = ' '
  for character in speech.chars {
    invariant 0 <= start <= end <= speech.size and _rest == speech.bytes[end..]
    invariant lie_in_order(tokens, start) and skip_no_letter(tokens, speech, start)

    at = end
    end += character.utf8_size()
    mark = punctuation(previous, character, speech[end..])
    previous = character
    if mark is none and not is_gap(character) { continue }
    if start < at { tokens.push(token(speech, start, at, :unknown)) }
    start = end
    if mark is some(meaning) { tokens.push(token(speech, at, start, meaning)) }
  }

  if start < speech.size { tokens.push(token(speech, start, speech.size, :unknown)) }
  tokens
}

fn token(speech: Str, from: Int, to: Int, meaning: Meaning) -> Word {
  Word { from, to, text: speech[from..to].lower_ascii(), meaning }
}

// The first hyphen of a run is a dash, and the others are only gaps.
fn punctuation(previous: Char, character: Char, rest: Str) -> Meaning? {
  match character {
    '.' | '!' | '?' | ';' | ':' | '…' | '\n' => :stop
    ',' | '—' | '–' => :comma
    '-' if previous != '-' and not is_between_letters(previous, rest) => :comma
    else => none
  }
}

fn is_between_letters(previous: Char, rest: Str) -> Bool {
  unicode.is_letter(previous) and rest.chars.first() is some(next) and unicode.is_letter(next)
}

fn is_gap(character: Char) -> Bool {
  character.is_space() or character is '\u{a0}' | '-' | '"' | '“' | '”' | '(' | ')'
}
