// How a speech is marked up on the player's tablet.
import ./facts { Thing }
import ./jury { Hearing }
import ./pronouns { referents, stands_for }
import ./water { said_with }

part proofs/markup

pub type Mark = plain | flourish | pronoun | muddle

// A stretch of the speech. It's dry if the water wouldn't last until it was said, and `means` is
// all that the jury takes a pronoun to be.
pub data Piece { text: Text, mark: Mark = :plain, means: List<Thing> = [], is_dry: Bool = false }

// The text that the pieces show, one after another.
spec fn joined(pieces: [Piece]) -> [u8] { pieces.flat_map(piece => piece.text.bytes) }

// Which byte of the speech a piece begins at.
spec fn start_of(pieces: [Piece], index: Int) -> Int {
  pieces[..index.clamp(0, pieces.size)].sum(piece => piece.text.size)
}

spec fn has_label(pieces: [Piece], byte: Int, thing: Thing) -> Bool {
  any index, piece in pieces { start_of(pieces, index) == byte and piece.means.has(thing) }
}

spec fn has_pronoun(hearing: Hearing, byte: Int, thing: Thing) -> Bool {
  any at, word in hearing.words {
    word.from == byte
      and word.meaning is :pronoun(_)
      and stands_for(hearing.words, hearing.listed, at, thing)
  }
}

spec fn runs_dry_at(pieces: [Piece], byte: Int) -> Bool {
  every index, piece in pieces {
    if piece.is_dry {
      byte <= start_of(pieces, index)
    } else {
      start_of(pieces, index) + piece.text.size <= byte
    }
  }
}

// The pieces add up to the whole speech, spaces and all.
pub fn mark_up(hearing: Hearing, water: Int) -> List<Piece> {
  claim joined(result) == hearing.speech.bytes

  // Every pronoun that stands for something is labeled with all of the jury's choice, and nothing
  // else is.
  claim every byte: Int {
    every thing: Thing {
      has_label(result, byte, thing) == has_pronoun(hearing, byte, thing)
    }
  }

  claim runs_dry_at(result, said_with(hearing.speech, water).size)

  speech = hearing.speech
  dry_from = said_with(speech, water).size
  var pieces = List<Piece>(), end = 0
  for at, word in hearing.words {
    invariant end == if at == 0 { 0 } else { hearing.words[at - 1].to }
    invariant joined(pieces) == speech.bytes[..end] and runs_dry_at(pieces, dry_from)
    invariant every byte: Int {
      every thing: Thing {
        has_label(pieces, byte, thing) == (byte < end and has_pronoun(hearing, byte, thing))
      }
    }

    add(edit pieces, Piece { text: speech[end..word.from] }, end, dry_from)
    add(edit pieces, piece_for(hearing, at), word.from, dry_from)
    end = word.to
  }

  add(edit pieces, Piece { text: speech[end..] }, end, dry_from)
  pieces
}

fn piece_for(hearing: Hearing, at: Int) -> Piece {
  proved require 0 <= at < hearing.words.size
  spec word = hearing.words[at]
  claim result.text.bytes == hearing.speech.bytes[word.from..word.to] and not result.is_dry
  claim every thing: Thing {
    result.means.has(thing) == has_pronoun(hearing, word.from, thing)
  }

  text = hearing.typed(at)
  meaning = hearing.words[at].meaning
  means: List<Thing> = if meaning is :pronoun(_) {
    referents(hearing.words, hearing.listed, at)
  } else {
    []
  }

  is_muddle = meaning is :unknown or hearing.muddles.any(muddle => muddle.at == at)
  mark: Mark = match meaning {
    _ if is_muddle => :muddle
    :pronoun(_) => :pronoun
    :flourish => :flourish
    else => :plain
  }

  Piece { text, mark, means }
}

// The piece begins at the byte `from`. If the water runs out inside it, it has to be cut in two.
fn add(edit pieces: List<Piece>, piece: Piece, from: Int, dry_from: Int) {
  proved require from == joined(pieces).size and runs_dry_at(pieces, dry_from) and not piece.is_dry
  claim joined(pieces) == joined(old pieces) + piece.text.bytes
  claim runs_dry_at(pieces, dry_from)
  claim every byte: Int {
    every thing: Thing {
      has_label(pieces, byte, thing)
        == (has_label(old pieces, byte, thing)
          or (byte == from and piece.means.has(thing) and not piece.text.is_empty()))
    }
  }

  cut = (dry_from - from).clamp(0, piece.text.size)
  if cut > 0 {
    wet = Piece { ..piece, text: piece.text[..cut] }
    proof adding_a_piece(pieces, wet, dry_from)
    pieces.push(wet)
  }

  if cut < piece.text.size {
    means: List<Thing> = if cut == 0 { piece.means } else { [] }
    dry = Piece { text: piece.text[cut..], mark: piece.mark, means, is_dry: true }
    proof adding_a_piece(pieces, dry, dry_from)
    pieces.push(dry)
  }
}

// A label is wider than its pronoun, so two need to begin this many characters apart.
const room_for_a_label = 7

// A label has a row for each thing that it names, and so is no wider for a group. `lift` is how
// many rows it's raised by, and `from` is the character that its pronoun begins at.
pub data Label { from: Int, lift: Int, rows: Int }

pub fn Label.top(self) -> Int { @lift + @rows }

// Each piece's label goes as low as it can and still clear those before, as in "gave her it".
pub fn place_labels(pieces: [Piece]) -> Map<Int, Label> {
  var labels = Map<Int, Label>(), from = 0
  for index, piece in pieces {
    if not piece.means.is_empty() {
      var label = Label { from, lift: 0, rows: piece.means.size }
      while labels.any((_, earlier) => covers(label, earlier)) { label.lift += 1 }
      labels[index] = label
    }

    from += piece.text.char_count()
  }

  labels
}

fn covers(label: Label, earlier: Label) -> Bool {
  label.from - earlier.from < room_for_a_label
    and label.lift < earlier.top()
    and earlier.lift < label.top()
}
