// How a speech is marked up on the player's tablet.
import ./facts { Thing }
import ./jury { Hearing }
import ./pronouns { referent }
import ./water { said_with }

pub type Mark = plain | flourish | pronoun | muddle

// A stretch of the speech. It's dry if the water wouldn't last until it was said, and `means` is
// what the jury takes a pronoun to be.
pub data Piece { text: Text, mark: Mark = :plain, means: Thing? = none, is_dry: Bool = false }

// The pieces add up to the whole speech, spaces and all.
pub fn mark_up(hearing: Hearing, water: Int) -> List<Piece> {
  speech = hearing.speech
  dry_from = said_with(speech, water).size
  var pieces = List<Piece>(), end = 0
  for at, word in hearing.words {
    add(edit pieces, Piece { text: speech[end..word.from] }, dry_from - end)
    add(edit pieces, piece_for(hearing, at), dry_from - word.from)
    end = word.to
  }

  add(edit pieces, Piece { text: speech[end..] }, dry_from - end)
  pieces
}

fn piece_for(hearing: Hearing, at: Int) -> Piece {
  text = hearing.typed(at)
  meaning = hearing.words[at].meaning
  means = if meaning is :pronoun(_) { referent(hearing.words, at) } else { none }
  is_muddle = meaning is :unknown or hearing.muddles.any(muddle => muddle.at == at)
  mark: Mark = match meaning {
    _ if is_muddle => :muddle
    :pronoun(_) => :pronoun
    :flourish => :flourish
    else => :plain
  }

  Piece { text, mark, means }
}

// The water lasts for the first `wet_bytes` of the piece, so it may have to be cut in two.
fn add(edit pieces: List<Piece>, piece: Piece, wet_bytes: Int) {
  cut = wet_bytes.clamp(0, piece.text.size)
  if cut > 0 { pieces.push(Piece { ..piece, text: piece.text[..cut] }) }
  if cut < piece.text.size {
    means = if cut == 0 { piece.means } else { none }
    pieces.push(Piece { text: piece.text[cut..], mark: piece.mark, means, is_dry: true })
  }
}
