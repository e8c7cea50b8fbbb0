part of markup

// A new piece begins where the text so far ends, and moves none of the others.
proof fn adding_a_piece(pieces: [Piece], piece: Piece, dry_from: Int) {
  spec longer = pieces + [piece]
  spec from = joined(pieces).size
  claim joined(longer) == joined(pieces) + piece.text.bytes
  claim if runs_dry_at(pieces, dry_from)
      and (if piece.is_dry { dry_from <= from } else { from + piece.text.size <= dry_from }) {
    runs_dry_at(longer, dry_from)
  }

  claim every byte: Int {
    every thing: Thing {
      has_label(longer, byte, thing)
        == (has_label(pieces, byte, thing) or (byte == from and piece.means.has(thing)))
    }
  }

  prove start_of(longer, pieces.size) == from and longer[pieces.size] == piece
  prove every index in 0..pieces.size {
    start_of(longer, index) == start_of(pieces, index) and longer[index] == pieces[index]
  } by {
    prove longer[..index] == pieces[..index]
  }
}
