import ./jury { hear }
import ./water { drops }

test "a pronoun that the water runs out in is cut in two, and labeled once" {
  expect mark_up(hear("Kleon hit him."), 9)[4..] == [
    Piece { text: "h", mark: :pronoun, means: [:kleon] },
    Piece { text: "im", mark: :pronoun, is_dry: true },
    Piece { text: ".", is_dry: true },
  ]
}

test "every unknown word is marked, even after the jury is lost" {
  pieces = mark_up(hear("Alas, zig zag"), 99).filter(piece => piece.mark != :plain)
  expect pieces.map(piece => "{piece.text} {piece.mark.name}")
    == ["Alas flourish", "zig muddle", "zag muddle"]
}

test "the pieces make up the speech, and the wet ones use up the water" (speech: Text, water: u8) {
  pieces = mark_up(hear(speech), water)
  expect pieces.map(piece => piece.text).join("") == speech
  wet_letters = pieces.sum(piece => if piece.is_dry { 0 } else { drops(piece.text) })
  expect wet_letters == min(Int(water), drops(speech))
}

fn raised_in(speech: Str) -> List<Text> {
  pieces = mark_up(hear("Doris saw a jar. {speech}"), 99)
  place_labels(pieces).filter((_, label) => label.lift > 0).keys().map(index => pieces[index].text)
}

test "a label is raised only if the one before is close by, and isn't raised itself" {
  expect raised_in("It hit it, bit her.") == []
  expect raised_in("I gave her it. She saw me.") == ["it"]
  expect raised_in("I gave her it. It, she and I saw me.") == ["it", "she"]
}

test "a label clears every row of the groups that are close by" {
  pieces =
    mark_up(hear("Kleon and Doris saw Myrto, a dog and me. I gave them us it. We hit it."), 99)
  expect place_labels(pieces)
      .map((index, label) => "{pieces[index].text} {label.lift}-{label.top()}")
    == ["them 0-2", "us 2-5", "it 0-1", "We 1-4", "it 0-1"]
}
