import ./rules/jury { hear }
import ./rules/markup { mark_up }

const wrapped = Measurement { is_wrapped: true }

test "a piece that's cut keeps its mark throughout, and is labeled once" {
  measurements = Map.of([10, 11], at => (at, wrapped))
  expect cut_into_runs(mark_up(hear("Κ, Kleon, him"), 0), measurements)[5..] == [
    Run { piece: Piece { text: " ", is_dry: true }, measurement: Measurement {} },
    Run {
      piece: Piece { text: "h", mark: :pronoun, means: [:kleon], is_dry: true },
      measurement: wrapped,
    },
    Run { piece: Piece { text: "im", mark: :pronoun, is_dry: true }, measurement: wrapped },
  ]
}

// The measurements can be left over from another speech, until the ruler has been read again.
test "whatever the measurements, the runs make up the speech, and each measurement begins one" (
  speech: Text,
  positions: List<u8>,
) {
  measurements = Map.of(positions, at => (Int(at), wrapped))
  runs = cut_into_runs(mark_up(hear(speech), 9), measurements)
  expect runs.map(run => run.piece.text).join("") == speech
  var at = 0, wraps = List<Int>()
  for run in runs {
    if run.measurement.is_wrapped { wraps.push(at) }
    at += run.piece.text.char_count()
  }

  expect wraps == measurements.keys().filter(it => it < at).sorted()
}
