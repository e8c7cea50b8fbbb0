import ./rules/jury { hear }
import ./rules/markup { mark_up }

const wrapped = Setting { is_wrapped: true }

test "a piece that's cut keeps its mark throughout, and is labeled once" {
  settings = Map.of([10, 11], at => (at, wrapped))
  expect cut_into_runs(mark_up(hear("Κ, Kleon, him"), 0), settings)[5..] == [
    Run { piece: Piece { text: " ", is_dry: true }, setting: Setting {} },
    Run {
      piece: Piece { text: "h", mark: :pronoun, means: [:kleon], is_dry: true },
      setting: wrapped,
    },
    Run { piece: Piece { text: "im", mark: :pronoun, is_dry: true }, setting: wrapped },
  ]
}

// The settings can be left over from another speech, until the ruler has been read again.
test "whatever the settings, the runs make up the speech, and each setting begins one" (
  speech: Text,
  positions: List<u8>,
) {
  settings = Map.of(positions, at => (Int(at), wrapped))
  runs = cut_into_runs(mark_up(hear(speech), 9), settings)
  expect runs.map(run => run.piece.text).join("") == speech
  var at = 0, wraps = List<Int>()
  for run in runs {
    if run.setting.is_wrapped { wraps.push(at) }
    at += run.piece.text.char_count()
  }

  expect wraps == settings.keys().filter(it => it < at).sorted()
}
