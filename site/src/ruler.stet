// Keeps the tablet's marked-up copy in line with its field.
//
// A browser rounds up the width of each span. So left to itself, the copy would sometimes wrap a
// word sooner than the field does, or carry a tab on to the next stop. It's told both instead. A
// field can't be measured, so they're read from a ruler, a hidden twin with its text in one piece.
import browser
import ./rules/markup { Piece }

// How the field sets a character that it has wrapped to a new line, or that's a tab.
pub data Setting { is_wrapped: Bool = false, tab_width: F64 = 0.0 }

// The settings go by the character's position in the text, counting from 0.
pub fn read_settings(ruler: HTMLElement) -> Map<Int, Setting> {
  text = ruler.first_child else return Map()
  range = document.create_range()
  var settings = Map<Int, Setting>(), units = 0, line_bottom: F64? = none
  for at, character in (text.text_content else "").char_list() {
    range.set_start(text, units)
    units += "{character}".utf16_size()
    range.set_end(text, units)
    if range.get_client_rects().last() is some(box) {
      is_wrapped = line_bottom is some(bottom) and box.y + box.height / 2.0 > bottom
      tab_width = if character == '\t' { box.width } else { 0.0 }
      if is_wrapped or character == '\t' { settings[at] = Setting { is_wrapped, tab_width } }
      line_bottom = box.bottom
    }

    if character == '\n' { line_bottom = none }
  }

  settings
}

// A piece, or a part of one, with the setting of its first character.
pub data Run { piece: Piece, setting: Setting }

// Each character that has a setting begins a run. Only a piece's first run keeps its label.
pub fn cut_into_runs(pieces: [Piece], settings: Map<Int, Setting>) -> List<Run> {
  var runs = List<Run>(), at = 0
  for piece in pieces {
    for index, character in piece.text.char_list() {
      if index == 0 {
        runs.push(Run {
          piece: Piece { ..piece, text: "" },
          setting: settings.get(at) else Setting {},
        })
      } else if settings.get(at) is some(setting) {
        runs.push(Run { piece: Piece { ..piece, text: "", means: [] }, setting })
      }

      runs[runs.size - 1].piece.text.push_char(character)
      at += 1
    }
  }

  runs
}
