// Keeps the tablet's marked-up copy in line with its field.
//
// A browser rounds up the width of each span. So left to itself, the copy would sometimes wrap a
// word sooner than the field does, or carry a tab on to the next stop. It's told both instead. A
// field can't be measured, so they're read from a ruler, a hidden twin with its text in one piece.
import browser
import ./rules/markup { Piece }

// How the field lays out a character that it has wrapped to a new line, or that's a tab.
pub data Measurement { is_wrapped: Bool = false, tab_width: F64 = 0.0 }

// The measurements go by the character's position in the text, counting from 0.
pub fn measure(ruler: HTMLElement) -> Map<Int, Measurement> {
  text = ruler.first_child else return Map()
  range = document.create_range()
  var measurements = Map<Int, Measurement>(), units = 0, line_bottom: F64? = none
  for at, character in (text.text_content else "").char_list() {
    range.set_start(text, units)
    units += "{character}".utf16_size()
    range.set_end(text, units)
    if range.get_client_rects().last() is some(box) {
      is_wrapped = line_bottom is some(bottom) and box.y + box.height / 2.0 > bottom
      tab_width = if character == '\t' { box.width } else { 0.0 }
      if is_wrapped or character == '\t' {
        measurements[at] = Measurement { is_wrapped, tab_width }
      }

      line_bottom = box.bottom
    }

    if character == '\n' { line_bottom = none }
  }

  measurements
}

// A piece, or a part of one, with the measurement of its first character.
pub data Run { piece: Piece, measurement: Measurement }

// Each character that has a measurement begins a run. Only a piece's first run keeps its label.
pub fn cut_into_runs(pieces: [Piece], measurements: Map<Int, Measurement>) -> List<Run> {
  var runs = List<Run>(), at = 0
  for piece in pieces {
    for index, character in piece.text.char_list() {
      if index == 0 {
        runs.push(Run {
          piece: Piece { ..piece, text: "" },
          measurement: measurements.get(at) else Measurement {},
        })
      } else if measurements.get(at) is some(measurement) {
        runs.push(Run { piece: Piece { ..piece, text: "", means: [] }, measurement })
      }

      runs[runs.size - 1].piece.text.push_char(character)
      at += 1
    }
  }

  runs
}
