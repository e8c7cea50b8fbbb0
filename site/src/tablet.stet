// The tablet that the player writes on. The field's own text is invisible, and a marked-up copy
// shows through from behind it.
import ./rules/markup { Piece, raised_labels }

const longest_speech = 1000

pub view Tablet(speech: Str, pieces: [Piece], is_delivering: Bool, on.write: Text) {
  live raised = raised_labels(pieces)

  <div class="tablet" class.delivering={is_delivering} class.crowded={not @raised.is_empty()}>
    <div class="marked" aria-hidden="true">
      for index, piece in pieces key index {
        <span class={piece.mark.name} class.dry={piece.is_dry}>
          if not piece.means.is_empty() {
            <small class.raised={@raised.has(index)}>{piece.means.map(thing => thing.label).join(", ")}</small>
          }
          {piece.text}
        </span>
      }
    </div>
    <textarea
      id="speech"
      aria-label="Your speech"
      placeholder="Tell the jury what happened…"
      maxlength={longest_speech}
      spellcheck="false"
      autocomplete="off"
      value={speech}
      on.input={on.write(value)}
    ></textarea>
  </div>
}
