// The tablet that the player writes on. The field's own text is invisible, and a marked-up copy
// shows through from behind it.
import ./rules/markup { Piece, place_labels }

const longest_speech = 1000

pub view Tablet(speech: Str, pieces: [Piece], is_delivering: Bool, on.write: Text) {
  live labels = place_labels(pieces)
  live rows = @labels.map((_, label) => label.top()).max() else 1

  <div class="tablet" class.delivering={is_delivering} style.--rows={@rows}>
    <div class="marked" aria-hidden="true">
      for index, piece in pieces key index {
        <span class={piece.mark.name} class.dry={piece.is_dry}>
          if @labels.get(index) is some(label) {
            <small class.group={label.rows > 1} style.--lift={label.lift}>
              {piece.means.map(thing => thing.label).join(",\n")}
            </small>
          }
          {piece.text}
        </span>
      }
    </div>
    <textarea
      id="speech"
      aria-label="Your speech"
      placeholder="Tell the jury what happened…"
      maxlength={longest_speech}
      spellcheck="false"
      autocomplete="off"
      value={speech}
      on.input={on.write(value)}
    ></textarea>
  </div>
}
