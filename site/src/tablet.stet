// The tablet that the player writes on. The field's own text is invisible, and a marked-up copy
// shows through from behind it.
import browser
import ./ruler { Measurement, cut_into_runs, measure }
import ./rules/markup { Piece, place_labels }

const longest_speech = 1000

pub view Tablet(speech: Str, pieces: [Piece], is_delivering: Bool, on.write: Text) {
  var measurements = Map<Int, Measurement>()
  live runs = cut_into_runs(pieces, @measurements)
  live labels = place_labels(@runs.map(run => run.piece))
  live rows = @labels.map((_, label) => label.top()).max() else 1

  // This measures before the element is first painted, and whenever its size changes.
  fn watch(element: HTMLElement) {
    ResizeObserver(_ => @measurements = measure(document.element("div#ruler"))).observe(element)
  }

  <div class="tablet" class.delivering={is_delivering} style.--rows={@rows}>
    <div class="twin">
      <div id="ruler" on.mount={watch(element)}>{speech}</div>
      // The ruler can keep its size through a change of speech, font or density, but this can't.
      <div class="unwrapped" key={speech} on.mount={watch(element)}>{speech}</div>
    </div>
    <div class="marked" aria-hidden="true">
      // Chromium can misjoin letters in a span whose text is edited, so new text gets a new span.
      for index, run in @runs key (index, run.piece.text) {
        piece = run.piece
        if run.measurement.is_wrapped { <span class="wrap"></span> }
        <span
          class={piece.mark.name}
          class.dry={piece.is_dry}
          style.padding-left="{run.measurement.tab_width}px"
        >
          if @labels.get(index) is some(label) {
            <small class.group={label.rows > 1} style.--lift={label.lift}>
              {piece.means.map(thing => thing.label).join(",\n")}
            </small>
          }
          {piece.text}
        </span>
      }
    </div>
    <textarea
      id="speech"
      aria-label="Your speech"
      placeholder="Tell the jury what happened…"
      maxlength={longest_speech}
      spellcheck="false"
      autocomplete="off"
      value={speech}
      on.input={on.write(value)}
    ></textarea>
  </div>
}
