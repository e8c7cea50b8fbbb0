// Quick changes to the speech: briefer words, a clean tablet, or the long speech again.
import icons { Icon }
import widgets/toasts
import ./rules/jury { Hearing }
import ./rules/swaps { swaps_for, with_swap }

pub view Tools(hearing: Hearing, long_speech: Str, on.write: Text) {
  live offered = swaps_for(hearing)

  action start_from(text: Text, notice: Text) {
    overlap if running

    before = copy hearing.speech
    on.write(text)
    Window.focus("speech")
    if await toasts.show_with_button(notice, "Undo") { await on.write(before) }
  }

  <section class="tools" tabindex="-1">
    <header>
      <h3>"Briefer words"</h3>
      <button
        class="ghost small"
        disabled={hearing.speech.is_empty()}
        on.click={start_from("", "The tablet is wiped.")}
      >
        <Icon name={icons.eraser}/>
        "Wipe"
      </button>
      <button
        class="ghost small"
        disabled={hearing.speech == long_speech}
        on.click={start_from(long_speech, "The long speech is back.")}
      >
        <Icon name={icons.rotate_ccw}/>
        "Start over"
      </button>
    </header>
    <div class="swaps">
      for swap in @offered {
        <button class="swap" on.click={on.write(with_swap(hearing, swap))}>
          <span>"{swap.typed} → " <strong>{swap.briefer}</strong></span>
          <small>" −{swap.saving}"</small>
        </button>
      }
      if @offered.is_empty() {
        <p>"None of the nouns or verbs on your tablet has a briefer form."</p>
      }
    </div>
  </section>
}
