// Quick changes to the speech: briefer words, a clean tablet, or the long speech again.
import icons { Icon }
import ./rules/cases { Case }
import ./rules/jury { Hearing }
import ./rules/swaps { swaps_for, with_swap }
import ./saved

// Puts this speech on the tablet to be worked on, with a notice that offers the old one back.
pub fn start_from(case: Case, speech: Str, notice: Str) {
  saved.replace_draft(case, speech, notice)
  Window.focus("speech")
}

pub view Tools(case: Case, hearing: Hearing) {
  live offered = swaps_for(hearing)

  <section class="tools" tabindex="-1">
    <header>
      <h3>"Briefer words"</h3>
      <button
        class="ghost small"
        disabled={hearing.speech.is_empty()}
        on.click={start_from(case, "", "The tablet is wiped.")}
      >
        <Icon name={icons.eraser}/>
        "Wipe"
      </button>
      <button
        class="ghost small"
        disabled={hearing.speech == case.long_speech}
        on.click={start_from(case, case.long_speech, "The long speech is back.")}
      >
        <Icon name={icons.rotate_ccw}/>
        "Start over"
      </button>
    </header>
    <div class="swaps">
      for swap in @offered {
        <button class="swap" on.click={saved.keep_draft(case, with_swap(hearing, swap))}>
          <span>"{swap.typed} → " <strong>{swap.briefer}</strong></span>
          <small>" −{swap.saving}"</small>
        </button>
      }
      if @offered.is_empty() {
        <p>"There's no briefer word to offer just now."</p>
      }
    </div>
  </section>
}
