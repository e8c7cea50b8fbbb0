// The player's progress, in the browser's storage.
import storage
import widgets/toasts
import ./rules/cases { Case }
import ./rules/jury { Hearing }
import ./rules/progress { Progress }

live slot = storage.slot("progress", Progress())

pub live progress = @slot.value

// This tab has its own copy, so that another tab can't change a speech under the player's hands.
var drafts = @slot.value.drafts

pub fn draft(case: Case) -> Text { @drafts.get(case.title) else case.long_speech }

// Takes up the latest draft, which may be another tab's.
pub fn catch_up(case: Case) {
  if @slot.value.drafts.get(case.title) is some(latest) { @drafts[case.title] = latest }
}

// This is for editing the draft that's on the tablet.
pub fn keep_draft(case: Case, speech: Str) {
  shown = draft(case)
  latest = @slot.value.drafts.get(case.title) else shown
  if latest != shown and latest != speech {
    // The player didn't ask for this, so the notice stays until it's answered.
    offer_back(case, latest, "That replaced a draft from another tab.", duration: 0s)
  }

  @drafts[case.title] = speech
  @slot.change(it => it.record_draft(case.title, speech))
}

// This is for putting another speech in its place.
pub fn replace_draft(case: Case, speech: Str, notice: Str) {
  shown = draft(case)
  keep_draft(case, speech)
  offer_back(case, shown, notice)
}

action offer_back(case: Case, lost: Text, notice: Text, duration: Duration = 10s) {
  overlap if running

  if lost.is_empty() { return }
  if await toasts.show_with_button(notice, "Undo", duration: duration) {
    replace_draft(case, lost, "The earlier draft is back.")
  }
}

pub fn keep_verdict(case: Case, hearing: Hearing) {
  @slot.change(it => it.record_verdict(case, hearing))
}
