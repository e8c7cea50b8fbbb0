// The player's progress, in the browser's storage.
import storage
import ./rules/cases { Case }
import ./rules/jury { Hearing }
import ./rules/progress { Progress }

live slot = storage.slot("progress", Progress {})

pub live progress = @slot.value

// This tab has its own copy, so that writing still works when saving doesn't, and so that another
// tab can't change a speech under the player's hands.
pub var drafts = @slot.value.drafts

pub fn keep_draft(title: Str, speech: Str) {
  @drafts[title] = speech
  @slot.change(it => it.record_draft(title, speech))
}

pub fn keep_verdict(case: Case, hearing: Hearing) {
  @slot.change(it => it.record_verdict(case, hearing))
}
