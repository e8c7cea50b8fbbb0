// The player's progress, in the browser's storage.
import storage
import ./rules/progress { Progress }

live slot = storage.slot("progress", Progress {})

pub live progress = @slot.value

// This tab has its own copy, so that writing still works when saving doesn't, and so that another
// tab can't change a speech under the player's hands.
pub var drafts = @slot.value.drafts

pub fn keep_draft(title: Str, speech: Str) {
  @drafts[title] = speech
  @slot.change(it => it.drafts[title] = speech)
}

pub fn keep_win(title: Str, spent: Int) { @slot.change(it => it.record_win(title, spent)) }
