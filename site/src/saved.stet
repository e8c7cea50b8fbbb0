// The player's progress, in the browser's storage.
import storage
import ./rules/progress { Progress }

live slot = storage.slot("progress", Progress {})

pub live progress = @slot.value

pub fn keep_draft(title: Str, speech: Str) { @slot.change(it => it.drafts[title] = speech) }
pub fn keep_win(title: Str, spent: Int) { @slot.change(it => it.record_win(title, spent)) }
