// The ways in which a speech can lose the jury, and what to tell the player about each.
import ./facts { Link }

pub type Trouble =
  | unknown_word
  | nobody_fits
  | wrong_form
  | relative_misused(Misuse)
  | article_missing
  | article_unwanted
  | article_dangling
  | not_mine
  | not_just_any
  | doer_missing
  | verb_missing
  | target_missing
  | link_missing(Link)
  | link_unwanted
  | link_repeated
  | join_missing
  | and_missing
  | and_dangling
  | list_too_long

// The ways to go wrong with "who" or "which", whatever it might stand for.
pub type Misuse = out_of_place | not_only_doer

// `at` is the position of the word where the jury got lost.
pub data Muddle { at: Int, trouble: Trouble }

// `word` is that word as it was typed.
pub table advice(trouble: Trouble, word: Str) -> Text {
  :unknown_word          | _ => "The jury doesn't know the word “{word}”."
  :nobody_fits           | _ => "Nothing that fits “{word}” has been named yet."
  :wrong_form            | _ => "“{word}” is the wrong form here. It's “I hit him”, but “he hit me”."
  :relative_misused(how) | _ => advice_on_relative(how, word)
  :article_missing       | _ => "“{word}” needs a word such as “the” in front of it."
  :article_unwanted      | _ => "“{word}” needs no word such as “the” in front of it."
  :article_dangling      | _ => "“{word}” needs a noun after it."
  :not_mine              | _ => "You can't say “my {word}” of what isn't yours."
  :not_just_any          | _ =>
    "“{word}” can't take “a” or “an” here. They're only for one new thing that isn't yours."
  :doer_missing          | _ => "At “{word}”, the jury is waiting to hear who did it."
  :verb_missing          | _ => "At “{word}”, the jury is waiting to hear what was done."
  :target_missing        | _ => "At “{word}”, the jury is waiting to hear whom, or what."
  :link_missing(link)    | _ => "At “{word}”, the jury is waiting for “{link.word()}” and a name."
  :link_unwanted         | _ => "The jury can't use “{word}” here. Leave that part out."
  :link_repeated         | _ => "Say “{word}” only once for each verb. One can serve a whole list."
  :join_missing          | _ => "“{word}” needs a full stop, a comma or “and” before it."
  :and_missing           | _ => "A list needs an “and” before its last item, “{word}”."
  :and_dangling          | _ => "The jury is waiting for something after “{word}”."
  :list_too_long         | _ => "By “{word}”, the list is too long for the jury to remember."
}

table advice_on_relative(misuse: Misuse, word: Str) -> Text {
  :out_of_place  | _ => "Use “{word}” only straight after a complete clause."
  :not_only_doer | _ => "“{word}” has to be the only doer, so put its verb next."
}
