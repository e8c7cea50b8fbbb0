import ./docket { story_cases }

fn after_first_swap(speech: Str) -> Text {
  hearing = hear(speech)
  with_swap(hearing, swaps_for(hearing)[0])
}

expect swaps_for(hear("Kleon took my goat. It bit me. I hit him.")) == []
expect after_first_swap("My Nanny-Goat bit my nanny  goat!") == "My goat bit my goat!"
expect after_first_swap("Your humble petitioner hit your humble petitioner.") == "I hit me."

test "a swap saves what it says, and changes nothing that the jury believes" {
  hearing = hear(each(story_cases()).long_speech)
  for swap in swaps_for(hearing) {
    swapped = hear(with_swap(hearing, swap))
    expect swapped.beliefs() == hearing.beliefs() and swapped.muddles == []
    expect 0 < swap.saving == drops(hearing.speech) - drops(swapped.speech)
  }
}

test "a swap doesn't leave bad English behind" {
  expect after_first_swap("I broke an amphora.") == "I broke a jar."
}

test "the speaker isn't made “I” where the jury can't tell that from “me”" {
  expect swaps_for(hear("Kleon nicked your humble petitioner.")) == []
}
