import ./docket { story_cases }
import ./english
import ./facts { capitalized }

fn after_first_swap(speech: Str) -> Text {
  hearing = hear(speech)
  with_swap(hearing, swaps_for(hearing)[0])
}

expect swaps_for(hear("Kleon took my goat. It bit me. I hit him.")) == []
expect after_first_swap("My Nanny-Goat bit my nanny  goat!") == "My goat bit my goat!"
expect after_first_swap("Your humble petitioner hit your humble petitioner.") == "I hit me."

test "a swap saves what it says, and changes nothing that the jury believes" {
  hearing = hear(each(story_cases()).long_speech)
  for swap in swaps_for(hearing) {
    swapped = hear(with_swap(hearing, swap))
    expect swapped.beliefs() == hearing.beliefs() and swapped.muddles == []
    expect 0 < swap.saving == drops(hearing.speech) - drops(swapped.speech)
  }
}

test "a swap doesn't leave bad English behind" {
  expect after_first_swap("I broke an amphora.") == "I broke a jar."
}

test "the speaker isn't made “I” where the jury can't tell that from “me”" {
  expect swaps_for(hear("Kleon nicked your humble petitioner.")) == []
}

test "nor where “I” would turn him from a target into the next doer" {
  expect after_first_swap("Kleon hit Doris and your humble petitioner then took a jar.")
    == "Kleon hit Doris and me then took a jar."
  expect after_first_swap("Kleon hit Doris, and your humble petitioner then took a jar.")
    == "Kleon hit Doris, and I then took a jar."
}

fn with_every_swap(speech: Str) -> Text {
  var swapped: Text = speech
  while swaps_for(hear(swapped)).first() is some(swap) {
    briefer = with_swap(hear(swapped), swap)
    expect 0 < swap.saving == drops(swapped) - drops(briefer)
    swapped = briefer
  }

  swapped
}

fn with_a(noun: Str) -> Text {
  if "aeiou".contains(noun[..1]) { "an {noun}" } else { "a {noun}" }
}

test "“a” or “an” still suits whichever word follows it" {
  for (name, thing) in english.names.filter(it => it.1.can_take_a()) {
    briefest = names_for(thing).min_by(it => drops(it)) else panic("everything has a name")
    for lead in ["", "enormous ", "priceless "] {
      expect with_every_swap("I saw {with_a(lead + name)}.") == "I saw {with_a(lead + briefest)}."
      expect with_every_swap("{capitalized(with_a(lead + name))} hit me.")
        == "{capitalized(with_a(lead + briefest))} hit me."
    }
  }
}
