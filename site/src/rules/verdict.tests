import ./facts { fact }
import ./jury { hear }

const theft = fact(:kleon, :steal, :goat)
const bite = fact(:goat, :bite, :kleon)

fn verdict_on(speech: Str, pot: Size) -> Verdict { judge(hear(speech), [theft, bite], pot) }

test "a speech may use the last drop, but not one more" {
  expect verdict_on("Kleon took my goat. It bit him.", 23).is_won()
  late = verdict_on("Kleon took my goat. It bit him.", 22)
  expect not late.is_won() and late.drops_left == -1
}

test "facts can come in any order, and more than once" {
  expect verdict_on("My goat bit Kleon. He took it, stole it.", 99).is_won()
}

test "every fact has to be told" {
  expect not verdict_on("", 99).is_won()
  expect verdict_on("Kleon took my goat.", 99).untold == [bite]
}

test "a false belief loses, even beside the whole truth" {
  verdict = verdict_on("Kleon took my goat. It bit him. It bit it.", 99)
  expect not verdict.is_won() and verdict.untold == []
  expect verdict.mistaken == [fact(:goat, :bite, :goat)]
}

test "so does a muddle" {
  expect not verdict_on("Kleon took my goat. It bit him. Zonk.", 99).is_won()
}

test "a pronoun that stands for nothing loses, in any role, even beside the whole truth" {
  stray = each("She hit me.", "I hit them.", "I sold it to her.", "Kleon and she took it.")
  verdict = verdict_on("Kleon took my goat. It bit him. {stray}", 99)
  expect verdict.untold == [] and verdict.mistaken == [] and not verdict.is_won()
}
