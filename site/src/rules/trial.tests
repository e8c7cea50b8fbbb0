import ./facts { fact }

const theft: List<Fact> = [fact(:kleon, :steal, :goat)]

test "only a speech that wins can size a pot" {
  expect Trial.checking("Kleon took my goat.", theft, 5)?.pot == some(20)
  expect Trial.checking("He took my goat.", theft, 5) is none
  expect Trial.checking("Timon took my goat.", theft, 200) is none
}

test "wreaths are for fitting the pot, for saving half the spare water, and for saving it all" {
  trial = Trial.checking("Kleon took my goat.", theft, 5) else panic("that speech wins")
  expect [21, 20, 18, 17, 16, 15, 14].map(spent => trial.wreaths_for(spent))
    == [0, 1, 1, 2, 2, 3, 3]
}
