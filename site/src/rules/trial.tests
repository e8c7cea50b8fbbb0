import ./facts { fact }

const theft: List<Fact> = [fact(:kleon, :steal, :goat)]

test "only a speech that wins can size a pot" {
  expect Trial.checking("Kleon took my goat.", theft, 5)?.pot == some(20)
  expect Trial.checking("He took my goat.", theft, 5) is none
  expect Trial.checking("Timon took my goat.", theft, 200) is none
}

test "wreaths are for fitting the pot, for saving half the spare water, and for saving it all" {
  trial = Trial.checking("Kleon took my goat.", theft, 5) else panic("that speech wins")
  expect [21, 20, 18, 17, 16, 15, 14].map(spent => trial.wreaths_for(spent))
    == [0, 1, 1, 2, 2, 3, 3]
}

fn cracked_with(spare: u8) -> Trial {
  (Trial.checking("Kleon took my goat.", theft, spare) else panic("that speech wins")).cracked()
}

test "a crack loses a tenth, rounded down, but leaves the 15 drops that were checked" {
  spares: List<u8> = [0, 1, 4, 5, 14, 15, 255]
  expect spares.map(spare => cracked_with(spare).sound_pot) == [15, 16, 19, 20, 29, 30, 270]
  expect spares.map(spare => cracked_with(spare).pot) == [15, 15, 18, 18, 27, 27, 243]
  expect cracked_with(15).cracked() == cracked_with(15)
}

test "a crack lowers the limits that are above its water, and no cost's wreaths" {
  expect cracked_with(5).wreath_limits() == [18, 17, 15]
  expect cracked_with(2).wreath_limits() == [16, 16, 15]
  expect [21, 20, 18, 17, 16, 15].map(spent => cracked_with(5).wreaths_for(spent))
    == [0, 1, 1, 2, 2, 3]
}
