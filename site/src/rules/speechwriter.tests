import ./facts { Deed, fact }
import ./trial { Trial }

expect write_briefly([fact(:kleon, :steal, :goat)]) == "Kleon took my goat."
expect write_briefly([fact(:dog, :chase, :speaker)]) == "I fled a dog."

test "he joins clauses, and orders them so that his pronouns hold" {
  facts = [fact(:kleon, :hit, :goat), fact(:kleon, :smash, :jar), fact(:kleon, :ride, :goat)]
  speech = write_briefly(facts)
  expect drops(speech) == drops("Kleon hit my goat, rode it, broke a jar.")
}

test "the jury accepts what he writes, however strange the case" (
  picks: [(Thing, Deed, Thing, Thing); 4],
) {
  facts = picks.map(((doer, deed, target, third)) => {
    fact(doer, deed, target, third: deed.link.map(_ => third))
  })

  expect Trial.checking(write_briefly(facts), facts, 0) is not none
}
