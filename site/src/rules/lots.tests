import codec
import sha256
import ./facts { fact }
import ./jury { hear }
import ./scene { jury_size }

test "every lot can be won, and its long speech tells the whole truth but is too long" {
  set_time_limit(120s)
  case = case_for(each(1..=highest_lot))
  expect case.trial.judge(hear(case.trial.checked)).is_won()
  expect case.trial.cracked().judge(hear(case.trial.checked)).is_won()
  verdict = case.trial.judge(hear(case.long_speech))
  expect verdict.untold == [] and verdict.mistaken == [] and not verdict.is_muddled
  expect verdict.drops_left < 0 and 5 <= case.trial.facts.size <= jury_size
}

// People have shared these addresses and saved their bests under these titles, so the answers below
// are from the game as it was first published. If they change, old links lead to other cases.
test "a lot is the same for everyone, and differs from the next" {
  case = case_for(451)
  expect case.title == "Lot 451" and case.trial.pot == 77 and case.trial.par() == 70
  expect case.trial.facts == [
    fact(:doris, :give, :goat, third: :kleon),
    fact(:geese, :chase, :kleon),
    fact(:myrto, :sell, :cloak, third: :kleon),
    fact(:doris, :chase, :kleon),
    fact(:kleon, :sell, :geese, third: :myrto),
  ]

  expect case.long_speech.starts_with("Believe it or not, Doris the cheesemonger handed over my")
  expect case_for(452).trial.facts != case.trial.facts
}

// All that a player is dealt. Lysias may reword his version, so long as it costs the same.
fn dealt(lot: Lot) -> Text {
  case = case_for(lot)
  facts = case.trial.facts.map(told => told.sentence()).join(" ")
  "{case.title}|{case.trial.pot}|{case.trial.par()}|{facts}|{case.long_speech}\n"
}

const lots_in_a_batch = 111

const published_digests: List<Text> = [
  "3b8d0a4c39457967",
  "ef6c25bab5254925",
  "6b87dc7c27bd4633",
  "3b9fa112ec133989",
  "5489bc223df0f5a8",
  "0af3ac2c976bbf01",
  "c649104e5dc58ffd",
  "2bd8c2192c716a1c",
  "e9983a643cba8a5c",
]

fn digest_of(batch: Int) -> Text {
  lots = List.filled_by(lots_in_a_batch, index => dealt(batch * lots_in_a_batch + index + 1))
  codec.hex(sha256.sha256(lots.join("")))[..16]
}

test "every lot still has the facts, the pot and the long speech that it was published with" {
  set_time_limit(120s)
  batch = each(0..published_digests.size)
  expect digest_of(batch) == published_digests[batch]
}

expect published_digests.size * lots_in_a_batch == highest_lot

test "any lot can be drawn from the story, and any other from a lot" {
  expect lots_to_draw(none).has(999) and lots_to_draw(none).size == 999
  expect not lots_to_draw(451).has(451) and lots_to_draw(451).size == 998
}
