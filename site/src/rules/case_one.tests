// Speeches that tell the whole truth in case 1, each named for what it costs. The sound pot holds
// 43 drops and the cracked one 39. A win earns two wreaths at 38, and three at 33.
import ./docket { story_cases }
import ./jury { hear }
import ./water { drops }

pub const at_33 = "Doris saw Kleon. He took my goat. It bit him."
pub const at_34 = "Kleon took my goat, it bit him. Doris saw him."
pub const at_34_with_stops = "Kleon took my goat. Doris saw him. It bit him."
pub const at_34_untidy = "  KLEON took my goat —\nit bit him!\tDoris saw “him”…\n"
pub const at_35 = "Kleon stole my goat, it bit him. Doris saw him."
pub const at_38 = "Kleon took my goat. Doris saw Kleon. It bit Kleon."
pub const at_39 = "Kleon stole my goat. Doris saw Kleon. It bit Kleon."
pub const at_40 = "Kleon took my goat. Doris saw Kleon. My goat bit him."
pub const at_41 = "Kleon stole my goat. My goat bit Kleon. Doris saw him."
pub const at_43 = "Kleon stole my goat. Doris saw Kleon. My goat bit Kleon."

test "each speech wins case 1, and costs what its name says" {
  speeches = [
    at_33,
    at_34,
    at_34_with_stops,
    at_34_untidy,
    at_35,
    at_38,
    at_39,
    at_40,
    at_41,
    at_43,
  ]
  expect speeches.map(speech => drops(speech)) == [33, 34, 34, 34, 35, 38, 39, 40, 41, 43]
  for speech in speeches { expect story_cases()[0].trial.judge(hear(speech)).is_won() }
}
