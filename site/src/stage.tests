import test_tabs { BrowserTab, TestColor, css, wait }
import ./art/layout { Layout }
import ./helpers { open_court, thoughts }
import ./rules/case_one { at_39 }
import ./rules/facts { Thing }

with test_tabs

const water_blue = TestColor { r: 76, g: 201, b: 212, a: 255 }

// The color at a point that's given in the picture's own units.
fn paint_at(tab: BrowserTab, x: F64, y: F64) -> TestColor {
  width = tab.bounding_box(css("canvas")).width
  scale = width / Layout.for_screen(width).width
  tab.color_at(css("canvas"), x * scale, y * scale)
}

// Looks at the upper pot a tenth, three tenths and so on of the way up, and counts the wet places.
fn fifths_of_water(tab: BrowserTab) -> Int {
  wait(2s)
  [0.1, 0.3, 0.5, 0.7, 0.9].count(part => paint_at(tab, 108.0, 224.0 - 118.0 * part) == water_blue)
}

test "the pot shows how much water the speech would leave" {
  tab = open_court()
  expect fifths_of_water(tab) == 0
  expect tab.name_of(css("canvas")) == "The court and its water clock: 126 drops short"
  tab.type("Your speech", "")
  expect fifths_of_water(tab) == 5

  // This leaves 26 of the 43 drops.
  tab.type("Your speech", "Kleon stole the goat.")
  expect fifths_of_water(tab) == 3
  expect tab.name_of(css("canvas")) == "The court and its water clock: 26 drops left"
}

const bare_clay = TestColor { r: 221, g: 138, b: 74, a: 255 }

test "only a cracked pot has a crack, be it empty or full, on a phone too" {
  set_time_limit(120s)
  (width, x, y) = each((1280, 142.0, 122.5), (390, 99.0, 530.0))
  tab = open_court("/?lot=11&pot=cracked")
  tab.resize(width, 800)
  wait(2s)
  expect paint_at(tab, x, y) == bare_clay
  tab.type("Your speech", "")
  wait(2s)
  expect paint_at(tab, x, y) == bare_clay
  expect tab.name_of(css("canvas")) == "The court and its cracked water clock: 70 drops left"
  switch = tab.bounding_box("Cracked pot")
  expect switch.x >= 0.0 and switch.width >= 24.0 and switch.x + switch.width <= F64(width)
  tab.click("Cracked pot")
  wait(500ms)
  expect paint_at(tab, x, y) == water_blue
  expect tab.name_of(css("canvas")) == "The court and its water clock: 77 drops left"
}

test "a speech that leaves a little in the sound pot drains the cracked one" {
  tab = open_court()
  tab.type("Your speech", at_39)
  wait(2s)
  expect paint_at(tab, 108.0, 220.5) == water_blue
  tab.click("Cracked pot")
  wait(1s)
  expect paint_at(tab, 108.0, 220.5) != water_blue
}

test "all eight jurors are on their benches" {
  tab = open_court()
  wait(1s)
  stone = TestColor { r: 248, g: 238, b: 216, a: 255 }
  for x in [412.0, 612.0, 812.0, 1012.0] {
    for y in [238.0, 460.0] { expect paint_at(tab, x, y) == stone }
  }
}

const kleon_red = TestColor { r: 165, g: 42, b: 34, a: 255 }
const timon_gray = TestColor { r: 124, g: 135, b: 145, a: 255 }
const tag_teal = TestColor { r: 11, g: 102, b: 112, a: 255 }

// These look at the robe of whoever is seen in the second juror's bubble, and just over his head.
fn robe_of_the_seen(tab: BrowserTab) -> TestColor { paint_at(tab, 625.0, 109.0) }
fn is_the_seen_tagged(tab: BrowserTab) -> Bool { paint_at(tab, 608.5, 41.0) == tag_teal }

test "a juror draws whoever a pronoun means, and hangs the pronoun over him" {
  tab = open_court()
  tab.type("Your speech", "Timon hit Kleon. Doris saw him.")
  wait(1s)
  expect robe_of_the_seen(tab) == kleon_red and is_the_seen_tagged(tab)
  tab.type("Your speech", "Kleon hit Timon. Doris saw him.")
  wait(1s)
  expect robe_of_the_seen(tab) == timon_gray and is_the_seen_tagged(tab)
  tab.type("Your speech", "Kleon hit Timon. Doris saw Kleon.")
  wait(1s)
  expect robe_of_the_seen(tab) == kleon_red and not is_the_seen_tagged(tab)
}

test "a true thought is ivory, a false one is pink, and an idle juror has none" {
  tab = open_court()
  tab.type("Your speech", "Doris saw Kleon. He saw her.")
  wait(1s)
  expect [380.0, 580.0, 780.0].map(x => paint_at(tab, x, 36.0)) == [
    TestColor { r: 248, g: 238, b: 216, a: 255 },
    TestColor { r: 251, g: 213, b: 198, a: 255 },
    TestColor { r: 221, g: 138, b: 74, a: 255 },
  ]

  expect thoughts(tab)
    == ["Doris saw Kleon", "Kleon saw Doris, “he” = Kleon, “her” = Doris (wrong)"]
}

// The colors along a line through the first juror's bubble.
fn first_play(tab: BrowserTab) -> List<TestColor> {
  [330.0, 355.0, 380.0, 405.0, 430.0].map(x => paint_at(tab, x, 105.0))
}

test "the jurors' plays move, unless the player has asked for less motion" {
  tab = open_court()
  wait(750ms)
  early = first_play(tab)
  wait(1500ms)
  expect first_play(tab) != early
  tab.set_reduced_motion(true)
  wait(750ms)
  still = first_play(tab)
  wait(1500ms)
  expect first_play(tab) == still
}

test "what leaves the upper pot is in the lower one" {
  tab = open_court()
  wait(2s)
  expect paint_at(tab, 217.0, 404.0) == water_blue
  tab.type("Your speech", "")
  wait(2s)
  expect paint_at(tab, 217.0, 452.0) != water_blue
}

test "a third party is drawn in its own place" {
  tab = open_court()
  tab.set_reduced_motion(true)
  tab.type("Your speech", "Kleon gave my figs to Timon.")
  wait(1s)
  expect paint_at(tab, 315.5, 109.0) == kleon_red and paint_at(tab, 444.5, 109.0) == timon_gray
}

fn still_court() -> BrowserTab {
  tab = open_court()
  tab.set_reduced_motion(true)
  tab
}

fn picture(tab: BrowserTab, speech: Str) {
  tab.type("Your speech", speech)
  wait(500ms)
}

// A point of each figure, in the figure's own units, where no other figure has that color.
table telltale(thing: Thing) -> (F64, F64, Str) {
  :speaker => (0.0, -35.0, "5d7a2a")
  :kleon   => (8.0, -70.0, "c2421f")
  :timon   => (0.0, -35.0, "7c8791")
  :doris   => (0.0, -35.0, "e9a521")
  :myrto   => (0.0, -35.0, "7b3f8c")
  :guards  => (11.0, -90.0, "33589c")
  :goat    => (-6.0, -38.0, "f8eed8")
  :dog     => (24.0, -33.7, "f0c04f")
  :mule    => (43.0, -49.0, "f8eed8")
  :geese   => (10.0, -26.0, "ffffff")
  :figs    => (16.0, -9.0, "6d3370")
  :cheese  => (8.0, -30.0, "f9dc7e")
  :jar     => (0.0, -15.0, "c9642a")
  :cloak   => (0.0, -16.0, "33589c")
  :lyre    => (0.0, -5.0, "8a4b22")
  :cart    => (-24.0, -44.0, "8a4b22")
  :coins   => (19.0, -14.0, "e4e9ec")
}

// Whether this is who's seen in the second juror's bubble.
fn is_the_seen(tab: BrowserTab, thing: Thing) -> Bool {
  (x, y, hex) = telltale(thing)
  color = paint_at(tab, 625.0 - 0.76 * x, 136.0 + 0.76 * y)
  [color.r, color.g, color.b].map(part => part.hex(2)).join("") == hex
}

test "everything that a pronoun can mean is drawn as itself, and as nothing else" {
  set_time_limit(120s)
  tab = still_court()

  // Some of the telltales are thin lines, which would be blurred on a coarser screen.
  tab.resize(1280, 800, pixel_ratio: 2.0)
  for thing in Thing.all {
    pronoun = match thing.gender {
      :first_person => "me"
      :male => "him"
      :female => "her"
      :neuter => "it"
      :plural => "them"
    }

    picture(tab, "I hit {thing.phrase()}. I saw {pronoun}.")
    expect Thing.all.filter(other => is_the_seen(tab, other)) == [thing]
  }
}

// Whether there's a tag over the giver, the gift and the taker in the second juror's bubble.
fn tags_on_a_gift(tab: BrowserTab) -> List<Bool> {
  [(502.0, 41.0), (575.0, 65.0), (658.0, 41.0)].map(((x, y)) => paint_at(tab, x, y) == tag_teal)
}

test "a tag hangs over the doer, the target or the third party, and over no one else" {
  tab = still_court()
  picture(tab, "Kleon threw a cheese at Doris. He gave the cheese to Doris.")
  expect tags_on_a_gift(tab) == [true, false, false]
  picture(tab, "Kleon threw a cheese at Doris. Kleon gave it to Doris.")
  expect tags_on_a_gift(tab) == [false, true, false]
  picture(tab, "Kleon threw a cheese at Doris. She got the cheese from Kleon.")
  expect tags_on_a_gift(tab) == [false, false, true]
}

// The colors along a line through the word on the tag of whoever is seen.
fn lettering(tab: BrowserTab, speech: Str) -> List<TestColor> {
  picture(tab, speech)
  List.filled_by(12, step => paint_at(tab, 614.0 + 2.0 * F64(step), 42.0))
}

test "the word on a tag is the pronoun, and not the name" {
  tab = still_court()
  him = lettering(tab, "I hit Kleon. I saw him.")
  expect lettering(tab, "I hit Timon. I saw him.") == him
  expect lettering(tab, "I hit Doris. I saw her.") != him
}

// The colors along a line through the caption in the first juror's bubble.
fn caption(tab: BrowserTab, speech: Str) -> List<TestColor> {
  picture(tab, speech)
  List.filled_by(16, step => paint_at(tab, 335.0 + 6.0 * F64(step), 150.0))
}

test "a bubble has a caption, which follows the thought and not its wording" {
  tab = still_court()
  chased = caption(tab, "Timon chased Myrto.")
  expect caption(tab, "Myrto fled old Timon.") == chased
  expect caption(tab, "Myrto chased Timon.") != chased
}

// How much of a line along the top of the second juror's bubble is taken up by tags.
fn width_of_tags(tab: BrowserTab, speech: Str) -> Int {
  picture(tab, speech)
  List
    .filled_by(22, step => paint_at(tab, 584.0 + 4.0 * F64(step), 47.2))
    .count(it => it == tag_teal)
}

test "the tag of what's hidden isn't covered by the tag of its hiding place" {
  tab = still_court()
  one = width_of_tags(tab, "Doris saw my goat. Kleon hid my goat in her.")
  both = width_of_tags(tab, "Doris saw my goat. Kleon hid it in her.")
  expect one >= 5 and both >= one + 3
}

// The colors under a sleeper, between the ground and the caption. A figure can't get to the caption
// without crossing them.
fn under_the_sleeper(tab: BrowserTab, layout: Layout, juror: Int) -> Set<TestColor> {
  (x, y) = layout.seat(juror)
  Set.of(List.filled_by(14, step => paint_at(tab, x + 104.0 + 6.0 * F64(step), y + 118.0)))
}

test "the geese and the guards keep off their captions all through their plays" {
  set_time_limit(120s)
  (width, layout) = each((1280, Layout.wide), (390, Layout.narrow))
  tab = open_court("/?case=11")
  tab.resize(width, 800, pixel_ratio: 2.0)
  wait(500ms)
  for _ in 0..12 {
    wait(250ms)
    for juror in [0, 3] {
      expect under_the_sleeper(tab, layout, juror).keys()
        == [TestColor { r: 248, g: 238, b: 216, a: 255 }]
    }
  }
}

test "nothing that's asleep covers its caption" {
  set_time_limit(120s)
  tab = open_court()
  for sleepers in Thing.all.chunks(8) {
    tab.type("Your speech", sleepers.map(thing => "I woke {thing.phrase()}.").join(" "))
    wait(750ms)
    for juror in 0..sleepers.size {
      expect under_the_sleeper(tab, :wide, juror).keys()
        == [TestColor { r: 251, g: 213, b: 198, a: 255 }]
    }
  }
}
