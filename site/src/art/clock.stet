// The water clock: one pot that drains through a spout into another. Each is cut away to show its
// water.
import ./brush { Brush, clay, deep_water, glaze, ivory, water, wine }

// `level` is how full the upper pot looks, from 0 to 1, which trails a little behind `drops_left`.
pub data Clock { drops_left: Int, level: F64, is_running: Bool, is_cracked: Bool }

const pot_outside = "M-36,0 L36,0 L34,-7 C56,-34 68,-76 62,-116 L68,-120 L68,-128 L-68,-128 "
  + "L-68,-120 L-62,-116 C-68,-76 -56,-34 -34,-7Z"

const pot_inside = "M-28,-9 L28,-9 C48,-36 59,-74 54,-113 L-54,-113 C-59,-74 -48,-36 -28,-9Z"
const lowest_water = -9.0
const highest_water = -109.0
const basin_x = 92.0
const basin_scale = 0.56

// The origin is on the floor, under the middle of the stand.
pub fn draw_clock(brush: Brush, clock: Clock, stand_height: F64, seconds: F64) {
  draw_stand(brush, stand_height)
  if clock.is_running { draw_stream(brush, -stand_height - 12.0, seconds) }
  brush.at(basin_x, 0.0, () => draw_pot(brush, 1.0 - clock.level, seconds), scale: basin_scale)
  brush.at(0.0, -stand_height, () => {
    brush.line(glaze, 7.0, "M36,-13 L56,-12")
    draw_pot(brush, clock.level, seconds)
    if clock.is_cracked { draw_crack(brush) }
    draw_reading(brush, clock.drops_left)
  })
}

fn draw_stand(brush: Brush, height: F64) {
  brush.outlined(ivory, "M-30,0 L30,0 L26,{-height} L-26,{-height}Z")
  for flute in -2..=2 {
    brush.line(clay, 1.5, "M{F64(flute) * 10.5},-10 L{F64(flute) * 9.0},{16.0 - height}")
  }

  brush.outlined(ivory, "M-44,{-height} h88 v7 h-6 q-2,8 -12,9 h-52 q-10,-1 -12,-9 h-6Z")
  brush.outlined(ivory, "M-38,0 h76 v-8 h-76Z")
}

fn draw_pot(brush: Brush, level: F64, seconds: F64) {
  brush.line(glaze, 6.0, "M-62,-104 C-88,-112 -86,-76 -60,-74 M62,-104 C88,-112 86,-76 60,-74")
  brush.fill(glaze, pot_outside)
  brush.fill("#4a2f1e", pot_inside)
  for stud in -6..=6 { brush.disc(clay, F64(stud) * 10.0, -122.5, 2.0) }
  if level <= 0.0 { return }
  surface = lowest_water + (highest_water - lowest_water) * level
  swell = 3.0 * (seconds * 2.5).sin()
  ripple = "M-60,{surface} q15,{swell} 30,0 t30,0 t30,0 t30,0"
  brush.inside(pot_inside, () => {
    brush.fill(water, "{ripple} V0 H-60Z")
    brush.line("#c8f4f2", 2.5, ripple)
  })
}

// The wall shows through it, and its dark edge sets it off from the water.
fn draw_crack(brush: Brush) {
  crack =
    "M20,-131 L11,-111 L23,-95 L5,-76 L14,-59 L0,-36 L22,-59 L16,-75 L34,-94 L24,-111 L36,-131Z"
  branch = "M8,-76 L-8,-81 L-19,-68"
  brush.inside(pot_outside, () => {
    brush.line(glaze, 6.0, "{crack} {branch}")
    brush.line(clay, 2.5, branch)
    brush.fill(clay, crack)
  })
}

fn draw_stream(brush: Brush, spout_y: F64, seconds: F64) {
  fall = -128.0 * basin_scale - spout_y
  for drop in 0..9 {
    flight = (seconds * 1.6 + F64(drop) / 9.0) % 1.0
    x = 58.0 + (basin_x - 58.0) * flight
    y = spout_y + (fall + 8.0) * flight * flight
    brush.disc(deep_water, x, y, 4.2)
    brush.disc(water, x, y, 3.2)
  }
}

fn draw_reading(brush: Brush, drops_left: Int) {
  color = if drops_left < 0 { "#6e1410" } else { glaze }
  brush.write(color, reading(drops_left), 0.0, -139.0, 20.0, room: 150.0)
}

pub fn reading(drops_left: Int) -> Text {
  amount = drops_left.abs().with_noun("drop", "drops")
  if drops_left < 0 { "{amount} short" } else { "{amount} left" }
}

expect [-2, 0, 1].map(reading) == ["2 drops short", "0 drops left", "1 drop left"]
