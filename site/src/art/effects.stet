// The stars, hearts and speed lines that make a mime easy to read.
import math { tau }
import ./brush { Brush, glaze, gold, wine }
import ./goods { draw_coin }

pub type Effect =
  | nothing
  | arrow
  | stars(x: F64, y: F64)
  | teeth(x: F64, y: F64)
  | hearts(x: F64, y: F64)
  | crumbs(x: F64, y: F64)
  | coin(x: F64, y: F64)
  | gaze(to_y: F64)
  | dash(x: F64, direction: F64)
  | word(text: Text, x: F64, y: F64)

const faint = "#8a6c48"

// `t` is how far the play has got, from 0 to 1.
pub fn draw_effect(brush: Brush, effect: Effect, t: F64) {
  match effect {
    :nothing => {}
    :arrow => brush.line(faint, 2.5, "M-22,-9 H22 l-7,-5 m7,5 l-7,5")
    :stars(x, y) => brush.at(x, y, () => draw_stars(brush, t))
    :teeth(x, y) => brush.at(x, y, () => draw_teeth(brush, t), scale: 0.7)
    :hearts(x, y) => brush.at(x, y, () => draw_hearts(brush, t))
    :crumbs(x, y) => brush.at(x, y, () => draw_crumbs(brush, t))
    :coin(x, y) => draw_coin(brush, x, y, 9.0)
    :gaze(to_y) => draw_gaze(brush, to_y, t)
    :dash(x, direction) => draw_dash(brush, x, direction, t)
    :word(text, x, y) => brush.write(wine, text, x, y, 19.0)
  }
}

// Where the nth of several things has got to, from 0 to 1, if they take turns.
fn staggered(t: F64, nth: Int, count: Int) -> F64 { (t + F64(nth) / F64(count)) % 1.0 }

fn draw_stars(brush: Brush, t: F64) {
  for star in 0..3 {
    angle = tau * staggered(2.0 * t, star, 3)
    brush.at(22.0 * angle.cos(), 9.0 * angle.sin(), () => {
      brush.outlined(
        gold,
        "M0,-9 L2.5,-3 L9,-3 L4,1.5 L5.5,8 L0,4.5 L-5.5,8 L-4,1.5 L-9,-3 L-2.5,-3Z",
      )
    })
  }
}

fn draw_teeth(brush: Brush, t: F64) {
  gape = 2.0 + 7.0 * (t * tau * 3.0).sin().abs()
  for side in [0.0, 180.0] {
    brush.at(0.0, 0.0, () => {
      brush.outlined(
        "#ffffff",
        "M-15,{-gape - 7.0} l5,9 l5,-8 l5,8 l5,-8 l5,8 l5,-9 q-15,-7 -30,0Z",
      )
    }, tilt: side)
  }
}

fn draw_hearts(brush: Brush, t: F64) {
  for heart in 0..3 {
    rise = staggered(2.0 * t, heart, 3)
    brush.at(F64(heart - 1) * 13.0, -30.0 * rise, () => {
      brush.fill("#d2384f", "M0,7 C-14,-3 -7,-12 0,-5 C7,-12 14,-3 0,7Z")
    }, scale: 0.6 + 0.6 * rise)
  }
}

fn draw_crumbs(brush: Brush, t: F64) {
  brush.write(wine, "nom", 58.0, 24.0, 16.0)
  for crumb in 0..6 {
    fall = staggered(3.0 * t, crumb, 6)
    brush.disc(faint, (F64(crumb) - 2.5) * 8.0 * fall, 60.0 * fall * (fall - 0.35), 2.0)
  }
}

fn draw_gaze(brush: Brush, to_y: F64, t: F64) {
  for dot in 0..5 {
    along = staggered(2.0 * t, dot, 5)
    brush.disc(faint, -28.0 + 52.0 * along, -60.0 + (to_y + 60.0) * along, 2.0)
  }

  brush.outlined("#ffffff", "M-21,-82 Q-4,-98 13,-82 Q-4,-68 -21,-82Z")
  brush.disc(glaze, -4.0 + 6.0 * min(4.0 * t, 1.0), -82.5, 4.6)
}

fn draw_dash(brush: Brush, x: F64, direction: F64, t: F64) {
  for streak in 0..3 {
    start = x + direction * 12.0 * staggered(6.0 * t, streak, 3)
    brush.line(faint, 2.0, "M{start},{-14 - 15 * streak} h{direction * 13.0}")
  }
}
