// Food and belongings. Each rests on the origin.
import ./brush { Brush, clay, glaze, gold, ivory, olive, wine }

pub fn draw_figs(brush: Brush) {
  brush.outlined(olive, "M0,-30 Q4,-54 22,-52 Q22,-34 0,-30Z")
  for (x, y) in [(0.0, -14.0), (-14.0, 0.0), (14.0, 0.0)] {
    brush.at(x, y, () => {
      brush.outlined(
        "#6d3370",
        "M-1,-31 H2 C3,-21 13,-19 13,-10 C12,3 -12,3 -13,-10 C-13,-19 -2,-21 -1,-31Z",
      )
      brush.line("#c99ac6", 1.2, "M-3,-19 Q-9,-12 -6,-5")
    })
  }
}

pub fn draw_cheese(brush: Brush) {
  brush.outlined("#f9dc7e", "M-28,-24 L10,-42 Q26,-38 28,-24Z")
  brush.outlined(gold, "M-28,-24 H28 V0 H-28Z")
  for (x, y, radius) in [(-16.0, -11.0, 4.5), (2.0, -15.0, 3.0), (16.0, -9.0, 5.0)] {
    brush.disc("#b9851c", x, y, radius)
  }
}

pub fn draw_jar(brush: Brush) {
  brush.line(glaze, 3.2, "M-9,-62 C-27,-66 -26,-54 -19,-47 M9,-62 C27,-66 26,-54 19,-47")
  body = "M-12,0 H12 L7,-6 C28,-22 31,-48 9,-53 V-65 L15,-71 H-15 L-9,-65 V-53 "
    + "C-31,-48 -28,-22 -7,-6Z"

  brush.outlined("#c9642a", body)
  brush.inside(body, () => {
    brush.box(glaze, -30.0, -41.0, 60.0, 16.0)
    brush.line(ivory, 1.5, "M-24,-29 l6,-8 l6,8 l6,-8 l6,8 l6,-8 l6,8 l6,-8 l6,8")
  })
}

pub fn draw_cloak(brush: Brush) {
  brush.outlined(
    "#33589c",
    "M-9,-64 Q0,-58 9,-64 C22,-56 24,-26 30,-3 Q20,2 11,-3 Q0,3 -11,-3 "
      + "Q-20,2 -30,-3 C-24,-26 -22,-56 -9,-64Z",
  )

  brush.line(glaze, 1.2, "M-3,-54 L-11,-4 M3,-54 L11,-4")
  brush.line(gold, 2.2, "M-26,-10 Q-19,-7 -12,-10 M12,-10 Q19,-7 26,-10")
  brush.disc(gold, 0.0, -56.0, 4.2)
}

pub fn draw_lyre(brush: Brush) {
  arms = "M-11,-16 C-32,-32 -8,-46 -20,-64 M11,-16 C32,-32 8,-46 20,-64"
  brush.line(glaze, 6.5, arms)
  brush.line(gold, 3.8, arms)
  brush.outlined("#8a4b22", "M-17,-20 H17 C19,6 -19,6 -17,-20Z")
  brush.line(glaze, 3.0, "M-21,-54 H21")
  brush.line(glaze, 1.0, "M-8,-54 L-5,-11 M-3,-54 L-2,-11 M3,-54 L2,-11 M8,-54 L5,-11")
}

pub fn draw_cart(brush: Brush) {
  brush.line(glaze, 3.5, "M20,-24 L44,-16")
  brush.outlined("#8a4b22", "M-34,-48 H28 L24,-21 H-30Z")
  brush.line(clay, 1.2, "M-31,-39 H25 M-30,-30 H24")
  brush.disc(glaze, -3.0, -17.0, 17.0)
  brush.disc(ivory, -3.0, -17.0, 12.5)
  brush.line(glaze, 3.0, "M-13,-27 L7,-7 M7,-27 L-13,-7")
  brush.disc(wine, -3.0, -17.0, 3.5)
}

pub fn draw_coins(brush: Brush) {
  for (x, y) in [(0.0, -31.0), (-13.0, -12.0), (13.0, -12.0)] { draw_coin(brush, x, y, 12.5) }
}

pub fn draw_coin(brush: Brush, x: F64, y: F64, radius: F64) {
  brush.at(x, y, () => {
    brush.disc(glaze, 0.0, 0.0, 10.0)
    brush.disc("#b4bcc2", 0.0, 0.0, 8.8)
    brush.disc("#e4e9ec", 0.0, 0.0, 6.8)
    brush.line("#66727a", 1.4, "M-3.4,3.6 L0,-4.2 L3.4,3.6 M-2,1.2 H2")
  }, scale: radius / 10.0)
}
