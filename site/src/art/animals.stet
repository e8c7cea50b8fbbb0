// Animals stand on the origin and face right. `stride` runs from -1 to 1.
import ./brush { Brush, clay, glaze, gold, ivory, wine }

pub fn draw_goat(brush: Brush, stride: F64) {
  draw_legs(brush, 17.0, 26.0, stride)
  brush.fill(
    glaze,
    "M-24,-42 L-32,-53 Q-22,-51 -19,-46 Q-2,-49 12,-47 L19,-63 Q24,-70 31,-64 "
      + "L42,-52 Q42,-46 36,-47 L29,-49 Q27,-32 20,-24 Q0,-18 -20,-23 Q-28,-32 -24,-42Z",
  )

  horn = "M26,-66 C24,-84 6,-86 0,-73 C8,-79 18,-76 20,-64Z"
  brush.outlined(gold, horn)
  brush.fill(glaze, "M21,-62 Q12,-65 7,-58 Q15,-55 21,-58Z M38,-48 Q38,-39 32,-34 L31,-49Z")
  brush.fill(ivory, "M-13,-44 Q-3,-47 3,-42 Q3,-32 -6,-31 Q-16,-34 -13,-44Z")
  brush.line(wine, 3.5, "M15,-50 L27,-43")
  brush.disc(gold, 28.0, -38.5, 3.4)
  draw_eye(brush, 29.5, -58.5)
}

pub fn draw_dog(brush: Brush, stride: F64) {
  draw_legs(brush, 17.0, 22.0, stride)
  brush.line(glaze, 3.5, "M-22,-32 C-36,-36 -38,-52 -27,-53")
  brush.fill(
    glaze,
    "M-24,-32 Q-14,-39 10,-38 L17,-48 L17,-61 L25,-52 Q31,-52 33,-47 L45,-44 "
      + "Q45,-39 41,-39 L32,-39 L41,-35 L38,-33 L27,-35 Q26,-20 16,-17 Q2,-18 -10,-25 "
      + "L-16,-18 Q-27,-22 -24,-32Z",
  )

  brush.line(gold, 3.5, "M14,-41 L25,-33")
  brush.line(clay, 1.0, "M4,-33 Q1,-28 4,-23 M-1,-33 Q-4,-29 -2,-25")
  draw_eye(brush, 28.0, -46.0)
}

pub fn draw_mule(brush: Brush, stride: F64) {
  draw_legs(brush, 20.0, 30.0, stride)
  brush.line(glaze, 3.0, "M-27,-46 Q-37,-42 -36,-22")
  brush.fill(
    glaze,
    "M-28,-45 Q-20,-54 -6,-50 Q4,-49 13,-53 L24,-68 Q13,-80 16,-90 Q26,-82 28,-70 "
      + "Q27,-84 33,-90 Q38,-80 33,-68 L48,-52 Q49,-43 41,-44 L30,-51 Q28,-34 22,-27 Q0,-21 -23,-27 "
      + "Q-31,-35 -28,-45Z",
  )

  brush.outlined(ivory, "M44,-57 L48,-52 Q49,-43 41,-44 L37,-47Z")
  brush.outlined(wine, "M-13,-52 Q-2,-49 9,-52 L8,-33 H-12Z")
  brush.line(gold, 2.0, "M-10,-37 H6")
  draw_eye(brush, 33.0, -61.0)
}

pub fn draw_geese(brush: Brush, stride: F64) {
  brush.at(-15.0, 0.0, () => draw_goose(brush, -stride), scale: 0.88)
  brush.at(11.0, 0.0, () => draw_goose(brush, stride))
}

fn draw_goose(brush: Brush, stride: F64) {
  brush.line(
    "#c2571d",
    2.6,
    "M-2,-14 L{-2.0 - 6.0 * stride},-1 h6 M2,-14 L{2.0 + 6.0 * stride},-1 h6",
  )
  brush.outlined("#ef8a2b", "M17,-60 L28,-55 L17,-52Z")
  brush.outlined(
    "#ffffff",
    "M-23,-34 Q-8,-30 2,-32 C10,-34 5,-44 6,-55 C7,-65 19,-64 19,-55 "
      + "Q18,-51 14,-51 C13,-42 20,-34 17,-24 C13,-10 -16,-7 -23,-34Z",
  )

  brush.line(glaze, 1.2, "M-13,-26 Q-2,-14 8,-25")
  brush.disc(glaze, 14.0, -57.0, 1.5)
}

// The legs hang from `reach` either side of the middle.
fn draw_legs(brush: Brush, reach: F64, length: F64, stride: F64) {
  for hip in [-reach, reach] {
    for swing in [-11.0 * stride, 11.0 * stride] {
      knee = hip + swing * 0.6 - 2.0
      brush.line(glaze, 4.2, "M{hip},{-length - 2.0} L{knee},{-length / 2.0} L{hip + swing},-2 h2")
    }
  }
}

fn draw_eye(brush: Brush, x: F64, y: F64) {
  brush.disc(ivory, x, y, 3.0)
  brush.disc(glaze, x + 0.8, y, 1.5)
}
