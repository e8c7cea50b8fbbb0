// The whole picture, painted like the side of a vase.
import ../rules/scene { Mood, Scene, jury_size }
import ./brush { Brush, clay, dark_clay, glaze, gold, olive }
import ./clock { draw_clock }
import ./figures { draw_figure }
import ./jurors { draw_juror }
import ./layout { Layout, frieze_height, tier_height }
import ./motion { Motion }
import ./people { Stance, cheering }

pub fn draw_court(brush: Brush, layout: Layout, scene: Scene, motion: Motion) {
  draw_walls(brush, layout)
  for juror in 0..jury_size {
    (x, y) = layout.seat(juror)
    brush.at(x + 100.0, y + 72.0, () => draw_sprig(brush), is_mirrored: juror % 2 == 1)
    brush.at(x, y, () => draw_juror(brush, juror, scene, motion))
  }

  draw_speaker_and_clock(brush, layout, scene, motion)
  if scene.mood == :won and not motion.is_still {
    draw_falling_leaves(brush, layout, motion.seconds)
  }
}

fn draw_walls(brush: Brush, layout: Layout) {
  brush.box(clay, 0.0, 0.0, layout.width, layout.height())
  for tier in 1..=layout.tiers {
    y = frieze_height + tier_height * F64(tier)
    left = if tier == layout.tiers { 0.0 } else { layout.bench_left() }
    brush.box(glaze, left, y, layout.width - left, 2.5)
  }

  brush.box(dark_clay, 0.0, layout.floor() + 2.5, layout.width, layout.height())
  brush.box(dark_clay, 0.0, 0.0, layout.width, frieze_height)
  meander = "h20 v-12 h-14 v7 h8 v-3 m6,8 h4".repeat(45)
  brush.line(glaze, 1.8, "M-1,17 {meander}")
  brush.box(glaze, 0.0, frieze_height - 1.0, layout.width, 2.0)
}

// An olive sprig is painted on the wall behind each bubble, for when there's no bubble.
fn draw_sprig(brush: Brush) {
  paint = "#cf7b3e"
  brush.line(paint, 2.5, "M-66,6 Q-10,-6 52,0")
  for leaf in 0..9 {
    tilt = if leaf == 8 { 0.0 } else if leaf % 2 == 0 { -40.0 } else { 36.0 }
    brush.at(
      -52.0 + 12.0 * F64(leaf),
      0.0,
      () => brush.fill(paint, "M0,0 Q16,-11 36,0 Q16,11 0,0Z"),
      tilt: tilt,
    )
  }
}

fn draw_speaker_and_clock(brush: Brush, layout: Layout, scene: Scene, motion: Motion) {
  (scale, stand_height, stature) = match layout {
    :wide => (1.18, 196.0, 1.55)
    :narrow => (0.82, 98.0, 0.78)
  }

  clock = motion.clock(scene)
  brush.at(92.0 * scale, layout.floor(), () => {
    draw_clock(brush, clock, stand_height, motion.seconds)
  }, scale: scale)

  stance = speaker_stance(scene.mood, motion.seconds)
  brush.at(44.0 * scale, layout.floor(), () => draw_figure(brush, :speaker, stance), scale: stature)
}

fn speaker_stance(mood: Mood, seconds: F64) -> Stance {
  match mood {
    :waiting => Stance { arm: 60.0, nod: 2.0 * seconds.sin(), is_eye_shut: seconds % 3.7 > 3.55 }
    :listening => Stance {
      arm: 100.0 + 25.0 * (seconds * 5.0).sin(),
      nod: -7.0,
      is_mouth_open: seconds % 0.24 < 0.14,
    }
    :won => cheering((seconds * 8.0).sin())
    :lost => Stance { arm: 0.0, back_arm: 0.0, nod: 26.0, is_eye_shut: true }
  }
}

fn draw_falling_leaves(brush: Brush, layout: Layout, seconds: F64) {
  for index in 0..36 {
    // Multiplying by irrational numbers scatters the leaves evenly, with no pattern to be seen.
    leaf = F64(index)
    x = layout.width * (leaf * 0.618 % 1.0) + 18.0 * (seconds * 2.0 + leaf).sin()
    y = (layout.height() + 40.0) * ((leaf * leaf * 0.414 + seconds * 0.22) % 1.0) - 20.0
    brush.at(x, y, () => {
      brush.outlined(if index % 3 == 0 { gold } else { olive }, "M-11,0 Q0,-8 11,0 Q0,8 -11,0Z")
    }, tilt: 70.0 * seconds + 47.0 * leaf)
  }
}
