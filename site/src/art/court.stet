// The whole picture, painted like the side of a vase.
import ./brush { Brush, clay, dark_clay, glaze }
import ./clock { draw_clock }
import ./figures { draw_figure }
import ./jurors { draw_juror }
import ./layout { Layout, frieze_height, tier_height }
import ./motion { Motion }
import ./people { Stance }
import ../rules/scene { Scene, jury_size }

pub fn draw_court(brush: Brush, layout: Layout, scene: Scene, motion: Motion) {
  draw_walls(brush, layout)
  for juror in 0..jury_size {
    (x, y) = layout.seat(juror)
    brush.at(x, y, () => draw_juror(brush, juror, scene, motion))
  }

  clock = motion.clock(scene)
  match layout {
    :wide => brush.at(108.0, layout.floor(), () => {
      draw_clock(brush, clock, 196.0, motion.seconds)
    }, scale: 1.18)
    :narrow => brush.at(74.0, layout.floor(), () => {
      draw_clock(brush, clock, 92.0, motion.seconds)
    }, scale: 0.82)
  }

  (x, scale) = if layout == :wide { (52.0, 1.55) } else { (30.0, 0.85) }
  brush.at(
    x,
    layout.floor(),
    () => draw_figure(brush, :speaker, Stance { arm: 70.0 }),
    scale: scale,
  )
}

fn draw_walls(brush: Brush, layout: Layout) {
  brush.box(clay, 0.0, 0.0, layout.width, layout.height())
  for tier in 1..=layout.tiers {
    y = frieze_height + tier_height * F64(tier)
    left = if tier == layout.tiers { 0.0 } else { layout.bench_left() }
    brush.box(glaze, left, y, layout.width - left, 2.5)
  }

  brush.box(dark_clay, 0.0, layout.floor() + 2.5, layout.width, layout.height())
  brush.box(dark_clay, 0.0, 0.0, layout.width, frieze_height)
  meander = "h20 v-12 h-14 v7 h8 v-3 m6,8 h4".repeat(45)
  brush.line(glaze, 1.8, "M-1,17 {meander}")
  brush.box(glaze, 0.0, frieze_height - 1.0, layout.width, 2.0)
}
