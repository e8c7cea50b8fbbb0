// A juror's thought bubble, and the little play inside it.
import ../rules/scene { Actor, Bubble, Picture }
import ./brush { Brush, deep_water, glaze, ivory, wine }
import ./effects { draw_effect }
import ./figures { draw_figure }
import ./mime { Pose, climax, ramp }
import ./staging { Tag, figure_scale, stage, tag_height, tags_for }

const outline = "M-70,-134 H70 Q95,-134 95,-109 V-25 Q95,0 70,0 H-70 Q-95,0 -95,-25 V-109 "
  + "Q-95,-134 -70,-134Z"

const wrong_ground = "#fbd5c6"
const ground_y = -26.0
const play_seconds = 3.0

// The origin is the middle of the bubble's lower edge. `age` is how many seconds the juror has had
// this thought, or none if nothing may move.
pub fn draw_bubble(brush: Brush, bubble: Bubble, age: F64?) {
  size = 0.6 + 0.4 * ramp(age else 1.0, 0.0, 0.18)
  t = age.map(seconds => seconds / play_seconds % 1.0) else climax
  brush.at(0.0, 0.0, () => draw_full_size(brush, bubble, t), scale: size)
}

fn draw_full_size(brush: Brush, bubble: Bubble, t: F64) {
  is_wrong = bubble is :picture(picture) and not picture.is_true
  (ground, edge) = if is_wrong { (wrong_ground, wine) } else { (ivory, glaze) }
  for (x, y, radius) in [(-18.0, 12.0, 7.0), (-5.0, 25.0, 4.0)] {
    brush.disc(edge, x, y, radius + 1.5)
    brush.disc(ground, x, y, radius)
  }

  brush.fill(ground, outline)
  brush.inside(outline, () => match bubble {
    :picture(picture) => draw_picture(brush, picture, t)
    :puzzle(word) => draw_puzzle(brush, word)
  })

  brush.line(edge, if is_wrong { 4.0 } else { 1.8 }, outline)
}

fn draw_puzzle(brush: Brush, word: Str) {
  brush.write(wine, "?", 0.0, -52.0, 78.0)
  brush.write(glaze, "“{word.first_chars(24)}”", 0.0, -17.0, 19.0, room: 160.0)
}

fn draw_picture(brush: Brush, picture: Picture, t: F64) {
  (cast, effect) = stage(picture, t)
  brush.at(0.0, ground_y, () => {
    brush.line("#b99a70", 1.5, "M-95,0.5 H95")
    for (actor, pose) in cast { draw_actor(brush, actor, pose) }
    draw_effect(brush, effect, t)
    for tag in tags_for(cast) { draw_tag(brush, tag) }
  })

  color = if picture.is_true { glaze } else { wine }
  brush.write(color, picture.caption(), 0.0, -8.0, 16.0, room: 164.0)
}

fn draw_actor(brush: Brush, actor: Actor, pose: Pose) {
  brush.at(
    pose.x,
    pose.y,
    () => {
      if pose.split == 0.0 { return draw_figure(brush, actor.thing, pose.stance) }
      for side in [-1.0, 1.0] { draw_half(brush, actor, pose, side) }
    },
    scale: pose.scale * figure_scale,
    tilt: pose.tilt,
    is_mirrored: pose.faces_left,
  )
}

fn draw_half(brush: Brush, actor: Actor, pose: Pose, side: F64) {
  half = "M0,10 {"l6,-11 l-6,-11 ".repeat(6)} h{60.0 * side} V10Z"
  brush.at(6.0 * side * pose.split, 0.0, () => {
    brush.inside(half, () => draw_figure(brush, actor.thing, pose.stance))
  }, tilt: 20.0 * side * pose.split)
}

fn draw_tag(brush: Brush, tag: Tag) {
  brush.at(tag.x, tag.y, () => {
    reach = (tag.width() - tag_height) / 2.0
    brush.line(deep_water, tag_height, "M{-reach},-14.5 H{reach}")
    tip = tag.points_at - tag.x
    brush.fill(deep_water, "M{tip.clamp(-reach, reach) - 5.0},-6 h10 L{tip},0Z")
    brush.write("#ffffff", tag.word, 0.0, -9.5, 16.0, room: 2.0 * reach + 10.0)
  })
}
