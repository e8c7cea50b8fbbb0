// A juror's thought bubble, and the little play inside it.
import ../rules/scene { Actor, Bubble, Picture }
import ./brush { Brush, deep_water, glaze, ivory, wine }
import ./figures { draw_figure, height }
import ./mime { Pose, mime }

const outline = "M-70,-134 H70 Q95,-134 95,-109 V-25 Q95,0 70,0 H-70 Q-95,0 -95,-25 V-109 "
  + "Q-95,-134 -70,-134Z"

const wrong_ground = "#fbd5c6"
const ground_y = -26.0
const figure_scale = 0.76

// The origin is the middle of the bubble's lower edge.
pub fn draw_bubble(brush: Brush, bubble: Bubble) {
  is_wrong = bubble is :picture(picture) and not picture.is_true
  (ground, edge) = if is_wrong { (wrong_ground, wine) } else { (ivory, glaze) }
  for (x, y, radius) in [(-18.0, 12.0, 7.0), (-5.0, 25.0, 4.0)] {
    brush.disc(edge, x, y, radius + 1.5)
    brush.disc(ground, x, y, radius)
  }

  brush.fill(ground, outline)
  brush.inside(outline, () => match bubble {
    :picture(picture) => draw_picture(brush, picture)
    :puzzle(word) => draw_puzzle(brush, word)
  })

  brush.line(edge, if is_wrong { 4.0 } else { 1.8 }, outline)
}

fn draw_puzzle(brush: Brush, word: Str) {
  brush.write(wine, "?", 0.0, -52.0, 78.0)
  brush.write(glaze, "“{word.first_chars(24)}”", 0.0, -17.0, 19.0, room: 160.0)
}

fn draw_picture(brush: Brush, picture: Picture) {
  play = mime(picture.deed)
  var cast: List<(Actor, Pose)> = [(picture.target, play.target), (picture.doer, play.doer)]
  if picture.third is some(third) { cast.push((third, play.third)) }
  brush.at(0.0, ground_y, () => {
    brush.line("#b99a70", 1.5, "M-95,0.5 H95")
    for (actor, pose) in cast { draw_actor(brush, actor, pose) }
    for (actor, pose) in cast { draw_tag(brush, actor, pose) }
  })

  color = if picture.is_true { glaze } else { wine }
  brush.write(color, picture.caption(), 0.0, -8.0, 16.0, room: 164.0)
}

fn draw_actor(brush: Brush, actor: Actor, pose: Pose) {
  brush.at(
    pose.x,
    pose.y,
    () => draw_figure(brush, actor.thing, pose.stance),
    scale: pose.scale * figure_scale,
    tilt: pose.tilt,
    is_mirrored: pose.faces_left,
  )
}

// A juror shows what he took a pronoun to mean by hanging the word over it.
fn draw_tag(brush: Brush, actor: Actor, pose: Pose) {
  word = actor.pronoun else return
  top = max(pose.y - height(actor.thing) * pose.scale * figure_scale - 3.0, -81.0)
  reach = 3.5 * F64(word.size)
  brush.at(pose.x.clamp(-64.0, 64.0), top, () => {
    brush.line(deep_water, 19.0, "M{-reach},-14.5 H{reach}")
    brush.fill(deep_water, "M-5,-6 H5 L0,0Z")
    brush.write("#ffffff", word, 0.0, -9.5, 16.0, room: 2.0 * reach + 10.0)
  })
}
