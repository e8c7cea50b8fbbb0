// Where the figures in a bubble stand, and where their tags hang.
import ../rules/scene { Actor, Picture }
import ./effects { Effect }
import ./figures { height }
import ./mime { Pose, act_out }

pub const figure_scale = 0.76
pub const tag_height = 19.0

// The figures come in the order that they're drawn in.
pub fn stage(picture: Picture, t: F64) -> (List<(Actor, Pose)>, Effect) {
  play = act_out(picture.deed, t, height(picture.target.thing) * figure_scale)
  var cast: List<(Actor, Pose)> = [(picture.target, play.target), (picture.doer, play.doer)]
  if picture.third is some(third) { cast.push((third, play.third)) }
  (cast, play.effect)
}

// A juror shows what he took a pronoun to mean by hanging the word over it. The tag is centered on
// x, and its pointer ends at y.
pub data Tag { word: Text, x: F64, y: F64 }

pub fn Tag.width(self) -> F64 { 7.0 * F64(@word.size) + tag_height }

pub fn tags_for(cast: [(Actor, Pose)]) -> List<Tag> {
  cast.filter_map(((actor, pose)) => tag_over(actor, pose))
}

fn tag_over(actor: Actor, pose: Pose) -> Tag? {
  word = try actor.pronoun
  y = max(pose.y - height(actor.thing) * pose.scale * figure_scale - 3.0, -81.0)
  Tag { word, x: (pose.x + pose.tag_shift).clamp(-64.0, 64.0), y }
}
