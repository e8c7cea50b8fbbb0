// Where the figures in a bubble stand, and where their tags hang.
import ../rules/scene { Actor, Picture }
import ./effects { Effect }
import ./figures { back, height }
import ./mime { Pose, act_out }

pub const figure_scale = 0.76
pub const tag_height = 19.0

// A tag that's centered any farther from the middle would be cut off by the bubble's edge. One
// that's wider than "them" has to stay nearer still.
const farthest_tag = 64.0
const farthest_end = 87.5

// The figures come in the order that they're drawn in.
pub fn stage(picture: Picture, t: F64) -> (List<(Actor, Pose)>, Effect) {
  target = picture.target.thing
  play = act_out(picture.deed, t, height(target) * figure_scale, back(target) * figure_scale)
  var cast: List<(Actor, Pose)> = [(picture.target, play.target), (picture.doer, play.doer)]
  if picture.third is some(third) { cast.push((third, play.third)) }
  (cast, play.effect)
}

// A juror shows what he took a pronoun to mean by hanging the word over it. The tag is centered on
// x, and its pointer ends at (points_at, y).
pub data Tag { word: Text, x: F64, y: F64, points_at: F64 }

pub fn Tag.width(self) -> F64 { 7.0 * F64(@word.size) + tag_height }

fn Tag.farthest(self) -> F64 { min(farthest_tag, farthest_end - @width() / 2.0) }

pub fn tags_for(cast: [(Actor, Pose)]) -> List<Tag> {
  spread(cast.filter_map(((actor, pose)) => tag_over(actor, pose)).sorted_by(tag => tag.x))
}

fn tag_over(actor: Actor, pose: Pose) -> Tag? {
  word = try actor.pronoun
  x = (pose.x + pose.tag_shift).clamp(-farthest_tag, farthest_tag)
  y = max(pose.y - height(actor.thing) * pose.scale * figure_scale - 3.0, -81.0)
  Tag { word, x, y, points_at: x }
}

// Moves tags apart until they're side by side. They come from left to right. Their heights play no
// part, or they'd jitter as their figures bounce.
fn spread(tags: [Tag]) -> List<Tag> {
  var pushed_right: List<Tag> = tags, pushed_left: List<Tag> = tags
  for i in 1..tags.size {
    pushed_right[i].x = max(tags[i].x, pushed_right[i - 1].x + span(tags[i - 1..i + 1]))
  }

  for i in reverse 1..tags.size {
    pushed_left[i - 1].x = min(tags[i - 1].x, pushed_left[i].x - span(tags[i - 1..i + 1]))
  }

  // Halfway between the two, they're still apart. Each leaves room in the bubble for the others.
  List.filled_by(tags.size, i => {
    halfway = (pushed_left[i].x + pushed_right[i].x) / 2.0
    leftmost = span(tags[..i + 1]) - tags[0].farthest()
    x = halfway.clamp(leftmost, tags[tags.size - 1].farthest() - span(tags[i..]))
    Tag { ..tags[i], x }
  })
}

// How far it is from the first tag's middle to the last's, if they're side by side.
fn span(tags: [Tag]) -> F64 {
  var length = 0.0
  for i in 1..tags.size {
    length += (tags[i - 1].width() + tags[i].width()) / 2.0 + 1.0
  }

  length
}
