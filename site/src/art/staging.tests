import ../rules/facts { Deed, Thing }

// There's one of each height, with the longest pronoun that anything so tall can have, and a few
// with shorter ones.
const actors: List<Actor> = [
  Actor { thing: :guards, pronoun: "them" },
  Actor { thing: :goat, pronoun: "it" },
  Actor { thing: :goat, pronoun: "which" },
  Actor { thing: :geese, pronoun: "which" },
  Actor { thing: :figs, pronoun: "them" },
  Actor { thing: :figs, pronoun: "which" },
]

expect Thing.all.all(thing => actors.any(actor => height(actor.thing) == height(thing)))

fn overlap(a: Tag, b: Tag) -> Bool {
  (a.x - b.x).abs() < (a.width() + b.width()) / 2.0 and (a.y - b.y).abs() < tag_height
}

test "all through every play, each tag is in the bubble and clear of the others" {
  deed = each(Deed.all)
  (doer, target) = (each(actors), each(actors))
  third = deed.link.map(_ => each(actors))
  for step in 0..100 {
    (cast, _) = stage(Picture { doer, deed, target, third, is_true: true }, F64(step) / 100.0)
    tags = tags_for(cast)
    expect tags.size == cast.size
    for (_, pose) in cast {
      expect tags.any(tag => (tag.points_at - pose.x - pose.tag_shift).abs() <= 8.0)
    }

    for tag in tags {
      expect tag.x.abs() + tag.width() / 2.0 < 90.0 and tag.y >= -81.0
      expect tags.count(other => overlap(tag, other)) == 1
    }
  }
}
