test "everyone stays in the bubble all through every play" {
  deed = each(Deed.all)
  for step in 0..100 {
    play = act_out(deed, F64(step) / 100.0, 78.0, 26.0)
    for pose in [play.doer, play.target, play.third] {
      expect pose.x.abs() <= 70.0 and -62.0 <= pose.y <= 0.0 and pose.scale > 0.2
    }
  }
}

test "no two deeds look alike when the picture is still" {
  stills = Deed.all.map(deed => act_out(deed, climax, 58.0, 22.0))
  for still in stills { expect stills.count(other => other == still) == 1 }
}

test "what's sold or given goes from the doer to the third party" {
  deed = each(Deed.sell, Deed.give)
  (first, last) = (act_out(deed, 0.0, 58.0, 22.0), act_out(deed, 0.99, 58.0, 22.0))
  expect first.doer.x < first.target.x < 0.0 < last.target.x < last.third.x
}

test "every play opens with its doer on the left, facing the target" {
  play = act_out(each(Deed.all), 0.0, 58.0, 22.0)
  expect play.doer.x < play.target.x and not play.doer.faces_left
}

test "each deed has the sign that tells it from the others" {
  deed = each(Deed.all)
  play = act_out(deed, 0.7, 58.0, 22.0)
  expect match deed {
    :steal => play.effect is :dash(_, _) and play.target.y < -20.0
    :eat => play.effect is :crumbs(_, _)
    :bite => play.effect is :teeth(_, _)
    :chase => play.effect is :dash(_, _) and play.target.x - play.doer.x > 60.0
    :hit => play.effect is :stars(_, _) and play.target.split == 0.0
    :see => play.effect is :gaze(_)
    :smash => play.target.split == 1.0
    :kiss => play.effect is :hearts(_, _)
    :ride => play.doer.y < -20.0
    :wake => play.effect is :word("OI!", _, _)
    :sell => play.effect is :coin(_, _)
    :give => play.effect is :arrow
    :hide => play.effect is :word("shh", _, _)
    :throw => play.target.tilt == 360.0
  }
}
