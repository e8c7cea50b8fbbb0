// How each deed is acted out. The ground is at y = 0, and there's room from x = -90 to 90. A play
// runs as `t` goes from 0 to 1.
import math { pi, tau }
import ../rules/facts { Deed }
import ./effects { Effect }
import ./people { Stance }

// Every play is at its clearest at this moment, so that's the one to show if nothing may move.
pub const climax = 0.45

pub data Pose {
  x: F64,
  y: F64 = 0.0,
  scale: F64 = 1.0,
  tilt: F64 = 0.0,
  faces_left: Bool = false,
  stance: Stance = Stance {},
  // How far apart the two halves of something broken have fallen, from 0 to 1.
  split: F64 = 0.0,
  // This moves a pronoun's tag aside, where it would seem to be over someone else.
  tag_shift: F64 = 0.0,
}

pub data Mime {
  doer: Pose,
  target: Pose,
  third: Pose = Pose { x: 60.0, faces_left: true },
  effect: Effect = :nothing,
}

// `target_height` and `target_back` are as it's drawn in the bubble.
pub fn act_out(deed: Deed, t: F64, target_height: F64, target_back: F64) -> Mime {
  match deed {
    :steal => steal(t)
    :eat => eat(t)
    :bite => attack(t, Stance { is_mouth_open: true, nod: 14.0 }, :teeth(43.0, -27.0))
    :hit => attack(t, Stance { arm: 175.0 - 85.0 * ramp(t, 0.3, 0.4) }, :stars(52.0, -72.0))
    :chase => chase(t)
    :see => see(t, target_height)
    :smash => smash(t, target_height)
    :kiss => kiss(t)
    :ride => ride(t, target_height)
    :wake => wake(t, target_back)
    :sell => Mime { ..hand_over(t), effect: :coin(48.0 - 96.0 * ramp(t, 0.15, 0.7), -78.0) }
    :give => hand_over(t)
    :hide => hide(t)
    :throw => throw(t)
  }
}

// Eases from 0 to 1 between two moments.
pub fn ramp(t: F64, from: F64, to: F64) -> F64 {
  part = ((t - from) / (to - from)).clamp(0.0, 1.0)
  part * part * (3.0 - 2.0 * part)
}

// Rises to 1 and falls back to 0 between two moments.
fn bump(t: F64, from: F64, to: F64) -> F64 {
  (pi * ((t - from) / (to - from)).clamp(0.0, 1.0)).sin()
}

fn running(t: F64) -> Stance {
  swing = (t * tau * 7.0).sin()
  Stance { stride: swing, arm: 30.0 + 50.0 * swing, back_arm: -50.0 * swing }
}

fn startled(amount: F64) -> Stance {
  Stance {
    arm: 20.0 + 120.0 * amount,
    back_arm: -20.0 - 120.0 * amount,
    is_mouth_open: amount > 0.3,
  }
}

fn steal(t: F64) -> Mime {
  lift = ramp(t, 0.26, 0.36)
  x = -55.0 + 85.0 * ramp(t, 0.0, 0.26) - 62.0 * ramp(t, 0.36, 0.95)
  stance = Stance { ..running(t), arm: 85.0 }
  Mime {
    doer: Pose { x, tilt: 9.0, faces_left: t > 0.31, stance },
    target: Pose {
      x: 55.0 + (x - 82.0) * lift,
      y: -30.0 * lift,
      scale: 1.0 - 0.2 * lift,
      tilt: -14.0 * lift,
      tag_shift: -12.0 * lift,
      faces_left: true,
      stance: if t > 0.31 { running(t) } else { Stance {} },
    },
    effect: if t > 0.36 { :dash(x + 24.0, 1.0) } else { :nothing },
  }
}

fn eat(t: F64) -> Mime {
  munch = (t * tau * 6.0).sin()
  eaten = (t * 6.0).floor() / 6.0
  stance = Stance { arm: 95.0, nod: 10.0 * munch, is_mouth_open: munch > 0.0 }
  Mime {
    doer: Pose { x: -28.0, tilt: 8.0 + 5.0 * munch, stance },
    target: Pose {
      x: 28.0 - 14.0 * eaten,
      y: -26.0 * eaten,
      scale: 1.0 - 0.8 * eaten,
      faces_left: true,
    },
    effect: :crumbs(10.0, -42.0),
  }
}

fn attack(t: F64, stance: Stance, impact: Effect) -> Mime {
  lunge = ramp(t, 0.18, 0.38) - ramp(t, 0.65, 0.95)
  shock = bump(t, 0.34, 0.8)
  Mime {
    doer: Pose { x: -52.0 + 44.0 * lunge, tilt: 12.0 * lunge, stance },
    target: Pose {
      x: 44.0 + 6.0 * shock,
      y: -9.0 * shock,
      tilt: -18.0 * shock,
      faces_left: true,
      stance: startled(shock),
    },
    effect: if shock > 0.1 { impact } else { :nothing },
  }
}

fn chase(t: F64) -> Mime {
  gain = 12.0 * (t * tau).sin()
  hop = -4.0 * (t * tau * 7.0).cos().abs()
  fleeing = Stance { ..startled(1.0), stride: running(t + 0.03).stride }
  Mime {
    doer: Pose { x: -36.0 + gain, y: hop, tilt: 10.0, stance: running(t) },
    target: Pose { x: 48.0, y: -4.0 - hop, tilt: 8.0, stance: fleeing },
    effect: :dash(-66.0 + gain, -1.0),
  }
}

fn see(t: F64, target_height: F64) -> Mime {
  Mime {
    doer: Pose { x: -55.0, tilt: 10.0 * bump(t, 0.1, 0.9), stance: Stance { arm: 95.0 } },
    target: Pose { x: 45.0, faces_left: true },
    effect: :gaze(-target_height * 0.7),
  }
}

fn smash(t: F64, target_height: F64) -> Mime {
  leap = bump(t, 0.08, 0.38)
  split = ramp(t, 0.32, 0.48)
  Mime {
    doer: Pose {
      x: -55.0 + 26.0 * ramp(t, 0.08, 0.38),
      y: -20.0 * leap,
      tilt: 16.0 * leap,
      stance: startled(leap),
    },
    target: Pose { x: 40.0, faces_left: true, split },
    effect: if 0.32 < t < 0.75 { :stars(40.0, -target_height - 6.0) } else { :nothing },
  }
}

fn kiss(t: F64) -> Mime {
  lean = ramp(t, 0.1, 0.35) - ramp(t, 0.75, 0.95)
  stance = Stance { arm: 20.0 + 50.0 * lean, is_eye_shut: lean > 0.8 }
  Mime {
    doer: Pose { x: -45.0 + 20.0 * lean, tilt: 16.0 * lean, stance },
    target: Pose { x: 30.0, faces_left: true },
    effect: if lean > 0.5 { :hearts(2.0, -62.0) } else { :nothing },
  }
}

fn ride(t: F64, target_height: F64) -> Mime {
  x = 14.0 * (t * tau).sin()
  bounce = -4.0 * (t * tau * 7.0).sin().abs()
  waving = Stance { stride: 0.9, arm: 80.0, back_arm: -150.0 }
  Mime {
    doer: Pose {
      x: x - 6.0,
      y: bounce - target_height * 0.46,
      scale: 0.72,
      tilt: bounce,
      stance: waving,
    },
    target: Pose { x: x + 4.0, y: bounce / 2.0, stance: running(t), tag_shift: 28.0 },
    effect: :dash(x - 44.0, -1.0),
  }
}

// The sleeper is turned about its feet, so it's lifted by as much as its back would sink below the
// ground, where the caption is.
fn wake(t: F64, target_back: F64) -> Mime {
  up = ramp(t, 0.34, 0.5)
  lean = 86.0 * (1.0 - up)
  lift = target_back * (lean * pi / 180.0).sin()
  shouting = if t > 0.28 { startled(1.0) } else { Stance {} }
  Mime {
    doer: Pose { x: -56.0, tilt: 12.0 * bump(t, 0.25, 0.7), stance: shouting },
    target: Pose {
      x: 8.0 + 32.0 * up,
      y: -lift - 10.0 * bump(t, 0.36, 0.64),
      tilt: -lean,
      faces_left: true,
      stance: Stance { ..startled(up), is_eye_shut: t < 0.34 },
    },
    effect: if t < 0.3 {
      :word("z z Z", 56.0, -24.0 - 2.0 * lift)
    } else {
      :word("OI!", -8.0, -62.0)
    },
  }
}

fn hand_over(t: F64) -> Mime {
  passed = ramp(t, 0.15, 0.7)
  Mime {
    doer: Pose { x: -64.0, stance: Stance { arm: 85.0 - 50.0 * passed } },
    target: Pose { x: -28.0 + 56.0 * passed, y: -20.0 - 8.0 * bump(t, 0.15, 0.7), scale: 0.75 },
    third: Pose { x: 64.0, faces_left: true, stance: Stance { arm: 35.0 + 50.0 * passed } },
    effect: :arrow,
  }
}

fn hide(t: F64) -> Mime {
  over = ramp(t, 0.1, 0.5)
  sunk = ramp(t, 0.48, 0.7)
  Mime {
    doer: Pose { x: -62.0 + 36.0 * over, stance: Stance { arm: 70.0 + 50.0 * over } },
    target: Pose {
      x: -22.0 + 66.0 * over,
      y: -50.0 * over + 24.0 * sunk,
      scale: 0.85 - 0.25 * over,
    },
    third: Pose { x: 44.0, scale: 1.1, faces_left: true },
    effect: if t > 0.65 { :word("shh", 2.0, -76.0) } else { :nothing },
  }
}

fn throw(t: F64) -> Mime {
  flight = ((t - 0.22) / 0.38).clamp(0.0, 1.0)
  shock = bump(t, 0.58, 0.95)
  Mime {
    doer: Pose {
      x: -64.0,
      tilt: 12.0 * flight,
      stance: Stance { arm: 170.0 - 90.0 * ramp(t, 0.18, 0.3) },
    },
    target: Pose {
      x: -42.0 + 70.0 * flight,
      y: (-42.0 - 18.0 * bump(t, 0.22, 0.6)) * (1.0 - ramp(t, 0.6, 0.75)),
      scale: 0.65,
      tilt: 360.0 * flight,
    },
    third: Pose { x: 60.0, tilt: -16.0 * shock, faces_left: true, stance: startled(shock) },
    effect: if shock > 0.1 { :stars(54.0, -64.0) } else { :nothing },
  }
}
