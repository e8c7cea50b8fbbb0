// People, in the black-figure style: men in black and women in white. Each stands on the origin,
// faces right and is about 100 units tall.
import ./brush { Brush, clay, glaze, gold, ivory, wine }

pub type Beard = shaven | pointed | long
pub type Headwear = bare | band | bun | veil | sun_hat | pointed_cap

pub data Looks {
  robe: Text,
  hair: Text = glaze,
  beard: Beard = :shaven,
  headwear: Headwear = :bare,
  is_woman: Bool = false,
}

// `stride` runs from -1 to 1. An arm's angle is in degrees, from 0 for hanging to 180 for straight
// up.
pub data Stance {
  stride: F64 = 0.35,
  arm: F64 = 20.0,
  back_arm: F64 = -20.0,
  nod: F64 = 0.0,
  is_mouth_open: Bool = false,
  is_eye_shut: Bool = false,
}

// `wave` swings between -1 and 1.
pub fn cheering(wave: F64) -> Stance {
  Stance {
    arm: 122.0 + 12.0 * wave,
    back_arm: 208.0 - 12.0 * wave,
    nod: -14.0,
    is_mouth_open: true,
  }
}

pub fn draw_standing(brush: Brush, looks: Looks, stance: Stance) {
  draw_arm(brush, looks, -5.0, -62.0, stance.back_arm)
  for side in [-1.0, 1.0] {
    step = 15.0 * side * stance.stride
    draw_limb(brush, looks, 6.0, "M{side * 2.0},-34 L{step * 0.7 + 2.0},-18 L{step},-3 h7")
  }

  hem = if looks.is_woman or looks.beard == :long { -9.0 } else { -24.0 }
  robe = "M-9,-68 H8 C12,-58 9,-52 9,-46 L15,{hem} H-15 L-9,-46 C-12,-54 -13,-62 -9,-68Z"
  brush.outlined(looks.robe, robe)
  brush.line(glaze, 1.2, "M-9,-46 H9 M-4,-43 L-6,{hem - 7.0} M3,-43 L5,{hem - 7.0}")
  brush.line(ivory, 2.0, "M-12,{hem - 3.5} H12")
  brush.at(0.0, -68.0, () => draw_head(brush, looks, stance), tilt: stance.nod)
  draw_arm(brush, looks, 3.0, -61.0, stance.arm)
}

// The stone that they sit on is drawn too.
pub fn draw_seated(brush: Brush, looks: Looks, stance: Stance) {
  brush.outlined(ivory, "M-20,0 V-12 H-23 V-18 H15 V-12 H12 V0Z")
  draw_arm(brush, looks, -5.0, -45.0, stance.back_arm)
  draw_limb(brush, looks, 6.0, "M21,-14 V-3 h8")
  robe = "M-9,-51 H8 C11,-44 10,-38 10,-33 L23,-31 Q28,-30 27,-22 L27,-9 H15 L14,-18 H-12 "
    + "C-15,-28 -14,-43 -9,-51Z"

  brush.outlined(looks.robe, robe)
  brush.line(glaze, 1.2, "M-9,-48 Q-2,-34 10,-33 M-11,-36 Q-2,-25 18,-25")
  brush.at(0.0, -51.0, () => draw_head(brush, looks, stance), tilt: stance.nod)
  draw_arm(brush, looks, 3.0, -44.0, stance.arm)
}

fn draw_arm(brush: Brush, looks: Looks, x: F64, y: F64, angle: F64) {
  brush.at(x, y, () => draw_limb(brush, looks, 5.0, "M0,0 L-2,13 L4,25"), tilt: -angle)
}

fn draw_limb(brush: Brush, looks: Looks, width: F64, path: Str) {
  brush.line(glaze, width + 0.6, path)
  if looks.is_woman { brush.line(pale_skin, width - 2.2, path) }
}

const pale_skin = "#fffaf0"

// The origin is at the neck.
fn draw_head(brush: Brush, looks: Looks, stance: Stance) {
  face = "M-12,-20 C-12,-32 8,-33 11,-22 L17,-11 L12,-9.5 L12,-5 C11,0 5,1 3,-1 V2 H-5 V-3 "
    + "C-10,-6 -12,-12 -12,-20Z"

  brush.outlined(if looks.is_woman { pale_skin } else { glaze }, face)
  hair = "M11,-23 C9,-35 -14,-35 -14,-20 C-15,-12 -13,-7 -8,-4 L-4,-14 C-3,-21 4,-23 11,-23Z"
  brush.outlined(looks.hair, hair)
  draw_beard(brush, looks)
  draw_eye(brush, looks, stance.is_eye_shut)
  if stance.is_mouth_open {
    brush.fill(if looks.is_woman { wine } else { clay }, "M6,-7 L14,-9 V-2Z")
  }

  draw_headwear(brush, looks)
}

fn draw_eye(brush: Brush, looks: Looks, is_shut: Bool) {
  if is_shut {
    brush.line(if looks.is_woman { glaze } else { ivory }, 1.4, "M1,-17 Q5,-14 9,-17")
    return
  }

  eye = "M0,-17 Q5,-22 10,-17 Q5,-13 0,-17Z"
  if looks.is_woman { brush.line(glaze, 1.0, eye) } else { brush.fill(ivory, eye) }
  brush.disc(glaze, 6.2, -17.2, 1.9)
}

fn draw_beard(brush: Brush, looks: Looks) {
  match looks.beard {
    :shaven => {}
    :pointed => brush.outlined(looks.hair, "M-5,-13 C0,-8 6,-8 12,-7 L19,7 C9,6 -4,0 -5,-13Z")
    :long => brush.outlined(looks.hair, "M-5,-13 C0,-8 6,-8 12,-7 Q18,6 11,19 C3,10 -5,0 -5,-13Z")
  }
}

fn draw_headwear(brush: Brush, looks: Looks) {
  match looks.headwear {
    :bare => {}
    :band => brush.line(ivory, 2.2, "M9,-26 Q-4,-27 -13,-17")
    :bun => {
      brush.disc(looks.hair, -16.0, -25.0, 7.0)
      brush.line(gold, 2.6, "M8,-27 Q-4,-28 -13,-17")
    }
    :veil => brush.outlined(looks.robe, "M9,-27 C2,-39 -17,-36 -17,-18 L-19,8 L-7,2 Q-8,-24 9,-27Z")
    :sun_hat => brush.outlined(gold, "M-23,-22 L-12,-28 Q-3,-42 9,-30 L22,-27 Q0,-20 -23,-22Z")
    :pointed_cap =>
      brush.outlined(looks.robe, "M12,-23 Q4,-34 6,-46 Q-16,-36 -14,-6 L-6,-10 L-3,-21Z")
  }
}
