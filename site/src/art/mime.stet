// How each deed is acted out. The ground is at y = 0, and there's room from x = -90 to 90.
import ../rules/facts { Deed, Thing }
import ./people { Stance }

pub data Pose {
  x: F64,
  y: F64 = 0.0,
  scale: F64 = 1.0,
  tilt: F64 = 0.0,
  faces_left: Bool = false,
  stance: Stance = Stance {},
}

pub data Mime { doer: Pose, target: Pose, third: Pose = Pose { x: 60.0, faces_left: true } }

pub fn mime(deed: Deed) -> Mime {
  if deed.link is not none {
    return Mime { doer: Pose { x: -60.0 }, target: Pose { x: 0.0 } }
  }

  Mime { doer: Pose { x: -45.0 }, target: Pose { x: 45.0, faces_left: true } }
}
