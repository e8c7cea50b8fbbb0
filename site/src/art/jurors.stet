// The eight jurors on their benches.
import ./brush { Brush, ivory }
import ./layout { tier_height }
import ./people { Looks, Stance, draw_seated }

const jurors: List<Looks> = [
  Looks { robe: ivory, beard: :pointed, headwear: :band },
  Looks { robe: "#7a2a22", hair: "#d8d2c8", beard: :pointed },
  Looks { robe: "#e9c98f", headwear: :band },
  Looks { robe: "#8a4b22", hair: "#ffffff", beard: :long, headwear: :band },
  Looks { robe: "#7a2a22", headwear: :band },
  Looks { robe: "#e9c98f", hair: "#6b3a1c", beard: :long },
  Looks { robe: "#8a4b22", beard: :pointed, headwear: :band },
  Looks { robe: ivory, hair: "#9a948c", beard: :pointed },
]

// The origin is the top left corner of the juror's place.
pub fn draw_juror(brush: Brush, juror: Int, seconds: F64) {
  // Each keeps his own time, or they'd all blink together.
  own_time = seconds + F64(juror) * 1.37 + 0.2
  stance = Stance { nod: 2.0 * own_time.sin(), is_eye_shut: own_time % 4.3 < 0.14 }
  brush.at(128.0, tier_height, () => {
    draw_seated(brush, jurors[juror], stance)
  }, scale: 0.92, is_mirrored: true)
}
