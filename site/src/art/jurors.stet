// The eight jurors on their benches.
import ../rules/scene { Bubble, Mood, Scene }
import ./brush { Brush, ivory }
import ./bubbles { draw_bubble }
import ./layout { tier_height }
import ./motion { Motion }
import ./people { Looks, Stance, cheering, draw_seated }

const jurors: List<Looks> = [
  Looks { robe: ivory, beard: :pointed, headwear: :band },
  Looks { robe: "#7a2a22", hair: "#d8d2c8", beard: :pointed },
  Looks { robe: "#e9c98f", headwear: :band },
  Looks { robe: "#8a4b22", hair: "#ffffff", beard: :long, headwear: :band },
  Looks { robe: "#7a2a22", headwear: :band },
  Looks { robe: "#e9c98f", hair: "#6b3a1c", beard: :long },
  Looks { robe: "#8a4b22", beard: :pointed, headwear: :band },
  Looks { robe: ivory, hair: "#9a948c", beard: :pointed },
]

// The origin is the top left corner of the juror's place.
pub fn draw_juror(brush: Brush, juror: Int, scene: Scene, motion: Motion) {
  bubble = scene.bubbles.get(juror)

  // Each keeps his own time, or they'd all blink together.
  stance = stance_for(scene.mood, bubble, motion.seconds + F64(juror) * 1.37 + 0.2)
  brush.at(128.0, tier_height, () => {
    draw_seated(brush, jurors[juror], stance)
  }, scale: 0.92, is_mirrored: true)

  if bubble is some(shown) {
    brush.at(100.0, 140.0, () => draw_bubble(brush, shown, motion.age(juror)))
  }
}

fn stance_for(mood: Mood, bubble: Bubble?, seconds: F64) -> Stance {
  wave = (seconds * 8.0).sin()
  if mood == :won { return cheering(wave) }
  if mood == :lost {
    return Stance { arm: 75.0 + 12.0 * wave, nod: 18.0, is_eye_shut: true }
  }

  listening = Stance { nod: 2.0 * seconds.sin(), is_eye_shut: seconds % 4.3 < 0.14 }
  match bubble {
    none => listening
    some(:puzzle(_)) => Stance { ..listening, arm: 168.0 + 9.0 * (seconds * 12.0).sin(), nod: 9.0 }
    some(:picture(picture)) if picture.is_true => Stance { ..listening, arm: 105.0, nod: -9.0 }
    some(:picture(_)) => Stance { arm: 120.0, back_arm: 215.0, nod: -16.0, is_mouth_open: true }
  }
}
