// What the picture remembers from one frame to the next, so that it can follow the scene smoothly.
import ../rules/scene { Bubble, Scene, jury_size }
import ./clock { Clock }

// The water moves by at most this much of a pot each second.
const fastest_flow = 0.9

pub type Motion {
  pub readonly seconds: F64 = 0.0,
  pub readonly is_still: Bool = false,
  level: F64 = 1.0,
  last_drained: F64 = -1.0,
  bubbles: List<Bubble> = [],
  bubble_times: [F64; jury_size] = [0.0; jury_size],
}

pub fn Motion.new() -> Motion { Motion {} }

// The scene at rest, for people who'd rather that nothing moved.
pub fn Motion.still(scene: Scene) -> Motion { Motion { is_still: true, level: scene.fullness() } }

pub fn Motion.advance(edit self, scene: Scene, elapsed: F64) {
  @is_still = false
  @seconds += elapsed
  goal = scene.fullness()
  if goal < @level { @last_drained = @seconds }
  @level = goal.clamp(@level - fastest_flow * elapsed, @level + fastest_flow * elapsed)
  for juror, bubble in scene.bubbles {
    if not is_same_idea(bubble, @bubbles.get(juror)) { @bubble_times[juror] = @seconds }
  }

  @bubbles = scene.bubbles
}

// A puzzle doesn't start afresh with each letter of a word that's being typed.
fn is_same_idea(bubble: Bubble, before: Bubble?) -> Bool {
  before == some(bubble) or (bubble is :puzzle(_) and before is some(:puzzle(_)))
}

// How long this juror has had his present thought, or none if the picture is still.
pub fn Motion.age(self, juror: Int) -> F64? {
  if @is_still { none } else { @seconds - @bubble_times[juror] }
}

pub fn Motion.clock(self, scene: Scene) -> Clock {
  Clock {
    drops_left: scene.drops_left,
    level: @level,
    is_running: @seconds - @last_drained < 0.3,
    is_cracked: scene.is_cracked,
  }
}
