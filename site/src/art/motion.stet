// What the picture remembers from one frame to the next, so that it can follow the scene smoothly.
import ./clock { Clock }
import ../rules/scene { Scene }

// The water moves by at most this much of a pot each second.
const fastest_flow = 0.9

pub type Motion { pub readonly seconds: F64 = 0.0, level: F64 = 1.0, last_drained: F64 = -1.0 }

pub fn Motion.new() -> Motion { Motion {} }

// The scene at rest, for people who'd rather that nothing moved.
pub fn Motion.still(scene: Scene) -> Motion { Motion { level: scene.fullness() } }

pub fn Motion.advance(edit self, scene: Scene, elapsed: F64) {
  @seconds += elapsed
  goal = scene.fullness()
  if goal < @level { @last_drained = @seconds }
  @level = goal.clamp(@level - fastest_flow * elapsed, @level + fastest_flow * elapsed)
}

pub fn Motion.clock(self, scene: Scene) -> Clock {
  Clock { drops_left: scene.drops_left, level: @level, is_running: @seconds - @last_drained < 0.3 }
}
