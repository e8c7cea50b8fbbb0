// The drip of the clock, and a lyre for the verdict.
import browser
import icons { Icon }
import storage

live is_muted = storage.slot("is_muted", false)

// A browser allows sound only after a click or a key press, so this is made for the first drip.
var audio: AudioContext? = none

pub view SoundSwitch() {
  <button
    class="ghost icon"
    aria-label="Mute"
    title="Mute"
    aria-pressed={@is_muted.value}
    on.click={@is_muted.set(not @is_muted.value)}
  >
    <Icon name={if @is_muted.value { icons.volume_x } else { icons.volume_2 }}/>
  </button>
}

// The drips rise in pitch as the lower pot fills.
pub fn drip(letters_said: Int, pot: Int) {
  pitch = 520.0 + 420.0 * F64(letters_said) / F64(pot) + F64(Random.below(90))
  play(Note { pitch, bend: 1.7, seconds: 0.07, loudness: 0.06 })
}

pub fn announce(is_won: Bool) {
  tune: List<F64> = if is_won { [293.7, 370.0, 440.0, 587.3] } else { [293.7, 233.1, 220.0] }
  for index, pitch in tune { play(Note { pitch, delay: 0.14 * F64(index) }) }
}

// A note ends at `bend` times the pitch that it began with.
data Note {
  pitch: F64,
  bend: F64 = 1.0,
  delay: F64 = 0.0,
  seconds: F64 = 1.1,
  loudness: F64 = 0.14,
}

fn play(note: Note) {
  if @is_muted.value { return }
  if @audio is none and window.supports("AudioContext") { @audio = AudioContext() }
  context = @audio else return
  start = context.current_time + note.delay
  end = start + note.seconds
  tone = OscillatorNode(context, type: :triangle)
  tone.frequency.set_value_at_time(note.pitch, start)
  tone.frequency.exponential_ramp_to_value_at_time(note.pitch * note.bend, end)
  volume = GainNode(context)
  volume.gain.set_value_at_time(note.loudness, start)
  volume.gain.exponential_ramp_to_value_at_time(0.001, end)
  tone.connect(volume)
  volume.connect(context.destination)
  tone.start(start)
  tone.stop(end)
}
