// The few sounds of the schoolroom. Each is a plucked note.
import browser
import icons { Icon }
import storage

live is_muted = storage.slot("taut-string.muted", false)

// A browser allows sound only after a click or a key press, so this is made for the first note.
var audio: AudioContext? = none

// A shorter string sounds higher. The length is in the drawing's units.
pub fn twang(length: F64) { pluck(90_000.0 / (length + 180.0) + 60.0, seconds: 0.5) }

pub fn praise() {
  for at, pitch in [293.7, 392.0, 440.0, 587.3] {
    pluck(pitch, seconds: 1.6, delay: F64(at) * 0.13)
  }
}

pub fn frown() {
  pluck(146.8, seconds: 0.4)
  pluck(110.0, seconds: 0.7, delay: 0.16)
}

fn pluck(pitch: F64, seconds: F64 = 1.0, delay: F64 = 0.0) {
  if @is_muted.value { return }
  if @audio is none and window.supports("AudioContext") { @audio = AudioContext() }
  context = @audio else return
  start = context.current_time + delay
  tone = OscillatorNode(context, frequency: pitch, type: :triangle)
  volume = GainNode(context)
  volume.gain.set_value_at_time(0.14, start)
  volume.gain.exponential_ramp_to_value_at_time(0.001, start + seconds)
  tone.connect(volume)
  volume.connect(context.destination)
  tone.start(start)
  tone.stop(start + seconds)
}

pub fn toggle() { @is_muted.set(not @is_muted.value) }

pub view MuteButton() {
  <button
    class="ghost icon"
    aria-label={if @is_muted.value { "Turn sound on" } else { "Turn sound off" }}
    on.click={toggle()}
  >
    <Icon name={if @is_muted.value { icons.volume_x } else { icons.volume_2 }}/>
  </button>
}
