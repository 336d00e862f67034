// The page's sounds, which are all made from oscillators.
import browser
import icons { Icon }
import storage

// A major pentatonic scale, in hertz. A stroke plays a note for each of its tufts.
const scale: List<F64> = [392.0, 440.0, 523.3, 587.3, 659.3, 784.0, 880.0, 1046.5]

live is_on = storage.slot("sound", true)

// A browser allows sound only after a click or a key press, so this is made for the first note.
var audio: AudioContext? = none

fn speaker() -> AudioContext? {
  if not @is_on.value { return none }
  if @audio is none and window.supports("AudioContext") { @audio = AudioContext() }
  @audio
}

pub fn snip(tufts: Int) {
  context = speaker() else return
  for step, frequency in scale[..tufts] {
    start = context.current_time + F64(step) * 0.09
    tone = OscillatorNode(context, frequency: frequency, type: :triangle)
    tone.connect(fading(context, start, 0.3))
    tone.start(start)
    tone.stop(start + 0.3)
  }
}

// A bleat is a buzz with a wobble in it, through a filter that makes it say "ah". It gets deeper as
// the sheep's temper goes from 0 to 1.
pub fn bleat(temper: F64) {
  context = speaker() else return
  start = context.current_time
  voice = OscillatorNode(context, frequency: 330.0 - 150.0 * temper, type: :sawtooth)
  wobble = OscillatorNode(context, frequency: 12.0)
  depth = GainNode(context, gain: 20.0)
  mouth = BiquadFilterNode(context, type: :bandpass, frequency: 1000.0)
  wobble.connect(depth)
  depth.connect(voice.frequency)
  voice.connect(mouth)
  mouth.connect(fading(context, start, 0.9))
  for oscillator in [voice, wobble] {
    oscillator.start(start)
    oscillator.stop(start + 0.9)
  }
}

fn fading(context: AudioContext, start: F64, seconds: F64) -> GainNode {
  volume = GainNode(context)
  volume.gain.set_value_at_time(0.0, start)
  volume.gain.linear_ramp_to_value_at_time(0.15, start + seconds / 20.0)
  volume.gain.exponential_ramp_to_value_at_time(0.001, start + seconds)
  volume.connect(context.destination)
  volume
}

pub view SoundSwitch() {
  <button
    class="ghost icon"
    aria-label={if @is_on.value { "Mute" } else { "Unmute" }}
    on.click={@is_on.set(not @is_on.value)}
  >
    <Icon name={if @is_on.value { icons.volume_2 } else { icons.volume_x }}/>
  </button>
}
