// A few sounds, which are made as they're needed. They're off until someone asks for them.
import browser
import storage
import ./film { Shot }
import ./picture/geometry { scatter }

live setting = storage.slot("sound", false)
pub live is_on = @setting.value

// A browser allows sound only after a click or a key press, so this is made for the first note.
var audio: AudioContext? = none

pub fn toggle() {
  @setting.set(not @is_on)
  pluck(4)
}

fn speaker() -> AudioContext? {
  if not @is_on { return none }
  if @audio is none and window.supports("AudioContext") { @audio = AudioContext() }
  @audio
}

// Any notes of a pentatonic scale sound well together.
const scale: List<F64> = [196.0, 220.0, 261.6, 293.7, 329.6]

pub fn pluck(step: Size, delay: F64 = 0.0) {
  context = speaker() else return
  start = context.current_time + delay
  frequency = scale[step % scale.size] * F64(2).powi(step / scale.size)
  tone = OscillatorNode(context, frequency: frequency, type: :triangle)
  tone.connect(swell(context, start, 0.01, 0.9, 0.16))
  tone.start(start)
  tone.stop(start + 0.9)
}

// A volume that rises for `rise` seconds, and has died away after `length`.
fn swell(context: AudioContext, start: F64, rise: F64, length: F64, peak: F64) -> GainNode {
  volume = GainNode(context)
  volume.gain.set_value_at_time(0.0, start)
  volume.gain.linear_ramp_to_value_at_time(peak, start + rise)
  volume.gain.exponential_ramp_to_value_at_time(0.001, start + length)
  volume.connect(context.destination)
  volume
}

fn pour(rain: F64, seconds: F64) {
  context = speaker() else return
  samples = (context.sample_rate * seconds).to_int_clamped(low: 1)
  noise = AudioBuffer(length: samples, sample_rate: context.sample_rate)
  noise.copy_to_channel(
    Float32Array(List.filled_by(samples, i => F32(scatter(i, 1, low: -1.0, high: 1.0)))),
    0,
  )
  source = AudioBufferSourceNode(context, buffer: noise)
  muffler = BiquadFilterNode(context, frequency: 2400.0 - rain * 1200.0, type: :lowpass)
  source.connect(muffler)
  muffler.connect(swell(context, context.current_time, seconds * 0.35, seconds, 0.06 + rain * 0.16))
  source.start()
}

const crossing_tune: List<Size> = [2, 4, 5, 6, 5, 4, 5, 7, 6, 5, 4, 5]

pub fn accompany(shot: Shot) {
  if shot.mood_after.rain > 0.0 { pour(shot.mood_after.rain, shot.seconds * 2.0) }
  if shot.crossing is not none {
    for beat, step in crossing_tune { pluck(step, delay: F64(beat) * 0.3) }
  }
}
