// The sounds, which are all made from plain tones.
import browser
import storage

live saved_mute = storage.slot("muted", false)
pub live is_muted = @saved_mute.value

pub fn toggle_mute() { @saved_mute.set(not @is_muted) }

var audio: AudioContext? = none

// A browser only allows sound after a press, so call this from one's handler.
pub fn wake() {
  if @audio is none and window.supports("AudioContext") { @audio = AudioContext() }
}

// A finger only counts as a press once it lifts, so call this then.
pub action resume() {
  restart if running

  context = @audio else return
  if context.state != :suspended { return }

  // The game is just silent if the browser refuses.
  await context.resume() catch _ { return }
}

data Tone { from: F64, to: F64, seconds: F64, volume: F64, delay: F64 = 0.0 }

fn play(wave: OscillatorType, tone: Tone) {
  context = @audio else return
  if @is_muted or context.state != :running { return }
  start = context.current_time + tone.delay
  end = start + tone.seconds
  source = OscillatorNode(context, type: wave)
  source.frequency.set_value_at_time(tone.from, start)
  source.frequency.exponential_ramp_to_value_at_time(tone.to, end)
  volume = GainNode(context, gain: 0.0)
  volume.gain.set_value_at_time(0.0, start)
  volume.gain.linear_ramp_to_value_at_time(tone.volume, start + 0.008)
  volume.gain.exponential_ramp_to_value_at_time(0.001, end)
  source.connect(volume)
  volume.connect(context.destination)
  source.start(start)
  source.stop(end)
}

// The creak rises as the roller nears the limit, where `strain` is 1, so it can be played by ear.
pub fn creak(strain: F64) {
  pitch = 110.0 + 420.0 * strain.powi(4)
  play(:triangle, Tone { from: pitch, to: pitch * 1.08, seconds: 0.09, volume: 0.09 })
}

pub fn crunch() {
  play(:sawtooth, Tone { from: 130.0, to: 55.0, seconds: 0.09, volume: 0.12 })
}

pub fn whistle() {
  play(:sine, Tone { from: 1500.0, to: 420.0, seconds: 0.9, volume: 0.08 })
}

pub fn thump() {
  play(:sine, Tone { from: 160.0, to: 50.0, seconds: 0.25, volume: 0.35 })
}

pub fn pop() {
  play(:sine, Tone { from: 240.0, to: 1100.0, seconds: 0.14, volume: 0.25 })
}

pub fn boing() {
  play(:triangle, Tone { from: 70.0, to: 440.0, seconds: 1.8, volume: 0.25 })
}

// One note for each star.
pub fn fanfare(stars: Int) {
  for i, pitch in [392.0, 523.25, 659.25, 783.99, 1046.5][..stars] {
    play(:triangle, Tone {
      from: pitch,
      to: pitch,
      seconds: 0.6,
      volume: 0.14,
      delay: 0.13 * F64(i),
    })
  }
}
