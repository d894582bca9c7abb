// The game's few sounds, which are all made on the spot.
import browser
import storage
import ./rules/review { Stars }
import ./rules/slide { Bump }

const star_pitches = [523.25, 659.25, 783.99]

pub live is_on = storage.slot("sound", true)

var audio: AudioContext? = none

pub fn toggle() { @is_on.set(not @is_on.value) }

// A browser allows sound only after a click or a key press, so this is called with each push.
pub fn wake() {
  if @audio is none and window.supports("AudioContext") { @audio = AudioContext() }
}

// Every bump knocks. One that calms the soufflé also chimes, and one that sinks it sighs.
pub fn play_bump(bump: Bump) {
  play_note(240.0, 0.12, slides_to: 110.0)
  if bump.added() < 0 { play_note(1318.5, 0.5) }
  if bump.lost > 0 {
    play_note(520.0, 0.3 + 0.08 * F64(bump.lost), slides_to: 130.0)
  }
}

pub fn play_verdict(stars: Stars) {
  if stars == 0 { play_note(196.0, 0.5, slides_to: 165.0) }
  for i, pitch in star_pitches[..stars] { play_note(pitch, 0.9, delay: 0.15 * F64(i)) }
}

fn play_note(pitch: F64, seconds: F64, slides_to: F64? = none, delay: F64 = 0.0) {
  if not @is_on.value { return }
  context = @audio else return
  start = context.current_time + delay
  tone = OscillatorNode(context, type: :triangle)
  tone.frequency.set_value_at_time(pitch, start)
  tone.frequency.exponential_ramp_to_value_at_time(slides_to else pitch, start + seconds)
  volume = GainNode(context)
  volume.gain.set_value_at_time(0.16, start)
  volume.gain.exponential_ramp_to_value_at_time(0.001, start + seconds)
  tone.connect(volume)
  volume.connect(context.destination)
  tone.start(start)
  tone.stop(start + seconds)
}
