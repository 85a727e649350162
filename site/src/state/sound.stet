// Each ant has a note, so a word plays a little tune.
import browser
import storage
import ../rules/film { Pull }
import ./arrival
import ./playback

// A pentatonic scale, in hertz, in which any order of notes sounds well.
const notes: List<F64> = [392.0, 261.63, 523.25, 329.63, 587.33, 440.0, 659.25, 293.66]
const thud = 90.0

live slot = storage.slot("is_muted", false)
pub live is_muted = @slot.value

// A browser allows sound only after a click or a key press, so this is made for the first note.
var audio: AudioContext? = none

// It changes when a tug begins, and again if a wall stops it.
live beat = playback.frame?.pull.map(it => (it.word, it.index, it.is_stuck()))

pub fn toggle() { @slot.set(not @is_muted) }

task sound_tugs {
  restart on @beat

  pull = playback.frame?.pull else return
  if not playback.is_paused { pluck(note_for(pull), 0.0) }
}

task sound_fanfare {
  run while arrival.is_cheering

  for i, note in notes.sorted() { pluck(note * 2.0, F64(i) * 0.07) }
}

fn note_for(pull: Pull) -> F64 {
  if pull.is_stuck() { return thud }
  notes[playback.reel?.kitchen.crew.find(pull.tug.ant) else panic("the ant isn't in this crew")]
}

fn pluck(frequency: F64, delay: F64) {
  if @is_muted { return }
  Speaker.sound(frequency, delay)
}

// This is a port so that a test can listen. The frequency is in hertz, and the delay in seconds.
pub port Speaker {
  sound(frequency: F64, delay: F64)
}

pub data WebAudio {}

pub WebAudio is Speaker {
  fn sound(self, frequency: F64, delay: F64) { play_tone(frequency, delay) }
}

fn play_tone(frequency: F64, delay: F64) {
  if @audio is none and window.supports("AudioContext") { @audio = AudioContext() }
  context = @audio else return
  start = context.current_time + delay
  tone = OscillatorNode(context, frequency: frequency, type: :triangle)
  volume = GainNode(context)
  volume.gain.set_value_at_time(0.0, start)
  volume.gain.linear_ramp_to_value_at_time(0.14, start + 0.01)
  volume.gain.exponential_ramp_to_value_at_time(0.001, start + 0.35)
  tone.connect(volume)
  volume.connect(context.destination)
  tone.start(start)
  tone.stop(start + 0.35)
}
