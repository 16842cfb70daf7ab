// The game's sounds, which are all a few plucked notes.
import browser
import ./rules/cue { Cue }
import ./saving/saves

pub live is_muted = saves.is_muted

pub fn toggle() { saves.write_muting(not @is_muted) }

// A browser allows sound only after a click or a key press, so this is made for the first note.
var audio: AudioContext? = none

// The notes are in semitones above the D next to middle C, and each rings for `seconds`.
data Phrase { notes: List<Int>, seconds: F64, volume: F64 }

table phrase_for(cue: Cue) -> Phrase {
  :footfall => Phrase { notes: [-12], seconds: 0.1, volume: 0.08 }
  :knock    => Phrase { notes: [-5, -5], seconds: 0.14, volume: 0.12 }
  :solid    => Phrase { notes: [0, 7, 12], seconds: 0.9, volume: 0.11 }
  :drink    => Phrase { notes: [12, 16, 19, 24, 28], seconds: 0.4, volume: 0.07 }
  :arrival  => Phrase { notes: [0, 1, 4, 5, 7, 12, 16, 19], seconds: 1.6, volume: 0.09 }
  :thirst   => Phrase { notes: [1, 0, -2, -4, -5], seconds: 1.0, volume: 0.09 }
  :refusal  => Phrase { notes: [-17], seconds: 0.16, volume: 0.14 }
}

const base_frequency = 293.66
const seconds_between_notes = 0.085

pub fn play(cue: Cue) {
  if @is_muted or not window.supports("AudioContext") { return }
  if @audio is none { @audio = AudioContext() }
  context = @audio else return
  phrase = phrase_for(cue)
  for i, note in phrase.notes {
    pluck(context, phrase, note, context.current_time + seconds_between_notes * F64(i))
  }
}

fn pluck(context: AudioContext, phrase: Phrase, note: Int, start: F64) {
  frequency = base_frequency * (2.0).pow(F64(note) / 12.0)
  tone = OscillatorNode(context, frequency: frequency, type: :triangle)
  volume = GainNode(context, gain: 0.0)
  volume.gain.set_value_at_time(0.0, start)
  volume.gain.linear_ramp_to_value_at_time(phrase.volume, start + 0.008)
  volume.gain.exponential_ramp_to_value_at_time(0.0005, start + phrase.seconds)
  tone.connect(volume)
  volume.connect(context.destination)
  tone.start(start)
  tone.stop(start + phrase.seconds)
}
