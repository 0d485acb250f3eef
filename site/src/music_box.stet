// A few notes for each thing that happens. It's silent until the player turns it on.
import browser
import ./show

pub var is_on = false

// A browser allows sound only after a press, so this is made when the sound is first turned on.
var audio: AudioContext? = none

pub fn toggle() {
  if @audio is none and window.supports("AudioContext") { @audio = AudioContext() }
  @is_on = not @is_on
}

task accompany {
  run while @is_on
  restart on show.phase, show.moves.size

  context = @audio else return
  for i, note in tune() { pluck(context, note, delay: 0.13 * F64(i)) }
}

// Each note is a number of semitones above the C in the treble clef.
fn tune() -> List<Int> {
  match show.phase {
    :prologue => [0, 4, 7, 12]
    :choosing => if show.moves.last() is some(:pocket(_)) { [12] } else { [-5, 0] }
    :enchanted => [18, 14, 10, 6, 2, -2]
    :watching(beat) => match show.journey.beats[beat].event {
      :arrives => [7]
      :passes => [4, 7, 9]
      :acts(act) if not act.is_fatal() => [12, 16]
      else => [3, 2]
    }
    :curtain => if show.journey.ending == :all_home {
      [0, 4, 7, 12, 7, 12, 16, 19, 24]
    } else {
      [0, -4, -5, -12]
    }
  }
}

fn pluck(context: AudioContext, note: Int, delay: F64 = 0.0) {
  start = context.current_time + delay
  tone = OscillatorNode(context, frequency: 523.25 * (2.0).pow(F64(note) / 12.0), type: :triangle)
  volume = GainNode(context)
  volume.gain.set_value_at_time(0.1, start)
  volume.gain.exponential_ramp_to_value_at_time(0.001, start + 0.9)
  tone.connect(volume)
  volume.connect(context.destination)
  tone.start(start)
  tone.stop(start + 0.9)
}
