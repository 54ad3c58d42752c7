// The camera's beeps and the family's noises. The page is silent except while the timer runs.
import browser
import storage
import ./rules/acts { Act }
import ./rules/sitting { Sitting }

// A tone that slides from one pitch to another. Pitches are in hertz, and times in seconds.
pub data Note { from: F64, to: F64, length: F64, delay: F64 = 0.0, volume: F64 = 0.07 }

// A test puts a fake in the browser's place, and so hears what's played.
pub port Speaker {
  play(note: Note)
}

live muted = storage.slot("muted", false)
pub live is_muted = @muted.value

// A browser allows sound only after a click or a key press, so this is made for the first note.
var audio: AudioContext? = none

pub fn toggle() { @muted.set(not @is_muted) }

// Plays what happens in the sitting's current second.
pub fn accompany(sitting: Sitting) {
  press = sitting.current_press() else return
  if sitting.phase == :reviewing { return click() }
  beep(press.shutter_second() - sitting.now)
  if sitting.now == press.landing().second { voice(:bump) }
  for who in 0..sitting.scene.tempers.size {
    for act in Act.all {
      if sitting.scene.begins(who, act, sitting.now) { voice(act) }
    }
  }
}

// A self-timer beeps faster near the end.
fn beep(seconds_left: Int) {
  beeps = if seconds_left <= 3 { 3 } else { 1 }
  for at in 0..beeps {
    play(Note { from: 1760.0, to: 1760.0, length: 0.07, delay: F64(at) / 3.0, volume: 0.03 })
  }
}

fn click() {
  for delay in [0.0, 0.09] {
    play(Note { from: 3200.0, to: 140.0, length: 0.05, delay, volume: 0.25 })
  }
}

fn voice(act: Act) {
  (note, times) = match act {
    :bump => (Note { from: 150.0, to: 50.0, length: 0.2, volume: 0.3 }, 1)
    :sneeze => (Note { from: 1100.0, to: 240.0, length: 0.25 }, 1)
    :snore => (Note { from: 70.0, to: 110.0, length: 0.7, volume: 0.2 }, 1)
    :bark => (Note { from: 420.0, to: 170.0, length: 0.13, volume: 0.16 }, 2)
    :wail => (Note { from: 820.0, to: 560.0, length: 0.4 }, 2)
    :shush => (Note { from: 3600.0, to: 3000.0, length: 0.4, volume: 0.015 }, 1)
    :clown => (Note { from: 180.0, to: 620.0, length: 0.25 }, 1)
    :laugh => (Note { from: 600.0, to: 460.0, length: 0.1 }, 4)
    else => return
  }

  for at in 0..times {
    play(Note { ..note, delay: 0.1 + F64(at) * (note.length + 0.04) })
  }
}

fn play(note: Note) {
  if not @is_muted { Speaker.play(note) }
}

pub data WebAudio {}

pub WebAudio is Speaker {
  fn play(self, note: Note) {
    if sound.audio is none and window.supports("AudioContext") { sound.audio = AudioContext() }
    context = sound.audio else return
    start = context.current_time + note.delay
    end = start + note.length
    tone = OscillatorNode(context, type: :triangle)
    tone.frequency.set_value_at_time(note.from, start)
    tone.frequency.exponential_ramp_to_value_at_time(note.to, end)
    volume = GainNode(context)
    volume.gain.set_value_at_time(note.volume, start)
    volume.gain.linear_ramp_to_value_at_time(0.0, end)
    tone.connect(volume)
    volume.connect(context.destination)
    tone.start(start)
    tone.stop(end)
  }
}
