// Makes every note out of a few decaying sine waves, and plays it in a hall made of noise.
import browser
import random
import ./arpeggio { Key }
import ./speaker { Note, Speaker, Voice }

// A partial's frequency is a multiple of the note's, and it takes `seconds` to die away.
data Partial { multiple: F64, level: F64, seconds: F64 }

fn partials(voice: Voice) -> List<Partial> {
  rows: List<(F64, F64, F64)> = match voice {
    :lead(:harp) => [(1.0, 0.2, 2.6), (2.0, 0.08, 1.5), (3.0, 0.035, 0.8), (4.0, 0.014, 0.4)]
    :lead(:music_box) => [(2.0, 0.17, 2.4), (4.0, 0.025, 0.9), (12.5, 0.016, 0.18)]
    :lead(:marimba) => [(1.0, 0.3, 1.1), (4.0, 0.07, 0.24), (9.9, 0.018, 0.07)]
    :bass => [(1.0, 0.2, 3.6), (2.0, 0.07, 2.6), (3.0, 0.025, 1.4)]
    :chime => [(1.0, 0.07, 2.4), (3.0, 0.008, 0.6)]
  }

  rows.map(((multiple, level, seconds)) => Partial { multiple, level, seconds })
}

fn frequency(key: Key) -> F64 { 440.0 * 2.0.pow(F64(key - 69) / 12.0) }

expect frequency(69) == 440.0 and frequency(60).to_fixed(1) == "261.6"

// Notes go through the fader into the hall. A hush swaps the fader, so the hall still rings on.
data Wiring { context: AudioContext, hall: GainNode, fader: GainNode }

// A browser allows sound only after a click or a key press, so the first note does the wiring.
var wiring: Wiring? = none

// A note begins this many seconds after it's due, so that the audio thread has it in time.
const head_start = 0.02

// A browser works on a tone until it's stopped, even if it can't be heard. So a hush has to find
// the ones that haven't ended.
data Tone { oscillator: OscillatorNode, start: F64, end: F64 }

var tones: List<Tone> = []

pub data Synth {}

pub Synth is Speaker {
  fn play(self, notes: List<Note>) { schedule(notes) }

  fn hush(self) { fade_out() }
}

fn schedule(notes: [Note]) {
  if @wiring is none and window.supports("AudioContext") { @wiring = wire(AudioContext()) }

  // Until the context runs, its clock stands still, so these notes would land on top of the last.
  if @wiring is some(wiring) and wiring.context.state != :running {
    fade_out()
    wake(wiring.context)
  }

  Wiring { context, fader, .. } = @wiring else return
  now = context.current_time
  @tones.retain(tone => tone.end > now)
  for note in notes {
    strike(context, fader, note, now + head_start + note.delay.float_seconds())
  }
}

fn fade_out() {
  Wiring { context, hall, fader } = @wiring else return
  now = context.current_time
  fader.gain.set_target_at_time(0.0, now, 0.04)

  // If the context isn't running, there's nothing to fade, and it would all be heard later.
  faded = if context.state == :running { now + 0.3 } else { now }
  for tone in @tones {
    tone.oscillator.stop(if tone.start > now + head_start { now } else { min(tone.end, faded) })
  }

  @tones = []
  @wiring = Wiring { context, hall, fader: fader_into(context, hall) }
}

// A phone suspends the sound for a call. If it can't be resumed yet, these notes are dropped, and
// the next bar tries again.
action wake(context: AudioContext) {
  overlap if running

  await context.resume() catch _ { fade_out() }
}

fn wire(context: AudioContext) -> Wiring {
  hall = build_hall(context)
  Wiring { context, hall, fader: fader_into(context, hall) }
}

fn fader_into(context: BaseAudioContext, hall: GainNode) -> GainNode {
  fader = GainNode(context)
  fader.connect(hall)
  fader
}

fn build_hall(context: BaseAudioContext) -> GainNode {
  entrance = GainNode(context, gain: 0.85)
  echo = ConvolverNode(context, buffer: fading_noise(context))
  echo_level = GainNode(context, gain: 0.55)
  limiter = DynamicsCompressorNode(context, threshold: -10, ratio: 8)

  entrance.connect(limiter)
  entrance.connect(echo)
  echo.connect(echo_level)
  echo_level.connect(limiter)
  limiter.connect(context.destination)
  entrance
}

// How a hall answers a clap. Each ear gets different noise, which is what makes it sound wide.
fn fading_noise(context: BaseAudioContext) -> AudioBuffer {
  length = (2.0 * context.sample_rate).to_int_clamped(1, 1_000_000)
  buffer = context.create_buffer(2, length, context.sample_rate)
  var noise = random.new(12)
  for ear in 0..2 {
    samples = List.filled_by(length, at => {
      F32((noise.float() * 2.0 - 1.0) * (-6.0 * F64(at) / F64(length)).exp())
    })

    buffer.copy_to_channel(samples, ear)
  }

  buffer
}

fn strike(context: BaseAudioContext, output: GainNode, note: Note, start: F64) {
  // Low notes are to the left and high ones to the right, as at a piano.
  side = if note.voice is :bass { 0.0 } else { (F64(note.key - 66) / 30.0).clamp(-0.5, 0.5) }
  panner = StereoPannerNode(context, pan: side)
  panner.connect(output)

  for partial in partials(note.voice) {
    end = start + partial.seconds
    oscillator = OscillatorNode(context, frequency: frequency(note.key) * partial.multiple)
    envelope = GainNode(context, gain: 0.0)
    envelope.gain.set_value_at_time(0.0, start)
    envelope.gain.linear_ramp_to_value_at_time(partial.level, start + 0.006)
    envelope.gain.exponential_ramp_to_value_at_time(0.0002, end)
    oscillator.connect(envelope)
    envelope.connect(panner)
    oscillator.start(start)
    oscillator.stop(end)
    @tones.push(Tone { oscillator, start, end })
  }
}
