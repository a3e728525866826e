// Measures a recording. It knows a piano's tuning, and nothing about the synthesizer.

const sampleRate = 48000
const keyNames = "C C♯ D E♭ E F F♯ G A♭ A B♭ B".split(" ")

// Keys go by their MIDI numbers, so middle C is 60, which is called "C4".
const hertzOf = key => 440 * 2 ** ((key - 69) / 12)
export const keyName = key => `${keyNames[key % 12]}${Math.floor(key / 12) - 1}`
export const keyNamed = name => steps(21, 108).find(key => keyName(key) === name)

function steps(from, to, by = 1) {
  return Array.from({ length: Math.round((to - from) / by) + 1 }, (_, at) => from + at * by)
}

const best = (choices, score) =>
  choices.map(choice => [score(choice), choice]).reduce((a, b) => (b[0] > a[0] ? b : a))[1]

// A stretch of sound, as each ear's samples. Full scale is 1, and times are in seconds.
export class Sound {
  constructor(ears) { this.ears = ears }

  between(from, to) {
    const [first, end] = [from, to].map(time => Math.round(time * sampleRate))
    if (first < 0 || end > this.ears[0].length) throw new Error("that's off the end of the tape")
    return new Sound(this.ears.map(samples => samples.subarray(first, end)))
  }

  ear(side) { return new Sound([this.ears[side === "left" ? 0 : 1]]) }

  // The sharpest corner in the wave. A sound that starts or stops dead has one, which is a click.
  sharpestCorner() {
    const corners = ear => ear.subarray(2).map((x, at) => x - 2 * ear[at + 1] + ear[at])
    return new Sound(this.ears.map(corners)).peak()
  }

  peak() {
    return Math.max(...this.ears.map(ear => ear.reduce((most, x) => Math.max(most, Math.abs(x)), 0)))
  }

  // The amplitude at one key's frequency, through a Hann window, by Goertzel's method.
  strength(key) {
    const turn = 2 * Math.cos((2 * Math.PI * hertzOf(key)) / sampleRate)
    const size = this.ears[0].length
    this.windowed ??= this.ears.map(ear => ear.map((x, at) => x * Math.sin((Math.PI * at) / size) ** 2))
    const amplitudes = this.windowed.map(ear => {
      let last = 0, before = 0
      for (let at = 0; at < size; at++) {
        const next = ear[at] + turn * last - before
        before = last
        last = next
      }

      return (Math.sqrt(Math.abs(last ** 2 + before ** 2 - turn * last * before)) * 4) / size
    })

    return Math.hypot(...amplitudes)
  }

  loudestKey(lowest = 21, highest = 108) {
    return best(steps(lowest, highest), key => this.strength(key))
  }

  // The key that gains most at this time, whatever is still ringing from before.
  keyStruckAt(time, lowest = 21, highest = 108) {
    const [before, after] = [this.between(time - 0.2, time), this.between(time, time + 0.2)]
    return best(steps(lowest, highest), key => after.strength(key) - before.strength(key))
  }

  // When this key gains most, within a tenth of a second of `time`.
  timeStruck(key, time) {
    return best(steps(time - 0.1, time + 0.1, 0.005), at =>
      this.between(at, at + 0.04).strength(key) - this.between(at - 0.04, at).strength(key))
  }

  // How far the tone that's nearest this key is from it, in hundredths of a semitone.
  centsFrom(key) { return best(steps(-50, 50), cents => this.strength(key + cents / 100)) }
}
