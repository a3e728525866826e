#!/usr/bin/env node
// Plays the built page in Chromium, records what would go to the loudspeaker, and listens to that.
import assert from "node:assert/strict"
import { test } from "node:test"
import { Sound, keyName, keyNamed } from "./ear.mjs"
import { firstPlan, longestPlan, startTab } from "./page.mjs"

const tab = await startTab("booth.js")

const instruments = ["harp", "music_box", "marimba"]
const basses = ["root", "root_and_fifth"]

// A peak that's easily heard is 26 dB below full scale, and one that isn't heard is 60 dB below.
const audible = 0.05
const silent = 0.001

const wait = seconds => tab.run(seconds => booth.wait(seconds), seconds)

// Clicks with the mouse, in the middle of a target.
async function click(target) {
  await tab.clickAt(await tab.run(target => {
    const box = hand.find(target).getBoundingClientRect()
    return { x: box.x + box.width / 2, y: box.y + box.height / 2 }
  }, target))
  await wait(0)
}

// Opens a plan, sets the controls that have these labels, and records what the steps play.
async function record({ plan, seconds, ...controls }, steps) {
  await tab.open(plan)
  await tab.run(seconds => booth.load(seconds), seconds)
  for (const [label, value] of Object.entries(controls)) await tab.set(label, value)

  await steps()
  const ears = await tab.run(() => booth.finish())
  return new Sound(ears.map(text => new Float32Array(Uint8Array.from(Buffer.from(text, "base64")).buffer)))
}

test("each instrument sounds each of the twelve pitches, in tune", async () => {
  const children = ["Milo", "Juno", "Pip", "Rosa"]
  for (const Instrument of instruments) {
    for (const pitches of [[0, 3, 6, 9], [1, 4, 7, 10], [2, 5, 8, 11]]) {
      const sound = await record({ plan: pitches.join("."), seconds: 5, Instrument }, async () => {
        for (const name of children) {
          await click(`.child[data-name=${name}] .handle`)
          await wait(1.2)
        }
      })

      for (const [at, pitch] of pitches.entries()) {
        const note = sound.between(1.2 * at, 1.2 * at + 0.5)

        // A music box plays an octave above the others.
        const key = (Instrument === "music_box" ? 72 : 60) + pitch
        const about = `${keyName(key)} on the ${Instrument}`
        assert.ok(note.peak() > audible, `${about} can't be heard`)
        assert.equal(keyName(note.loudestKey()), keyName(key), about)
        assert.ok(Math.abs(note.centsFrom(key)) <= 5, `${about} is out of tune`)
      }
    }
  }
})

// The tape starts with the page's first sound, so this makes one and lets it fade. What's played
// next begins a second into the tape, with some quiet before it.
async function leadIn() {
  await click("Play")
  await click("Pause")
  await wait(1)
}

test("an arpeggio rolls in time, over its root, and a leap lands with a chime", async () => {
  // Milo leaps from C to A♭, which turns C major 9 into E 7♯9. A bar lasts three seconds.
  const sound = await record({ plan: "0.4.7.11.2-MJ", seconds: 7.2, Tempo: 20 }, async () => {
    await leadIn()
    await click("Play")
    await wait(6)
  })

  const tune = "C4 E4 G4 B4 D5 B4 G4 E4 A♭3 E4 G4 B4 D5 B4 G4 E4".split(" ")
  const start = sound.timeStruck(keyNamed("C4"), 1)
  assert.ok(1 <= start && start <= 1.05, `the first note came at ${start} s`)

  const eighths = tune.map((_, eighth) => start + (eighth * 3) / 8)
  assert.deepEqual(eighths.map(time => keyName(sound.keyStruckAt(time, keyNamed("G3")))), tune)
  for (const [eighth, time] of eighths.entries()) {
    const late = sound.timeStruck(keyNamed(tune[eighth]), time) - time
    assert.ok(Math.abs(late) <= 0.02, `eighth note ${eighth + 1} is ${late} s late`)
  }

  const bass = from => keyName(sound.between(from, from + 2).loudestKey(21, keyNamed("E3")))
  assert.deepEqual([bass(eighths[0]), bass(eighths[8])], ["C3", "E2"])

  // The tune's A♭3 has a faint overtone on this key, so the chime has to be stronger than that.
  const chime = sound.between(eighths[8], eighths[9]).strength(keyNamed("A♭5"))
  assert.equal(keyName(sound.keyStruckAt(eighths[8], keyNamed("E5"))), "A♭5")
  assert.ok(chime > audible / 2, `the chime's strength is ${chime}`)
  for (const side of ["left", "right"]) {
    assert.ok(eighths.every(time => sound.ear(side).between(time, time + 0.1).peak() > audible), side)
  }
})

// Falling thirds begins on C major 7, whose bass is C3 and G3. Its arpeggio keeps above them.
const slowTwoStep = { plan: firstPlan, seconds: 4, Tempo: 16, Bass: "root_and_fifth" }

test("the bass's fifth is heard half a bar after its root, and as strongly", async () => {
  const sound = await record(slowTwoStep, async () => {
    await leadIn()
    await click("Play")
    await wait(2.5)
  })

  const start = sound.timeStruck(keyNamed("C4"), 1), halfway = start + 1.875
  const struck = [start, halfway].map(time => sound.keyStruckAt(time, 21, keyNamed("A3")))
  assert.deepEqual(struck.map(keyName), ["C3", "G3"])

  const late = sound.timeStruck(keyNamed("G3"), halfway) - halfway
  assert.ok(Math.abs(late) <= 0.02, `the fifth is ${late} s late`)

  const [root, fifth] = [start, halfway].map((time, at) => sound.between(time, time + 0.2).strength(struck[at]))
  assert.ok(root / 2 < fifth && fifth < root * 2, `the root's strength is ${root}, and the fifth's ${fifth}`)
})

test("after a Pause early in the bar, its fifth is never heard", async () => {
  const sound = await record(slowTwoStep, async () => {
    await click("Play")
    await wait(1)
    await click("Pause")
  })

  assert.ok(sound.between(0, 1).peak() > audible)
  assert.ok(sound.between(1.8, 2.4).strength(keyNamed("G3")) < silent)
})

test("Pause fades the sound and drops the notes to come, and Play is heard again", async () => {
  // By 1.3 s a child is in the air, and the bar that's due at 2 s has gone to the synthesizer.
  const sound = await record({ plan: "0.4.7-MJ", seconds: 4.5, Tempo: 30 }, async () => {
    await click("Play")
    await wait(1.4)
    await click("Pause")
    await wait(2.4)
    await click("Play")
  })

  const playing = sound.between(1.3, 1.4)
  assert.ok(playing.peak() > audible)
  assert.ok(sound.between(1.4, 1.5).sharpestCorner() <= playing.sharpestCorner(), "there's a click")
  assert.ok(sound.between(1.6, 3.8).peak() < playing.peak() / 5, "the music goes on")
  assert.ok(sound.between(1.8, 2).peak() > silent, "the hall doesn't ring on")
  assert.ok(sound.between(3.3, 3.8).peak() < silent, "it never falls silent")
  assert.ok(sound.between(3.8, 4).peak() > audible, "the hush never ends")
})

test("a note starts without a click and dies away, and a marimba's dies soonest", async () => {
  const leftAfterHalfASecond = {}
  for (const Instrument of instruments) {
    const sound = await record({ plan: "9.0.4", seconds: 5, Instrument }, async () => {
      await leadIn()
      await click(".child[data-name=Milo] .handle")
    })

    const struck = sound.between(1, 1.1)
    assert.ok(struck.peak() > audible, Instrument)
    assert.ok(struck.sharpestCorner() < struck.peak() / 10, `the ${Instrument} clicks`)
    assert.ok(sound.between(4.5, 5).peak() < silent, `the ${Instrument} drones on`)
    assert.ok(sound.between(2, 2.2).peak() < struck.peak() / 2, `the ${Instrument} doesn't decay`)
    leftAfterHalfASecond[Instrument] = sound.between(1.5, 1.6).peak() / struck.peak()
  }

  const { harp, music_box, marimba } = leftAfterHalfASecond
  assert.ok(marimba < Math.min(harp, music_box) / 1.5, JSON.stringify(leftAfterHalfASecond))
})

test("five children at the fastest tempo don't clip", async () => {
  for (const Instrument of instruments) {
    const plan = "0.4.7.11.2-MP.PT.TJ.JR.TR.RJ"
    for (const Bass of basses) {
      const sound = await record({ plan, seconds: 4, Tempo: 80, Instrument, Bass }, async () => {
        await click("Play")
        await wait(3.5)
      })

      assert.ok(audible < sound.peak() && sound.peak() < 1, `${Instrument}, ${Bass}: ${sound.peak()}`)
    }
  }
})

test("after a phone call, the next bar brings the sound back", async () => {
  const sound = await record({ plan: "0.4.7-MJ", seconds: 6, Tempo: 30 }, async () => {
    await click("Play")
    await wait(0.5)
    await tab.run(() => booth.interrupt())
    await wait(5)
  })

  // The tape stands still for the call, and the first bar has died away by now.
  assert.ok(sound.between(4.5, 5).peak() > audible)
})

test("the bars that were missed in a long call aren't all played when it ends", async () => {
  const sound = await record({ plan: "0.4.7-MJ", seconds: 8, Tempo: 60 }, async () => {
    await click("Play")
    await wait(3.2)
    await tab.run(() => booth.withhold("failing"))
    await wait(20)
    await tab.run(() => booth.allow())
    await wait(3)
  })

  const [before, since] = [sound.between(0, 3.2).peak(), sound.between(3.2, 6).peak()]
  assert.ok(audible < since && since < 1.5 * before, `the peak went from ${before} to ${since}`)
})

test("after a laptop's sleep, the music goes on with the next bar and doesn't rush", async () => {
  const sound = await record({ plan: "0.4.7.11.2-MJ", seconds: 6, Tempo: 20 }, async () => {
    await click("Play")
    await wait(2.08)
    await tab.run(() => booth.oversleep(60))
    await wait(3)
  })

  // Milo takes off on waking, and is in the air for 0.9 s.
  const tune = "A♭3 E4 G4 B4 D5 B4 G4 E4".split(" ")
  const heard = tune.map((_, eighth) => sound.keyStruckAt(3 + (eighth * 3) / 8, keyNamed("G3")))
  assert.deepEqual(heard.map(keyName), tune)
})

const tonesAtWork = () => tab.run(() => booth.tonesAtWork())

// The fastest music keeps about 150 tones at work. A desktop's Chromium falls behind at about 1,000.
const mostTones = 300

test("sliding along the ribbon doesn't overwork the browser", async () => {
  for (const Bass of basses) {
    await record({ plan: longestPlan, seconds: 1.5, Bass }, async () => {
      await click("Play")
      for (let stop = 1; stop <= 60; stop++) {
        await tab.set("Place in the trip", stop)
        await wait(0.016)
      }

      const tones = await tonesAtWork()
      assert.ok(0 < tones && tones <= mostTones, `${tones} tones are at work, with ${Bass}`)
    })
  }
})

// The ways of making sound that someone can repeat quickly. Each is told how many came before it.
const gestures = {
  "sliding along the ribbon": count => tab.set("Place in the trip", count + 1),
  "changing a start": count => tab.set("Milo starts on", (count + 1) % 12),
  "leaping on": () => click("One leap on"),
  "going back to the start": () => click("Back to the start"),
  "playing and pausing": () => click(".play"),
  "pressing a listed leap": () => click(".leap-line"),
}

// About as fast as a held key repeats.
async function repeat(gesture, times) {
  for (let count = 0; count < times; count++) {
    await gesture(count)
    await wait(0.032)
  }
}

test("however sound is made, the work stays small, and Pause ends it", async () => {
  const faults = []
  for (const [name, gesture] of Object.entries(gestures)) {
    for (const isPlaying of [false, true]) {
      await record({ plan: longestPlan, seconds: 2 }, async () => {
        if (isPlaying) await click("Play")
        await repeat(gesture, 30)
        const busy = await tonesAtWork()
        await click(".play")
        if (await tab.run(() => hand.find(".play").textContent) === "Pause") {
          await click("Pause")
        }

        await wait(0.5)
        const left = await tonesAtWork()
        if (busy === 0 || busy > mostTones || left > 0) {
          faults.push(`${name}${isPlaying ? " in play" : ""}: ${busy} tones, and ${left} after Pause`)
        }
      })
    }
  }

  assert.ok(faults.length === 0, faults.join("; "))
})

test("whatever is asked for while sound is withheld, it comes back no louder", async () => {
  const all = { ...gestures, "pressing a child": () => click(".child[data-name=Milo] .handle") }
  const faults = []
  for (const [name, gesture] of Object.entries(all)) {
    const sound = await record({ plan: longestPlan, seconds: 1.5 }, async () => {
      await tab.run(() => booth.withhold("unanswered"))
      await repeat(gesture, 61)
      await tab.run(() => booth.allow())
    })

    // Ordinary music peaks at about 0.45.
    const peak = sound.peak()
    if (peak < audible || peak > 0.6) faults.push(`${name}: ${peak.toFixed(2)}`)
  }

  assert.ok(faults.length === 0, faults.join("; "))
})
