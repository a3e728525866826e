#!/usr/bin/env node
// Plays the built page in Chromium, records what would go to the loudspeaker, and listens to that.
import assert from "node:assert/strict"
import { readFileSync } from "node:fs"
import { after, test } from "node:test"
import { openTab, serve } from "./chromium.mjs"
import { Sound, keyName } from "./ear.mjs"

const site = await serve(process.env.SITE)
const tab = await openTab(readFileSync(new URL("booth.js", import.meta.url), "utf8"))
after(() => Promise.all([tab.close(), site.close()]))

const instruments = ["harp", "music_box", "marimba"]

// A peak that's easily heard, at 26 dB below full scale.
const audible = 0.05

const wait = seconds => tab.run(seconds => booth.wait(seconds), seconds)

// Clicks with the mouse, on an element or on the button that has this label.
async function click(target) {
  await tab.clickAt(await tab.run(target => {
    const element = target.startsWith(".")
      ? document.querySelector(target)
      : [...document.querySelectorAll("button")]
        .find(button => (button.ariaLabel ?? button.textContent) === target)
    const box = element.getBoundingClientRect()
    return { x: box.x + box.width / 2, y: box.y + box.height / 2 }
  }, target))
  await wait(0)
}

// Opens a plan, sets the controls that have these labels, and records what the steps play.
async function record({ plan, seconds, ...controls }, steps) {
  await tab.visit(`${site.address}/?plan=${plan}`)
  await tab.run(async (seconds, controls) => {
    await booth.load(seconds)
    for (const [label, value] of Object.entries(controls)) {
      const control = document.querySelector(`[aria-label="${label}"]`)
      control.value = value
      for (const type of ["input", "change"]) control.dispatchEvent(new Event(type, { bubbles: true }))
    }
  }, seconds, controls)

  await steps()
  const ears = await tab.run(() => booth.finish())
  return new Sound(ears.map(text => new Float32Array(Uint8Array.from(Buffer.from(text, "base64")).buffer)))
}

test("each instrument sounds each of the twelve pitches, in tune", async () => {
  const children = ["Milo", "Juno", "Pip", "Rosa"]
  for (const Instrument of instruments) {
    for (const pitches of [[0, 3, 6, 9], [1, 4, 7, 10], [2, 5, 8, 11]]) {
      const sound = await record({ plan: pitches.join("."), seconds: 5, Instrument }, async () => {
        for (const name of children) {
          await click(`.child[data-name=${name}] .handle`)
          await wait(1.2)
        }
      })

      for (const [at, pitch] of pitches.entries()) {
        const note = sound.between(1.2 * at, 1.2 * at + 0.5)

        // A music box plays an octave above the others.
        const key = (Instrument === "music_box" ? 72 : 60) + pitch
        const about = `${keyName(key)} on the ${Instrument}`
        assert.ok(note.peak() > audible, `${about} can't be heard`)
        assert.equal(keyName(note.loudestKey()), keyName(key), about)
        assert.ok(Math.abs(note.centsFrom(key)) <= 5, `${about} is out of tune`)
      }
    }
  }
})
