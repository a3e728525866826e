#!/usr/bin/env node
// Gives the built page its largest progression, and saves its longest tour.
import assert from "node:assert/strict"
import { test } from "node:test"
import { longestPlan, startTab } from "./page.mjs"

const tab = await startTab()

// An answer takes about a tenth of this, which leaves room for a slow or busy machine.
const longestWait = 2000

// Works each of these switches in turn, and returns each answer with the milliseconds that it took.
const answers = switches => tab.run(async switches => {
  const found = []
  for (const label of switches) {
    const control = await hand.waitFor(label), began = performance.now()
    control.click()
    await hand.settle()
    found.push([hand.find("[aria-label=Trip] h2").textContent, performance.now() - began])
  }

  return found
}, switches)

const flips = ["Named chords only", "Come home", "Named chords only", "Come home"]
const sevenChords = "0.4.7_1.6.10_2.5.9_3.8.11_4.8.11_2.5.10_2.7.10"

for (const [title, lastChord, expected] of [
  ["eight chords", "1.4.8", [49, 55, 47, 42].map(count => `${count} leaps in all`)],
  ["a blocked eighth chord", "0.1.2.3.4", ["There's no way", "There's no way"]],
]) {
  test(`five children and ${title} are answered promptly`, { timeout: 60_000 }, async context => {
    await tab.open(`0.2.4.7.9_${sevenChords}_${lastChord}`)
    const found = await answers(flips.slice(0, expected.length))
    context.diagnostic(found.map(([, time]) => `${Math.round(time)} ms`).join(", "))
    assert.deepEqual(found.map(([answer]) => answer), expected)
    for (const [answer, time] of found) assert.ok(time < longestWait, `${answer} took ${time} ms`)
  })
}

for (const [bass, bassNotes] of [["root", 560], ["root_and_fifth", 1120]]) {
  test(`the long way home is saved whole, with the bass on ${bass}`, { timeout: 60_000 }, async () => {
    await tab.open(longestPlan)
    await tab.set("Bass", bass)
    const bytes = await tab.run(async () => {
      // This keeps the file, and not the browser.
      const made = new Promise(resolve => { URL.createObjectURL = file => (resolve(file), "#") })
      HTMLAnchorElement.prototype.click = () => {}
      hand.press("Save as MIDI")
      const file = await made
      return [...new Uint8Array(await file.arrayBuffer())]
    })

    const file = Buffer.from(bytes), chunks = []
    let at = 0
    for (; at < file.length; at += 8 + file.readUInt32BE(at + 4)) {
      chunks.push(file.toString("latin1", at, at + 4))
    }

    assert.deepEqual([at, ...chunks], [file.length, "MThd", "MTrk", "MTrk", "MTrk"])
    assert.equal(file.toString("latin1").split("\xff\x06").length - 1, 560, "each bar has a marker")
    assert.equal(file.toString("latin1").split("\x00\x91").length - 1, bassNotes)
  })
}
