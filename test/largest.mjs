#!/usr/bin/env node
// Gives the built page its largest progression, and saves its longest tour.
import assert from "node:assert/strict"
import { after, test } from "node:test"
import { openTab, serve } from "./chromium.mjs"

const site = await serve(process.env.SITE)
const tab = await openTab("")
after(() => Promise.all([tab.close(), site.close()]))

// An answer takes about a tenth of this, which leaves room for a slow or busy machine.
const longestWait = 2000

// Works each of these switches in turn, and returns each answer with the milliseconds that it took.
const answers = switches => tab.run(async switches => {
  while (!document.querySelector("[role=switch]")) await new Promise(requestAnimationFrame)
  const found = []
  for (const at of switches) {
    const began = performance.now()
    document.querySelectorAll("[role=switch]")[at].click()
    await scheduler.postTask(() => {}, { priority: "background" })
    found.push([document.querySelector("[aria-label=Trip] h2").textContent, performance.now() - began])
  }

  return found
}, switches)

const sevenChords = "0.4.7_1.6.10_2.5.9_3.8.11_4.8.11_2.5.10_2.7.10"

for (const [title, lastChord, expected] of [
  ["eight chords", "1.4.8", [49, 55, 47, 42].map(count => `${count} leaps in all`)],
  ["a blocked eighth chord", "0.1.2.3.4", ["There's no way", "There's no way"]],
]) {
  test(`five children and ${title} are answered promptly`, { timeout: 60_000 }, async context => {
    await tab.visit(`${site.address}/?plan=0.2.4.7.9_${sevenChords}_${lastChord}`)
    const found = await answers([1, 0, 1, 0].slice(0, expected.length))
    context.diagnostic(found.map(([, time]) => `${Math.round(time)} ms`).join(", "))
    assert.deepEqual(found.map(([answer]) => answer), expected)
    for (const [answer, time] of found) assert.ok(time < longestWait, `${answer} took ${time} ms`)
  })
}

for (const [bass, bassNotes] of [["root", 560], ["root_and_fifth", 1120]]) {
  test(`the long way home is saved whole, with the bass on ${bass}`, { timeout: 60_000 }, async () => {
    await tab.visit(`${site.address}/?plan=0.2.4.7.9-MR.MT.RJ.JP.PT.TM.TP`)
    const bytes = await tab.run(async bass => {
      // This keeps the file, and not the browser.
      const made = new Promise(resolve => { URL.createObjectURL = file => (resolve(file), "#") })
      HTMLAnchorElement.prototype.click = () => {}
      while (!document.querySelector(".tools")) await new Promise(requestAnimationFrame)
      const choice = document.querySelector("[aria-label=Bass]")
      choice.value = bass
      choice.dispatchEvent(new Event("change", { bubbles: true }))
      document.querySelector("[aria-label='Save as MIDI']").click()
      const file = await made
      return [...new Uint8Array(await file.arrayBuffer())]
    }, bass)

    const file = Buffer.from(bytes), chunks = []
    let at = 0
    for (; at < file.length; at += 8 + file.readUInt32BE(at + 4)) {
      chunks.push(file.toString("latin1", at, at + 4))
    }

    assert.deepEqual([at, ...chunks], [file.length, "MThd", "MTrk", "MTrk", "MTrk"])
    assert.equal(file.toString("latin1").split("\xff\x06").length - 1, 560, "each bar has a marker")
    assert.equal(file.toString("latin1").split("\x00\x91").length - 1, bassNotes)
  })
}
