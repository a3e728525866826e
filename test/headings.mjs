#!/usr/bin/env node
// Asks the built page what's drawn on top. A page test can't, since pointing at a heading scrolls.
import assert from "node:assert/strict"
import { test } from "node:test"
import { startTab } from "./page.mjs"

const tab = await startTab()

test("the map's headings stay on top as it scrolls", { timeout: 60_000 }, async () => {
  await tab.open()
  await tab.turnTo("Atlas")
  await tab.waitFor(".island")
  const onTop = await tab.run(() => {
    hand.find(".sea").scrollTop = 300
    return [...document.querySelectorAll("thead th")].map(heading => {
      const { x, y, width, height } = heading.getBoundingClientRect()
      return document.elementFromPoint(x + width / 2, y + height / 2).textContent
    })
  })

  assert.equal(onTop.join(" "), "Kind of chord C C♯ D E♭ E F F♯ G A♭ A B♭ B")
})
