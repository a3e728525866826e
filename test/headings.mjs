#!/usr/bin/env node
// Asks the built page what's drawn on top. A page test can't, since pointing at a heading scrolls.
import assert from "node:assert/strict"
import { after, test } from "node:test"
import { openTab, serve } from "./chromium.mjs"

const site = await serve(process.env.SITE)
const tab = await openTab("")
after(() => Promise.all([tab.close(), site.close()]))

test("the map's headings stay on top as it scrolls", { timeout: 60_000 }, async () => {
  await tab.visit(site.address)
  const onTop = await tab.run(async () => {
    document.querySelectorAll("[role=tab]")[1].click()
    while (!document.querySelector(".island")) await new Promise(requestAnimationFrame)
    document.querySelector(".sea").scrollTop = 300
    return [...document.querySelectorAll("thead th")].map(heading => {
      const { x, y, width, height } = heading.getBoundingClientRect()
      return document.elementFromPoint(x + width / 2, y + height / 2).textContent
    })
  })

  assert.equal(onTop.join(" "), "Kind of chord C C♯ D E♭ E F F♯ G A♭ A B♭ B")
})
