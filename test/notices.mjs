#!/usr/bin/env node
// Piles up notices in the built page. A page test can't have the clipboard refuse a link, and that's
// the one notice that comes in any number.
import assert from "node:assert/strict"
import { test } from "node:test"
import { startTab } from "./page.mjs"

const tab = await startTab()

// Copies a link, and says what's wrong on any frame from then until the notices are still.
const faultsAfterCopying = isAllowed => tab.run(async isAllowed => {
  const asked = new Promise(resolve => {
    navigator.clipboard.writeText = async () => {
      resolve()
      if (!isAllowed) throw new DOMException("refused", "NotAllowedError")
    }
  })

  hand.press("Copy a link")
  await asked
  await hand.settle()

  const faults = new Set()
  const list = hand.find(".toasts")
  const isAt = (x, y, element) => element.contains(document.elementFromPoint(x, y))
  do {
    await hand.waitFrames(1)
    const bar = hand.find(".transport").getBoundingClientRect()
    for (let x = bar.left + 1; x < bar.right; x += 20) {
      for (const y of [bar.top, bar.top + bar.height / 2, bar.bottom - 1]) {
        if (isAt(x, y, list)) faults.add("a notice covers the playback bar")
      }
    }
  } while (list.getAnimations({ subtree: true }).some(it => it.playState === "running"))

  const newest = list.querySelector(".toast")
  const { left, right, top, bottom } = newest.getBoundingClientRect()
  const edges = [[left + 20, top + 1], [right - 20, bottom - 1]]
  if (!edges.every(([x, y]) => isAt(x, y, newest))) faults.add("the newest notice is out of sight")
  return [...faults]
}, isAllowed)

// The widths on each side of 992 have the two layouts. A progression's bar is taller than a journey's.
for (const [width, height] of [[320, 256], [390, 844], [667, 375], [991, 1200], [992, 576]]) {
  test(`no notice covers the playback bar at ${width}×${height}`, { timeout: 120_000 }, async () => {
    await tab.resize(width, height, { touch: true })
    for (const plan of ["bad", "0.4.7_0.4.9"]) {
      await tab.open(plan)
      for (const [at, isAllowed] of [true, false, false, false, false, true].entries()) {
        assert.deepEqual(await faultsAfterCopying(isAllowed), [], `${plan}, copy ${at + 1}`)
      }
    }
  })
}
