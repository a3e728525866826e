#!/usr/bin/env node
// Scrolls the built page with a finger, from each kind of control, and watches the music on every
// frame. A page test can't, since its frames are simulated and its page never coasts.
import assert from "node:assert/strict"
import { test } from "node:test"
import { firstPlan, startTab } from "./page.mjs"

const tab = await startTab("watcher.js")
await tab.resize(390, 500, { touch: true })

const onlyScrolled = { scrolled: true, changed: false }
const sliders = [".loom input", ".tempo input"]

async function open(page) {
  await tab.open(`${firstPlan}_0.4.9`)
  await tab.turnTo(page)
}

// Brings an element into the window, and begins to watch. It returns a point toward its right end.
const aimAt = selector => tab.run(async selector => {
  const element = hand.find(selector)
  element.scrollIntoView({ block: "center" })
  await hand.waitFrames(3)
  watcher.begin()
  const { x, y, width, height } = element.getBoundingClientRect()
  return { x: x + 0.8 * width, y: y + height / 2 }
}, selector)

// A finger that rests before it lifts leaves the page still.
async function swipe(from, path, { coasts = false } = {}) {
  await tab.touch("touchStart", from)
  for (const [x, y] of path) await tab.touch("touchMove", { x: from.x + x, y: from.y + y })
  if (!coasts) await new Promise(resolve => setTimeout(resolve, 120))
  await tab.touch("touchEnd")
}

const middleOf = selector => tab.run(selector => {
  const { y, height } = hand.find(selector).getBoundingClientRect()
  return y + height / 2
}, selector)

const seen = () => tab.run(() => watcher.report())

test("a swipe that scrolls does nothing else, whatever it starts on", { timeout: 120_000 }, async () => {
  const tried = new Set(), didMore = [], didNotScroll = []
  for (const page of ["Journey", "Atlas", "Progression"]) {
    await open(page)
    const kinds = await tab.run(() => {
      const controls = document.querySelectorAll("main :is(button, input, select, label, .child)")
      return [...controls].filter(it => it.checkVisibility()).map(it => {
        const within = it.parentElement.closest("div[class], label[class], svg").classList[0]
        return `.${within} ${it.localName}${it.classList[0] ? `.${it.classList[0]}` : ""}`
      })
    })

    for (const kind of kinds) {
      if (tried.has(kind)) continue
      tried.add(kind)
      const from = await aimAt(kind)
      const way = await tab.run(() => scrollY > 100 ? 1 : -1)
      await swipe(from, [[0, 20 * way], [0, 60 * way]])
      const { scrolled, changed } = await seen()
      if (!scrolled) didNotScroll.push(kind)
      if (scrolled && changed) didMore.push(kind)
      if (changed) await open(page)
    }
  }

  assert.ok(tried.size > 15)
  assert.deepEqual(didMore, [])

  // These are there to be dragged.
  assert.deepEqual(didNotScroll.filter(kind => !/\.(child|sortable-handle)$/.test(kind)), [])
})

const paths = {
  "goes down": [[0, 5], [0, 20], [0, 60]],
  "slants": [[-8, -10], [-24, -30], [-64, -80]],
  "wobbles first": [[-6, 0], [-11, -1], [-11, -14], [-11, -60]],
  "turns sideways": [[0, -20], [0, -40], [-60, -40], [-120, -40]],
  "comes back to where it began": [[0, -20], [0, -60], [0, -30], [0, 0]],
}

for (const slider of sliders) {
  for (const [title, path] of Object.entries(paths)) {
    test(`from ${slider}, a swipe that ${title} only scrolls`, { timeout: 60_000 }, async () => {
      await open("Journey")
      await swipe(await aimAt(slider), path)
      assert.deepEqual(await seen(), onlyScrolled)
    })
  }

  test(`a finger on ${slider} does nothing while another scrolls`, { timeout: 60_000 }, async () => {
    await open("Journey")
    const { x, y } = await aimAt(slider)
    await tab.touch("touchStart", { x: 5, y })
    for (const up of [20, 40]) await tab.touch("touchMove", { x: 5, y: y - up })
    await tab.waitFrames(3)
    await tab.touch("touchStart", { x: 5, y: y - 40 }, { x, y: await middleOf(slider) })
    await tab.touch("touchEnd")
    assert.deepEqual(await seen(), onlyScrolled)
  })
}

// The page coasts in real time, so on a busy machine the finger may miss, or come too late.
test("a finger that stops the page coasting isn't a tap", { timeout: 120_000 }, async context => {
  for (let attempt = 0; attempt < 10; attempt++) {
    await open("Journey")
    const { y } = await aimAt(".loom input")
    await tab.run(() => addEventListener("touchstart", event => {
      window.wasCaught = !event.cancelable && event.target.matches(".loom input")
    }, { passive: false }))

    await swipe({ x: 5, y }, [[0, -20], [0, -40], [0, -60]], { coasts: true })
    await swipe({ x: 200, y: await middleOf(".loom input") - 20 }, [])
    if (await tab.run(() => wasCaught)) return assert.deepEqual(await seen(), onlyScrolled)
  }

  context.skip("the finger never caught the ribbon while it moved")
})
