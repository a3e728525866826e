#!/usr/bin/env node
// Looks at the built page with the system's colors forced, which a page test can't ask for.
import assert from "node:assert/strict"
import { test } from "node:test"
import { firstPlan, startTab } from "./page.mjs"

const tab = await startTab("eye.js")

const themes = ["light", "dark"]

// Adds a style, in place of the last one. Nothing fades, so a screenshot needn't wait.
const restyle = css => tab.run(css => {
  const sheet = new CSSStyleSheet()
  sheet.replaceSync(`*, ::before, ::after { transition: none !important; animation: none !important } ${css}`)
  document.adoptedStyleSheets = [sheet]
}, css)

async function open(plan, page) {
  await tab.open(plan)
  await restyle("")
  await tab.turnTo(page)
}

const pauseAt = stop => tab.run(async stop => {
  await hand.waitFrames(1)
  if (hand.find(".play").textContent === "Pause") hand.press("Pause")
  hand.set("Place in the trip", stop)
  await hand.waitFrames(1)
}, stop)

const boxesOf = (selector, margin = 0) => tab.run((selector, margin) => {
  return [...document.querySelectorAll(selector)].map(element => {
    const { x, y, width, height } = element.getBoundingClientRect()
    const name = element.ariaLabel ?? element.textContent
    return { name, x: x - margin, y: y - margin, width: width + 2 * margin, height: height + 2 * margin }
  })
}, selector, margin)

// How many pixels of each box stand out from what's there once the marks have been hidden.
async function pixelsOf(marks, boxes) {
  const shown = await tab.screenshot()
  await restyle(`${marks} { visibility: hidden !important }`)
  const hidden = await tab.screenshot()
  await restyle("")
  return tab.run((...args) => eye.countChanged(...args), boxes, shown, hidden)
}

// The same for a state, which is taken off an element and put back.
async function pixelsOfState(selector, attribute, without) {
  const boxes = await boxesOf(selector, 6), shown = await tab.screenshot()
  await tab.run((selector, attribute, without) => {
    const element = document.querySelector(selector), value = element.getAttribute(attribute)
    window.putBack = () => element.setAttribute(attribute, value)
    if (value === without) element.removeAttribute(attribute)
    else element.setAttribute(attribute, value.replace(without, ""))
  }, selector, attribute, without)

  const hidden = await tab.screenshot()
  await tab.run(() => putBack())
  return (await tab.run((...args) => eye.countChanged(...args), boxes, shown, hidden))[0]
}

const inkOf = async boxes => tab.run((...args) => eye.countInk(...args), boxes, await tab.screenshot())

const pitches = "C C♯ D E♭ E F F♯ G A♭ A B♭ B".split(" ")

for (const theme of themes) {
  const inAtlas = (title, check) => test(`in a ${theme} theme, ${title}`, { timeout: 60_000 }, async () => {
    await tab.resize(1280, 800)
    await tab.forceColors(theme)
    await open(firstPlan, "Atlas")
    await tab.waitFor(".island")
    await check()
  })

  inAtlas("the journey's chords have dots, and no others do", async () => {
    const islands = await boxesOf(".island"), dots = await pixelsOf(".island::after", islands)
    assert.deepEqual(
      islands.filter((_, at) => dots[at] >= 12).map(island => island.name.split(":")[0]),
      ["major 7", "minor 7"].flatMap(kind => pitches.map(pitch => `${pitch} ${kind}`)),
    )
  })

  inAtlas("the sounding chord has a ring", async () => {
    assert.deepEqual((await boxesOf(".sounding")).map(island => island.name), ["C major 7: 0 leaps"])
    assert.ok(await pixelsOfState(".sounding", "class", "sounding") >= 150)
  })

  inAtlas("the playhead stands out", async () => {
    for (const stop of [0, 12]) {
      await pauseAt(stop)
      const [playhead] = await boxesOf(".playhead"), [pixels] = await pixelsOf(".playhead", [playhead])
      assert.ok(pixels >= 2 * playhead.height, `${pixels} pixels, at leap ${stop}`)
    }
  })

  inAtlas("each playback button stands out", async () => {
    const icons = await pixelsOf(".transport button svg", await boxesOf(".transport button"))
    assert.deepEqual(icons.map(pixels => pixels >= 8), [true, true, true, true])
  })

  inAtlas("the names in a route's current leap can be read", async () => {
    await tab.press("[aria-label^='A♭ open fifth']")
    await pauseAt(1)
    const names = await boxesOf("[aria-current] .who b"), ink = await inkOf(names)
    assert.deepEqual(names.filter((_, at) => ink[at] >= 60).map(it => it.name), ["Milo", "Juno"])
  })
}

// Each of these is hidden in turn. Between them, they're all that's drawn but words and borders.
const kindsOfMark = ["svg", ":is(button, div, input, span):empty", "*::before", "*::after"]

const states = [
  [".sounding", "class", "sounding"],
  ["[aria-pressed=true]", "aria-pressed", "true"],
  [".leap-line[aria-current]", "aria-current", "step"],
  ["[role=tab][aria-selected=true]", "aria-selected", "true"],
]

// The boxes of a kind of mark, or else of each run of words, that are wholly in the window.
const boxesInSight = kind => tab.run(kind => {
  const [selector, pseudo] = kind?.split("::") ?? ["*"]
  return [...document.querySelectorAll("main *")].flatMap((element, at) => {
    if (!element.matches(selector) || element.closest(":disabled, svg *")) return []
    if (pseudo && getComputedStyle(element, `::${pseudo}`).content === "none") return []
    const words = [...element.childNodes].filter(node => node.nodeType === Node.TEXT_NODE && node.data.trim())
    return (kind ? [element] : words).flatMap((node, place) => {
      const range = new Range()
      range.selectNode(node)
      const { x, y, width, height, bottom } = (kind ? element : range).getBoundingClientRect()
      const onTop = document.elementFromPoint(x + width / 2, bottom - 1)
      if (width < 2 || !element.parentElement.contains(onTop)) return []
      const name = `${kind ?? node.data} in .${element.closest("[class]:not(svg)")?.classList[0]}`
      return [{ key: `${kind} ${at} ${place}`, name, x, y, width, height }]
    })
  })
}, kind)

// How many pixels stand out, for each thing that's on show.
async function survey() {
  const found = new Map()
  for (const kind of [...kindsOfMark, null]) {
    const boxes = await boxesInSight(kind)
    const counts = await (kind ? pixelsOf(kind, boxes) : inkOf(boxes))
    boxes.forEach(({ key, name }, at) => found.set(key, { name, pixels: counts[at] }))
  }

  for (const [name, ...state] of states) {
    if ((await boxesOf(name)).length) found.set(name, { name, pixels: await pixelsOfState(name, ...state) })
  }

  return found
}

for (const [title, width, page] of [
  ["Journey", 1280, "Journey"],
  ["a route", 1280, "Atlas"],
  ["a phone's progression", 390, "Progression"],
]) {
  test(`what stands out on ${title} still does in either theme`, { timeout: 180_000 }, async () => {
    await tab.resize(width, width < 992 ? 1400 : 800)
    async function surveyIn(theme) {
      await tab.forceColors(theme)
      await open(`${firstPlan}_0.4.7_home`, page)
      if (page === "Atlas") await tab.press("[aria-label^='D minor 7:']")
      await pauseAt(1)
      return survey()
    }

    const ordinary = await surveyIn(null), faded = new Set()
    assert.ok(ordinary.size > 50)
    for (const theme of themes) {
      for (const [key, { name, pixels }] of await surveyIn(theme)) {
        // A filled switch becomes the browser's own checkbox, which is an outline of 68 pixels.
        const enough = name.endsWith(".switches") && name.includes("input") ? 50 : ordinary.get(key)?.pixels / 2
        if (pixels < enough) faded.add(`${theme}: ${name}`)
      }
    }

    assert.deepEqual([...faded], [])
  })
}
