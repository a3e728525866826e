#!/usr/bin/env node
// Looks at the built page with the system's colors forced, which a page test can't ask for.
import assert from "node:assert/strict"
import { test } from "node:test"
import { firstPlan, startTab } from "./page.mjs"

const tab = await startTab("eye.js")

const themes = ["light", "dark"]

// Adds a style, in place of the last one. Nothing fades, so a screenshot needn't wait.
const restyle = css => tab.run(css => {
  const sheet = new CSSStyleSheet()
  sheet.replaceSync(`*, ::before, ::after { transition: none !important; animation: none !important } ${css}`)
  document.adoptedStyleSheets = [sheet]
}, css)

async function open(plan, page) {
  await tab.open(plan)
  await restyle("")
  await tab.turnTo(page)
}

const pauseAt = stop => tab.run(async stop => {
  await hand.waitFrames(1)
  if (hand.find(".play").textContent === "Pause") hand.press("Pause")
  hand.set("Place in the trip", stop)
  await hand.waitFrames(1)
}, stop)

const boxesOf = (selector, margin = 0) => tab.run((selector, margin) => {
  return [...document.querySelectorAll(selector)].map(element => {
    const { x, y, width, height } = element.getBoundingClientRect()
    const name = element.ariaLabel ?? element.textContent
    return { name, x: x - margin, y: y - margin, width: width + 2 * margin, height: height + 2 * margin }
  })
}, selector, margin)

// How many pixels of each box stand out from what's there once the marks have been hidden.
async function pixelsOf(marks, boxes) {
  const shown = await tab.screenshot()
  await restyle(`${marks} { visibility: hidden !important }`)
  const hidden = await tab.screenshot()
  await restyle("")
  return tab.run((...args) => eye.countChanged(...args), boxes, shown, hidden)
}

// An element is in a state while one of its attributes has a word.
const states = {
  sounding: { selector: ".sounding", attribute: "class", word: "sounding" },
  chosen: { selector: "[aria-pressed=true]", attribute: "aria-pressed", word: "true" },
  current: { selector: ".leap-line[aria-current]", attribute: "aria-current", word: "step" },
  open: { selector: "[role=tab][aria-selected=true]", attribute: "aria-selected", word: "true" },
}

// How many pixels a state makes stand out. Its word is taken off the element, and then put back.
async function pixelsOfState(state) {
  const boxes = await boxesOf(state.selector, 6), shown = await tab.screenshot()
  await tab.run(({ selector, attribute, word }) => {
    const element = hand.find(selector), value = element.getAttribute(attribute)
    window.putBack = () => element.setAttribute(attribute, value)
    const otherWords = value.split(" ").filter(other => other !== word)
    if (otherWords.length) element.setAttribute(attribute, otherWords.join(" "))
    else element.removeAttribute(attribute)
  }, state)

  const hidden = await tab.screenshot()
  await tab.run(() => putBack())
  return (await tab.run((...args) => eye.countChanged(...args), boxes, shown, hidden))[0]
}

const inkOf = async boxes => tab.run((...args) => eye.countInk(...args), boxes, await tab.screenshot())

const pitches = "C C♯ D E♭ E F F♯ G A♭ A B♭ B".split(" ")

for (const theme of themes) {
  const inAtlas = (title, check) => test(`in a ${theme} theme, ${title}`, { timeout: 60_000 }, async () => {
    await tab.resize(1280, 800)
    await tab.forceColors(theme)
    await open(firstPlan, "Atlas")
    await tab.waitFor(".island")
    await check()
  })

  inAtlas("the journey's chords have dots, and no others do", async () => {
    const islands = await boxesOf(".island"), dots = await pixelsOf(".island::after", islands)
    assert.deepEqual(
      islands.filter((_, at) => dots[at] >= 12).map(island => island.name.split(":")[0]),
      ["major 7", "minor 7"].flatMap(kind => pitches.map(pitch => `${pitch} ${kind}`)),
    )
  })

  inAtlas("the sounding chord has a ring", async () => {
    assert.deepEqual((await boxesOf(".sounding")).map(island => island.name), ["C major 7: 0 leaps"])
    assert.ok(await pixelsOfState(states.sounding) >= 150)
  })

  inAtlas("the playhead stands out", async () => {
    for (const stop of [0, 12]) {
      await pauseAt(stop)
      const [playhead] = await boxesOf(".playhead"), [pixels] = await pixelsOf(".playhead", [playhead])
      assert.ok(pixels >= 2 * playhead.height, `${pixels} pixels, at leap ${stop}`)
    }
  })

  inAtlas("each playback button stands out", async () => {
    const icons = await pixelsOf(".transport button svg", await boxesOf(".transport button"))
    assert.deepEqual(icons.map(pixels => pixels >= 8), [true, true, true, true])
  })

  inAtlas("the names in a route's current leap can be read", async () => {
    await tab.press("[aria-label^='A♭ open fifth']")
    await pauseAt(1)
    const names = await boxesOf("[aria-current] .who b"), ink = await inkOf(names)
    assert.deepEqual(names.filter((_, at) => ink[at] >= 60).map(it => it.name), ["Milo", "Juno"])
  })
}

// Each of these is hidden in turn. Between them, they're all that's drawn but words and borders.
const kindsOfMark = ["svg", ":is(button, div, input, span):empty", "*::before", "*::after"]

// How many pixels stand out, for each mark, run of words and state that's on show.
async function survey() {
  const found = new Map()
  const note = (boxes, counts) => boxes.forEach((box, at) => found.set(box.key, { ...box, pixels: counts[at] }))
  for (const kind of kindsOfMark) {
    const marks = await tab.run(kind => eye.marksInSight(kind), kind)
    note(marks, await pixelsOf(kind, marks))
  }

  const words = await tab.run(() => eye.wordsInSight())
  note(words, await inkOf(words))

  for (const state of Object.values(states)) {
    const name = state.selector
    if ((await boxesOf(name)).length) found.set(name, { name, pixels: await pixelsOfState(state) })
  }

  return found
}

// In forced colors, a filled switch becomes the browser's own checkbox, which is an outline of 68
// pixels. Anything else has to keep half of its pixels.
const enoughForASwitch = 50

for (const [title, width, page] of [
  ["Journey", 1280, "Journey"],
  ["a route", 1280, "Atlas"],
  ["a phone's progression", 390, "Progression"],
]) {
  test(`what stands out on ${title} still does in either theme`, { timeout: 180_000 }, async () => {
    await tab.resize(width, width < 992 ? 1400 : 800)
    async function surveyIn(theme) {
      await tab.forceColors(theme)
      await open(`${firstPlan}_0.4.7_home`, page)
      if (page === "Atlas") await tab.press("[aria-label^='D minor 7:']")
      await pauseAt(1)
      return survey()
    }

    const ordinary = await surveyIn(null), faded = new Set()
    assert.ok(ordinary.size > 50)
    for (const theme of themes) {
      for (const [key, { name, role, pixels }] of await surveyIn(theme)) {
        const enough = role === "switch" ? enoughForASwitch : ordinary.get(key)?.pixels / 2
        if (pixels < enough) faded.add(`${theme}: ${name}`)
      }
    }

    assert.deepEqual([...faded], [])
  })
}
