#!/usr/bin/env node
// Copies links from the built page. A real browser's address can lag behind a burst of changes,
// which it never does in a page test.
import assert from "node:assert/strict"
import { test } from "node:test"
import { firstPlan, startTab } from "./page.mjs"

const tab = await startTab()

// Moves Milo's start up a pitch so many times, copies a link after each, and returns the links.
const linksCopied = count => tab.run(async count => {
  const links = []
  navigator.clipboard.writeText = async link => { links.push(link) }
  for (let change = 1; change <= count; change++) {
    hand.set("Milo starts on", change % 12)
    await hand.settle()
    hand.press("Copy a link")
    while (links.length < change) await hand.settle()
    await hand.settle()
  }

  return links
}, count)

test("each link in a burst of changes is to the plan on show", { timeout: 60_000 }, async () => {
  await tab.open("0.4.7-MJ")
  for (const [at, link] of (await linksCopied(125)).entries()) {
    assert.equal(link, tab.linkTo(`${(at + 1) % 12}.4.7-MJ`), `link ${at + 1} is ${link}`)
  }
})

test("a link that the clipboard refuses is put in the address bar", { timeout: 60_000 }, async () => {
  await tab.open()
  const [notice, address] = await tab.run(async () => {
    navigator.clipboard.writeText = () => Promise.reject(new DOMException("refused", "NotAllowedError"))
    hand.press("Copy a link")
    const toast = await hand.waitFor(".toast")
    return [toast.innerText.split("\n")[0], location.href]
  })

  assert.equal(notice, "This browser wouldn't copy the link. It's in the address bar.")
  assert.equal(address, tab.linkTo(firstPlan))
})
