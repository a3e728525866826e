#!/usr/bin/env node
// Copies links from the built page. A real browser's address can lag behind a burst of changes,
// which it never does in a page test.
import assert from "node:assert/strict"
import { after, test } from "node:test"
import { openTab, serve } from "./chromium.mjs"

const site = await serve(process.env.SITE)
const tab = await openTab("navigator.clipboard.writeText = async text => { window.copied = text }")
after(() => Promise.all([tab.close(), site.close()]))

// Moves Milo's start up a pitch so many times, copies a link after each, and returns the links.
const linksCopied = count => tab.run(async count => {
  const settle = () => scheduler.postTask(() => {}, { priority: "background" })
  const links = []
  for (let change = 1; change <= count; change++) {
    const start = document.querySelector("[aria-label='Milo starts on']")
    start.value = change % 12
    start.dispatchEvent(new Event("change", { bubbles: true }))
    await settle()
    window.copied = null
    document.querySelector("[aria-label='Copy a link']").click()
    while (window.copied === null) await settle()
    await settle()
    links.push(window.copied)
  }

  return links
}, count)

test("each link in a burst of changes is to the plan on show", { timeout: 60_000 }, async () => {
  await tab.visit(`${site.address}/?plan=0.4.7-MJ`)
  for (const [at, link] of (await linksCopied(125)).entries()) {
    assert.equal(link, `${site.address}/?plan=${(at + 1) % 12}.4.7-MJ`, `link ${at + 1} is ${link}`)
  }
})

test("a link that the clipboard refuses is put in the address bar", { timeout: 60_000 }, async () => {
  await tab.visit(site.address)
  const [notice, search] = await tab.run(async () => {
    navigator.clipboard.writeText = () => Promise.reject(new DOMException("refused", "NotAllowedError"))
    document.querySelector("[aria-label='Copy a link']").click()
    while (!document.querySelector(".toast")) await new Promise(requestAnimationFrame)
    return [document.querySelector(".toast").innerText.split("\n")[0], location.search]
  })

  assert.equal(notice, "This browser wouldn't copy the link. It's in the address bar.")
  assert.equal(search, "?plan=0.4.7.11-RJ.PM.JR.MP")
})
