// How every script drives the built page. The tab and the site close when its tests have run.
import { readFileSync } from "node:fs"
import { after } from "node:test"
import { openTab, serve } from "./chromium.mjs"

export const firstPlan = "0.4.7.11-RJ.PM.JR.MP"
export const longestPlan = "0.2.4.7.9-MR.MT.RJ.JP.PT.TM.TP"

// Returns a tab that also knows this page. It has hand.js, and these other files from test/.
export async function startTab(...files) {
  const prelude = ["hand.js", ...files].map(file => readFileSync(new URL(file, import.meta.url), "utf8"))
  const site = await serve(process.env.SITE)
  const tab = await openTab(prelude.join("\n"))
  after(() => Promise.all([tab.close(), site.close()]))

  const linkTo = plan => `${site.address}/?plan=${plan}`
  const waitFor = target => tab.run(async target => { await hand.waitFor(target) }, target)
  const waitFrames = count => tab.run(count => hand.waitFrames(count), count)
  const set = (target, value) => tab.run((...args) => hand.set(...args), target, value)

  // Loads the page, with this plan in its address if there is one.
  async function open(plan) {
    await tab.visit(plan ? linkTo(plan) : site.address)
    await waitFor(".panel")
  }

  async function press(target) {
    await waitFor(target)
    await tab.run(target => hand.press(target), target)
  }

  // Turns the panel to "Journey", "Atlas" or "Progression".
  async function turnTo(page) {
    await press(page)
    await waitFrames(2)
  }

  return { ...tab, linkTo, open, turnTo, press, set, waitFor, waitFrames }
}
