#!/usr/bin/env node
// While a computer sleeps, its date moves on and its timers stand still. This does that to the built page.
import assert from "node:assert/strict"
import { withTab } from "./support/chromium.mjs"
import { restore } from "./support/magazine.mjs"

const ehden = { first: 5, last: 8, to: { post: { street: "Al Midan", town: "Ehden" } } }

// Every page opens at noon on April 28.
const movableClock = `{
  const realNow = Date.now
  let ahead = new Date(2027, 3, 28, 12) - realNow()
  Date.now = () => realNow() + ahead
  window.sleepFor = days => { ahead += days * 86_400_000 }
}`

await withTab(process.env.SITE, async tab => {
  const texts = selector =>
    tab.run(`[...document.querySelectorAll("${selector}")].map(it => it.innerText.replace(/\\s+/g, " "))`)

  await tab.runOnEveryLoad(movableClock)
  await restore(tab, [], [{ person: [0, { add_season: ehden }] }])
  await tab.visit("/people/0")
  await tab.click("Record as lost")
  await tab.waitFor("Replaced from spares")
  await tab.run("sleepFor(5)")
  await tab.click("Replaced from spares")
  await tab.waitFor("Record as lost")

  await tab.click("Issues")
  await tab.waitFor("Today's lists and labels")
  assert.deepEqual(await texts(".shelf-days li"), ["May 3, 2027 1 copy"])
  await tab.click("Today's lists and labels")
  await tab.waitFor("Print")
  assert.equal(await tab.run("location.pathname"), "/issues/sent/2027-05-03")
  assert.deepEqual(await texts(".packing-list h2, .packing-list bdi"), ["Post in Lebanon", "Al Midan, Ehden"])

  await tab.visit("/people/0")
  await tab.waitFor("Pause")
  await tab.run("sleepFor(5)")
  await tab.click("Pause")
  await tab.waitFor("Save")
  assert.equal(await tab.run(`document.querySelector("dialog input").value`), "2027-05-03")
})
