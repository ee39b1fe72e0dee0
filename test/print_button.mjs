#!/usr/bin/env node
// Clicks the built page's own Print button, and reads what reaches the printer. A page test can't.
import assert from "node:assert/strict"
import { withTab } from "./support/chromium.mjs"
import { textOf } from "./support/pdf.mjs"

const crowd = Array.from({ length: 120 }, (_, at) => [`Reader ${at}`, `${at} Rue Gouraud`, "Gemmayze"])

const addReader = (name, home) => ({ add_reader: [{ name }, home] })
const buy = reader => ({ buy: { reader, payer: { known: reader }, issues: 2 } })

// As in Mina, No. 7 has gone out, and No. 8 is for Nour, Karim and Maya. The crowd has joined since.
const changes = [
  { set_up: [{ name: "Mina", spares: 10 }, 7] },
  { add_shop: { name: "Waraq", address: "Rue Gouraud", sale_copies: 5, is_retired: false } },
  addReader("Nour", { courier: { street: "Rue Bliss", town: "Hamra" } }),
  addReader("Karim", { airmail: [{ street: "4 rue Oberkampf", town: "Paris" }, "France"] }),
  addReader("Maya", { pickup: 0 }),
  buy(0), buy(1), buy(2),
  { plan_issue: ["Salt", "2026-10-01"] },
  { plan_issue: ["Rain", "2027-04-01"] },
  { plan_issue: ["Stairs", "2027-07-01"] },
  { mail_issue: [0, "2026-10-01"] },
  ...crowd.flatMap(([name, street, town], at) => [addReader(name, { courier: { street, town } }), buy(3 + at)]),
]

const crowdRows = crowd.map(([name, street, town]) => `${name} ${street}, ${town}`)
const issueRows = [
  ...crowdRows, "Nour Rue Bliss, Hamra", "Karim 4 rue Oberkampf, Paris, France", "Maya Waraq, Rue Gouraud",
]

const papers = [
  ["No. 8's preview", "/issues/1", [], issueRows],
  ["No. 8, closed", "/issues/1", [{ mail_issue: [1, "2027-03-01"] }], issueRows],
  [
    "March 1's list", "/issues/sent/2027-03-01",
    [{ count_shelf: [0, crowd.length] }, ...crowd.map((_, at) => ({ send_back_issue: [3 + at, 0] }))],
    crowdRows,
  ],
]

function expectRows(what, pdf, rows) {
  const text = textOf(pdf)
  const printed = rows.filter(row => text.split(row.replaceAll(" ", "")).length == 2)
  assert.equal(printed.length, rows.length, `${what} printed ${printed.length} of ${rows.length} readers`)
}

async function restore(tab, later) {
  const entries = [
    ...changes.map(change => ({ date: "2026-10-01", change })),
    ...later.map(change => ({ date: "2027-03-01", change })),
  ]
  await tab.visit("/settings")
  await tab.chooseFile(JSON.stringify({ is_sample: false, entries }))
  await tab.click("Restore")
  await tab.waitFor("Reschedule")
}

async function print(tab) {
  await tab.click("Print")
  return tab.nextPrintout()
}

await withTab(process.env.SITE, async tab => {
  for (const [paper, address, later, rows] of papers) {
    await restore(tab, later)
    await tab.visit(address)
    expectRows(paper, await print(tab), rows)
    expectRows(`${paper}, on a second click,`, await print(tab), rows)
    await tab.run("scrollTo(0, document.documentElement.scrollHeight / 2)")
    expectRows(`${paper}, after scrolling,`, await print(tab), rows)
    expectRows(`${paper}, by Ctrl+P,`, await tab.printFromOutside(), rows)
  }
})
