// A magazine with a crowd of courier readers, for the scripts that drive the built page.
import assert from "node:assert/strict"
import { textOf } from "./pdf.mjs"

const addReader = (name, home) => ({ add_reader: [{ name }, home] })
const buy = reader => ({ buy: { reader, payer: { known: reader }, issues: 2 } })

// As in Mina, No. 7 has gone out, and No. 8 is for Nour, Karim and Maya.
const beginnings = [
  { set_up: [{ name: "Mina", spares: 10 }, 7] },
  { add_shop: { name: "Waraq", address: "Rue Gouraud", sale_copies: 5, is_retired: false } },
  addReader("Nour", { courier: { street: "Rue Bliss", town: "Hamra" } }),
  addReader("Karim", { airmail: [{ street: "4 rue Oberkampf", town: "Paris" }, "France"] }),
  addReader("Maya", { pickup: 0 }),
  buy(0), buy(1), buy(2),
  { plan_issue: ["Salt", "2026-10-01"] },
  { plan_issue: ["Rain", "2027-04-01"] },
  { plan_issue: ["Stairs", "2027-07-01"] },
  { mail_issue: [0, "2026-10-01"] },
]

export const ownRows = ["Nour Rue Bliss, Hamra", "Karim 4 rue Oberkampf, Paris, France", "Maya Waraq, Rue Gouraud"]

// A crowd is a list of ids, which follow Maya's.
export const crowdOf = size => Array.from({ length: size }, (_, at) => 3 + at)
export const rowOf = id => `Reader ${id} ${id} Rue Alam, Badaro`
const join = id => [addReader(`Reader ${id}`, { courier: { street: `${id} Rue Alam`, town: "Badaro" } }), buy(id)]

export function expectRows(what, pdf, rows) {
  const text = textOf(pdf)
  const printed = rows.filter(row => text.includes(row.replaceAll(" ", "")))
  assert.equal(printed.length, rows.length, `${what} printed ${printed.length} of ${rows.length} readers`)
}

export async function restore(tab, crowd, later = []) {
  const entries = [
    ...beginnings.map(change => ({ date: "2026-10-01", change })),
    ...[...crowd.flatMap(join), ...later].map(change => ({ date: "2027-03-01", change })),
  ]
  await tab.visit("/settings")
  await tab.chooseFile(JSON.stringify({ is_sample: false, entries }))
  await tab.click("Restore")
  await tab.waitFor("Reschedule")
}
