#!/usr/bin/env node
// Clicks the built page's own Print button, and reads what reaches the printer. A page test can't.
import { withTab } from "./support/chromium.mjs"
import { crowdOf, expectRows, ownRows, restore, rowOf } from "./support/magazine.mjs"

const crowd = crowdOf(120)
const issueRows = [...ownRows, ...crowd.map(rowOf)]
const backIssues = [{ count_shelf: [0, crowd.length] }, ...crowd.map(id => ({ send_back_issue: [id, 0] }))]

const papers = [
  ["No. 8's preview", "/issues/1", [], issueRows],
  ["No. 8, closed,", "/issues/1", [{ mail_issue: [1, "2027-03-01"] }], issueRows],
  ["March 1's list", "/issues/sent/2027-03-01", backIssues, crowd.map(rowOf)],
]

async function print(tab) {
  await tab.click("Print")
  return tab.nextPrintout()
}

await withTab(process.env.SITE, async tab => {
  for (const [paper, address, later, rows] of papers) {
    await restore(tab, crowd, later)
    await tab.visit(address)
    expectRows(paper, await print(tab), rows)
    expectRows(`A second click on ${paper}`, await print(tab), rows)

    await tab.visit(address)
    await tab.waitFor("Print")
    await tab.run("scrollTo(0, document.documentElement.scrollHeight / 2)")
    expectRows(`After scrolling, ${paper}`, await print(tab), rows)

    await tab.visit(address)
    await tab.waitFor("Print")
    expectRows(`By Ctrl+P, ${paper}`, await tab.printFromOutside(), rows)
  }
})
