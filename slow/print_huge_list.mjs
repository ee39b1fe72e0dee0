#!/usr/bin/env node
// Prints a packing list that's longer than the 10,000 rows which Stet's own long lists give a printout.
// Run it as: stet build && SITE=site/tmp/site slow/print_huge_list.mjs
import { withTab } from "../test/support/chromium.mjs"
import { crowdOf, expectRows, ownRows, restore, rowOf } from "../test/support/magazine.mjs"

const crowd = crowdOf(10_100)
const rows = [...ownRows, ...crowd.map(rowOf)]

await withTab(process.env.SITE, async tab => {
  await restore(tab, crowd)
  await tab.visit("/issues/1")
  await tab.waitFor("Print")
  expectRows("Ctrl+P", await tab.printFromOutside(), rows)

  await tab.visit("/issues/1")
  await tab.click("Print")
  expectRows("The Print button", await tab.nextPrintout(), rows)
})
