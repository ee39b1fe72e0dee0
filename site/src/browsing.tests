// What the page tests share. The figures that they expect come from the table in rules/mina.tests.
import json
import test_tabs { BrowserTab, css, open_tab }
import ./rules/change { Change }
import ./rules/daybook { Daybook }
import ./rules/mina { mina, today }

// Opens the page on Mina's register, after any further changes.
pub fn open_mina(address: Str, changes: [Change] = []) -> BrowserTab {
  var daybook = mina()
  for change in changes { daybook.record(change, today) }
  open_daybook(address, daybook)
}

pub fn open_daybook(address: Str, daybook: Daybook) -> BrowserTab {
  tab = open_tab("/")
  tab.store(:unsent, "daybook", json.encode(daybook))
  tab.visit(address)
  tab
}

// The print run, and then its readers' copies, replacements, copies for sale and spares.
pub fn print_run(tab: BrowserTab) -> Text { tab.texts(css("main .print-run dd")).join(" ") }

// Issues bought, fulfilled and owed.
pub fn balance(tab: BrowserTab) -> Text { tab.texts(css(".balance dd")).join(" ") }

// The cells in one column of the screen's tables, counting from 1.
pub fn column(tab: BrowserTab, number: Int) -> List<Text> {
  tab.texts(css("tbody tr > :nth-child({number})"))
}

// What the list of issues says is on each closed issue's shelf, newest first.
pub fn shelves(tab: BrowserTab) -> Text {
  tab.visit("/issues")
  tab.texts(css(".stock")).map(text => text.replace(" on the shelf", "")).join(" ")
}

// The days that the list of issues gives for copies from the shelf, each with its count of them.
pub fn shelf_days(tab: BrowserTab) -> List<Text> {
  tab.visit("/issues")
  tab.texts(css(".shelf-days li"))
}

// Closes No. 8 from the Desk, which leads to its packing lists.
pub fn close_no_8(tab: BrowserTab, mailed_on: Str) {
  tab.visit("/")
  tab.click("Close No. 8")
  tab.type("Mailing date", mailed_on)
  tab.click("Close the issue")
}

pub fn undo_last(tab: BrowserTab) {
  tab.visit("/daybook")
  tab.click("Undo the last entry")
  tab.click("Undo it")
}
