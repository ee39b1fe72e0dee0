// What the page tests share. The figures that they expect come from the table in rules/mina.tests.
import json
import test_tabs { BrowserTab, css, open_tab }
import ./rules/change { Change }
import ./rules/daybook { Daybook }
import ./rules/mina { mina, today }

// Opens the page on Mina's register, after any further changes.
pub fn open_mina(address: Str, changes: [Change] = []) -> BrowserTab {
  var daybook = mina()
  for change in changes { daybook.record(change, today) }
  open_daybook(address, daybook)
}

pub fn open_daybook(address: Str, daybook: Daybook) -> BrowserTab {
  tab = open_tab("/")
  tab.store(:unsent, "daybook", json.encode(daybook))
  tab.visit(address)
  tab
}

// The print run, and then its readers' copies, replacements, copies for sale and spares.
pub fn print_run(tab: BrowserTab) -> Text { tab.texts(css("main .print-run dd")).join(" ") }

// The print run that the open form says its issue would have.
pub fn foretold_run(tab: BrowserTab) -> Text { tab.texts(css("dialog .print-run dd")).join(" ") }

// Issues bought, fulfilled and owed.
pub fn balance(tab: BrowserTab) -> Text { tab.texts(css(".balance dd")).join(" ") }

// The cells in one column of the screen's tables, counting from 1.
pub fn column(tab: BrowserTab, number: Int) -> List<Text> {
  tab.texts(css("tbody tr > :nth-child({number})"))
}

// All that the open form says about what has been typed, whether it can be saved or not.
pub fn messages(tab: BrowserTab) -> List<Text> { tab.texts(css("dialog .alert")) }

// The sentences in which the open form warns of what saving would do.
pub fn warnings(tab: BrowserTab) -> List<Text> { tab.texts(css("dialog .warning p")) }

// What each renewal note on the screen says before its request.
pub fn news(tab: BrowserTab) -> List<Text> {
  tab.texts(css(".letter")).map(letter => "{letter.cut_text(" Would you").0}")
}

// The daybook as the browser has saved it.
pub fn saved(tab: BrowserTab) -> Text { tab.stored(:unsent, "daybook") else panic("it's saved") }

// What the list of issues says is on each closed issue's shelf, newest first.
pub fn shelves(tab: BrowserTab) -> Text {
  tab.visit("/issues")
  tab.texts(css(".stock")).map(text => text.replace(" on the shelf", "")).join(" ")
}

// The days that the list of issues gives for copies from the shelf, each with its count of them.
pub fn shelf_days(tab: BrowserTab) -> List<Text> {
  tab.visit("/issues")
  tab.texts(css(".shelf-days li"))
}

// Closes the issue that's on the screen, which leads to its packing lists. Without a date, it
// keeps the one that the form starts with.
pub fn close_issue(tab: BrowserTab, label: Str, mailed_on: Str? = none) {
  tab.click("Close {label}")
  if mailed_on is some(date) { tab.type("Mailing date", date) }
  tab.click("Close the issue")
}

// Fills in the Pause form from a reader's page, and leaves it open.
pub fn type_pause(tab: BrowserTab, first: Str, last: Str) {
  tab.click("Pause")
  tab.type("First day", first)
  tab.type("Last day", last)
}

// The lines of the CSV that the screen downloads, under its headings.
pub fn csv_rows(tab: BrowserTab) -> List<Text> {
  tab.click("Lists as CSV")
  file = tab.downloads().last() else panic("it has been downloaded")
  lines = file.text().trim().split_text("\r\n").list().map(line => "{line}")
  expect lines[0] == "\u{FEFF}List,Name,Address,Phone,Copies,Contents,Enclose"
  lines[1..]
}

pub fn undo_last(tab: BrowserTab) {
  tab.visit("/daybook")
  tab.click("Undo the last entry")
  tab.click("Undo it")
}
