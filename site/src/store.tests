// An entry is dated, and judged, by the computer's date when it's saved. A page test can't put the
// computer to sleep, which is left to test/waking.mjs, but the page is just as far behind at
// midnight.
import clock { FakeClock }
import test_tabs { BrowserTab, css, open_tab, wait }
import ./browsing { balance, open_mina }
import ./rules/dates { day }
import ./rules/mina { nour, teta, ziad }
import ./rules/whereabouts { Move }

with test_tabs, Clock = FakeClock()

// This has to come before the page opens, half a minute before the end of that day.
fn start_late_on(date: Str) {
  Clock.jump_after(0s, (time.parse("{date}T23:59:30Z") else panic("that's a date")) - Clock.now())
}

fn pass_midnight() { wait(35s) }

fn last_entry_date(tab: BrowserTab) -> Text {
  entries = json.decode<Daybook>(tab.stored(:unsent, "daybook") else "").entries
  "{entries[entries.size - 1].date}"
}

test "a purchase that's saved five seconds after midnight has the new date" {
  start_late_on("2027-03-01")
  tab = open_mina("/people/{nour}")
  tab.click("Add issues")
  pass_midnight()
  tab.click("Save")
  expect last_entry_date(tab) == "2027-03-02"
}

test "every way of saving dates its entry by the clock" {
  set_time_limit(120s)
  (address, clicks) = each<(Str, List<Text>)>(
    ("/", ["Declare a double number"]),
    ("/", ["Reschedule", "Save"]),
    ("/", ["Close No. 8", "Close the issue"]),
    ("/issues", ["Plan an issue", "Add to the plan"]),
    ("/people/{nour}", ["Record No. 7 as lost"]),
    ("/people/{nour}", ["Refund 3"]),
    ("/people/{nour}", ["Remove"]),
    ("/people/{nour}", ["Add issues", "Save"]),
    ("/people/{nour}", ["Change address", "Save"]),
    ("/people/{nour}", ["Pause", "Save"]),
    ("/people/{ziad}", ["End the pause"]),
    ("/settings", ["Edit", "Save"]),
  )
  start_late_on("2027-03-01")
  tab = open_mina(address)
  for at, label in clicks {
    if at == clicks.size - 1 { pass_midnight() }
    tab.click(label)
  }

  expect last_entry_date(tab) == "2027-03-02"
}

test "an entry is judged by the day on which it's saved" {
  start_late_on("2027-04-30")
  tab = open_mina("/people/{ziad}", changes: [:mail_issue(1, day("2027-03-01"))])
  tab.click("Send a back issue")
  expect tab.is_visible(Refusal.paused_today.message)
  pass_midnight()
  tab.click("Send it")
  expect balance(tab) == "3 2 1"
}

test "a move that took effect at midnight can't be canceled" {
  start_late_on("2027-03-01")
  move = Move { from: day("2027-03-02"), to: :pickup(0) }
  tab = open_mina("/people/{nour}", changes: [:person(nour, :add_move(move))])
  pass_midnight()
  tab.click("Cancel the move")
  expect tab.texts(css(".addresses li"))[0] == "Usually Bookshop pickup: Waraq, Rue Gouraud"
}

test "every form starts from the real date, and keeps its date while it's open" {
  set_time_limit(120s)
  (address, button, field, date) = each(
    ("/people/{nour}", "Pause", "First day", "2027-09-17"),
    ("/people/{nour}", "Change address", "From", "2027-09-17"),
    ("/", "Close No. 8", "Mailing date", "2027-09-17"),
    ("/", "Reschedule", "Expected date", "2027-09-17"),
    ("/issues", "Plan an issue", "Expected date", "2027-12-17"),
  )
  start_late_on("2027-09-16")
  tab = open_mina(address)
  pass_midnight()
  tab.click(button)
  expect tab.value(field) == date
  wait(25h)
  expect tab.value(field) == date
}

test "a form on the untouched sample stays open overnight too" {
  tab = open_tab("/people/0")
  tab.click("Pause")
  wait(16h)
  expect tab.value("First day") == "2027-03-01"
}

test "a giver's first address, whose form has no date, is from the day on which it's saved" {
  start_late_on("2027-03-01")
  tab = open_mina("/people/{teta}")
  tab.click("Make them a reader")
  tab.type("Street and building", "Rue Monot")
  tab.type("Town or district", "Achrafieh")
  pass_midnight()
  tab.click("Save")
  expect tab.is_visible("From Mar 2, 2027, Teta's copies go to Achrafieh.")
}

test "a backup is named for the real date" {
  start_late_on("2027-03-01")
  tab = open_mina("/settings")
  pass_midnight()
  tab.click("Download a backup")
  expect tab.downloads()[0].name == "issues-owed-2027-03-02.json"
}
