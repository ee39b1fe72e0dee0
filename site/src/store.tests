// An entry is dated, and judged, by the computer's date when it's saved. A page test can't put the
// computer to sleep, which is left to test/waking.mjs, but the page is just as far behind at
// midnight.
import clock { FakeClock }
import test_tabs { BrowserTab, wait }
import ./browsing { open_mina }

with test_tabs, Clock = FakeClock()

// This has to come before the page opens, half a minute before the end of that day.
fn start_late_on(date: Str) {
  Clock.jump_after(0s, (time.parse("{date}T23:59:30Z") else panic("that's a date")) - Clock.now())
}

fn pass_midnight() { wait(35s) }

fn last_entry_date(tab: BrowserTab) -> Text {
  entries = json.decode<Daybook>(tab.stored(:unsent, "daybook") else "").entries
  "{entries[entries.size - 1].date}"
}

test "a purchase that's saved five seconds after midnight has the new date" {
  start_late_on("2027-03-01")
  tab = open_mina("/people/0")
  tab.click("Add issues")
  pass_midnight()
  tab.click("Save")
  expect last_entry_date(tab) == "2027-03-02"
}
