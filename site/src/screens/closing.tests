// Closing an issue with a mailing date that isn't today.
import test_tabs { BrowserTab, css }
import ../browsing {
  balance, close_issue, column, foretold_run, open_daybook, open_mina, print_run, saved,
}
import ../rules/change { Change, Order }
import ../rules/dates { day }
import ../rules/mina { hala, karim, mina, nour, purchase, today, ziad }

with test_tabs

const hala_buys = purchase(hala, 4)
const karim_buys = purchase(karim, 4)
const nour_loses_a_copy = Change.person(nour, :mark_copy(0, :lost))

fn account_of(tab: BrowserTab, reader: Int) -> Text {
  tab.visit("/people/{reader}")
  balance(tab)
}

test "a late closing leaves a later purchase and a later loss for the next issue" {
  set_time_limit(120s)
  tab = open_mina("/", changes: [hala_buys, nour_loses_a_copy])
  close_issue(tab, "No. 8", mailed_on: "2027-02-20")
  expect print_run(tab) == "18 3 0 5 10"
  expect account_of(tab, hala) == "5 1 4"
  tab.visit("/people/{nour}")
  expect tab.is_visible("Replacement owed")
  tab.visit("/")
  expect print_run(tab) == "20 4 1 5 10"
}

test "the Close form names those whom its date leaves out, and says why" {
  tab = open_mina("/", changes: [hala_buys, karim_buys, nour_loses_a_copy, :set_double(1, true)])
  tab.click("Close No. 8–9")
  tab.type("Mailing date", "2027-02-20")
  expect tab.texts(css(".effects li")) == [
    "Nour's replacement of No. 7 is left out, and waits for the next parcel: the loss was recorded later, on Mar 1, 2027.",
    "Hala's copy is left out, and they aren't charged: their next issue was bought later, on Mar 1, 2027.",
  ]
  expect foretold_run(tab) == "18 3 0 5 10"
  tab.type("Mailing date", "2027-03-01")
  expect tab.texts(css(".effects li")) == []
}

// Ziad is paused on the planned day, so he isn't in the mailing that the form compares with.
test "the Close form names a lost copy that's left out only if its reader isn't paused" {
  tab = open_mina("/", changes: [:person(ziad, :mark_copy(0, :lost))])
  tab.click("Close No. 8")
  tab.type("Mailing date", "2027-02-14")
  expect tab.texts(css(".effects li")) == [
    "Ziad isn't paused then, and joins the mailing.",
    "Ziad's replacement of No. 7 is left out, and waits for the next parcel: the loss was recorded later, on Mar 1, 2027.",
  ]
  tab.type("Mailing date", "2027-02-15")
  expect tab.texts(css(".effects li")) == []
}

test "a closing includes what was recorded on its mailing date" {
  set_time_limit(120s)
  tab = open_mina("/", changes: [hala_buys, nour_loses_a_copy])
  close_issue(tab, "No. 8", mailed_on: "2027-03-01")
  expect print_run(tab) == "20 4 1 5 10"
  expect account_of(tab, hala) == "5 2 3"
}

test "a late double takes only what had been bought, and doesn't ask someone who has renewed" {
  set_time_limit(120s)
  (date, owed_after, account) = each(("2027-02-20", "4", "6 2 4"), ("2027-03-01", "3", "6 3 3"))
  tab = open_mina("/", changes: [karim_buys, :set_double(1, true)])
  close_issue(tab, "No. 8–9", mailed_on: date)
  expect column(tab, 1)[1] == "Karim" and column(tab, 3)[1] == "No. 8–9"
  expect column(tab, 4)[1] == owed_after
  tab.click("Renewal notes")
  expect tab.texts(css(".notes h2")) == ["Nour"]
  expect account_of(tab, karim) == account
}

test "a late closing sends an earlier loss's replacement alone to someone who has bought since" {
  set_time_limit(120s)
  var daybook = mina()
  daybook.record(:person(hala, :mark_copy(0, :lost)), day("2027-02-20"))
  daybook.record(hala_buys, today)
  tab = open_daybook("/", daybook)
  close_issue(tab, "No. 8", mailed_on: "2027-02-20")
  expect print_run(tab) == "19 3 1 5 10"
  expect column(tab, 1)[0] == "Hala" and column(tab, 3)[0] == "replacement of No. 7"
  expect account_of(tab, hala) == "5 1 4"
}

test "an earlier version's late closing opens with the account that it gave then" {
  closing = Change.legacy_close(1, day("2027-02-20"))
  tab = open_mina("/people/{karim}", changes: [karim_buys, :set_double(1, true), closing])
  expect balance(tab) == "6 3 3"
}

test "a mailing date can be six months ahead, and no more" {
  tab = open_mina("/")
  before = saved(tab)
  for date in ["2027-09-02", "2072-04-01"] {
    close_issue(tab, "No. 8", mailed_on: date)
    expect tab.is_visible(
      "A mailing date can't be more than six months after today. Check the year."
    )
    tab.click("Cancel")
    expect saved(tab) == before
  }

  close_issue(tab, "No. 8", mailed_on: "2027-09-01")
  expect tab.has_text(css(".timing"), "Mailed September 1, 2027")
}

test "an issue can be moved further ahead than it can be closed, and keeps its forecast" {
  tab = open_mina("/")
  tab.click("Reschedule")
  tab.type("Expected date", "2072-04-01")
  expect foretold_run(tab) == "19 4 0 5 10"
  tab.click("Save")
  expect tab.has_text(css(".timing"), "Due April 1, 2072") and print_run(tab) == "19 4 0 5 10"
}

test "an earlier version's closing in 2072 still opens" {
  tab = open_mina("/", changes: [:legacy_close(1, day("2072-04-01"))])
  expect tab.has_text(css(".timing"), "Due July 1, 2072") and balance(tab) == "16 9 7"
}
