// A reader has one pause at a time, so the form has to say what saving another would undo.
import random { Rng }
import test_tabs { BrowserTab, css }
import time { Date }
import ../browsing { balance, close_issue, column, open_mina, print_run, type_pause, warnings }
import ../rules/change { Change }
import ../rules/dates { shifted }
import ../rules/mina { nour, today, ziad }
import ../rules/pauses { Pause }

with test_tabs

test "the Pause form says which pause it replaces, and which issue would then be sent" {
  set_time_limit(120s)
  replaces = "Saving replaces Ziad's pause from Feb 15, 2027 through Apr 30, 2027."
  tab = open_mina("/people/{ziad}")
  tab.click("Pause")
  expect warnings(tab) == [replaces]
  tab.type("First day", "2027-08-01")
  tab.type("Last day", "2027-08-31")
  expect warnings(tab) == [replaces, "They'd now be sent No. 8, which they would have skipped."]
  tab.type("First day", "2027-02-15")
  tab.type("Last day", "2027-05-31")
  expect warnings(tab) == [replaces]
}

test "the Pause form has no warning for a reader with no pause" {
  set_time_limit(120s)
  tab = open_mina("/people/{nour}")
  tab.click("Pause")
  expect tab.is_visible("Pause Nour") and not tab.has_text(css("dialog"), "replaces")
}

test "a past pause leaves a later one as it was" {
  set_time_limit(120s)
  (mailed_on, run, readers, account) = each(
    ("2027-02-20", "17 2 0 5 10", "Karim Maya", "4 1 3"),
    ("2026-12-10", "18 3 0 5 10", "Ziad Karim Maya", "4 1 3"),
    ("2027-01-15", "19 4 0 5 10", "Nour Ziad Karim Maya", "4 2 2"),
  )
  tab = open_mina("/people/{nour}")
  for (first, last) in [("2027-02-10", "2027-02-25"), ("2026-12-01", "2026-12-15")] {
    type_pause(tab, first, last)
    tab.click("Save")
  }

  tab.visit("/")
  close_issue(tab, "No. 8", mailed_on: mailed_on)
  expect print_run(tab) == run and column(tab, 1).join(" ") == readers
  tab.visit("/people/{nour}")
  expect balance(tab) == account
}

test "a pause that overlaps two others leaves the start of the first, and ends the second" {
  set_time_limit(120s)
  (mailed_on, run, is_sent) = each(
    ("2026-11-30", "19 4 0 5 10", true),
    ("2026-12-05", "18 3 0 5 10", false),
    ("2027-02-12", "18 3 0 5 10", false),
    ("2027-02-13", "19 4 0 5 10", true),
  )
  tab = open_mina("/people/{nour}")
  for (first, last) in [
    ("2026-12-01", "2026-12-15"), ("2027-02-10", "2027-02-25"), ("2026-12-10", "2027-02-12"),
  ] {
    type_pause(tab, first, last)
    tab.click("Save")
  }

  tab.visit("/")
  close_issue(tab, "No. 8", mailed_on: mailed_on)
  expect print_run(tab) == run and column(tab, 1).has("Nour") == is_sent
}

test "a pause that's cut short gives back the days after its new end" {
  set_time_limit(120s)
  tab = open_mina("/people/{ziad}")
  type_pause(tab, "2027-02-15", "2027-02-20")
  tab.click("Save")
  tab.visit("/")
  close_issue(tab, "No. 8", mailed_on: "2027-02-25")
  expect column(tab, 1).has("Ziad")
  tab.visit("/people/{ziad}")
  expect balance(tab) == "3 2 1"
}

test "a past pause ends a running one today, and leaves it the days that have passed" {
  set_time_limit(120s)
  tab = open_mina("/people/{ziad}")
  type_pause(tab, "2026-12-01", "2026-12-15")
  expect warnings(tab)[0] == "Saving replaces Ziad's pause from Feb 15, 2027 through Apr 30, 2027."
  tab.click("Save")
  tab.visit("/issues/1")
  expect print_run(tab) == "19 4 0 5 10"
  tab.visit("/")
  close_issue(tab, "No. 8", mailed_on: "2027-02-20")
  expect print_run(tab) == "18 3 0 5 10" and not column(tab, 1).has("Ziad")
  tab.visit("/people/{ziad}")
  expect balance(tab) == "3 1 2"
}

// It may be over, running or still to come.
fn draw_pause(edit rng: Rng) -> Pause {
  from = shifted(today, rng.between(-90, 90))
  Pause { from, until: if rng.chance(0.2) { none } else { shifted(from, rng.below(120)) } }
}

// Ziad is owed two of the four planned issues, so a new pause can also change where he runs out.
test "the Pause form names just the issues that saving sends into the pause that it replaces" {
  set_time_limit(120s)
  var rng = random.new(each(0..24))
  (first, second) = (draw_pause(edit rng), draw_pause(edit rng))
  dates = List.filled_by(4, _ => shifted(today, rng.below(150))).sorted()
  changes = [Change.drop_issue(2), :drop_issue(1), :person(ziad, :add_pause(first))]
    + dates.map(date => Change.plan_issue("", date))

  tab = open_mina("/people/{ziad}", changes: changes)
  tab.click("Pause")
  tab.type("First day", "{second.from}")
  tab.type("Last day", second.until.map(last => "{last}") else "")
  warning = warnings(tab).join(" ")
  tab.click("Save")

  expect warning.contains("Saving replaces") == ((first.until else today) >= today)
  promised = tab.texts(css(".summary [data-stamp=promised]"))
  for at, date in dates {
    was_away = first.from <= date <= (first.until else date)
    expect warning.contains("No. {8 + at}") == (was_away and promised.has("{8 + at}"))
  }
}
