import test_tabs { css }
import ../browsing { balance, close_issue, foretold_run, open_mina, print_run }
import ../rules/change { Change }
import ../rules/dates { day }
import ../rules/mina { ziad }
import ../rules/pauses { Pause }

with test_tabs

test "a delay says whom it affects, and changes the print run but not what's owed" {
  tab = open_mina("/")
  tab.click("Reschedule")
  tab.type("Expected date", "2027-05-01")
  expect tab.texts(css(".effects li"))
    == ["Nour's copy goes to Ehden instead.", "Ziad isn't paused then, and joins the mailing."]
  tab.click("Save")
  expect tab.is_visible("Due May 1, 2027, 30 days later than announced")
  expect print_run(tab) == "19 4 0 5 10" and balance(tab) == "16 5 11"
}

// No. 8 is 120 days overdue and has overtaken No. 9, so No. 9 slips from February to June.
const long_overdue: List<Change> = [
  :reschedule_issue(1, day("2026-11-01")),
  :reschedule_issue(2, day("2027-02-01")),
]

test "an issue that an overdue one holds up says which day its lists are for" {
  tab = open_mina("/issues/2", changes: long_overdue)
  expect tab.texts(css(".timing")) == [
    "Was due February 1, 2027, but it's counted as going out June 1, 2027, since an earlier issue is overdue",
  ]
}

test "rescheduling an issue that's held up promises no change that saving won't make" {
  tab = open_mina("/issues/2", changes: long_overdue)
  tab.click("Reschedule")
  tab.type("Expected date", "2027-02-20")
  expect foretold_run(tab) == "18 3 0 5 10"
  expect tab.texts(css(".effects li")) == []
  tab.click("Save")
  expect print_run(tab) == "18 3 0 5 10"
}

test "closing a double number takes two issues from each reader who has them" {
  tab = open_mina("/")
  tab.click("Declare a double number")
  close_issue(tab, "No. 8–9")
  expect tab.address() == "/issues/1"
  tab.click("Desk")
  expect tab.texts(css("h1")) == ["No. 10: Stairs"] and balance(tab) == "16 10 6"
}

test "an issue isn't closed with no date, or before the previous one" {
  tab = open_mina("/")
  close_issue(tab, "No. 8", mailed_on: "")
  tab.type("Mailing date", "2026-09-30")
  tab.click("Close the issue")
  expect tab.is_visible("An issue can't go out before the one ahead of it.")
  tab.click("Cancel")
  expect balance(tab) == "16 5 11"
}

test "an issue that's closed late skips a reader whose pause has since been ended or replaced" {
  set_time_limit(120s)
  february = Pause { from: day("2027-02-15"), until: day("2027-02-27") }
  is_ended = each(true, false)
  tab = open_mina(
    "/people/{ziad}",
    changes: if is_ended { [] } else { [:person(ziad, :add_pause(february))] },
  )
  if is_ended {
    tab.click("End the pause")
  } else {
    tab.click("Pause")
    tab.type("First day", "2027-08-01")
    tab.click("Save")
  }

  tab.click("Desk")
  close_issue(tab, "No. 8", mailed_on: "2027-02-25")
  expect print_run(tab) == "18 3 0 5 10"
  tab.visit("/people/{ziad}")
  expect balance(tab) == "3 1 2"
}

test "two tabs that close the same issue charge for it once" {
  tab = open_mina("/")
  other = test_tabs.open_tab("/")
  tab.click("Close No. 8")
  close_issue(other, "No. 8")
  tab.click("Close the issue")
  expect tab.is_visible("That issue has been closed, so it can't be changed.")
  tab.click("Cancel")
  expect balance(tab) == "16 8 8"
}

test "a newly planned issue joins the row of covers with its print run" {
  tab = open_mina("/issues", changes: [:set_double(1, true)])
  tab.click("Plan an issue")
  tab.type("Title, if it has one", " Figs ")
  tab.click("Add to the plan")
  expect tab.texts(css(".covers a"))
    == ["No. 8–9: Rain", "No. 10: Stairs", "No. 11: Figs", "No. 7: Salt"]
  expect tab.texts(css(".covers small")) == [
    "Apr 1, 2027 · 18 copies",
    "Jul 1, 2027 · 18 copies",
    "Oct 1, 2027 · 17 copies",
    "Oct 1, 2026 · 20 copies",
  ]
}

test "the last issue can be renamed and dropped, and the desk then asks for another" {
  tab = open_mina("/", changes: [:drop_issue(2)])
  tab.click("More")
  tab.click("Rename")
  tab.type("Title", "Hail")
  tab.click("Save")
  expect tab.texts(css("h1")) == ["No. 8: Hail"]
  tab.click("More")
  tab.click("Drop from the plan")
  expect tab.texts(css("h1")) == ["No issue is planned"] and balance(tab) == "16 5 11"
}

test "declaring a double number changes what's left owed and the following print run" {
  tab = open_mina("/", changes: [:person(ziad, :end_pause)])
  expect tab.is_visible("This issue leaves 7 issues owed, and No. 9 will need 18 copies.")
  tab.click("Declare a double number")
  expect tab.is_visible("This issue leaves 4 issues owed, and No. 10 will need 17 copies.")
}

test "a later issue's outlook counts the issues ahead of it" {
  tab = open_mina("/issues/2?paper=notes")
  expect tab.is_visible("This issue leaves 5 issues owed.")
}
