import test_tabs { css }
import ../browsing { balance, close_issue, open_mina, print_run }
import ../rules/dates { day }
import ../rules/mina { karim, maya, nour, ziad }

with test_tabs

test "a lost copy adds to the next print run, and its replacement uses no credit" {
  tab = open_mina("/people/{nour}")
  tab.click("Record No. 7 as lost")
  expect tab.is_visible("A replacement of No. 7 is owed too, and goes in their next parcel.")
  expect tab.is_visible("Replacement owed") and balance(tab) == "4 1 3"
  tab.click("Desk")
  expect print_run(tab) == "19 3 1 5 10"
  close_issue(tab, "No. 8")
  tab.visit("/people/{nour}")
  expect tab.is_visible("Lost and replaced") and balance(tab) == "4 2 2"
}

test "a copy that turns up or is replaced from the spares leaves the print run" {
  tab = open_mina("/people/{nour}", changes: [:person(nour, :mark_copy(0, :lost))])
  tab.click(each("No. 7 turned up", "No. 7 replaced from spares"))
  expect balance(tab) == "4 1 3"
  tab.click("Desk")
  expect print_run(tab) == "18 3 0 5 10"
}

test "a declared double number shows in what will be owed" {
  tab = open_mina("/people/{nour}", changes: [:set_double(1, true)])
  expect tab.is_visible("Next is No. 8–9, to Hamra. That leaves 1 issue owed.")
}

test "a double number that's sent for one last issue is explained" {
  tab = open_mina("/people/{karim}", changes: [
    :set_double(1, true), :mail_issue(1, day("2027-03-01")),
  ])
  expect balance(tab) == "2 2 0" and tab.is_visible("No issues are left to send.")
  expect tab.texts(css(".deliveries small")) == [
    "Mar 1, 2027 · France · used 1 issue, with the other on the house",
    "Oct 1, 2026 · France · used 1 issue",
  ]
}

test "a refund takes one gift's unused issues, and its giver's page shows that" {
  tab = open_mina("/people/{maya}")
  tab.click("Refund 1")
  expect balance(tab) == "5 1 4" and tab.is_visible("Refunded 1 issue of Maya's.")
  tab.click("Teta")
  expect tab.texts(css(".gifts a")) == ["Karim", "Maya"]
  expect tab.texts(css(".progress")) == ["Oct 1, 2026 · 1 left", "Oct 1, 2026 · 1 refunded"]
}

test "ending a pause brings the next copy forward" {
  tab = open_mina("/people/{ziad}")
  expect tab.is_visible("Next is No. 9, to Tripoli. That leaves 1 issue owed.")
  tab.click("End the pause")
  expect tab.is_visible("Next is No. 8, to Tripoli. That leaves 1 issue owed.")
}
