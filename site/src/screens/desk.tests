import test_tabs { css, open_tab }
import ../browsing { balance, open_mina, print_run }
import ../rules/change { Change, Order }
import ../rules/dates { day }
import ../rules/mina { hala }
import ../rules/person { Contact }

with test_tabs

test "the first visit shows the sample magazine" {
  tab = open_tab("/")
  expect tab.texts(css("h1")) == ["No. 15: Staircases"] and tab.title() == "Desk · Shurfa"
  expect tab.is_visible("Due March 13, 2027, 21 days later than announced")
}

test "the desk shows the next print run, the balance and a bar for each issue" {
  tab = open_mina("/")
  expect tab.texts(css("h1")) == ["No. 8: Rain"] and tab.is_visible("Due April 1, 2027")
  expect print_run(tab) == "18 3 0 5 10" and balance(tab) == "16 5 11"
  expect tab.texts(css(".chart .bar")) == ["5", "3", "3"]
  expect tab.texts(css(".chart .planned .name")) == ["No. 8", "No. 9"]
  expect tab.attribute(css(".chart li:nth-child(2) .bar"), "style")?.contains("60%") == true
}

test "an overdue issue says so" {
  tab = open_mina("/", changes: [:reschedule_issue(1, day("2027-02-01"))])
  expect tab.is_visible("Was due February 1, 2027, so it's counted as going out today")
  expect print_run(tab) == "18 3 0 5 10"
}

test "the desk names the readers whom a double number, a lost copy and a delay affect" {
  tab = open_mina("/", changes: [:person(hala, :mark_copy(0, :lost))])
  expect cases(tab) == [
    "Getting their last copy: Karim",
    "Getting a lost copy replaced: Hala",
    "Paused, and keeping their issues: Ziad",
  ]
  expect tab.is_visible("3 packing lists") and tab.is_visible("1 renewal note")

  tab.click("Declare a double number")
  tab.click("Reschedule")
  tab.type("Expected date", "2027-05-01")
  tab.click("Save")
  expect cases(tab) == [
    "A double number for their last issue: Karim",
    "Getting their last copy: Karim, Ziad",
    "Starting on a gift: Maya",
    "Getting a lost copy replaced: Hala",
    "At a seasonal address: Nour",
  ]
  expect tab.is_visible("4 packing lists") and tab.is_visible("3 renewal notes")
}

test "a long list of names is cut short" {
  var changes = List<Change>()
  for id in 6..13 {
    changes.push(:add_reader(Contact { name: "R{id}" }, :pickup(0)))
    changes.push(:buy(Order { reader: id, payer: :known(id), issues: 1 }))
  }

  tab = open_mina("/", changes: changes)
  expect cases(tab)[0] == "Getting their last copy: Karim, R6, R7, R8, R9, R10 and 2 more"
}

fn cases(tab: test_tabs.BrowserTab) -> List<Text> {
  (headings, names) = (tab.texts(css(".cases dt")), tab.texts(css(".cases dd")))
  List.filled_by(headings.size, i => "{headings[i]}: {names[i]}")
}
