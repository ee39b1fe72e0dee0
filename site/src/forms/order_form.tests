import json
import test_tabs { css, role }
import ../browsing { balance, column, open_mina, print_run }
import ../rules/mina { hala, karim, mina, nour, today }
import ../rules/person { Contact }

with test_tabs

test "an overlapping gift extends a subscription, with no second copy and no renewal note" {
  tab = open_mina("/people/{karim}")
  tab.click("Add issues")
  tab.type("Number of issues", "3")
  tab.click("It's a gift")
  tab.type("From", "Jiddo")
  tab.type("New giver's email", "jiddo@example.com")
  expect tab.is_visible("This follows the 1 issue already owed, making 4, with one copy of each.")
  tab.click("Save")
  expect balance(tab) == "5 1 4" and tab.is_visible("Jiddo gave Karim 3 issues.")
  tab.visit("/issues/1?paper=notes")
  expect print_run(tab) == "18 3 0 5 10"
  expect tab.is_visible("No subscription is near its end with this issue.")
}

test "a giver whose name is typed out isn't entered twice" {
  tab = open_mina("/givers")
  tab.click("Record a gift")
  tab.type("For", "ha")
  tab.click(role(:option))
  tab.type("From", "teta ")
  tab.press("enter")
  expect column(tab, 1) == ["Nour", "Teta"] and column(tab, 2) == ["Maya", "Karim, Maya, Hala"]
  expect column(tab, 3) == ["4", "8"] and column(tab, 4) == ["4", "6"]
}

test "a gift can be from a new giver who has a reader's name, and the note then goes to them" {
  tab = open_mina("/people/{hala}")
  tab.click("Add issues")
  tab.type("Number of issues", "1")
  tab.click("It's a gift")
  tab.type("From", "Nour")
  tab.click("This is someone else")
  tab.type("New giver's email", "other.nour@example.com")
  tab.click("Save")
  tab.visit("/issues/1?paper=notes")
  expect tab.texts(css(".notes hgroup")) == ["Teta teta@example.com", "Nour other.nour@example.com"]
}

test "a gift needs a reader, and one giver who is someone else" {
  tab = open_mina("/givers", changes: [:add_reader(Contact { name: "Nour" }, :pickup(0))])
  tab.click("Record a gift")
  attempts = [
    (
      "Nobody",
      "Teta",
      "Pick a reader from the list. If they're new, add them under Readers first.",
    ),
    ("Teta", "Hala", "Only someone who has a delivery address can be sent issues."),
    ("Hala", "", "Say who the gift is from."),
    ("Hala", "Hala", "A gift has to be from someone else."),
    ("Hala", "Nour", "Several people are called Nour. Pick one from the list."),
  ]

  for (reader, giver, complaint) in attempts {
    tab.type("For", reader)
    tab.type("From", giver)
    tab.press("enter")
    expect tab.is_visible(complaint)
  }
}

fn add_in_another_tab(tab: test_tabs.BrowserTab, name: Str) {
  var daybook = mina()
  daybook.record(:add_reader(Contact { name }, :pickup(0)), today)
  tab.store(:unsent, "daybook", json.encode(daybook))
}

test "someone who was picked, and then undone in another tab, isn't taken for the next newcomer" {
  set_time_limit(120s)
  tab = open_mina("/givers")
  (picked, typed) = each(("From", "For"), ("For", "From"))
  tab.click("Record a gift")
  tab.type(typed, "Hala")
  add_in_another_tab(tab, "Jad")
  tab.type(picked, "ja")
  tab.click(role(:option))
  tab.store(:unsent, "daybook", json.encode(mina()))
  add_in_another_tab(tab, "Rima")
  tab.click("Save")
  expect tab.is_visible("Jad has been renamed or removed in another tab. Pick again.")
  expect column(tab, 2) == ["Maya", "Karim, Maya"]
}

test "a number of issues that makes no sense isn't saved" {
  tab = open_mina("/people/{nour}")
  tab.click("Add issues")
  for typed in ["", "0", "-2", "1.5", "2027", "four"] {
    tab.type("Number of issues", typed)
    tab.click("Save")
  }

  tab.click("Cancel")
  expect balance(tab) == "4 1 3"
}

test "a new reader goes on to their first issues, unless adding them is undone" {
  tab = open_mina("/people")
  tab.click("Add a reader")
  tab.type("Name", "Jad")
  tab.type("Street and building", "Rue Pasteur")
  tab.type("Town or district", "Gemmayzeh")
  tab.click("Add the reader")
  expect tab.is_visible("Issues for Jad")
  if each(true, false) {
    tab.click("Save")
    expect balance(tab) == "4 0 4"
  } else {
    tab.click("Undo")
    expect tab.count(css("dialog")) == 0 and tab.is_visible("That isn't in the register")
  }
}
