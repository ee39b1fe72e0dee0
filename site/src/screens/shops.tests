import test_tabs { css }
import ../browsing { open_mina, print_run }

with test_tabs

test "a bookshop's copies are in the print run for as long as it's supplied" {
  tab = open_mina("/bookshops")
  tab.click("Add a bookshop")
  tab.click("Save")
  expect tab.is_visible("Enter the bookshop's name.")
  tab.type("Name", "Hibr")
  tab.type("Copies of each issue to sell", "7")
  tab.click("Save")
  expect tab.texts(css(".box"))
    == ["With No. 8: 1 to hold, 5 to sell", "With No. 8: 0 to hold, 7 to sell"]
  tab.click("Desk")
  expect print_run(tab) == "25 3 0 12 10"

  tab.click("Bookshops")
  tab.click("Edit Hibr")
  tab.click("We no longer supply this shop")
  tab.click("Save")
  tab.click("Desk")
  expect print_run(tab) == "18 3 0 5 10"
}

test "a bookshop can't be dropped while a reader picks up there" {
  tab = open_mina("/bookshops")
  expect tab.texts(css(".shops li")) == ["Maya"]
  tab.click("Edit Waraq")
  tab.click("We no longer supply this shop")
  tab.click("Save")
  expect tab.is_visible("Some readers still pick up here. Give them another address first.")
}

test "a double number is one copy to hold" {
  tab = open_mina("/bookshops", changes: [:set_double(1, true)])
  expect tab.texts(css(".box")) == ["With No. 8–9: 1 to hold, 5 to sell"]
}
