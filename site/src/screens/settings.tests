import test_tabs { css, open_tab }
import ../browsing { balance, csv_rows, messages, open_mina, print_run }

with test_tabs

const file_field = css("input[type=file]")

test "a publisher leaves the sample, and numbers on from where their magazine has got to" {
  tab = open_tab("/")
  tab.click("Start your own")
  tab.click("Erase and start")
  tab.type("Name", "Bahr")
  tab.type("Number of the next issue", "41")
  tab.type("Spare copies in each print run", "30")
  tab.click("Save")
  tab.click("Plan an issue")
  tab.click("Add to the plan")
  tab.reload()
  expect tab.title() == "Desk · Bahr" and tab.texts(css("h1")) == ["No. 41"]
  expect print_run(tab) == "30 0 0 0 30" and balance(tab) == "0 0 0"
  expect not tab.is_visible("Start your own")
}

test "a new magazine needs a name and a number, and its first papers say that they're empty" {
  set_time_limit(120s)
  tab = open_tab("/")
  tab.click("Start your own")
  tab.click("Erase and start")
  for field in ["Name", "Number of the next issue", "Spare copies in each print run"] {
    tab.type(field, "")
  }

  tab.click("Save")
  expect messages(tab) == ["Enter the magazine's name."]
  tab.type("Name", "Bahr")
  tab.click("Save")
  expect messages(tab) == ["Enter the number of the next issue."]
  tab.type("Number of the next issue", "41")
  tab.click("Save")
  tab.click("Plan an issue")
  tab.click("Add to the plan")
  tab.click("Declare a double number")
  expect print_run(tab) == "0 0 0 0 0"

  tab.visit("/issues/0")
  expect tab.is_visible("There's nothing to pack for this issue.")
  tab.click("Labels")
  expect tab.is_visible("No reader gets this issue.")
  tab.click("Renewal notes")
  expect tab.is_visible("No subscription is near its end with this issue.")
  expect csv_rows(tab) == [] and tab.downloads()[0].name == "packing-lists-41.csv"

  tab.click("Bookshops")
  tab.click("Add a bookshop")
  tab.type("Name", "Dar")
  tab.type("Copies of each issue to sell", "")
  tab.click("Save")
  expect tab.texts(css(".box")) == ["With No. 41–42: 0 to hold, 0 to sell"]
}

test "declining to start over keeps the register" {
  tab = open_mina("/settings")
  tab.click("Start an empty register")
  tab.click("Cancel")
  expect tab.is_visible("Mina prints 10 spare copies of each issue.")
}

test "a backup carries the register to another browser, unless it's damaged" {
  tab = open_mina("/settings")
  tab.click("Download a backup")
  backup = tab.downloads()[0].body

  laptop = open_tab("/settings", browser: "laptop")
  laptop.add_file("cut.json", "application/json", backup[..backup.size - 9])
  laptop.type(file_field, "cut.json")
  expect laptop.is_visible("That file isn't a backup of a register, or it's damaged.")
  laptop.add_file("whole.json", "application/json", backup)
  laptop.type(file_field, "whole.json")
  laptop.click("Restore")
  expect print_run(laptop) == "18 3 0 5 10" and balance(laptop) == "16 5 11"
}

test "a saved register that can't be read is offered as it is, and isn't written over" {
  tab = open_tab("/")
  tab.store(:unsent, "daybook", "not a daybook")
  tab.click("Declare a double number")
  tab.click("Download what was saved")
  expect tab.downloads()[0].text() == "not a daybook"
  tab.click("Settings")
  tab.click("Start an empty register")
  expect tab.has_text(css("dialog"), "This replaces the saved register that couldn't be read")
}

test "the page says so for as long as it can't save" {
  tab = open_mina("/")
  tab.set_storage_full(true)
  tab.click("Declare a double number")
  tab.click("Download a backup")
  expect tab.downloads()[0].text().contains("set_double")
}
