// A yes erases only the register as it stood when the question was asked.
import json
import test_tabs { BrowserTab, css, open_tab }
import ./browsing { balance, open_mina }
import ./rules/mina { mina }

with test_tabs

const not_erased =
  "The register has changed since you were asked, so it wasn't erased. Check it, and try again."

fn choose_backup(tab: BrowserTab, backup: Daybook) {
  tab.add_file("backup.json", "application/json", json.encode(backup).bytes)
  tab.type(css("input[type=file]"), "backup.json")
}

test "a yes to erasing the sample doesn't erase a register that another tab has restored" {
  tab = open_tab("/")
  tab.click("Start your own")
  other = open_tab("/settings")
  choose_backup(other, mina())
  other.click("Restore")
  other.visit("/people/0")
  other.click("Add issues")
  other.type("Number of issues", "6")
  other.click("Save")

  tab.click("Erase and start")
  expect tab.title() == "Desk · Mina" and tab.count(css("dialog")) == 0
  expect tab.is_visible(not_erased)
  tab.visit("/people/0")
  expect balance(tab) == "10 1 9" and balance(other) == "10 1 9"

  tab.click("Settings")
  tab.click("Start an empty register")
  expect tab.has_text(css("dialog"), "This erases the register of Mina")
  tab.click("Erase and start")
  expect other.is_visible("That isn't in the register")
}

test "a yes to restoring doesn't erase what another tab has done meanwhile" {
  tab = open_mina("/settings")
  choose_backup(tab, mina())
  other = open_tab("/")
  other.click("Declare a double number")

  tab.click("Restore")
  expect other.texts(css("h1")) == ["No. 8–9: Rain"] and tab.is_visible(not_erased)
  choose_backup(tab, mina())
  tab.click("Restore")
  expect other.texts(css("h1")) == ["No. 8: Rain"] and tab.texts(css("h1")) == ["No. 8: Rain"]
}
