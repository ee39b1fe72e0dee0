import test_tabs { css }
import ../browsing { open_mina, print_run, shelves }
import ../rules/change { Magazine }
import ../rules/mina { karim, nour, today }
import ../rules/refusal { Refusal }

with test_tabs

test "a shelf starts at the spares that its issue was closed with, and a planned issue has none" {
  tab = open_mina("/issues/2", changes: [
    :set_up(Magazine { name: "Mina", spares: 30 }, 7),
    :mail_issue(1, today),
    :set_up(Magazine { name: "Mina", spares: 4 }, 7),
  ])
  expect tab.count(css(".stock")) == 0 and not tab.is_visible("Count the shelf")
  expect shelves(tab) == "30 10"
}

test "a count replaces what's on the shelf, leaves the print run alone, and can be undone" {
  (typed, shown) =
    each(("0", "0 on the shelf"), ("99999", "99,999 on the shelf"), ("1,200", "1,200 on the shelf"))
  tab = open_mina("/issues/0")
  tab.click("Count the shelf")
  tab.type("Copies on the shelf", typed)
  tab.click("Save")
  expect tab.texts(css(".stock")) == [shown] and print_run(tab) == "20 5 0 5 10"
  tab.click("Undo")
  expect tab.texts(css(".stock")) == ["10 on the shelf"]
}

test "a count that's blank, negative, fractional or too large is refused" {
  tab = open_mina("/issues/0")
  tab.click("Count the shelf")
  for typed in ["-1", "2.5", "100,000", "100000", ""] {
    tab.type("Copies on the shelf", typed)
    tab.click("Save")
    expect tab.count(css("dialog")) == 1
  }

  expect tab.is_visible("Enter from 0 to 99,999 copies.")
  tab.click("Cancel")
  expect shelves(tab) == "10"
}

test "a replacement from spares takes one from the shelf, and is refused if there's none" {
  tab = open_mina("/people/{nour}", changes: [
    :count_shelf(0, 1),
    :person(nour, :mark_copy(0, :lost)),
    :person(karim, :mark_copy(0, :lost)),
  ])
  tab.click("No. 7 replaced from spares")
  expect tab.is_visible("Lost and replaced") and shelves(tab) == "0"

  tab.visit("/people/{karim}")
  tab.click("No. 7 replaced from spares")
  expect tab.is_visible(Refusal.shelf_empty.message) and tab.is_visible("Replacement owed")
  tab.visit("/")
  expect print_run(tab) == "19 3 1 5 10"

  tab.visit("/issues/0")
  tab.click("Count the shelf")
  tab.type("Copies on the shelf", "3")
  tab.click("Save")
  tab.visit("/people/{karim}")
  tab.click("No. 7 replaced from spares")
  expect tab.is_visible("Lost and replaced") and shelves(tab) == "2"

  tab.visit("/settings")
  tab.click("Edit")
  tab.type("Spare copies in each print run", "30")
  tab.click("Save")
  expect shelves(tab) == "2"
}
