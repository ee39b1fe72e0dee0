import test_tabs { css, open_tab }
import ../browsing { column, open_mina }

with test_tabs

test "the daybook tells what happened, newest first" {
  tab = open_mina("/daybook")
  expect column(tab, 1)[..10] == [
    "Closed No. 7, with a print run of 20.",
    "Planned “Stairs” for Jul 1, 2027.",
    "Planned “Rain” for Apr 1, 2027.",
    "Planned “Salt” for Oct 1, 2026.",
    "Paused Ziad from Feb 15, 2027 through Apr 30, 2027.",
    "From May to August, Nour's copies go to Ehden.",
    "Hala bought 1 issue.",
    "Ziad bought 3 issues.",
    "Nour gave Maya 4 issues.",
    "Teta gave Maya 2 issues.",
  ]
}

test "entries can be undone after a reload, all the way to the first" {
  tab = open_mina("/daybook")
  tab.reload()
  tab.click("Undo the last entry")
  expect tab.is_visible("Undone: Closed No. 7, with a print run of 20.")
  for _ in 0..18 { tab.click("Undo the last entry") }
  expect tab.is_visible("Nothing has been recorded yet.") and tab.is_disabled("Undo the last entry")
}

test "a toast undoes its change" {
  tab = open_mina("/")
  tab.click("Declare a double number")
  expect tab.texts(css("h1")) == ["No. 8–9: Rain"]
  expect tab.texts(css(".chart .name")) == ["No. 7", "No. 8–9", "No. 10"]
  tab.click("Undo")
  expect tab.texts(css("h1")) == ["No. 8: Rain"]
}

test "a toast doesn't undo what another tab has done since" {
  tab = open_mina("/")
  tab.click("Declare a double number")
  other = open_tab("/")
  other.click("Make it a single number")
  tab.click("Undo")
  expect tab.is_visible("That's no longer the last entry in the daybook, so it wasn't undone.")
  expect tab.texts(css("h1")) == ["No. 8: Rain"]
}
