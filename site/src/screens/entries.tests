import json
import test_tabs { BrowserTab, css, open_tab }
import ../browsing { column, open_daybook, open_mina, saved }
import ../rules/change { Magazine }
import ../rules/daybook { Daybook }
import ../rules/mina { mina, today }

with test_tabs

test "the daybook tells what happened, newest first" {
  tab = open_mina("/daybook")
  expect column(tab, 1)[..10] == [
    "Closed No. 7, with a print run of 20.",
    "Planned “Stairs” for Jul 1, 2027.",
    "Planned “Rain” for Apr 1, 2027.",
    "Planned “Salt” for Oct 1, 2026.",
    "Paused Ziad from Feb 15, 2027 through Apr 30, 2027.",
    "From May to August, Nour's copies go to Ehden.",
    "Hala bought 1 issue.",
    "Ziad bought 3 issues.",
    "Nour gave Maya 4 issues.",
    "Teta gave Maya 2 issues.",
  ]
}

test "entries can be undone after a reload, all the way to the first" {
  tab = open_mina("/daybook")
  tab.reload()
  tab.click("Undo the last entry")
  tab.click("Undo it")
  expect tab.is_visible("Undone: Closed No. 7, with a print run of 20.")
  for _ in 0..18 {
    tab.click("Undo the last entry")
    tab.click("Undo it")
  }

  expect tab.is_visible("Nothing has been recorded yet.") and tab.is_disabled("Undo the last entry")
}

test "a toast undoes its change" {
  tab = open_mina("/")
  tab.click("Declare a double number")
  expect tab.texts(css("h1")) == ["No. 8–9: Rain"]
  expect tab.texts(css(".chart .name")) == ["No. 7", "No. 8–9", "No. 10"]
  tab.click("Undo")
  expect tab.texts(css("h1")) == ["No. 8: Rain"]
}

test "a toast doesn't undo what another tab has done since" {
  tab = open_mina("/")
  tab.click("Declare a double number")
  other = open_tab("/")
  other.click("Make it a single number")
  tab.click("Undo")
  expect tab.is_visible("That's no longer the last entry in the daybook, so it wasn't undone.")
  expect tab.texts(css("h1")) == ["No. 8: Rain"]
}

const question = css("dialog")

fn newest(tab: BrowserTab) -> Text { column(tab, 1)[0] }

test "undo asks about the entry, and a no keeps it" {
  tab = open_mina("/daybook")
  tab.click("Undo the last entry")
  expect tab.has_text(question, "Closed No. 7, with a print run of 20.")
  tab.click("Keep it")
  expect newest(tab) == "Closed No. 7, with a print run of 20."
}

test "a double click and a yes undo one entry" {
  set_time_limit(120s)
  tab = open_mina("/daybook")
  tab.resize(each(360, 1280), 800)
  tab.double_click("Undo the last entry")
  expect newest(tab) == "Closed No. 7, with a print run of 20."
  tab.click("Undo it")
  expect newest(tab) == "Planned “Stairs” for Jul 1, 2027." and tab.count(question) == 0
}

test "a yes removes nothing if another tab has added an entry meanwhile" {
  tab = open_mina("/daybook")
  tab.click("Undo the last entry")
  open_tab("/").click("Declare a double number")
  tab.click("Undo it")
  expect tab.is_visible("That's no longer the last entry in the daybook, so it wasn't undone.")
  expect column(tab, 1)[..2]
    == ["Declared No. 8 a double number.", "Closed No. 7, with a print run of 20."]
}

test "two tabs that both say yes undo one entry, even if it's the only one" {
  var daybook = each(mina(), Daybook())
  daybook.record(:set_up(Magazine { name: "Bahr", spares: 1 }, 7), today)
  (tab, other) = (open_daybook("/daybook", daybook), open_tab("/daybook"))
  tab.click("Undo the last entry")
  other.click("Undo the last entry")
  other.click("Undo it")
  tab.click("Undo it")
  expect tab.is_visible("That's no longer the last entry in the daybook, so it wasn't undone.")
  expect json.decode<Daybook>(saved(tab)).entries == daybook.entries[..daybook.entries.size - 1]
}
