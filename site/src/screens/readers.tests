import test_tabs { BrowserTab, css }
import ../browsing { column, open_mina }
import ../rules/mina { karim }

with test_tabs

fn stamps_in_row(tab: BrowserTab, row: Int) -> Text {
  List
    .filled_by(3, i => tab.name_of(css("tbody tr:nth-child({row}) .stamp:nth-child({i + 1})")))
    .join(", ")
}

test "the readers are listed by name, without those who only give" {
  tab = open_mina("/people")
  expect tab.is_visible("11 issues owed to 4 readers")
  expect column(tab, 1) == ["Hala", "Karim", "Maya", "Nour", "Ziad"]
  expect column(tab, 2) == ["Badaro", "France", "Waraq", "Hamra", "Tripoli"]
  expect column(tab, 3) == ["None left", "One left", "Active", "Active", "Paused"]
  expect column(tab, 5) == ["0", "1", "5", "3", "2"]
  expect tab.texts(css(".beyond")) == ["+3", "+1", "+1"]
  expect column(tab, 6) == ["0", "0", "4", "2", "2"]
  tab.type("Search", "france")
  expect test_tabs.becomes_true(1s, () => column(tab, 1) == ["Karim"])
}

test "the stamps and what's owed follow a double number and a lost copy" {
  tab = open_mina("/people", changes: [:set_double(1, true), :person(karim, :mark_copy(0, :lost))])
  expect stamps_in_row(tab, 2) == "No. 7: Lost, No. 8–9: Promised as a gift, No. 10: Not subscribed"
  expect stamps_in_row(tab, 5) == "No. 7: Sent, No. 8–9: Paused, No. 10: Promised"
  expect tab.texts(css(".beyond")) == ["+2", "+1"]
  expect column(tab, 5) == ["0", "1 + 1 lost", "5", "3", "2"]
  expect column(tab, 6) == ["0", "0", "3", "1", "2"]
}
