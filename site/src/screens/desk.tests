import test_tabs { css, open_tab }
import ../browsing { balance, open_mina, print_run }
import ../rules/dates { day }

with test_tabs

test "the first visit shows the sample magazine" {
  tab = open_tab("/")
  expect tab.texts(css("h1")) == ["No. 15: Staircases"] and tab.title() == "Desk · Shurfa"
  expect tab.is_visible("Due March 13, 2027, 21 days later than announced")
}

test "the desk shows the next print run, the balance and a bar for each issue" {
  tab = open_mina("/")
  expect tab.texts(css("h1")) == ["No. 8: Rain"] and tab.is_visible("Due April 1, 2027")
  expect print_run(tab) == "18 3 0 5 10" and balance(tab) == "16 5 11"
  expect tab.texts(css(".chart .bar")) == ["5", "3", "3"]
  expect tab.texts(css(".chart .planned .name")) == ["No. 8", "No. 9"]
  expect tab.attribute(css(".chart li:nth-child(2) .bar"), "style")?.contains("60%") == true
}

test "an overdue issue says so" {
  tab = open_mina("/", changes: [:reschedule_issue(1, day("2027-02-01"))])
  expect tab.is_visible("Was due February 1, 2027, so it's counted as going out today")
  expect print_run(tab) == "18 3 0 5 10"
}
