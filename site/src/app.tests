import json
import test_tabs { css, open_tab, wait }
import ./browsing { open_mina }
import ./rules/daybook { Daybook }
import ./rules/mina { today }

with test_tabs

test "every screen fits a phone" {
  set_time_limit(120s)
  tab = open_tab("/")
  tab.resize(360, 800)
  addresses = [
    "/", "/issues", "/issues/5", "/issues/5?paper=labels", "/issues/5?paper=notes", "/people",
    "/people/1", "/people/6", "/givers", "/bookshops", "/daybook", "/settings",
  ]

  for address in addresses {
    tab.visit(address)
    expect tab.count(css("h1")) == 1 and not tab.overflows_horizontally(css("html"))
  }
}

test "no screen breaks when another tab empties the register" {
  tab = open_mina(
    each(
      "/",
      "/issues",
      "/issues/0?paper=notes",
      "/issues/1?paper=labels",
      "/people",
      "/people/2",
      "/people/5",
      "/givers",
      "/bookshops",
      "/daybook",
    )
  )
  tab.store(:unsent, "daybook", json.encode(Daybook()))
  expect tab.title().ends_with("Your magazine") and tab.count(css("h1")) == 1
}

test "a page that's left open overnight follows the date" {
  tab = open_mina("/", changes: [:reschedule_issue(1, today)])
  expect tab.is_visible("Due March 1, 2027")
  wait(16h)
  expect tab.is_visible("Was due March 1, 2027, so it's counted as going out today")
}

test "clicking and typing at random breaks nothing" {
  set_time_limit(120s)
  tab = open_mina(each("/", "/people/2", "/bookshops"))
  expect tab.run_random_steps(60) succeeds
}
