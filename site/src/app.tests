import test_tabs { css, open_tab }

with test_tabs

test "every screen fits a phone" {
  set_time_limit(120s)
  tab = open_tab("/")
  tab.resize(360, 800)
  addresses = [
    "/", "/issues", "/issues/5", "/issues/5?paper=labels", "/issues/5?paper=notes", "/people",
    "/people/1", "/people/6", "/givers", "/bookshops", "/daybook", "/settings",
  ]

  for address in addresses {
    tab.visit(address)
    expect tab.count(css("h1")) == 1 and not tab.overflows_horizontally(css("html"))
  }
}
