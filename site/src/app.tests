import json
import test_tabs { css, open_tab, wait }
import ./browsing { balance, close_issue, column, news, open_mina, print_run }
import ./rules/daybook { Daybook }
import ./rules/mina { add_rami, maya, purchase, rami, teta, today }

with test_tabs

test "README.md's first issue goes as it says" {
  set_time_limit(120s)
  tab = open_tab("/")
  tab.click("Start your own")
  tab.click("Erase and start")
  tab.type("Name", "Bahr")
  tab.type("Number of the next issue", "41")
  tab.type("Spare copies in each print run", "10")
  tab.click("Save")

  tab.click("Add the first reader")
  tab.type("Name", "Nour")
  tab.type("Street and building", "Rue Bliss")
  tab.type("Town or district", "Hamra")
  tab.click("Add the reader")
  tab.click("Save")

  tab.click("Readers")
  tab.click("Add a reader")
  tab.type("Name", "Karim")
  tab.type("Delivery method", "Airmail")
  tab.type("Street and building", "4 rue Oberkampf")
  tab.type("Town and postcode", "Paris")
  tab.type("Country", "France")
  tab.click("Add the reader")
  tab.type("Number of issues", "1")
  tab.click("It's a gift")
  tab.type("From", "Teta")
  tab.click("Save")

  tab.click("Desk")
  tab.click("Plan an issue")
  tab.click("Add to the plan")
  expect tab.texts(css("h1")) == ["No. 41"] and print_run(tab) == "12 2 0 0 10"
  tab.click("Declare a double number")
  close_issue(tab, "No. 41–42")

  expect tab.texts(css(".packing-list h2")) == ["Beirut courier", "Airmail"]
  expect column(tab, 1) == ["Nour", "Karim"] and column(tab, 4) == ["2", "0"]
  expect column(tab, 3) == ["No. 41–42", "No. 41–42 Gift card: 1 issue from Teta."]
  tab.click("Renewal notes")
  expect news(tab) == [
    "Dear Teta, Bahr No. 41–42 is on its way. Your gift to Karim ends with it, and the second half of this double number is on us.",
  ]
  tab.click("Desk")
  expect balance(tab) == "5 3 2"
}

test "every screen fits a phone" {
  set_time_limit(120s)
  tab = open_tab("/")
  tab.resize(360, 800)
  addresses = [
    "/", "/issues", "/issues/5", "/issues/5?paper=labels", "/issues/5?paper=notes", "/people",
    "/people/1", "/people/6", "/givers", "/bookshops", "/daybook", "/settings",
    "/issues/4", "/issues/sent/2027-02-23", "/issues/sent/2027-02-23?paper=labels",
    "/issues/sent/2027-02-23?paper=notes",
  ]

  for address in addresses {
    tab.visit(address)
    expect tab.count(css("h1")) == 1 and not tab.overflows_horizontally(css("html"))
  }
}

test "no screen breaks when another tab empties the register" {
  tab = open_mina(
    each(
      "/",
      "/issues",
      "/issues/0?paper=notes",
      "/issues/1?paper=labels",
      "/people",
      "/people/{maya}",
      "/people/{teta}",
      "/givers",
      "/bookshops",
      "/daybook",
    )
  )
  tab.store(:unsent, "daybook", json.encode(Daybook()))
  expect tab.title().ends_with("Your magazine") and tab.count(css("h1")) == 1
}

test "nor does a day's paperwork, or the page of a reader with a back issue" {
  tab = open_mina(
    each(
      "/issues/sent/2027-03-01",
      "/issues/sent/2027-03-01?paper=labels",
      "/issues/sent/2027-03-01?paper=notes",
      "/people/{rami}",
    ),
    changes: [add_rami, purchase(rami, 1), :send_back_issue(rami, 0)],
  )
  tab.store(:unsent, "daybook", json.encode(Daybook()))
  expect tab.is_visible("That isn't in the register")
}

test "a page that's left open overnight follows the date" {
  tab = open_mina("/", changes: [:reschedule_issue(1, today)])
  expect tab.is_visible("Due March 1, 2027")
  wait(16h)
  expect tab.is_visible("Was due March 1, 2027, so it's counted as going out today")
}

test "clicking and typing at random breaks nothing" {
  set_time_limit(120s)
  tab = open_mina(each("/", "/people/{maya}", "/bookshops"))
  expect tab.run_random_steps(60) succeeds
}
