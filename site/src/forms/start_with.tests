import test_tabs { BrowserTab, css, open_tab }
import ../browsing { balance, close_issue, column, open_mina, print_run, shelf_days, shelves }
import ../rules/change { Change }
import ../rules/dates { day }
import ../rules/mina { add_rami, close_rain, hala, purchase, rami, today }
import ../rules/pauses { Pause }
import ../rules/person { Contact }
import ../rules/refusal { Refusal }

with test_tabs

fn offers(tab: BrowserTab) -> List<Text> {
  tab.texts(css("dialog label")).filter(label => label.starts_with("Start with"))
}

fn give_rami_four(is_ticked: Bool) -> BrowserTab {
  tab = open_mina("/people/{rami}", changes: [add_rami])
  tab.click("Add issues")
  tab.click("It's a gift")
  tab.type("From", "Teta")
  expect not tab.is_checked("Start with No. 7")
  if is_ticked { tab.click("Start with No. 7") }
  tab.click("Save")
  tab
}

test "a gift that starts with a back issue sends it with its card, and leaves the closed issue alone" {
  set_time_limit(120s)
  tab = give_rami_four(true)
  expect balance(tab) == "4 1 3" and tab.is_visible("Teta gave Rami 4 issues, starting with No. 7.")
  tab.click("Desk")
  expect balance(tab) == "20 6 14" and shelves(tab) == "9"

  tab.click("March 1, 2027")
  expect tab.texts(css(".packing-list h2")) == ["Beirut courier"] and column(tab, 1) == ["Rami"]
  expect column(tab, 3) == ["No. 7 Gift card: 4 issues from Teta."]
  tab.click("Labels")
  expect tab.texts(css(".labels li")) == ["Rami Rue Makdissi Hamra Beirut courier · No. 7"]
  tab.click("Renewal notes")
  expect tab.is_visible("These copies bring no renewal note.")

  tab.visit("/issues/0")
  expect print_run(tab) == "20 5 0 5 10" and not column(tab, 1).has("Rami")
  tab.visit("/issues/1")
  expect print_run(tab) == "19 4 0 5 10"
  expect column(tab, 1)[1] == "Rami" and column(tab, 3)[1] == "No. 8"
}

test "one undo takes back the purchase and its copy" {
  tab = give_rami_four(true)
  tab.click("Undo")
  expect balance(tab) == "0 0 0" and shelves(tab) == "10" and shelf_days(tab) == []
}

test "nothing is sent unless the box is ticked" {
  tab = give_rami_four(false)
  expect balance(tab) == "4 0 4" and shelves(tab) == "10"
}

test "the offer names the latest issue that has been mailed, and only if it could be sent" {
  rain = Change.mail_issue(1, today)
  situations: List<(List<Change>, Size, List<Text>)> = [
    ([], hala, []),
    ([:count_shelf(0, 0)], rami, []),
    ([:person(rami, :add_pause(Pause { from: today, until: today }))], rami, []),
    ([:mail_issue(1, day("2027-04-01")), purchase(rami, 4)], rami, ["Start with No. 7"]),
    ([rain], rami, ["Start with No. 8"]),
    ([rain, :count_shelf(1, 0)], rami, []),
  ]

  (changes, reader, expected) = each(situations)
  tab = open_mina("/people/{reader}", changes: [add_rami] + changes)
  tab.click("Add issues")
  expect offers(tab) == expected
}

test "a purchase that starts with a double pays two issues for it, or its only one" {
  (issues, account, notes) = each(("1", "2 2 0", 1), ("4", "5 3 2", 0))
  tab = open_mina("/people/{hala}", changes: [:set_double(1, true), close_rain])
  tab.click("Add issues")
  tab.type("Number of issues", issues)
  tab.click("Start with No. 8–9")
  tab.click("Save")
  expect balance(tab) == account
  tab.visit("/issues/sent/2027-03-01?paper=notes")
  expect tab.count(css(".letter")) == notes
  expect tab.texts(css(".letter"))
    .all(letter => letter.contains("ends with it, and the second half"))
}

test "the gift form offers it once it knows the reader, and a tick outlasts a change of reader" {
  tab = open_mina("/givers", changes: [add_rami])
  tab.click("Record a gift")
  tab.type("From", "Jiddo")
  expect offers(tab) == []
  tab.type("For", "rami")
  tab.press("tab")
  tab.click("Start with No. 7")
  tab.type("For", "Hala")
  tab.press("enter")
  expect tab.is_visible(Refusal.already_sent.message) and tab.is_checked("Start with No. 7")
  expect column(tab, 1) == ["Nour", "Teta"]
  tab.type("For", "Rami")
  tab.press("enter")
  expect tab.is_visible("Jiddo gave Rami 4 issues, starting with No. 7.")
}

test "when two tabs want the last copy, the second's purchase is refused with it" {
  lina = Change.add_reader(Contact { name: "Lina" }, :pickup(0))
  first = open_mina("/people/{rami}", changes: [add_rami, lina, :count_shelf(0, 1)])
  second = open_tab("/people/7")
  for tab in [first, second] {
    tab.click("Add issues")
    tab.click("Start with No. 7")
  }

  first.click("Save")
  second.click("Save")
  expect second.is_visible(Refusal.shelf_empty.message) and balance(second) == "0 0 0"
  second.click("Start with No. 7")
  second.click("Save")
  expect balance(second) == "4 0 4" and balance(first) == "4 1 3" and shelves(first) == "0"
}

test "a ticked issue is the one that's sent, even if another tab closes a later one" {
  tab = open_mina("/people/{rami}", changes: [add_rami])
  tab.click("Add issues")
  tab.click("Start with No. 7")
  other = open_tab("/")
  close_issue(other, "No. 8", mailed_on: "2027-03-01")
  expect offers(tab) == ["Start with No. 7"]
  tab.click("Save")
  expect shelves(tab) == "10 9"
}
