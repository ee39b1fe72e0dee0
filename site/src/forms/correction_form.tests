import json
import test_tabs { BrowserTab, css }
import ../browsing { balance, column, messages, news, open_mina, print_run, saved, undo_last }
import ../rules/change { Change }
import ../rules/daybook { Daybook }
import ../rules/mina {
  add_rami, close_rain, hala, karim, maya, mina, nour, purchase, rami, teta, today, ziad,
}
import ../rules/refusal { Refusal }

with test_tabs

const field = "Issues really bought"

fn open_form(tab: BrowserTab, row: Int = 1) {
  tab.click(css(".purchases li:nth-child({row}) button", text: "Correct"))
}

fn correct(tab: BrowserTab, typed: Str, row: Int = 1) {
  open_form(tab, row: row)
  tab.type(field, typed)
  tab.click("Save")
}

// The text of a screen's lists, labels or notes.
fn paperwork(tab: BrowserTab, address: Str) -> List<Text> {
  List.filled_by(3, at => {
    tab.visit("{address}?paper={["lists", "labels", "notes"][at]}")
    tab.texts(css([".packing-list", ".labels li", ".notes article"][at])).join("\n")
  })
}

// What the packing lists say about one reader: their parcel, and what they're owed after it.
fn row_of(tab: BrowserTab, issue: Int, name: Str) -> (Text, Text) {
  tab.visit("/issues/{issue}")
  at = column(tab, 1).find(name) else panic("they're on a list")
  (column(tab, 3)[at], column(tab, 4)[at])
}

test "a subscription is raised where it stands, and the daybook tells it and undoes it" {
  tab = open_mina("/people/{nour}")
  open_form(tab)
  expect tab.texts(css("dialog h2")) == ["Correct Nour's subscription"]
  expect tab.is_visible("4 issues, dated October 1, 2026, with 1 used so far.")
  expect tab.value(field) == "4" and messages(tab) == ["Nour will be owed 3 issues."]
  tab.type(field, "6")
  expect messages(tab) == ["Nour will be owed 5 issues."] and balance(tab) == "4 1 3"
  tab.click("Save")
  expect balance(tab) == "6 1 5" and tab.texts(css(".beyond")) == ["+3"]
  expect tab.texts(css(".purchases li > div")) == ["6 issues Oct 1, 2026 · 5 left"]
  tab.click("Desk")
  expect balance(tab) == "18 5 13" and row_of(tab, 0, "Nour") == ("No. 7", "3")

  tab.click("Daybook")
  expect column(tab, 1)[0] == "Corrected Nour's subscription from 4 to 6 issues."
  undo_last(tab)
  tab.visit("/people/{nour}")
  expect balance(tab) == "4 1 3"
}

test "a subscription that's lowered isn't refunded, and its note comes with its last copy" {
  tab = open_mina("/people/{nour}")
  correct(tab, "2")
  expect balance(tab) == "2 1 1"
  expect tab.texts(css(".purchases li > div")) == ["2 issues Oct 1, 2026 · 1 left"]
  tab.click("Desk")
  expect balance(tab) == "14 5 9" and print_run(tab) == "18 3 0 5 10"
  tab.visit("/issues/1?paper=notes")
  expect news(tab)[0] == "Dear Nour, Mina No. 8 is on its way. Your subscription ends with it."
  tab.visit("/issues/2")
  expect print_run(tab) == "17 2 0 5 10"
  tab.visit("/issues/0?paper=notes")
  expect news(tab).map(note => "{note.cut(',').0}") == ["Dear Teta", "Dear Hala"]
}

test "a gift that hasn't begun is corrected on its card and in its giver's figures" {
  tab = open_mina("/people/{maya}")
  open_form(tab, row: 2)
  tab.type(field, "3")
  expect tab.texts(css("dialog h2")) == ["Correct Nour's gift to Maya"]
  expect messages(tab) == ["Maya will be owed 4 issues."]
  tab.click("Save")
  expect balance(tab) == "5 1 4"
  expect tab.texts(css(".purchases .progress")) == ["Oct 1, 2026 · 1 left", "Oct 1, 2026 · 3 left"]
  tab.click("Nour")
  expect balance(tab) == "4 1 3" and tab.texts(css(".gifts b")) == ["3 issues"]
  tab.click("Givers")
  expect (column(tab, 1)[0], column(tab, 3)[0], column(tab, 4)[0]) == ("Nour", "3", "3")
  expect row_of(tab, 1, "Maya").0 == "No. 8"
  expect row_of(tab, 2, "Maya").0 == "No. 9 Gift card: 3 issues from Nour. “Mabrouk”"
}

test "a gift's card that has gone keeps its number, and isn't sent again" {
  tab = open_mina("/people/{karim}")
  correct(tab, "3")
  expect balance(tab) == "3 1 2"
  expect row_of(tab, 0, "Karim").0 == "No. 7 Gift card: 2 issues from Teta. “Come home soon”"
  tab.visit("/issues/0?paper=notes")
  expect news(tab)[0].starts_with("Dear Teta") and tab.count(css(".notes .alert")) == 0
  expect row_of(tab, 1, "Karim").0 == "No. 8"
  tab.visit("/issues/1?paper=notes")
  expect news(tab)
    == ["Dear Teta, Mina No. 8 is on its way. Your gift to Karim has one issue left after it."]
  tab.visit("/issues/2")
  expect print_run(tab) == "19 4 0 5 10"
}

test "a subscription that had ended goes on, and its old note isn't marked as renewed" {
  tab = open_mina("/people/{hala}")
  before = paperwork(tab, "/issues/0")
  tab.visit("/people/{hala}")
  correct(tab, "4")
  expect balance(tab) == "4 1 3"
  tab.click("Desk")
  expect print_run(tab) == "19 4 0 5 10" and paperwork(tab, "/issues/0") == before
  tab.visit("/issues/0?paper=notes")
  expect news(tab)[1] == "Dear Hala, Mina No. 7 is on its way. Your subscription ends with it."
  expect tab.count(css(".notes .alert")) == 0
}

test "a day's paperwork stays as it was, with its card and its note" {
  tab = open_mina("/", changes: [
    add_rami,
    purchase(rami, 2, payer: teta),
    :send_back_issue(rami, 0),
  ])
  before = paperwork(tab, "/issues/sent/2027-03-01")
  expect before[0].contains("Gift card: 2 issues") and before[2].contains("has one issue left")
  tab.visit("/people/{rami}")
  (typed, account) = each(("1", "1 1 0"), ("99", "99 1 98"))
  correct(tab, typed)
  expect balance(tab) == account and paperwork(tab, "/issues/sent/2027-03-01") == before
}

test "a number that's blank, 0, fractional or too large is refused, and the same one isn't recorded" {
  tab = open_mina("/people/{maya}")
  before = saved(tab)
  open_form(tab, row: 2)
  for typed in ["", "0", "2.5", "100"] {
    tab.type(field, typed)
    tab.click("Save")
    expect messages(tab) == ["Enter a whole number of issues, from 1 to 99."]
  }

  tab.type(field, "4")
  tab.click("Save")
  expect tab.count(css("dialog")) == 0 and balance(tab) == "6 1 5" and saved(tab) == before
}

test "the form says why a purchase can't be given that number, and saving then changes nothing" {
  close_today = Change.mail_issue(1, today)
  refused: List<(List<Change>, Size, Text, Refusal, Text)> = [
    ([:person(ziad, :refund(0))], ziad, "5", :purchase_refunded, "1 1 0"),
    ([:person(ziad, :refund(0))], ziad, "3", :purchase_refunded, "1 1 0"),
    ([close_today], nour, "1", :fewer_than_used, "4 2 2"),
    ([:set_double(1, true), close_today], maya, "3", :later_purchase_begun, "6 3 3"),
  ]

  (changes, reader, typed, reason, account) = each(refused)
  tab = open_mina("/people/{reader}", changes: changes)
  before = saved(tab)
  open_form(tab)
  tab.type(field, typed)
  expect messages(tab) == [reason.message]
  tab.click("Save")
  expect messages(tab) == [reason.message] and tab.count(css("dialog .danger")) == 1
  tab.click("Cancel")
  expect balance(tab) == account and saved(tab) == before
}

test "a refunded gift keeps its first number on both pages and in its form, which refuses once" {
  set_time_limit(120s)
  tab = open_mina("/people/{maya}")
  tab.click("Refund 1")
  expect balance(tab) == "5 1 4"
  expect tab.texts(css(".purchases li > div"))[0]
    == "2 issues, a gift from Teta Oct 1, 2026 · 1 refunded"

  open_form(tab)
  expect tab.is_visible("2 issues, dated October 1, 2026, with 1 used so far.")
  expect tab.value(field) == "2" and messages(tab) == [Refusal.purchase_refunded.message]
  tab.click("Save")
  expect messages(tab) == [Refusal.purchase_refunded.message]
  tab.click("Cancel")

  tab.visit("/people/{teta}")
  expect tab.texts(css(".gifts li"))[1] == "2 issues for Maya Oct 1, 2026 · 1 refunded"
  tab.click("Givers")
  expect (column(tab, 1)[1], column(tab, 3)[1], column(tab, 4)[1]) == ("Teta", "3", "1")
}

test "a closing that's entered late uses the corrected number" {
  tab = open_mina("/issues/1", changes: [:person(hala, :correct(0, 1, 4)), close_rain])
  expect row_of(tab, 1, "Hala") == ("No. 8", "2")
}

test "two tabs that correct one purchase each record the number that they replaced" {
  tab = open_mina("/people/{nour}")
  other = test_tabs.open_tab("/people/{nour}")
  open_form(tab)
  tab.type(field, "5")
  correct(other, "6")
  expect messages(tab) == ["Nour will be owed 4 issues."]
  tab.click("Save")
  expect balance(tab) == "5 1 4" and balance(other) == "5 1 4"
  tab.click("Daybook")
  expect column(tab, 1)[..2] == [
    "Corrected Nour's subscription from 6 to 5 issues.",
    "Corrected Nour's subscription from 4 to 6 issues.",
  ]
}

test "a tab that hasn't heard of another's correction doesn't record the wrong old number" {
  tab = open_mina("/people/{nour}")
  open_form(tab)
  tab.type(field, "5")
  var daybook = mina()
  daybook.record(:person(nour, :correct(0, 4, 6)), today)
  tab.store(:unsent, "daybook", json.encode(daybook), is_heard: false)
  tab.click("Save")
  expect tab.is_visible(Refusal.number_out_of_date.message) and saved(tab) == json.encode(daybook)
  tab.click("Save")
  expect tab.is_visible("Corrected Nour's subscription from 6 to 5 issues.")
}

test "the form goes if another tab undoes its purchase or empties the register" {
  tab = open_mina("/people/{hala}", changes: [purchase(hala, 4)])
  open_form(tab, row: 2)
  expect tab.count(css("dialog")) == 1
  tab.store(:unsent, "daybook", json.encode(each(mina(), Daybook())))
  expect tab.count(css("dialog")) == 0 and tab.count(css("h1")) == 1
}
