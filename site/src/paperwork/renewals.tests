import test_tabs { css }
import ../browsing { open_mina }
import ../rules/change { Change, Order }
import ../rules/dates { day }

with test_tabs

// Teta's gift to Maya ends here too, but Nour's follows it, so the note leaves it out.
test "a double number's notes go to the reader who pays and to the giver" {
  tab = open_mina("/issues/1", changes: [:set_double(1, true)])
  tab.click("Renewal notes")
  expect tab.texts(css(".notes h2")) == ["Nour", "Teta"] and tab.count(css(".notes .alert")) == 0
  tab.click("Copy the note to Nour")
  expect (tab.copied() else "").lines()[..3] == [
    "Dear Nour,",
    "",
    "Mina No. 8–9 is on its way. Your subscription has one issue left after it.",
  ]
  tab.click("Copy the note to Teta")
  expect (tab.copied() else "").lines()[2]
    == "Mina No. 8–9 is on its way. Your gift to Karim ends with it, and the second half of this double number is on us."
  link = tab.attribute("Email Teta", "href") else ""
  expect link.starts_with("mailto:teta@example.com?subject=Renewing%20Mina&body=Dear%20Teta")
}

test "an old note says if its subscription has been renewed" {
  tab = open_mina("/issues/0?paper=notes", changes: [
    :buy(Order { reader: 4, payer: :known(4), issues: 4 }),
  ])
  expect tab.texts(css(".notes h2")) == ["Teta", "Hala"]
  expect tab.texts(css(".letter"))[1].contains("Your subscription ends with it.")
  expect tab.texts(css(".notes .alert")) == ["Hala's subscription has been renewed since."]
}

test "a note stays marked as renewed once the renewal has been used up" {
  tab = open_mina("/issues/0?paper=notes", changes: [
    :buy(Order { reader: 4, payer: :known(4), issues: 1 }),
    :mail_issue(1, day("2027-04-01")),
  ])
  expect tab.texts(css(".notes .alert")) == ["Hala's subscription has been renewed since."]
  tab.visit("/issues/1?paper=notes")
  expect tab.texts(css(".notes h2")) == ["Teta", "Hala"] and tab.count(css(".notes .alert")) == 0
}

test "a renewal after a refund is marked, until it's refunded too" {
  renewal: List<Change> = [
    :person(1, :refund(0)),
    :buy(Order { reader: 1, payer: :known(1), issues: 1 }),
  ]

  tab = open_mina("/issues/0?paper=notes", changes: renewal)
  expect tab.texts(css(".notes .alert")) == ["Karim's subscription has been renewed since."]
  refunded = open_mina("/issues/0?paper=notes", changes: renewal + [Change.person(1, :refund(1))])
  expect refunded.texts(css(".notes h2")) == ["Teta", "Hala"]
  expect refunded.count(css(".notes .alert")) == 0
}
