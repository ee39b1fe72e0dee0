import test_tabs { css }
import ../browsing { news, open_mina }
import ../rules/change { Change, Order }
import ../rules/dates { day }
import ../rules/mina { add_rami, close_rain, hala, karim, purchase, rami, teta, ziad }

with test_tabs

// Teta's gift to Maya ends here too, but Nour's follows it, so the note leaves it out.
test "a double number's notes go to the reader who pays and to the giver" {
  tab = open_mina("/issues/1", changes: [:set_double(1, true)])
  tab.click("Renewal notes")
  expect tab.texts(css(".notes h2")) == ["Nour", "Teta"] and tab.count(css(".notes .alert")) == 0
  tab.click("Copy the note to Nour")
  expect (tab.copied() else "").lines()[..3] == [
    "Dear Nour,",
    "",
    "Mina No. 8–9 is on its way. Your subscription has one issue left after it.",
  ]
  tab.click("Copy the note to Teta")
  expect (tab.copied() else "").lines()[2]
    == "Mina No. 8–9 is on its way. Your gift to Karim ends with it, and the second half of this double number is on us."
  link = tab.attribute("Email Teta", "href") else ""
  expect link.starts_with("mailto:teta@example.com?subject=Renewing%20Mina&body=Dear%20Teta")
}

test "an old note says if its subscription has been renewed" {
  tab = open_mina("/issues/0?paper=notes", changes: [purchase(hala, 4)])
  expect tab.texts(css(".notes h2")) == ["Teta", "Hala"]
  expect tab.texts(css(".letter"))[1].contains("Your subscription ends with it.")
  expect tab.texts(css(".notes .alert")) == ["Hala's subscription has been renewed since."]
}

test "a note stays marked as renewed once the renewal has been used up" {
  tab = open_mina("/issues/0?paper=notes", changes: [
    purchase(hala, 1),
    :mail_issue(1, day("2027-04-01")),
  ])
  expect tab.texts(css(".notes .alert")) == ["Hala's subscription has been renewed since."]
  tab.visit("/issues/1?paper=notes")
  expect tab.texts(css(".notes h2")) == ["Teta", "Hala"] and tab.count(css(".notes .alert")) == 0
}

test "a renewal after a refund is marked, until it's refunded too" {
  renewal: List<Change> = [:person(karim, :refund(0)), purchase(karim, 1)]

  tab = open_mina("/issues/0?paper=notes", changes: renewal)
  expect tab.texts(css(".notes .alert")) == ["Karim's subscription has been renewed since."]
  refunded =
    open_mina("/issues/0?paper=notes", changes: renewal + [Change.person(karim, :refund(1))])
  expect refunded.texts(css(".notes h2")) == ["Teta", "Hala"]
  expect refunded.count(css(".notes .alert")) == 0
}

const days_notes = "/issues/sent/2027-03-01?paper=notes"

test "a back issue that leaves one issue or none brings a note, and a double's free half is named" {
  issues = each(1, 4)
  tab = open_mina(days_notes, changes: [
    :set_double(1, true),
    close_rain,
    purchase(hala, issues),
    :send_back_issue(hala, 1),
    :person(ziad, :end_pause),
    :send_back_issue(ziad, 1),
  ])

  var expected: List<Text> = [
    "Dear Ziad, Mina No. 8–9 is on its way. Your subscription ends with it.",
  ]
  if issues == 1 {
    expected.push(
      "Dear Hala, Mina No. 8–9 is on its way. Your subscription ends with it, and the second half of this double number is on us."
    )
  }

  expect news(tab) == expected
}

test "two back issues in a day bring one note, which a later purchase marks until it's refunded" {
  sent: List<Change> = [
    add_rami,
    close_rain,
    purchase(rami, 2, payer: teta),
    :send_back_issue(rami, 1),
    :send_back_issue(rami, 0),
  ]

  later: List<Change> = [purchase(rami, 1), :person(rami, :refund(1))]
  (count, marks) = each((0, 0), (1, 1), (2, 0))
  tab = open_mina(days_notes, changes: sent + later[..count])
  expect news(tab) == ["Dear Teta, Mina No. 7 is on its way. Your gift to Rami ends with it."]
  expect tab.texts(css(".notes .alert"))
    == List.filled(marks, "Rami's subscription has been renewed since.")
}

test "a later back issue that day can withdraw the note, but a replacement doesn't" {
  first: List<Change> = [add_rami, close_rain, purchase(rami, 1), :send_back_issue(rami, 0)]
  renewed =
    open_mina(days_notes, changes: first + [purchase(rami, 4), Change.send_back_issue(rami, 1)])
  expect renewed.is_visible("These copies bring no renewal note.")

  replaced: List<Change> = [:person(rami, :mark_copy(0, :lost)), :replace_from_spares(rami, 0)]
  expect news(open_mina(days_notes, changes: first + replaced))
    == ["Dear Rami, Mina No. 7 is on its way. Your subscription ends with it."]
}

test "a payer's one note for the day names each subscription with its own issue" {
  tab = open_mina(days_notes, changes: [
    add_rami,
    close_rain,
    purchase(rami, 2, payer: teta),
    purchase(hala, 1, payer: teta),
    :send_back_issue(rami, 0),
    :send_back_issue(hala, 1),
  ])
  expect news(tab) == [
    "Dear Teta, Mina No. 8 is on its way. Your gift to Hala ends with it. Mina No. 7 is on its way. Your gift to Rami has one issue left after it.",
  ]
}
