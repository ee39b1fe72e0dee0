import test_tabs { BrowserTab, css }
import ../browsing {
  balance, close_issue, column, messages, open_mina, print_run, shelf_days, shelves,
}
import ../rules/change { Change }
import ../rules/dates { day }
import ../rules/mina { add_rami, close_rain, hala, nour, purchase, rami, teta, today, ziad }
import ../rules/pauses { Pause }
import ../rules/refusal { Refusal }
import ../rules/shop { Shop }
import ../rules/whereabouts { Address, Move, Season }

with test_tabs

fn choose(tab: BrowserTab, issue: Str) {
  tab.click("Send a back issue")
  tab.type("Issue", issue)
}

fn stamps(tab: BrowserTab) -> List<Text> {
  List.filled_by(tab.count(css(".stamp")), i => tab.name_of(css(".stamp:nth-child({i + 1})")))
}

test "a back issue shows its cost and address, and then in the account, the stamps and the totals" {
  tab = open_mina("/people/{rami}", changes: [add_rami, purchase(rami, 2)])
  tab.click("Send a back issue")
  expect tab.texts(css(".preview p")) == [
    "It uses 1 issue, and leaves 1 owed.",
    "Beirut courier: Rue Makdissi, Hamra",
    "It goes today, and leaves 9 on the shelf.",
  ]

  tab.click("Send it")
  expect balance(tab) == "2 1 1" and tab.is_visible("Sent No. 7 to Rami from the shelf.")
  expect stamps(tab) == ["No. 7: Sent", "No. 8: Promised", "No. 9: Not subscribed"]
  expect tab.texts(css(".deliveries small"))
    == ["Mar 1, 2027 · Hamra · used 1 issue · from the shelf"]
  tab.click("from the shelf")
  expect column(tab, 1) == ["Rami"] and column(tab, 3) == ["No. 7"]
  tab.click("Desk")
  expect balance(tab) == "18 6 12" and tab.texts(css(".chart .bar")) == ["6", "4", "3"]
}

test "the form says why an issue can't be sent, and saving then changes nothing" {
  bought = purchase(rami, 4)
  pause = Change.person(rami, :add_pause(Pause { from: today, until: today }))
  refused: List<(List<Change>, Size, Text, Refusal)> = [
    ([], rami, "No. 7: Salt", :nothing_to_draw_on),
    ([bought, pause], rami, "No. 7: Salt", :paused_today),
    ([bought, :count_shelf(0, 0)], rami, "No. 7: Salt", :shelf_empty),
    ([:person(nour, :mark_copy(0, :lost))], nour, "No. 7: Salt", :already_sent),
    ([:mail_issue(1, day("2027-04-01")), bought], rami, "No. 8: Rain", :not_mailed_yet),
  ]

  (changes, reader, issue, reason) = each(refused)
  tab = open_mina("/people/{reader}", changes: [add_rami] + changes)
  before = balance(tab)
  choose(tab, issue)
  expect messages(tab) == [reason.message]
  tab.click("Send it")
  expect messages(tab) == [reason.message] and tab.count(css("dialog .danger")) == 1
  tab.click("Cancel")
  expect balance(tab) == before and shelf_days(tab) == []
}

test "a reader who is back from a pause gets the double that they missed, for two issues" {
  tab = open_mina("/people/{ziad}", changes: [:set_double(1, true), close_rain])
  tab.click("End the pause")
  tab.click("Send a back issue")
  expect tab.is_visible("It uses 2 issues, and leaves 0 owed.")
  tab.click("Send it")
  expect balance(tab) == "3 3 0" and stamps(tab)[1] == "No. 8–9: Sent" and shelves(tab) == "9 10"
}

test "issues go in any order to today's address, and keep it, with a gift's card in the first" {
  ehden = Season { first: 3, last: 3, to: :post(Address { street: "Al Midan", town: "Ehden" }) }
  tab = open_mina("/people/{rami}", changes: [
    add_rami,
    close_rain,
    :person(rami, :add_season(ehden)),
    purchase(rami, 2, payer: teta),
  ])
  for issue in ["No. 8: Rain", "No. 7: Salt"] {
    choose(tab, issue)
    expect tab.is_visible("Post in Lebanon: Al Midan, Ehden")
    tab.click("Send it")
  }

  expect balance(tab) == "2 2 0"
  tab.click("Remove")
  expect tab.texts(css(".deliveries small")).all(text => text.starts_with("Mar 1, 2027 · Ehden"))
  expect shelves(tab) == "9 9"
  tab.click("March 1, 2027")
  expect tab.texts(css(".packing-list h2")) == ["Post in Lebanon"]
  expect column(tab, 2) == ["Al Midan, Ehden", "Al Midan, Ehden"]
  expect column(tab, 3) == ["No. 8 Gift card: 2 issues from Teta.", "No. 7"]
  tab.click("Labels")
  expect tab.texts(css(".labels li")) == [
    "Rami Al Midan Ehden Post in Lebanon · No. 8",
    "Rami Al Midan Ehden Post in Lebanon · No. 7",
  ]
}

test "a lost back issue is replaced with the next closing, or from the shelf" {
  tab = open_mina("/people/{rami}", changes: [
    add_rami,
    purchase(rami, 4, payer: teta),
    :send_back_issue(rami, 0),
  ])
  tab.click("Record No. 7 as lost")
  tab.click("Desk")
  expect print_run(tab) == "20 4 1 5 10"
  if each(true, false) {
    close_issue(tab, "No. 8", mailed_on: "2027-03-01")
    expect column(tab, 1)[1] == "Rami" and column(tab, 3)[1] == "No. 8 + replacement of No. 7"
    tab.visit("/people/{rami}")
    expect balance(tab) == "4 2 2" and shelves(tab) == "10 9"
  } else {
    tab.visit("/people/{rami}")
    tab.click("No. 7 replaced from spares")
    expect balance(tab) == "4 1 3"
    tab.click("Desk")
    expect print_run(tab) == "19 4 0 5 10" and shelves(tab) == "8"
    tab.click("March 1, 2027")
    expect column(tab, 3) == ["No. 7 Gift card: 4 issues from Teta.", "replacement of No. 7"]
    tab.click("Labels")
    expect tab.texts(css(".labels b")) == ["Rami", "Rami"]
  }
}

// Hala's parcel of No. 8 holds only her replacement of No. 7.
test "a back issue has its own day and place, even if its reader had a parcel at the closing" {
  tab = open_mina("/people/{hala}", changes: [
    :person(hala, :mark_copy(0, :lost)),
    :mail_issue(1, today),
    :person(hala, :add_move(Move { from: today, to: :pickup(0) })),
    purchase(hala, 4),
    :send_back_issue(hala, 1),
    :edit_shop(0, Shop { name: "Hibr", address: "" }),
  ])
  expect tab.texts(css(".deliveries small")) == [
    "Mar 1, 2027 · Waraq · used 1 issue · from the shelf",
    "Oct 1, 2026 · Badaro · used 1 issue",
  ]
}

test "a reader's stamps reach back to their oldest back issue" {
  var changes: List<Change> = [add_rami]
  for _ in 3..7 { changes.push(:plan_issue("", day("2027-07-01"))) }
  for id in 1..7 { changes.push(:mail_issue(id, today)) }
  changes.push(purchase(rami, 4))

  tab = open_mina("/people/{rami}", changes: changes)
  expect stamps(tab).size == 5
  choose(tab, "No. 7: Salt")
  tab.click("Send it")
  expect stamps(tab).size == 7 and stamps(tab)[..2] == ["No. 7: Sent", "No. 8: Not subscribed"]
}

test "two tabs that send the same back issue charge for it once" {
  tab = open_mina("/people/{rami}", changes: [add_rami, purchase(rami, 4)])
  other = test_tabs.open_tab("/people/{rami}")
  tab.click("Send a back issue")
  other.click("Send a back issue")
  other.click("Send it")
  tab.click("Send it")
  expect tab.is_visible(Refusal.already_sent.message)
  tab.click("Cancel")
  expect balance(tab) == "4 1 3" and shelves(tab) == "9"
}

test "a link in an address doesn't push the form off a phone's screen" {
  set_time_limit(120s)
  home = Address { street: "https://maps.example.com/{"W".repeat(80)}", town: "Hamra" }
  tab = open_mina("/people/{rami}", changes: [
    add_rami,
    purchase(rami, 4),
    :person(rami, :add_move(Move { from: today, to: :courier(home) })),
  ])
  tab.resize(360, 800)
  tab.click("Send a back issue")
  expect not tab.overflows_horizontally(css(".preview"))
    and not tab.overflows_horizontally(css("dialog"))
}
