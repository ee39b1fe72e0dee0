import test_tabs { BrowserTab, css, wait }
import ../browsing { balance, column, csv_rows, open_daybook, open_mina, shelf_days, shelves }
import ../rules/change { Change }
import ../rules/dates { day }
import ../rules/mina { add_rami, dar, hala, karim, maya, mina, nour, purchase, rami, today, ziad }
import ../rules/shop { Shop }
import ../rules/whereabouts { Move }

with test_tabs

fn replacement(reader: Size) -> List<Change> {
  [:person(reader, :mark_copy(0, :lost)), :replace_from_spares(reader, 0)]
}

test "the days are listed newest first, even if the clock has gone back, each with its own copies" {
  var daybook = mina()
  for (reader, date) in [
    (nour, "2027-02-03"),
    (karim, "2027-02-20"),
    (hala, "2026-12-31"),
    (ziad, "2027-02-03"),
  ] {
    for change in replacement(reader) { daybook.record(change, day(date)) }
  }

  tab = open_daybook("/", daybook)
  expect shelf_days(tab)
    == ["February 20, 2027 1 copy", "February 3, 2027 2 copies", "December 31, 2026 1 copy"]
  tab.click("February 3, 2027")
  expect column(tab, 1) == ["Nour", "Ziad"] and tab.is_visible("2 copies from the shelf")
}

test "the top of Issues links to today's paperwork, only on a day when copies left the shelf" {
  tab = open_mina("/issues")
  days_links = css("main a[href^='/issues/sent/']")
  expect tab.count(days_links) == 0
  tab.visit("/people/{nour}")
  tab.click("Record No. 7 as lost")
  tab.click("No. 7 replaced from spares")
  tab.click("Issues")
  expect tab.texts(css("main > header + .sent-today span")) == ["1 copy left the shelf today."]
  tab.click("Today's lists and labels")
  expect tab.address() == "/issues/sent/2027-03-01" and column(tab, 1) == ["Nour"]

  tab.click("Issues")
  wait(16h)
  expect tab.count(css(".sent-today")) == 0 and tab.texts(days_links) == ["March 1, 2027"]
  expect shelf_days(tab) == ["March 1, 2027 1 copy"]
}

test "that link counts only today's copies, even if the clock has gone back" {
  var daybook = mina()
  for (reader, date) in [
    (nour, "2027-03-01"),
    (karim, "2027-02-28"),
    (maya, "2027-03-01"),
    (ziad, "2027-03-02"),
  ] {
    for change in replacement(reader) { daybook.record(change, day(date)) }
  }

  tab = open_daybook("/issues", daybook)
  expect tab.is_visible("2 copies left the shelf today.")
  tab.click("Today's lists and labels")
  expect column(tab, 1) == ["Nour", "Maya"]
}

test "each copy has a row, a label and a line in the spreadsheet, with nothing for sale" {
  tab = open_mina(
    "/issues/sent/2027-03-01",
    changes: replacement(maya) + replacement(karim) + replacement(maya),
  )
  expect tab.texts(css(".packing-list h2")) == ["Airmail", "Pickup at Waraq"]
  expect tab.texts(css(".tally")) == ["1 copy", "2 copies"]
  expect column(tab, 1) == ["Karim", "Maya", "Maya"] and column(tab, 4) == ["1", "5", "5"]

  tab.click("Labels")
  mayas = "Maya Waraq Rue Gouraud Bookshop pickup · replacement of No. 7"
  expect tab.texts(css(".labels li"))
    == ["Karim 4 rue Oberkampf Paris France Airmail · replacement of No. 7", mayas, mayas]

  tab.click("Renewal notes")
  expect tab.is_visible("These copies bring no renewal note.")

  expect csv_rows(tab) == [
    `Airmail,Karim,"4 rue Oberkampf, Paris, France",,1,replacement of No. 7,`,
    `Pickup at Waraq,Maya,"Waraq, Rue Gouraud",,1,replacement of No. 7,`,
    `Pickup at Waraq,Maya,"Waraq, Rue Gouraud",,1,replacement of No. 7,`,
  ]
  expect tab.downloads()[0].name == "packing-lists-2027-03-01.csv"
}

// The list and the name on each of the CSV's rows.
fn csv_names(tab: BrowserTab) -> List<Text> {
  csv_rows(tab).map(row => row.replace(`"`, "").split(',').list()[..2].join(": "))
}

test "a day's papers go in the same order as an issue's, whichever copy left first" {
  set_time_limit(120s)
  var changes: List<Change> = [
    :add_shop(dar),
    add_rami,
    :person(rami, :add_move(Move { from: today, to: :pickup(1) })),
    purchase(rami, 4),
    :send_back_issue(rami, 0),
  ]
  for reader in [maya, karim, ziad, nour, hala] { changes.append(replacement(reader)) }
  tab = open_mina("/", changes: changes)
  expect shelves(tab) == "4"

  tab.visit("/issues/sent/2027-03-01")
  expect tab.texts(css(".packing-list h2"))
    == ["Beirut courier", "Post in Lebanon", "Airmail", "Pickup at Waraq", "Pickup at Dar"]
  expect tab.texts(css(".tally")) == ["2 copies", "1 copy", "1 copy", "1 copy", "1 copy"]
  expect column(tab, 1) == ["Hala", "Nour", "Ziad", "Karim", "Maya", "Rami"]
  tab.click("Labels")
  expect tab.texts(css(".labels b")) == ["Hala", "Nour", "Ziad", "Karim", "Maya", "Rami"]
  expect csv_names(tab) == [
    "Beirut courier: Hala", "Beirut courier: Nour", "Post in Lebanon: Ziad", "Airmail: Karim",
    "Pickup at Waraq: Maya", "Pickup at Dar: Rami",
  ]

  tab.visit("/issues/1")
  expect tab.texts(css(".packing-list h2"))
    == ["Beirut courier", "Airmail", "Pickup at Waraq", "Pickup at Dar"]
  expect tab.texts(css(".tally"))
    == ["1 copy", "1 copy", "6 copies, of which 5 to sell", "4 copies, of which 3 to sell"]
  expect column(tab, 1) == ["Nour", "Karim", "Maya", "Rami"]
  tab.click("Labels")
  expect tab.texts(css(".labels b")) == ["Nour", "Karim", "Maya", "Waraq", "Rami", "Dar"]
  expect csv_names(tab) == [
    "Beirut courier: Nour", "Airmail: Karim", "Pickup at Waraq: Maya", "Pickup at Waraq: Waraq",
    "Pickup at Dar: Rami", "Pickup at Dar: Dar",
  ]
}

test "each copy keeps the address that it went to, even if its bookshop moves that day" {
  var changes = replacement(karim) + replacement(maya)
  changes.push(:edit_shop(0, Shop { name: "Waraq", address: "Rue Gouraud", sale_copies: 9 }))
  changes.push(:person(karim, :add_move(Move { from: day("2026-01-01"), to: :pickup(0) })))
  changes.append(replacement(karim))
  changes.push(:edit_shop(0, Shop { name: "Waraq", address: "Rue Pasteur" }))
  changes.append(replacement(maya))
  changes.push(:edit_shop(0, Shop { name: "Hibr", address: "Rue Sidani" }))

  tab = open_mina("/issues/sent/2027-03-01", changes: changes)
  expect tab.texts(css(".shop-address")) == ["Rue Gouraud", "Rue Pasteur"]
  expect column(tab, 2) == [
    "4 rue Oberkampf, Paris, France",
    "Waraq, Rue Gouraud",
    "Waraq, Rue Gouraud",
    "Waraq, Rue Pasteur",
  ]
}

test "an older backup's replacements from spares come off the shelf, and list no day" {
  (times, left) = each((1, "9"), (11, "0"))
  var daybook = mina()
  for _ in 0..times {
    daybook.record(:person(nour, :mark_copy(0, :lost)), today)
    daybook.record(:person(nour, :mark_copy(0, :legacy_replaced)), today)
  }

  tab = open_daybook("/people/{nour}", daybook)
  expect balance(tab) == "4 1 3" and shelves(tab) == left and shelf_days(tab) == []
}

test "a day on which nothing left the shelf says so" {
  tab = open_mina(each("/issues/sent/2027-03-02", "/issues/sent/soon"), changes: replacement(nour))
  expect tab.is_visible("That isn't in the register")
}
