import test_tabs { css }
import ../browsing { close_issue, column, csv_rows, open_mina, print_run }
import ../rules/change { Change, Magazine }
import ../rules/dates { day }
import ../rules/mina { dar, hala, karim, nour }
import ../rules/person { Contact }
import ../rules/shop { Shop }
import ../rules/whereabouts { Move }

with test_tabs

// No. 8 is a double, and Karim and Hala have lost No. 7.
const eventful: List<Change> = [
  :set_double(1, true),
  :person(karim, :mark_copy(0, :lost)),
  :person(hala, :mark_copy(0, :lost)),
]

test "closing gives the packing lists that were previewed" {
  tab = open_mina("/issues/1", changes: eventful)
  for is_closed in [false, true] {
    if is_closed { close_issue(tab, "No. 8–9") }

    expect tab.has_text(css("main"), "This is a preview.") != is_closed
    expect print_run(tab) == "20 3 2 5 10" and tab.is_visible("To replace: 2 copies of No. 7.")
    expect tab.texts(css(".packing-list h2")) == ["Beirut courier", "Airmail", "Pickup at Waraq"]
    expect tab.texts(css(".tally")) == ["2 copies", "2 copies", "6 copies, of which 5 to sell"]
    expect column(tab, 1) == ["Hala", "Nour", "Karim", "Maya"]
    expect tab.texts(css(".contents"))
      == ["replacement of No. 7", "No. 8–9", "No. 8–9 + replacement of No. 7", "No. 8–9"]
    expect column(tab, 3)[3].ends_with("Gift card: 4 issues from Nour. “Mabrouk”")
    expect column(tab, 4) == ["0", "1", "0", "3"]
  }
}

test "labels have the address for the season" {
  tab = open_mina("/issues/2")
  tab.click("Labels")
  expect tab.texts(css(".labels b")) == ["Nour", "Ziad", "Maya", "Waraq"]
  expect tab.texts(css(".labels p"))
    == ["Al Midan", "Ehden", "Rue Azmi", "Tripoli", "Waraq", "Rue Gouraud", "Rue Gouraud"]
}

test "a bookshop's box has a label and its list has an address, even if no reader picks up there" {
  labels: List<Text> = [
    "Nour Rue Bliss Hamra Beirut courier · No. 8",
    "Karim 4 rue Oberkampf Paris France Airmail · No. 8",
    "Maya Waraq Rue Gouraud Bookshop pickup · No. 8",
    "Waraq Rue Gouraud Bookshop box · No. 8 · 6 copies",
  ]

  expect open_mina("/issues/1?paper=labels").texts(css(".labels li")) == labels
  tab = open_mina("/issues/1?paper=labels", changes: [:add_shop(dar)])
  expect tab.texts(css(".labels li"))
    == labels + ["Dar Rue Clemenceau Bookshop box · No. 8 · 3 copies"]
  tab.click("Packing lists")
  expect tab.texts(css(".shop-address")) == ["Rue Gouraud", "Rue Clemenceau"]
}

test "each box's label follows its own readers' and counts replacements, and an empty box has none" {
  tab = open_mina("/issues/1?paper=labels", changes: [
    :add_shop(Shop { name: "Hibr", address: "Rue Sidani" }),
    :add_shop(dar),
    :person(nour, :add_move(Move { from: day("2027-03-01"), to: :pickup(2) })),
    :person(nour, :mark_copy(0, :lost)),
  ])
  expect tab.texts(css(".labels b")) == ["Karim", "Maya", "Waraq", "Nour", "Dar"]
  expect tab.texts(css(".shop-box small"))[1] == "Bookshop box · No. 8 · 5 copies"
}

test "later changes leave a closed issue's paperwork alone" {
  tab = open_mina("/issues/0", changes: [
    :person(karim, :add_move(Move { from: day("2026-01-01"), to: :pickup(0) })),
    :edit_shop(0, Shop { name: "Hibr", address: "", sale_copies: 50 }),
    :set_up(Magazine { name: "Mina", spares: 99 }, 7),
  ])
  expect print_run(tab) == "20 5 0 5 10"
  expect column(tab, 2)[3..] == ["4 rue Oberkampf, Paris, France", "Waraq, Rue Gouraud"]
  expect tab.texts(css(".shop-address")) == ["Rue Gouraud"]
  tab.click("Labels")
  expect tab.texts(css(".shop-box")) == ["Waraq Rue Gouraud Bookshop box · No. 7 · 6 copies"]
}

test "the spreadsheet has every parcel and the copies for sale" {
  tab = open_mina("/issues/1", changes: eventful)
  expect csv_rows(tab) == [
    `Beirut courier,Hala,"Rue Alam, Badaro",,1,replacement of No. 7,`,
    `"Beirut courier","Nour","Rue Bliss, Hamra","'03 123 456","1","No. 8–9",""`,
    `"Airmail","Karim","4 rue Oberkampf, Paris, France","","2","No. 8–9 + replacement of No. 7",""`,
    `Pickup at Waraq,Maya,"Waraq, Rue Gouraud",,1,No. 8–9,Gift card: 4 issues from Nour. “Mabrouk”`,
    `Pickup at Waraq,Waraq,Rue Gouraud,,5,No. 8–9 to sell,`,
  ]
  expect tab.downloads()[0].name == "packing-lists-8.csv"
}

// Without the mark, a spreadsheet reads these as 3123456 and 9.71501E+11.
test "the spreadsheet marks a phone number as text" {
  phone = each("03123456", "+971501234567")
  tab = open_mina("/issues/1", changes: [
    :person(nour, :set_contact(Contact { name: "Nour", phone })),
  ])
  tab.click("Lists as CSV")
  expect tab.downloads()[0].text().contains(",\"'{phone}\",")
}

test "an issue that doesn't exist says so" {
  tab = open_mina(each("/issues/3", "/issues/-1"))
  expect tab.is_visible("That isn't in the register")
}
