// Moves go by their dates, in whatever order they're entered.
import test_tabs { BrowserTab, css }
import ../browsing { close_issue, open_mina, print_run, saved, type_pause, undo_last, warnings }
import ../rules/dates { day }
import ../rules/mina { nour }
import ../rules/pauses { Pause }
import ../rules/whereabouts { Address, Destination, Move }

with test_tabs

// Fills in Nour's form, and leaves it open.
fn type_move(tab: BrowserTab, town: Str, from: Str) {
  tab.visit("/people/{nour}")
  tab.click("Change address")
  tab.type("Street and building", "Rue Neuve")
  if town == "Lyon" {
    tab.type("Delivery method", "Airmail")
    tab.type("Town and postcode", town)
    tab.type("Country", "France")
  } else {
    tab.type("Delivery method", "Post in Lebanon")
    tab.type("Town or district", town)
  }

  tab.type("From", from)
}

fn move_nour(tab: BrowserTab, town: Str, from: Str) {
  type_move(tab, town, from)
  tab.click("Save")
}

// The list that No. 8 has her on, and her address there.
fn nours_copy(tab: BrowserTab) -> Text {
  tab.visit("/issues/1")
  link = "a[href='/people/{nour}']"
  (tab.texts(css(".packing-list:has({link}) h2")) + tab.texts(css("tr:has({link}) bdi"))).join(": ")
}

const hamra = "Beirut courier: Rue Bliss, Hamra"
const saida = "Post in Lebanon: Rue Neuve, Saida"
const lyon = "Airmail: Rue Neuve, Lyon, France"

test "a copy goes by the dates of two moves, whichever was entered first" {
  set_time_limit(120s)
  tab = open_mina("/")
  moves = [("Lyon", "2027-02-20"), ("Saida", "2027-01-10")]
  for at in each([0, 1], [1, 0]) { move_nour(tab, moves[at].0, moves[at].1) }
  expect tab.texts(css(".addresses small"))[0] == lyon
  expect nours_copy(tab) == lyon

  for (date, place) in [
    ("2027-01-09", hamra),
    ("2027-01-10", saida),
    ("2027-02-19", saida),
    ("2027-02-20", lyon),
  ] {
    tab.visit("/")
    close_issue(tab, "No. 8", mailed_on: date)
    expect nours_copy(tab) == place
    undo_last(tab)
  }
}

test "a move replaces only the one with the same date, until it's undone" {
  set_time_limit(120s)
  tab = open_mina("/")
  move_nour(tab, "Lyon", "2027-02-20")
  move_nour(tab, "Saida", "2027-01-10")
  move_nour(tab, "Tyre", "2027-02-20")
  expect nours_copy(tab) == "Post in Lebanon: Rue Neuve, Tyre"
  tab.visit("/")
  close_issue(tab, "No. 8", mailed_on: "2027-02-19")
  expect nours_copy(tab) == saida
  undo_last(tab)
  undo_last(tab)
  expect nours_copy(tab) == lyon
}

test "the form names each later move that has taken effect, and no other" {
  set_time_limit(120s)
  tab = open_mina("/")
  type_move(tab, "Saida", "2027-01-10")
  expect warnings(tab) == []
  tab.click("Save")
  type_move(tab, "Lyon", "2027-02-20")
  expect warnings(tab) == []
  tab.click("Save")
  move_nour(tab, "Jbeil", "2027-03-02")

  in_lyon = "Nour's move to Rue Neuve, Lyon, France on February 20, 2027 still stands."
  type_move(tab, "Saida", "2027-01-10")
  expect warnings(tab) == [in_lyon]
  tab.type("From", "2027-02-20")
  expect warnings(tab) == []

  move_nour(tab, "Tyre", "2027-03-01")
  type_move(tab, "Zahle", "2027-02-19")
  expect warnings(tab) == [in_lyon, "Nour's move to Rue Neuve, Tyre on March 1, 2027 still stands."]
}

test "today's moves and pauses leave alone those that an earlier version saved" {
  set_time_limit(120s)
  abroad = Destination.airmail(Address { street: "Rue Neuve", town: "Lyon" }, "France")
  tab = open_mina("/", changes: [
    :person(nour, :legacy_move(Move { from: day("2027-02-20"), to: abroad })),
    :person(nour, :legacy_set_pause(Pause { from: day("2027-02-10"), until: day("2027-02-25") })),
  ])
  expect saved(tab).contains(`{"move":`) and saved(tab).contains(`{"set_pause":`)

  type_move(tab, "Saida", "2027-01-10")
  expect warnings(tab)
    == ["Nour's move to Rue Neuve, Lyon, France on February 20, 2027 still stands."]
  tab.click("Save")
  type_pause(tab, "2026-12-01", "2026-12-15")
  tab.click("Save")

  (mailed_on, run, place) = each(
    ("2027-01-15", "19 4 0 5 10", saida),
    ("2027-02-20", "17 2 0 5 10", ""),
    ("2027-02-26", "18 3 0 5 10", lyon),
  )
  tab.visit("/")
  close_issue(tab, "No. 8", mailed_on: mailed_on)
  expect print_run(tab) == run and nours_copy(tab) == place
}

test "a long address in the warning fits a phone" {
  set_time_limit(120s)
  tab = open_mina("/")
  move_nour(tab, "W".repeat(80), "2027-02-20")
  tab.resize(360, 800)
  type_move(tab, "Saida", "2027-01-10")
  expect warnings(tab).size == 1 and not tab.overflows_horizontally(css("dialog, dialog p"))
}
