import test_tabs { css }
import ../browsing { balance, column, messages, open_mina, print_run, saved }
import ../rules/mina { hala, maya, nour, teta }

with test_tabs

test "a half-filled form says what's missing, and keeps what was typed" {
  tab = open_mina("/people")
  tab.click("Add a reader")
  tab.click("Add the reader")
  expect tab.is_visible("Enter a name.")
  tab.type("Name", " ليلى ")
  tab.type("Delivery method", "Bookshop pickup")
  tab.click("Add the reader")
  expect tab.is_visible("Choose a bookshop.")
  tab.type("Bookshop", "Waraq")
  tab.click("Add the reader")
  expect tab.address() == "/people/6"
  tab.reload()
  expect tab.texts(css("h1")) == ["ليلى"] and tab.is_visible("Bookshop pickup: Waraq, Rue Gouraud")
}

test "both address forms say only what's missing now, keep what was typed, and save nothing" {
  tab = open_mina("/people/{nour}")
  before = saved(tab)
  tab.click(each("Change address", "Add a seasonal address"))
  tab.type("Delivery method", "Bookshop pickup")
  tab.click("Save")
  expect messages(tab) == ["Choose a bookshop."]
  tab.type("Delivery method", "Airmail")
  tab.type("Street and building", "Rue Neuve")
  tab.type("Town and postcode", "Lyon")
  tab.click("Save")
  expect messages(tab) == ["Enter the country."] and tab.value("Town and postcode") == "Lyon"
  tab.click("Cancel")
  expect saved(tab) == before
}

test "a name that's already in the register has to be confirmed" {
  tab = open_mina("/people/{hala}")
  tab.click("Edit details")
  tab.type("Name", " NOÛR")
  tab.click("Save")
  expect tab.is_visible("Confirm that this is someone else, so that nobody gets two copies.")
  tab.click("This is someone else")
  tab.click("Save")
  expect tab.texts(css("h1")) == ["NOÛR"]
}

test "the warning about a namesake leads to their page" {
  tab = open_mina("/people")
  tab.click("Add a reader")
  tab.type("Name", "teta")
  tab.click("Teta")
  expect tab.address() == "/people/{teta}" and tab.count(css("dialog")) == 0
}

test "a move abroad redirects the issues after it, and what's owed stays the same" {
  tab = open_mina("/people/{maya}")
  tab.click("Change address")
  tab.type("Delivery method", "Airmail")
  tab.type("Street and building", "Via Roma 3")
  tab.type("Town and postcode", "Turin")
  tab.type("Country", "Italy")
  tab.type("From", "2027-04-02")
  tab.click("Save")
  expect tab.texts(css(".addresses b")) == ["Usually", "Moving on Apr 2, 2027"]
  expect balance(tab) == "6 1 5"
    and tab.is_visible("Next is No. 8, to Waraq. That leaves 4 issues owed.")
  tab.visit("/issues/2?paper=labels")
  expect tab.texts(css(".airmail p")) == ["Via Roma 3", "Turin", "Italy"]
  tab.visit("/people/{maya}")
  tab.click("Cancel the move")
  expect tab.texts(css(".addresses b")) == ["Usually"]
}

test "a seasonal address can't overlap another" {
  tab = open_mina("/people/{nour}")
  tab.click("Add a seasonal address")
  tab.type("Street and building", "Rue du Port")
  tab.type("Town or district", "Batroun")
  tab.click("Save")
  expect tab.is_visible("Those months overlap another of this reader's seasonal addresses.")
  tab.type("First month", "December")
  tab.type("Last month", "April")
  tab.click("Save")
  expect tab.is_visible("Next is No. 8, to Batroun. That leaves 2 issues owed.")
  tab.click(css(".addresses li:last-child button"))
  expect tab.texts(css(".addresses b")) == ["Usually", "From May to August"]
}

test "a pause takes a reader out of the print run" {
  tab = open_mina("/people/{nour}")
  tab.click("Pause")
  tab.type("Last day", "2027-02-01")
  tab.click("Save")
  expect tab.is_visible("A pause can't end before it begins.")
  tab.type("Last day", "")
  tab.click("Save")
  expect tab.is_visible("Paused from Mar 1, 2027 until further notice.")
  tab.click("Desk")
  expect print_run(tab) == "17 2 0 5 10" and balance(tab) == "16 5 11"
}

test "a giver becomes a reader by getting an address" {
  tab = open_mina("/people/{teta}")
  tab.click("Make them a reader")
  tab.type("Street and building", "Rue Verdun")
  tab.type("Town or district", "Verdun")
  tab.click("Save")
  tab.click("Readers")
  expect column(tab, 1) == ["Hala", "Karim", "Maya", "Nour", "Teta", "Ziad"]
}
