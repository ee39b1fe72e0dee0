// Wherever a person is named, a name that's taken is pointed out, and can be someone else's.
import json
import test_tabs { BrowserTab, css }
import ../browsing { open_mina, saved }
import ../rules/daybook { Daybook }
import ../rules/mina { karim, mina, nour, teta, ziad }
import ./drafts

with test_tabs

type Way = new_reader | renaming | gift_to_a_reader | gift_from_givers

// Fills in a form, and returns the label of the button that saves it.
fn fill_in(tab: BrowserTab, way: Way, name: Str) -> Text {
  match way {
    :new_reader => {
      tab.visit("/people")
      tab.click("Add a reader")
      tab.type("Street and building", "Rue Pasteur")
      tab.type("Town or district", "Gemmayzeh")
    }
    :renaming => {
      tab.visit("/people/{ziad}")
      tab.click("Edit details")
    }
    :gift_to_a_reader => {
      tab.visit("/people/{karim}")
      tab.click("Add issues")
      tab.click("It's a gift")
    }
    :gift_from_givers => {
      tab.visit("/givers")
      tab.click("Record a gift")
      tab.type("For", "Karim")
    }
  }

  tab.type(if way is :new_reader | :renaming { "Name" } else { "From" }, name)
  if way == :new_reader { "Add the reader" } else { "Save" }
}

test "every form that names a person can tell them from their namesake" {
  set_time_limit(120s)
  way = each(Way.all)

  // These are the gift's own reader, another reader, and someone who only gives.
  (namesake, name) = each((karim, "Karim"), (nour, "noûr"), (teta, "TETA"))
  tab = open_mina("/")
  button = fill_in(tab, way, name)
  expect tab.attribute(css("dialog .warning a"), "href") == "/people/{namesake}"
  tab.click("This is someone else")
  tab.click(button)

  people = json.decode<Daybook>(saved(tab)).register.people
  expect drafts.people_named(people, name).size == 2
  expect people[namesake].contact == mina().register.people[namesake].contact
  if way is :gift_to_a_reader | :gift_from_givers {
    expect people[karim].account.purchases.last()?.payer == people.size - 1
  }
}
