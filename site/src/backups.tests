// A yes erases only the register as it stood when the question was asked.
import json
import test_tabs { BrowserTab, css, open_tab, wait }
import ./browsing { balance, open_mina }
import ./rules/change { Magazine }
import ./rules/mina { mina, nour, today }

with test_tabs

const not_erased =
  "The register has changed since you were asked, so it wasn't erased. Check it, and try again."

fn choose_backup(tab: BrowserTab, backup: Daybook) {
  tab.add_file("backup.json", "application/json", json.encode(backup).bytes)
  tab.type(css("input[type=file]"), "backup.json")
}

test "a yes to erasing the sample doesn't erase a register that another tab has restored" {
  set_time_limit(120s)
  tab = open_tab("/")
  tab.click("Start your own")
  other = open_tab("/settings")
  choose_backup(other, mina())
  other.click("Restore")
  other.visit("/people/{nour}")
  other.click("Add issues")
  other.type("Number of issues", "6")
  other.click("Save")

  tab.click("Erase and start")
  expect tab.title() == "Desk · Mina" and tab.count(css("dialog")) == 0
  expect tab.is_visible(not_erased)
  tab.visit("/people/{nour}")
  expect balance(tab) == "10 1 9" and balance(other) == "10 1 9"

  tab.click("Settings")
  tab.click("Start an empty register")
  expect tab.has_text(css("dialog"), "This erases the register of Mina")
  tab.click("Erase and start")
  expect other.is_visible("That isn't in the register")
}

test "a yes to restoring doesn't erase what another tab has done meanwhile" {
  set_time_limit(120s)
  tab = open_mina("/settings")
  choose_backup(tab, mina())
  other = open_tab("/")
  other.click("Declare a double number")

  tab.click("Restore")
  expect other.texts(css("h1")) == ["No. 8–9: Rain"] and tab.is_visible(not_erased)
  choose_backup(tab, mina())
  tab.click("Restore")
  expect other.texts(css("h1")) == ["No. 8: Rain"] and tab.texts(css("h1")) == ["No. 8: Rain"]
}

table Question | yes: Str {
  start_afresh | "Erase and start"
  restore      | "Restore"
}

fn ask(tab: BrowserTab, question: Question) {
  match question {
    :start_afresh => tab.click("Start an empty register")
    :restore => choose_backup(tab, Daybook())
  }
}

type Saved = nothing | mina | one_more | one_fewer | same_ending | damaged | damaged_otherwise

fn text_of(saved: Saved) -> Text? {
  var daybook = mina()
  match saved {
    :nothing => return none
    :mina => {}
    :one_more => daybook.record(:set_up(Magazine { name: "Bahr", spares: 1 }, 7), today)
    :one_fewer => expect daybook.undo(daybook.bookmark())
    :same_ending => return json.encode(daybook).replace("Rue Bliss", "Rue Alam")
    :damaged => return "not a daybook"
    :damaged_otherwise => return "nor is this"
  }

  json.encode(daybook)
}

fn open_settings(saved: Saved) -> BrowserTab {
  tab = open_tab("/")
  tab.store(:unsent, "daybook", text_of(saved))
  tab.visit("/settings")
  tab
}

fn is_erased(tab: BrowserTab) -> Bool { tab.stored(:unsent, "daybook") == json.encode(Daybook()) }

// A tab that's frozen in the background doesn't hear of another's save.
test "a yes erases just what was saved when it was asked, and can be asked again if that's changed" {
  set_time_limit(120s)
  (question, before) = (each(Question.all), each(Saved.nothing, :mina, :damaged))
  (after, is_heard) = (each(Saved.all), each(true, false))
  tab = open_settings(before)
  ask(tab, question)
  tab.store(:unsent, "daybook", text_of(after), is_heard: is_heard)
  tab.click(question.yes)
  if after != before {
    expect tab.stored(:unsent, "daybook") == text_of(after) and tab.is_visible(not_erased)
    ask(tab, question)
    tab.click(question.yes)
  }

  expect is_erased(tab)
}

test "a question names what's saved, even in a tab that hadn't heard of it" {
  question = each(Question.all)
  tab = open_settings(:nothing)
  tab.store(:unsent, "daybook", text_of(:mina), is_heard: false)
  ask(tab, question)
  expect tab.has_text(css("dialog"), "This erases the register of Mina")
  tab.click(question.yes)
  expect is_erased(tab)
}

test "a new day isn't a change to the sample" {
  question = each(Question.all)
  tab = open_settings(:nothing)
  ask(tab, question)
  wait(16h)
  tab.click(question.yes)
  expect is_erased(tab)
}

test "changes that couldn't be saved count too, and asking doesn't lose them" {
  (question, is_undone) = (each(Question.all), each(true, false))
  tab = open_settings(:mina)
  tab.set_storage_full(true)
  for name in ["Bahr", "Jabal"] {
    tab.click("Edit")
    tab.type("Name", name)
    tab.click("Save")
  }

  tab.set_storage_full(false)
  ask(tab, question)
  expect tab.has_text(css("dialog"), "This erases the register of Jabal")
  if is_undone { tab.click("Undo") }
  tab.click(question.yes)
  expect is_erased(tab) != is_undone and (tab.title() == "Settings · Bahr") == is_undone
}
