// A reader has one pause at a time, so the form has to say what saving another would undo.
import test_tabs { BrowserTab, css }
import ../browsing { open_mina }

with test_tabs

fn warnings(tab: BrowserTab) -> List<Text> { tab.texts(css("dialog .warning p")) }

test "the Pause form says which pause it replaces, and which issue would then be sent" {
  set_time_limit(120s)
  replaces = "Saving replaces Ziad's pause from Feb 15, 2027 through Apr 30, 2027."
  tab = open_mina("/people/3")
  tab.click("Pause")
  expect warnings(tab) == [replaces]
  tab.type("First day", "2027-08-01")
  tab.type("Last day", "2027-08-31")
  expect warnings(tab) == [replaces, "They'd now be sent No. 8, which they would have skipped."]
  tab.type("First day", "2027-02-15")
  tab.type("Last day", "2027-05-31")
  expect warnings(tab) == [replaces]
}

test "the Pause form has no warning for a reader with no pause" {
  set_time_limit(120s)
  tab = open_mina("/people/0")
  tab.click("Pause")
  expect tab.is_visible("Pause Nour") and not tab.has_text(css("dialog"), "replaces")
}
