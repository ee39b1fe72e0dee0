// Whatever is overdue, an issue's page and its forms have to agree with its forecast.
import locale
import messages
import random { Rng }
import test_tabs { css }
import time { Date }
import ../browsing { foretold_run, open_mina, print_run }
import ../rules/change { Change }
import ../rules/dates { shifted }
import ../rules/forecast
import ../rules/mina { mina, today }

with test_tabs
with Intl = messages.English {}

// Dates for Nos. 8 to 10, of which any number may be overdue.
fn draw_dates(edit rng: Rng) -> List<Date> {
  List.filled_by(3, _ => shifted(today, rng.between(-150, 90))).sorted()
}

fn planning(dates: [Date]) -> List<Change> {
  [Change.drop_issue(2), Change.drop_issue(1)] + dates.map(date => Change.plan_issue("", date))
}

test "a planned issue is headed by the day that its paperwork is for" {
  set_time_limit(120s)
  var rng = random.new(each(0..12)), register = mina().register
  changes = planning(draw_dates(edit rng))
  for change in changes { register.apply(change, today) }

  tab = open_mina("/", changes: changes)
  for mailing in forecast.upcoming(register, today) {
    tab.visit("/issues/{mailing.issue}?paper=labels")
    heading = tab.texts(css(".timing"))[0].replace("today", locale.date(today, :long))
    date = locale.date(mailing.date, :long)
    expect heading == "Due {date}" or heading.contains("counted as going out {date}")
  }
}

test "rescheduling an issue does what its form foretold" {
  set_time_limit(120s)
  var rng = random.new(each(0..24))
  dates = draw_dates(edit rng)
  id = rng.between(1, 3)
  tab = open_mina("/issues/{id}?paper=labels", changes: planning(dates))
  labels = tab.texts(css(".labels li"))

  tab.click("Reschedule")
  tab.type("Expected date", "{shifted(dates[max(0, id - 2)], rng.below(150))}")
  foretold = foretold_run(tab)
  affects_nobody = tab.count(css(".effects li")) == 0
  tab.click("Save")
  expect print_run(tab) == foretold
  expect affects_nobody == (tab.texts(css(".labels li")) == labels)
}
