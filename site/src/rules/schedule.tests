import ./dates { day }

fn three_issues() -> Schedule {
  var schedule = Schedule()
  schedule.start_at(12)
  for date in ["2027-01-10", "2027-04-10", "2027-07-10"] { schedule.plan("", day(date)) }
  schedule
}

fn dates_of(schedule: Schedule) -> List<Text> { schedule.issues.map(issue => "{issue.date}") }

test "a double number renumbers the issues after it" {
  var schedule = three_issues()
  schedule.set_double(1, true)
  expect List.filled_by(4, id => schedule.numbers(id)) == ["12", "13–14", "15", "16"]
}

test "a short delay moves one issue, and a long one moves those after it" {
  var schedule = three_issues()
  schedule.reschedule(0, day("2027-04-10"))
  expect dates_of(schedule) == ["2027-04-10", "2027-04-10", "2027-07-10"]
  schedule.reschedule(0, day("2027-04-15"))
  expect dates_of(schedule) == ["2027-04-15", "2027-04-15", "2027-07-15"]
  expect schedule.issues[0].announced == day("2027-01-10")
}

test "issues stay in order of date" {
  var schedule = three_issues()
  expect schedule.reschedule(1, day("2027-01-09")) fails :before_previous_issue
  expect schedule.plan("", day("2027-07-09")) fails :before_previous_issue
  expect schedule.reschedule(0, day("9999-12-31")) fails :date_too_late
  expect schedule == three_issues()
}

test "issues close in order and once, and are then fixed" {
  var schedule = three_issues()
  expect schedule.close(1, day("2027-04-10")) fails :not_next_issue
  schedule.close(0, day("2027-01-12"))
  expect schedule.next() == 1 and dates_of(schedule)[0] == "2027-01-12"
  expect schedule.close(0, day("2027-01-12")) fails :issue_closed
  expect schedule.set_double(0, true) fails :issue_closed
  expect schedule.start_at(1) fails :numbering_fixed
}

test "only the last planned issue can be dropped" {
  var schedule = three_issues()
  expect schedule.drop(1) fails :not_last_issue
  schedule.drop(2)
  expect schedule.issues.size == 2
}
