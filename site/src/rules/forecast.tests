import ./dates { day }
import ./mina { hala, mina, nour, today, ziad }

fn print_runs(register: Register) -> List<Int> {
  upcoming(register, today).map(mailing => mailing.print_run().total())
}

test "a double number and a lost copy each change a print run" {
  var register = mina().register
  register.apply(:plan_issue("", day("2027-10-01")), today)
  expect print_runs(register) == [18, 18, 18]
  register.apply(:set_double(1, true), today)
  expect print_runs(register) == [18, 18, 17]
  register.apply(:person(hala, :mark_copy(0, :lost)), today)
  expect print_runs(register) == [19, 18, 17]
}

test "a paused reader's replacement waits for them" {
  var register = mina().register
  register.apply(:person(ziad, :mark_copy(0, :lost)), today)
  expect print_runs(register) == [18, 19]
}

test "an overdue issue is forecast for today" {
  dates = upcoming(mina().register, day("2027-05-10")).map(mailing => "{mailing.date}")
  expect dates == ["2027-05-10", "2027-07-01"]
}

test "a delay can cross into a season and outlast a pause" {
  register = mina().register
  april = register.mailing_on(1, day("2027-04-01"), today)
  may = register.mailing_on(1, day("2027-05-01"), today)
  expect effects(register.people, april, may)
    is [(mina.nour, :redirected(:post(_))), (mina.ziad, :joins)]
  expect effects(register.people, may, april)
    is [(mina.nour, :redirected(:courier(_))), (mina.ziad, :sits_out)]
}
