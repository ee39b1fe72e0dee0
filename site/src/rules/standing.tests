import ./forecast
import ./mina { mina, today }

test "each reader's status and stamps" {
  register = mina().register
  mailings = register.mailings + forecast.upcoming(register, today)
  var rows = List<Text>()
  for id, person in register.people[..5] {
    stamps = mailings.map(mailing => stamp(id, person, mailing).name).join(" ")
    rows.push("{status_of(person, today).name}: {stamps}")
  }

  expect rows == [
    "active: sent promised promised",
    "last_issue: sent gift blank",
    "active: sent gift gift",
    "paused: sent paused promised",
    "lapsed: sent blank blank",
  ]
}
