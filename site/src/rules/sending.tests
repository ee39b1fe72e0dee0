import ./change { Change }
import ./dates { day }
import ./mina { add_rami, close_rain, mina, nour, purchase, rami, teta, today }
import ./pauses { Pause }
import ./refusal { Refusal }
import ./register { Register }

fn mina_after(changes: [Change]) -> Register {
  var register = mina().register
  register.apply(add_rami, today)
  for change in changes { register.apply(change, today) }
  register
}

test "a back issue that can't be sent says why, and changes nothing" {
  bought = purchase(rami, 4)
  refused: List<(List<Change>, Change, Refusal)> = [
    ([], :send_back_issue(rami, 0), :nothing_to_draw_on),
    (
      [bought, :person(rami, :add_pause(Pause { from: today, until: today }))],
      :send_back_issue(rami, 0),
      :paused_today,
    ),
    ([bought, :count_shelf(0, 0)], :send_back_issue(rami, 0), :shelf_empty),
    ([], :send_back_issue(nour, 0), :already_sent),
    ([:person(nour, :mark_copy(0, :lost))], :send_back_issue(nour, 0), :already_sent),
    ([bought, :send_back_issue(rami, 0)], :send_back_issue(rami, 0), :already_sent),
    ([:mail_issue(1, day("2027-04-01")), bought], :send_back_issue(rami, 1), :not_mailed_yet),
    ([bought], :send_back_issue(rami, 1), :issue_open),
    ([], :send_back_issue(teta, 0), :not_a_reader),
  ]

  for (changes, change, reason) in refused {
    var register = mina_after(changes)
    register.apply(change, today) catch refusal {
      expect refusal == reason and register == mina_after(changes)
      continue
    }

    panic("it should be refused")
  }
}

test "a purchase that a wrong clock dated after today can't be drawn on yet" {
  var register = mina_after([])
  register.apply(purchase(rami, 4), day("2027-03-02"))
  expect register.apply(:send_back_issue(rami, 0), today) fails :nothing_to_draw_on
  expect register.apply(:send_back_issue(rami, 0), day("2027-03-02")) succeeds
}

test "a late closing sees only what's left after back issues" {
  var register = mina_after([])
  register.apply(purchase(rami, 1), day("2027-02-01"))
  register.apply(:send_back_issue(rami, 0), today)
  register.apply(close_rain, today)
  expect register.mailings[1].parcel_for(rami) is none
  expect register.people[rami].account.fulfilled() == 1
}

test "a lost copy waits for a closing, which replaces back issues oldest first" {
  lose = Change.person(rami, :mark_copy(1, :lost))
  var register =
    mina_after([:mail_issue(1, today), purchase(rami, 2), :send_back_issue(rami, 1), lose])
  register.apply(:send_back_issue(rami, 0), today)
  expect register.sendings.map(it => it.parcel.copies()) == [1, 1]

  register.apply(:person(rami, :mark_copy(0, :lost)), today)
  register.apply(:mail_issue(2, today), today)
  expect register.mailings[2].parcel_for(rami)?.replacements == [0, 1]
  expect register.shelves == [9, 9, 10]
}
