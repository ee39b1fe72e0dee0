import ./dates { day }
import ./pauses { Pause }
import ./person { Contact }
import ./whereabouts { Address, Destination, Move }

const today = day("2027-01-08")
const paris = Destination.airmail(Address { street: "4 rue Oberkampf", town: "Paris" }, "France")

fn three_readers() -> Register {
  var register = Register()
  register.apply(:add_shop(Shop { name: "Waraq", address: "", sale_copies: 10 }), today)
  for name in ["Nour", "Karim", "Maya"] {
    register.apply(:add_reader(Contact { name }, :pickup(0)), today)
  }

  register
}

test "a giver can't be sold issues until they have an address" {
  var register = three_readers()
  register.apply(
    :buy(Order { reader: 0, payer: :newcomer(Contact { name: "Teta" }), issues: 4 }),
    today,
  )
  own = Change.buy(Order { reader: 3, payer: :known(3), issues: 4 })
  expect register.apply(own, today) fails :not_a_reader
  register.apply(:person(3, :add_move(Move { from: today, to: paris })), today)
  register.apply(own, today)
  expect register.people.map(person => person.account.owed()) == [4, 0, 0, 4]
}

test "a bookshop is retired only once its readers have left, and then takes no more" {
  var register = three_readers()
  retire = Change.edit_shop(0, Shop { ..register.shops[0], is_retired: true })
  for id in 0..3 {
    expect register.apply(retire, today) fails :shop_in_use
    register.apply(:person(id, :add_move(Move { from: today, to: paris })), today)
  }

  register.apply(retire, today)
  expect register.apply(
    :add_reader(Contact { name: "Ziad" }, :pickup(0)),
    today,
  ) fails :no_such_shop
}

test "an issue that's closed late still lists the bookshop that had its copy on the day" {
  var register = three_readers()
  register.apply(:buy(Order { reader: 0, payer: :known(0), issues: 4 }), day("2027-01-07"))
  for id in 0..3 {
    register.apply(:person(id, :add_move(Move { from: today, to: paris })), today)
  }

  register.apply(:edit_shop(0, Shop { ..register.shops[0], is_retired: true }), today)
  register.apply(:plan_issue("", today), today)
  register.apply(:mail_issue(0, day("2027-01-07")), today)

  lists = register.mailings[0].packing_lists()
  expect lists.size == 1 and lists[0].shop?.name == "Waraq" and lists[0].copies() == 1
}

test "six months from the end of a long month is the end of a short one" {
  var register = Register()
  august = day("2027-08-31")
  register.apply(:plan_issue("", day("2072-01-01")), august)
  expect register.apply(:mail_issue(0, day("2028-03-01")), august) fails :mailed_too_far_ahead
  expect register.apply(:mail_issue(0, day("2028-02-29")), august) succeeds
}

test "a pause can't end before it begins" {
  var register = three_readers()
  backwards = Pause { from: today, until: day("2027-01-07") }
  expect register.apply(:person(0, :add_pause(backwards)), today) fails :pause_backwards
}

type Who = Int where 0 <= it <= 2
type Few = Int where 1 <= it <= 3

type Step =
  | give(reader: Who, payer: Who, issues: Few)
  | toggle_pause(Who)
  | lose_latest(Who)
  | close(is_double: Bool)

// The model keeps a ticket for each issue that's owed, with its payer's id on it.
type Model {
  tickets: List<Int> = [],
  used: Int = 0,
  latest: IssueId? = none,
  lost: List<IssueId> = [],
  is_paused: Bool = false,
}

// Returns the copies that the reader gets, and who is asked to renew.
fn Model.mail(edit self, issue: IssueId, is_double: Bool) -> (Int, Int?) {
  if @is_paused { return (0, none) }
  replacements = replace(edit @lost, []).size
  last_payer = @tickets.last() else return (replacements, none)
  for _ in 0..if is_double and @tickets.size > 1 { 2 } else { 1 } {
    _ = @tickets.remove(0)
    @used += 1
  }

  @latest = issue
  (replacements + 1, if @tickets.size < 2 { last_payer } else { none })
}

fn close_both(edit register: Register, edit models: List<Model>, is_double: Bool) {
  issue = register.mailings.size
  register.apply(:plan_issue("", today), today)
  register.apply(:set_double(issue, is_double), today)
  register.apply(:mail_issue(issue, today), today)

  mailing = register.mailings[issue]
  var total = 10
  for id in 0..3 {
    (copies, asked) = models[id].mail(issue, is_double)
    notes = mailing.renewal_notes().filter(note => note.parcels.any(p => p.reader == id))
    expect mailing.parcels.filter(p => p.reader == id).sum(p => p.copies()) == copies
    expect notes.size <= 1 and notes.first().map(note => Int(note.payer)) == asked
    total += copies
  }

  expect mailing.print_run().total() == total
  expect mailing.packing_lists().sum(list => list.copies()) == total
}

test "the register agrees with a pile of tickets for each reader" (steps: List<Step>) {
  var register = three_readers(), models = List.filled(3, Model {})
  for step in steps + [Step.close(false)] {
    match step {
      :give(reader, payer, issues) => {
        register.apply(:buy(Order { reader, payer: :known(payer), issues }), today)
        models[reader].tickets.grow_by(issues, payer)
      }
      :toggle_pause(id) => {
        models[id].is_paused = not models[id].is_paused
        pause = Pause { from: today, until: none }
        register.apply(
          :person(id, if models[id].is_paused { :add_pause(pause) } else { :end_pause }),
          today,
        )
      }
      :lose_latest(id) => if models[id].latest is some(issue) and not models[id].lost.has(issue) {
        register.apply(:person(id, :mark_copy(issue, :lost)), today)
        models[id].lost.push(issue)
      }
      :close(is_double) => close_both(edit register, edit models, is_double)
    }

    for id, model in models {
      account = register.people[id].account
      expect account.owed() == model.tickets.size and account.fulfilled() == model.used
    }
  }
}
