// A made-up magazine for the first visit. Its dates count from today, so an issue is always nearly
// due.
import time { Date }
import ../rules/change { Change, Magazine, Order, Payer, PersonChange }
import ../rules/daybook { Daybook }
import ../rules/ids { PersonId }
import ../rules/pauses { Pause }
import ../rules/person { Contact }
import ../rules/register { Register }
import ../rules/shop { Shop }
import ../rules/whereabouts { Move, Season }
import ./readers { Sale, airmail, post }

const first_day = -540

pub fn shurfa(today: Date) -> Daybook {
  var daybook = Daybook(is_sample: true)
  events =
    founding().map(change => (first_day, change)) + publishing(today) + news(today) + shelf_work()
  for day in first_day..=0 {
    date = from(today, day)
    for (when, change) in events {
      if when == day { record(edit daybook, change, date) }
    }

    for id, reader in readers.all {
      for sale in reader.sales {
        if sale.day == day {
          record(edit daybook, purchase(daybook.register, id, sale), date)
        }
      }
    }
  }

  daybook
}

fn from(today: Date, days: Int) -> Date { today.plus_days(days) else panic("the clock is far off") }

fn record(edit daybook: Daybook, change: Change, date: Date) {
  daybook.record(change, date) catch _ { panic("the sample keeps the rules") }
}

fn contact(name: Str) -> Contact {
  Contact { name, email: "{name.lower_ascii().replace(" ", ".")}@example.com" }
}

fn purchase(register: Register, reader: PersonId, sale: Sale) -> Change {
  name = sale.giver else register.name_of(reader)
  payer: Payer = match register.people.find_where(person => person.contact.name == name) {
    some(id) => :known(id)
    none => :newcomer(contact(name))
  }

  order = Order { reader, payer, issues: sale.issues, message: sale.message }
  if sale.starts_with is some(issue) { :buy_and_send(order, issue) } else { :buy(order) }
}

fn founding() -> List<Change> {
  beginnings: List<Change> = [
    :set_up(Magazine { name: "Shurfa", spares: 15 }, 9),
    :add_shop(Shop { name: "Waraq Books", address: "Rue d'Arménie, Mar Mikhael", sale_copies: 12 }),
    :add_shop(Shop { name: "Librairie du Phare", address: "Rue Sidani, Hamra", sale_copies: 8 }),
    :add_shop(Shop { name: "Dar al-Mina", address: "Rue Mino, Tripoli", sale_copies: 5 }),
  ]

  beginnings + readers.all.map(reader => Change.add_reader(contact(reader.name), reader.home))
}

fn publishing(today: Date) -> List<(Int, Change)> {
  [
    (-540, :plan_issue("Balconies", from(today, -520))),
    (-540, :plan_issue("The Generator", from(today, -430))),
    (-540, :plan_issue("Sea Level", from(today, -340))),
    (-520, :mail_issue(0, from(today, -520))),
    (-410, :mail_issue(1, from(today, -410))),
    (-330, :set_double(2, true)),
    (-270, :mail_issue(2, from(today, -270))),
    (-265, :plan_issue("Bread", from(today, -150))),
    (-265, :plan_issue("Night Shift", from(today, -70))),
    (-150, :mail_issue(3, from(today, -150))),
    (-100, :plan_issue("Staircases", from(today, -9))),
    (-70, :mail_issue(4, from(today, -70))),
    (-60, :plan_issue("Radio", from(today, 105))),
    (-60, :plan_issue("The Mountain", from(today, 195))),
    (-60, :plan_issue("Departures", from(today, 290))),
    (-12, :reschedule_issue(5, from(today, 12))),
  ]
}

fn id_of(name: Str) -> PersonId {
  readers.all.find_where(reader => reader.name == name) else panic("that's a sample reader")
}

fn about(name: Str, change: PersonChange) -> Change { :person(id_of(name), change) }

fn news(today: Date) -> List<(Int, Change)> {
  summer = Season { first: 7, last: 9, to: post("Al Midan, by the fountain", "Ehden") }
  away = Season {
    first: today.month,
    last: from(today, 45).month,
    to: airmail("Odos Ermou 14", "6023 Larnaca", "Cyprus"),
  }

  marseille = airmail("18 rue d'Aubagne", "13001 Marseille", "France")
  [
    (-500, about("Marwan Itani", :add_season(summer))),
    (-240, about("Fadi Nassar", :mark_copy(2, :lost))),
    (
      -200,
      about("Elias Rizk", :add_pause(Pause { from: from(today, -200), until: from(today, -100) })),
    ),
    (-45, about("Hala Chamoun", :add_season(away))),
    (-30, about("Karim Mansour", :add_move(Move { from: from(today, 30), to: marseille }))),
    (
      -20,
      about("Ziad Fakhoury", :add_pause(Pause { from: from(today, -20), until: from(today, 40) })),
    ),
    (-3, about("Dima Saab", :mark_copy(4, :lost))),
  ]
}

fn shelf_work() -> List<(Int, Change)> {
  [
    (-140, :count_shelf(0, 0)),
    (-140, :count_shelf(1, 4)),
    (-98, :send_back_issue(id_of("Elias Rizk"), 3)),
    (-9, about("Carine Abou Jaoude", :mark_copy(4, :lost))),
    (-6, :replace_from_spares(id_of("Carine Abou Jaoude"), 4)),
    (-6, :send_back_issue(id_of("Jad Makki"), 2)),
  ]
}
