// A magazine that's small enough to work out by hand, which the page's tests share.
//
// No. 7 has gone out. No. 8 is due on 2027-04-01, and No. 9 on 2027-07-01. Each print run has 5
// copies for Waraq to sell, and 10 spares.
//
// Reader  Gets it by  Bought                    Owed
// Nour    courier     4                         3     Spends May to August in Ehden.
// Karim   airmail     2 from Teta               1
// Maya    Waraq       2 from Teta, 4 from Nour  5
// Ziad    post        3                         2     Paused from 2027-02-15 to 2027-04-30.
// Hala    courier     1                         0
import ./account { IssueCount }
import ./change { Change, Magazine, Order }
import ./dates { day }
import ./daybook { Daybook }
import ./pauses { Pause }
import ./person { Contact }
import ./shop { Shop }
import ./whereabouts { Address, Season }

// This is the day on which a page test begins.
pub const today = day("2027-03-01")

// People's ids. Teta only gives, and Rami isn't there until `add_rami`.
pub const nour = 0
pub const karim = 1
pub const maya = 2
pub const ziad = 3
pub const hala = 4
pub const teta = 5
pub const rami = 6

// A new reader who has bought nothing. He has to be the first who's added.
pub const add_rami = Change.add_reader(Contact { name: "Rami" }, :courier(Address {
  street: "Rue Makdissi",
  town: "Hamra",
}))

// A second bookshop, which has id 1 if it's the first to be added.
pub const dar = Shop { name: "Dar", address: "Rue Clemenceau", sale_copies: 3 }

// Closes No. 8 late, with a date on which Ziad was paused.
pub const close_rain = Change.mail_issue(1, day("2027-02-20"))

pub fn purchase(reader: Size, issues: IssueCount, payer: Size? = none) -> Change {
  :buy(Order { reader, payer: :known(payer else reader), issues })
}

pub fn mina() -> Daybook {
  ehden = Season { first: 5, last: 8, to: :post(Address { street: "Al Midan", town: "Ehden" }) }
  giver = Contact { name: "Teta", email: "teta@example.com" }
  changes: List<Change> = [
    :set_up(Magazine { name: "Mina", spares: 10 }, 7),
    :add_shop(Shop { name: "Waraq", address: "Rue Gouraud", sale_copies: 5 }),
    :add_reader(Contact { name: "Nour", phone: "03 123 456" }, :courier(Address {
      street: "Rue Bliss",
      town: "Hamra",
    })),
    :add_reader(
      Contact { name: "Karim" },
      :airmail(Address { street: "4 rue Oberkampf", town: "Paris" }, "France"),
    ),
    :add_reader(Contact { name: "Maya" }, :pickup(0)),
    :add_reader(Contact { name: "Ziad" }, :post(Address { street: "Rue Azmi", town: "Tripoli" })),
    :add_reader(Contact { name: "Hala" }, :courier(Address { street: "Rue Alam", town: "Badaro" })),
    :buy(Order { reader: nour, payer: :known(nour), issues: 4 }),
    :buy(Order { reader: karim, payer: :newcomer(giver), issues: 2, message: "Come home soon" }),
    :buy(Order { reader: maya, payer: :known(teta), issues: 2 }),
    :buy(Order { reader: maya, payer: :known(nour), issues: 4, message: "Mabrouk" }),
    :buy(Order { reader: ziad, payer: :known(ziad), issues: 3 }),
    :buy(Order { reader: hala, payer: :known(hala), issues: 1 }),
    :person(nour, :add_season(ehden)),
    :person(ziad, :add_pause(Pause { from: day("2027-02-15"), until: day("2027-04-30") })),
    :plan_issue("Salt", day("2026-10-01")),
    :plan_issue("Rain", day("2027-04-01")),
    :plan_issue("Stairs", day("2027-07-01")),
    :mail_issue(0, day("2026-10-01")),
  ]

  var daybook = Daybook()
  for change in changes {
    daybook.record(change, day("2026-10-01")) catch _ { panic("Mina keeps the rules") }
  }

  daybook
}
