// All that comes out of a mailing, as the register gives it and as the model expects it.
import time { Date }
import ../change { Change }
import ../mailing { Mailing, PackingList, PrintRun, RenewalNote }
import ../parcel { GiftCard, Parcel }
import ../sending { Sending }
import ../shop { Shop }
import ../whereabouts { Destination, Method }
import ./model { Member, Model, Plan, Ticket }

pub data Papers {
  date: Date,
  parcels: List<Parcel>,
  paused: List<Size>,
  lists: List<(PackingList, Int)>,  // Each has its count of copies.
  notes: List<RenewalNote>,
  run: PrintRun,
  reprints: List<(Size, Int)>,
}

pub fn papers_of(mailing: Mailing) -> Papers {
  Papers {
    date: mailing.date,
    parcels: mailing.parcels,
    paused: mailing.paused,
    lists: mailing.packing_lists().map(list => (copy list, list.copies())),
    notes: mailing.renewal_notes(),
    run: mailing.print_run(),
    reprints: mailing.reprints(),
  }
}

// What the model's next issue would need if it went out on this date.
pub fn expected_papers(model: Model, date: Date, is_legacy: Bool = false) -> Papers {
  plan = Plan { ..model.plans[model.closed], date, is_legacy }
  var parcels = List<Parcel>(), paused = List<Size>()
  for id, member in model.members {
    if member.is_paused(date) {
      if not member.tickets_for(plan).is_empty() { paused.push(id) }
    } else if expected_parcel(id, member, model.closed, plan) is some(parcel) {
      parcels.push(parcel)
    }
  }

  replacements = parcels.flat_map(parcel => parcel.replacements)
  run = PrintRun {
    readers: parcels.count(parcel => parcel.credits > 0),
    replacements: replacements.size,
    for_sale: model.shops.filter(shop => not shop.is_retired).sum(shop => shop.sale_copies),
    spares: model.spares,
  }

  var reprints = List<(Size, Int)>()
  for issue in 0..model.closed {
    if replacements.has(issue) {
      reprints.push((issue, replacements.count(it => it == issue)))
    }
  }

  lists = expected_lists(model, parcels)
  Papers { date, parcels, paused, lists, notes: expected_notes(parcels), run, reprints }
}

fn expected_parcel(reader: Size, member: Member, issue: Size, plan: Plan) -> Parcel? {
  spent = member.tickets_for(plan)
  lost = member.losses_for(plan)
  if spent.is_empty() and lost.is_empty() { return none }
  parcel_of(reader, member, issue, plan.date, spent, lost)
}

fn parcel_of(
  reader: Size,
  member: Member,
  issue: Size,
  date: Date,
  spent: [Ticket],
  lost: [Size],
) -> Parcel {
  var gift_cards = List<GiftCard>()
  for ticket in spent {
    if ticket.payer != reader and ticket.card is some((issues, message)) {
      gift_cards.push(GiftCard { giver: ticket.payer, issues, message })
    }
  }

  season = member.season_by_month.get(date.month)
  left = member.tickets.size - spent.size
  Parcel {
    reader,
    issue,
    to: season?.to else (member.home(date) else panic("only readers are owed copies")),
    is_seasonal: season is not none,
    is_gift: (spent.first()?.payer else reader) != reader,
    credits: spent.size,
    owed_after: left,
    purchase_count: member.receipts.size,
    replacements: lost.sorted(),
    gift_cards,
    renewal_payer: if left < 2 and not spent.is_empty() {
      member.tickets.last()?.payer
    } else {
      none
    },
  }
}

// Deals the parcels into piles, one at a time.
fn expected_lists(model: Model, parcels: [Parcel]) -> List<(PackingList, Int)> {
  var piles: List<(PackingList, Int)> = [
    (PackingList { method: :courier, shop: none, parcels: [] }, 0),
    (PackingList { method: :post, shop: none, parcels: [] }, 0),
    (PackingList { method: :airmail, shop: none, parcels: [] }, 0),
  ]

  for shop in model.shops {
    to_sell = if shop.is_retired { 0 } else { shop.sale_copies }
    piles.push((PackingList { method: :pickup, shop, parcels: [] }, to_sell))
  }

  for parcel in parcels.sorted_by(it => pile_country_and_town(it.to)) {
    edit pile = piles[pile_country_and_town(parcel.to).0]
    pile.0.parcels.push(parcel)
    pile.1 += min(parcel.credits, 1) + parcel.replacements.size
  }

  piles.filter(((_, copies)) => copies > 0)
}

fn pile_country_and_town(to: Destination) -> (Int, Text, Text) {
  match to {
    :courier(address) => (0, "", address.town)
    :post(address) => (1, "", address.town)
    :airmail(address, country) => (2, country, address.town)
    :pickup(shop) => (3 + shop, "", "")
  }
}

fn expected_notes(parcels: [Parcel]) -> List<RenewalNote> {
  var by_payer = Map<Size, List<Parcel>>()
  for parcel in parcels {
    if parcel.renewal_payer is some(payer) { by_payer.get_or_insert(payer, []).push(parcel) }
  }

  by_payer.map((payer, ending) => RenewalNote { payer, parcels: ending })
}

// What would be in the parcels if it didn't matter when anything was recorded, but isn't. It's a
// reader's copy, or their replacement of a back issue.
pub fn expected_omissions(model: Model, date: Date) -> List<(Size, Size?)> {
  sent = expected_papers(model, date).parcels
  var omitted = List<(Size, Size?)>()
  for whole in expected_papers(model, date, is_legacy: true).parcels {
    parcel = sent.first_where(it => it.reader == whole.reader)
    if whole.credits > 0 and (parcel?.credits else 0) == 0 { omitted.push((whole.reader, none)) }
    for issue in whole.replacements {
      if parcel?.replacements.has(issue) != true { omitted.push((whole.reader, issue)) }
    }
  }

  omitted
}

// What closing each planned issue would give. One that's overdue goes out today.
pub fn expected_forecast(model: Model, today: Date) -> List<Papers> {
  next = model.plans.get(model.closed) else return []
  date = max(next.date, today)
  later = model.after(:mail_issue(model.closed, date), date) catch _ { panic("it's the next one") }

  [expected_papers(model, date)] + expected_forecast(later, today)
}

// The copy that a fair change takes from the shelf, if it takes one.
pub fn expected_sending(model: Model, change: Change, today: Date) -> Sending? {
  parcel = match change {
    :replace_from_spares(reader, issue) =>
      parcel_of(reader, model.members[reader], issue, today, [], [issue])
    :send_back_issue(reader, issue) => {
      member = model.members[reader]
      parcel_of(
        reader,
        member,
        issue,
        today,
        member.tickets_for(model.plan_for_today(issue, today)),
        [],
      )
    }
    :buy_and_send(order, issue) => {
      bought = model.after(:buy(order), today) catch _ { panic("it's fair") }
      return expected_sending(bought, :send_back_issue(order.reader, issue), today)
    }
    else => return none
  }

  shop = if parcel.to is :pickup(id) { model.shops.get(id) } else { none }
  Sending { date: today, parcel, shop: shop.map(it => Shop { ..it, sale_copies: 0 }) }
}

// One day's lists. A bookshop has one for each name and address that it had that day.
pub fn expected_day_lists(sent: [Sending]) -> List<PackingList> {
  var piles = Map<(Int, Text, Text), PackingList>()
  by_reader = sent.sorted_by(it => it.parcel.reader)
  for one in by_reader.sorted_by(it => pile_country_and_town(it.parcel.to)) {
    number = pile_country_and_town(one.parcel.to).0
    empty = PackingList { method: Method.all[min(number, 3)], shop: one.shop, parcels: [] }
    heading = (number, one.shop?.name else "", one.shop?.address else "")
    piles.get_or_insert(heading, empty).parcels.push(one.parcel)
  }

  piles.keys().sorted().map(heading => piles[heading])
}

pub fn expected_day_notes(sent: [Sending]) -> List<RenewalNote> {
  back_issues = sent.map(it => it.parcel).filter(parcel => parcel.replacements.is_empty())
  readers = Set.of(back_issues.map(it => it.reader)).keys().sorted()
  expected_notes(readers.filter_map(reader => back_issues.last_where(it => it.reader == reader)))
}
