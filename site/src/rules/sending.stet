// The copies that leave the shelf between closings, and the paperwork for each day's.
import time { Date }
import ./ids { PersonId }
import ./mailing { PackingList, Pile, RenewalNote, are_notes_for, listed, notes_for, route }
import ./parcel { Parcel, are_in_order }
import ./shop { Shop }

// One copy. If it went to a bookshop, `shop` has the name and the address that it had then.
pub data Sending { date: Date, parcel: Parcel, shop: Shop? }

// Whatever else the bookshop orders, no copies for sale go with this one.
pub spec fn Sending.names_its_shop(self, shops: [Shop]) -> Bool {
  :pickup(id) = @parcel.to else return @shop is none
  id < shops.size
    and @shop == Shop { name: shops[id].name, address: shops[id].address, sale_copies: 0 }
}

pub fn Sending.new(date: Date, take parcel: Parcel, shops: [Shop]) -> Sending {
  claim result.date == date and result.parcel == parcel and result.names_its_shop(shops)

  :pickup(id) = parcel.to else return Sending { date, parcel, shop: none }
  Sending { date, parcel, shop: Shop { name: shops[id].name, address: shops[id].address } }
}

// These leave out the replacements.
pub fn back_issues_to(sendings: [Sending], reader: PersonId) -> List<Sending> {
  sendings.filter(sending => sending.parcel.reader == reader and sending.parcel.has_new_issue())
}

pub data ShelfDay { key date: Date, copies: Int }

// The days on which copies left the shelf, newest first.
pub fn days(sendings: [Sending]) -> List<ShelfDay> {
  var counts = Map<Date, Int>()
  for sending in sendings { counts.get_or_insert(sending.date, 0) += 1 }
  counts.map((date, copies) => ShelfDay { date, copies }).sorted_by(day => day.date).reversed()
}

pub fn count_on_day(sendings: [Sending], date: Date) -> Int {
  sendings.count(sending => sending.date == date)
}

fn on_day(sendings: [Sending], date: Date) -> List<Sending> {
  sendings.filter(sending => sending.date == date)
}

// Which list it goes on. A bookshop that's renamed or moves between two copies gets a list for each
// name and address.
fn Sending.heading(self) -> ((Int, Int), Text, Text) {
  (Pile.of(@parcel.to).rank(), @shop?.name else "", @shop?.address else "")
}

// Each copy has its own row, and a reader's copies to one town are together.
pub fn packing_lists(sendings: [Sending], date: Date) -> List<PackingList> {
  // Each of that day's copies is on exactly one list, and no other copy is on any.
  claim is_permutation(listed(result), sendings.filter(it => it.date == date).map(it => it.parcel))
  claim every list in result {
    every parcel in list.parcels { parcel.to.method() == list.method }
  }

  sorted =
    on_day(sendings, date).sorted_by(it => (it.heading(), route(it.parcel.to), it.parcel.reader))
  var lists = List<PackingList>()
  for at, sending in sorted {
    invariant listed(lists) == sorted[..at].map(it => it.parcel)
    invariant at == 0 or lists.last()?.method == sorted[at - 1].parcel.to.method()
    invariant every list in lists {
      every parcel in list.parcels { parcel.to.method() == list.method }
    }

    if at > 0 and sorted[at - 1].heading() == sending.heading() {
      lists[lists.size - 1].parcels.push(sending.parcel)
    } else {
      method = sending.parcel.to.method()
      lists.push(PackingList { method, shop: sending.shop, parcels: [sending.parcel] })
    }
  }

  lists
}

// Only a reader's last back issue of the day can bring a note, since it says what's left.
pub fn renewal_notes(sendings: [Sending], date: Date) -> List<RenewalNote> {
  claim are_notes_for(result, last_back_issues(sendings, date))

  notes_for(last_back_issues(sendings, date))
}

spec fn last_back_issue(sendings: [Sending], date: Date, reader: PersonId) -> Parcel? {
  sendings.last_where(
    it => it.date == date and it.parcel.reader == reader and it.parcel.credits > 0
  )?.parcel
}

fn last_back_issues(sendings: [Sending], date: Date) -> List<Parcel> {
  claim are_in_order(result)
  claim every parcel in result { last_back_issue(sendings, date, parcel.reader) == parcel }
  claim every reader: PersonId {
    if last_back_issue(sendings, date, reader) is some(parcel) { result.has(parcel) }
  }

  var latest = Map<PersonId, Parcel>()
  for at, sending in sendings {
    invariant every reader: PersonId {
      latest.get(reader) == last_back_issue(sendings[..at], date, reader)
    }

    if sending.date == date and sending.parcel.has_new_issue() {
      latest[sending.parcel.reader] = sending.parcel
    }
  }

  latest.values().sorted_by(parcel => parcel.reader)
}
