// All that goes out with one issue: its print run, its packing lists and its renewal notes.
import time { Date }
import ./ids { IssueId, PersonId }
import ./parcel { Parcel, are_in_order }
import ./shop { Shop }
import ./whereabouts { Destination, Method }

// `shops` and `spares` are as they stood on the day, so later changes leave a closed issue alone.
pub type Mailing {
  pub readonly issue: IssueId,
  pub readonly date: Date,
  pub readonly parcels: List<Parcel>,
  pub readonly paused: List<PersonId>,  // Those who are owed issues, but sit this one out.
  pub readonly shops: List<Shop>,
  pub readonly spares: Int,
}
  claim are_in_order(@parcels)
  // A parcel for an unknown bookshop would be on no packing list.
  claim every parcel in @parcels { parcel.to.is_known(@shops.size) }

pub fn Mailing.new(
  issue: IssueId,
  date: Date,
  take parcels: List<Parcel>,
  take paused: List<PersonId>,
  take shops: List<Shop>,
  spares: Int,
) -> Mailing {
  proved require are_in_order(parcels)
  proved require every parcel in parcels { parcel.to.is_known(shops.size) }

  Mailing { issue, date, parcels, paused, shops, spares }
}

pub fn Mailing.parcel_for(self, reader: PersonId) -> read Parcel? {
  claim result == @parcels.first_where(p => p.reader == reader)

  parcel = try @parcels.get(@parcels.partition_point(p => p.reader < reader))
  if parcel.reader == reader { parcel } else { none }
}

pub data PrintRun { readers: Int, replacements: Int, for_sale: Int, spares: Int }

pub fn PrintRun.total(self) -> Int { @readers + @replacements + @for_sale + @spares }

pub fn Mailing.print_run(self) -> PrintRun {
  PrintRun {
    readers: @parcels.count(parcel => parcel.has_new_issue()),
    replacements: @parcels.sum(parcel => parcel.replacements.size),
    for_sale: @shops.sum(shop => shop.copies_to_sell()),
    spares: @spares,
  }
}

// How many copies of each back issue the replacements need, oldest first.
pub fn Mailing.reprints(self) -> List<(IssueId, Int)> {
  var copies = Map<IssueId, Int>()
  for parcel in @parcels {
    for issue in parcel.replacements { copies.get_or_insert(issue, 0) += 1 }
  }

  copies.map((issue, count) => (issue, count)).sorted()
}

pub data PackingList { method: Method, shop: Shop?, parcels: List<Parcel> }

pub fn PackingList.copies(self) -> Int {
  @parcels.sum(parcel => parcel.copies()) + (@shop?.copies_to_sell() else 0)
}

// There's a list for each way of delivering, and one for each bookshop, unless it would be empty.
pub fn Mailing.packing_lists(self) -> List<PackingList> {
  var lists = List<PackingList>()
  for method in Method.all {
    if method == :pickup { continue }
    parcels = @parcels.filter(parcel => parcel.to.method() == method)
    lists.push(PackingList { method, shop: none, parcels: parcels.sorted_by(p => route(p.to)) })
  }

  for id, shop in @shops {
    parcels = @parcels.filter(parcel => parcel.to == :pickup(id))
    lists.push(PackingList { method: :pickup, shop, parcels })
  }

  lists.filter(list => list.copies() > 0)
}

// Keeps each country's parcels together, and each town's or district's.
fn route(destination: Destination) -> (Text, Text) {
  match destination {
    :courier(address) | :post(address) => ("", address.town)
    :airmail(address, country) => (country, address.town)
    :pickup(_) => ("", "")
  }
}

// One note covers all the subscriptions that its payer is asked to renew.
pub data RenewalNote { payer: PersonId, parcels: List<Parcel> }

pub fn Mailing.renewal_notes(self) -> List<RenewalNote> {
  // Nobody gets two notes, an empty one, or one about a subscription that's another's to renew.
  claim every later in 0..result.size {
    every earlier in 0..later { result[earlier].payer != result[later].payer }
  }

  claim every note in result {
    note.parcels.size > 0 and note.parcels.all(parcel => parcel.renewal_payer == note.payer)
  }

  // A note names only this mailing's parcels, and none of them twice.
  claim every note in result {
    are_in_order(note.parcels) and every parcel in note.parcels { @parcels.has(parcel) }
  }

  // No subscription that's ending is left out.
  claim every parcel in @parcels {
    parcel.renewal_payer is none or result.any(note => note.parcels.has(parcel))
  }

  var payers = List<PersonId>()
  for parcel in @parcels {
    if parcel.renewal_payer is some(payer) and not payers.has(payer) { payers.push(payer) }
  }

  payers.map(payer => RenewalNote {
    payer,
    parcels: @parcels.filter(p => p.renewal_payer == payer),
  })
}
