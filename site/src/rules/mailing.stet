// All that goes out with one issue: its print run, its packing lists and its renewal notes.
import time { Date }
import ./ids { IssueId, PersonId }
import ./parcel { Parcel, are_in_order, back_copies, copies_in, new_copies }
import ./shop { Shop }
import ./whereabouts { Destination, Method }

part proofs/mailing

// `shops` and `spares` are as they stood on the day, so later changes leave a closed issue alone.
pub type Mailing {
  pub readonly issue: IssueId,
  pub readonly date: Date,
  pub readonly parcels: List<Parcel>,
  pub readonly paused: List<PersonId>,  // Those who are owed issues, but sit this one out.
  pub readonly shops: List<Shop>,
  pub readonly spares: Int,
}
  claim are_in_order(@parcels) and every parcel in @parcels { parcel.issue == @issue }
  // An empty parcel, or one for an unknown bookshop, could be on no packing list.
  claim every parcel in @parcels { copies_in(parcel) > 0 and parcel.to.is_known(@shops.size) }

pub fn Mailing.new(
  issue: IssueId,
  date: Date,
  take parcels: List<Parcel>,
  take paused: List<PersonId>,
  take shops: List<Shop>,
  spares: Int,
) -> Mailing {
  proved require are_in_order(parcels) and every parcel in parcels { parcel.issue == issue }
  proved require every parcel in parcels {
    copies_in(parcel) > 0 and parcel.to.is_known(shops.size)
  }

  Mailing { issue, date, parcels, paused, shops, spares }
}

pub fn Mailing.parcel_for(self, reader: PersonId) -> read Parcel? {
  claim result == @parcels.first_where(p => p.reader == reader)

  parcel = try @parcels.get(@parcels.partition_point(p => p.reader < reader))
  if parcel.reader == reader { parcel } else { none }
}

pub data PrintRun { readers: Int, replacements: Int, for_sale: Int, spares: Int }

pub fn PrintRun.total(self) -> Int { @readers + @replacements + @for_sale + @spares }

spec fn for_sale_at(shop: Shop?) -> Int {
  if shop is some(it) and not it.is_retired { it.sale_copies } else { 0 }
}

// Every copy that leaves the office, in a parcel or for a bookshop's shelves.
spec fn copies_sent(mailing: Mailing) -> Int {
  mailing.parcels.sum(copies_in) + mailing.shops.sum(shop => for_sale_at(shop))
}

pub fn Mailing.print_run(self) -> PrintRun {
  claim result.readers + result.replacements + result.for_sale == copies_sent(self)
  claim result.readers == new_copies(@parcels) and result.replacements == back_copies(@parcels)
  claim result.spares == @spares

  PrintRun {
    readers: @parcels.count(parcel => parcel.has_new_issue()),
    replacements: @parcels.sum(parcel => parcel.replacements.size),
    for_sale: @shops.sum(shop => shop.copies_to_sell()),
    spares: @spares,
  }
}

// How many copies of each back issue the replacements need, oldest first.
pub fn Mailing.reprints(self) -> List<(IssueId, Int)> {
  var copies = Map<IssueId, Int>()
  for parcel in @parcels {
    for issue in parcel.replacements { copies.get_or_insert(issue, 0) += 1 }
  }

  copies.map((issue, count) => (issue, count)).sorted()
}

pub data PackingList { method: Method, shop: Shop?, parcels: List<Parcel> }

spec fn copies_on(list: PackingList) -> Int { list.parcels.sum(copies_in) + for_sale_at(list.shop) }

pub fn PackingList.copies(self) -> Int {
  claim result == copies_on(self)

  @parcels.sum(parcel => parcel.copies()) + (@shop?.copies_to_sell() else 0)
}

// Whether it's the list for that way of delivering, or for that bookshop.
spec fn is_list_for(list: PackingList, to: Destination, shops: [Shop]) -> Bool {
  match to {
    :courier(_) => list.method == :courier and list.shop is none
    :post(_) => list.method == :post and list.shop is none
    :airmail(_, _) => list.method == :airmail and list.shop is none
    :pickup(id) => list.method == :pickup and id < shops.size and list.shop == shops[id]
  }
}

pub spec fn listed(lists: [PackingList]) -> [Parcel] { lists.flat_map(list => list.parcels) }

// There's a list for each way of delivering, and one for each bookshop, unless it would be empty.
pub fn Mailing.packing_lists(self) -> List<PackingList> {
  // Each parcel is on exactly one list, the right one, and no other parcel is on any.
  claim is_permutation(listed(result), @parcels)
  claim every list in result {
    every parcel in list.parcels { is_list_for(list, parcel.to, @shops) }
  }

  claim result.sum(copies_on) == copies_sent(self)

  // A bookshop gets its copies to sell, even if no reader picks up there.
  claim every shop in @shops {
    for_sale_at(shop) == 0 or result.any(list => list.shop == shop)
  }

  var lists = List<PackingList>()
  for at, method in Method.all {
    invariant lists.size == min(at, 3) and are_first_lists(lists, @parcels)
    invariant lists.sum(list => for_sale_at(list.shop)) == 0
    invariant every list in lists {
      every parcel in list.parcels { is_list_for(list, parcel.to, @shops) }
    }

    if method == :pickup { continue }
    parcels = @parcels.filter(parcel => parcel.to.method() == method)
    lists.push(PackingList { method, shop: none, parcels: parcels.sorted_by(p => route(p.to)) })
  }

  prove lists.size == 3
  prove are_first_lists(lists, @parcels)
  for id, shop in @shops {
    invariant lists.size == 3 + id and are_first_lists(lists, @parcels)
    invariant lists.sum(list => for_sale_at(list.shop)) == @shops[..id].sum(it => for_sale_at(it))
    invariant every done in 0..id { lists[3 + done].shop == @shops[done] }
    invariant every list in lists {
      every parcel in list.parcels { is_list_for(list, parcel.to, @shops) }
    }

    parcels = @parcels.filter(parcel => parcel.to == :pickup(id))
    lists.push(PackingList { method: :pickup, shop, parcels })
  }

  proof shared_out(lists, @parcels)
  prove is_permutation(listed(lists), @parcels)
  proof empty_lists_hold_nothing(lists)
  proof lists_add_up(lists)
  prove every id, shop in @shops { copies_on(lists[3 + id]) >= for_sale_at(shop) }
  lists.filter(list => list.copies() > 0)
}

pub proof fn lists_and_spares_make_the_print_run(mailing: Mailing) {
  claim mailing.packing_lists().sum(copies_on) + mailing.spares == mailing.print_run().total()
}

// Keeps each country's parcels together, and each town's or district's.
pub fn route(destination: Destination) -> (Text, Text) {
  match destination {
    :courier(address) | :post(address) => ("", address.town)
    :airmail(address, country) => (country, address.town)
    :pickup(_) => ("", "")
  }
}

// One note covers all the subscriptions that its payer is asked to renew.
pub data RenewalNote { payer: PersonId, parcels: List<Parcel> }

pub spec fn are_notes_for(notes: [RenewalNote], parcels: [Parcel]) -> Bool {
  // Nobody gets two notes, an empty one, or one about a subscription that's another's to renew.
  has_one_each = every later in 0..notes.size {
    every earlier in 0..later { notes[earlier].payer != notes[later].payer }
  }

  has_only_theirs = every note in notes {
    note.parcels.size > 0 and note.parcels.all(parcel => parcel.renewal_payer == note.payer)
  }

  // A note names only these parcels, and no reader twice.
  has_no_others = every note in notes {
    are_in_order(note.parcels) and every parcel in note.parcels { parcels.has(parcel) }
  }

  // No subscription that's ending is left out.
  has_all = every parcel in parcels {
    parcel.renewal_payer is none or notes.any(note => note.parcels.has(parcel))
  }

  has_one_each and has_only_theirs and has_no_others and has_all
}

pub fn Mailing.renewal_notes(self) -> List<RenewalNote> {
  claim are_notes_for(result, @parcels)

  notes_for(@parcels)
}

pub fn notes_for(parcels: [Parcel]) -> List<RenewalNote> {
  proved require are_in_order(parcels)
  claim are_notes_for(result, parcels)

  var payers = List<PersonId>()
  for parcel in parcels {
    if parcel.renewal_payer is some(payer) and not payers.has(payer) { payers.push(payer) }
  }

  payers.map(payer => RenewalNote { payer, parcels: parcels.filter(p => p.renewal_payer == payer) })
}
