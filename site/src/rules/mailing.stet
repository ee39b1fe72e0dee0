// All that goes out with one issue: its print run, its packing lists and its renewal notes.
import time { Date }
import ./ids { IssueId, PersonId, ShopId }
import ./parcel { Parcel, are_in_order, replacement_copies, copies_in, new_copies }
import ./shop { Shop }
import ./whereabouts { Destination, Method }

part proofs/mailing

// `shops` and `spares` are as they stood on the day, so later changes leave a closed issue alone.
pub type Mailing {
  pub readonly issue: IssueId,
  pub readonly date: Date,
  pub readonly parcels: List<Parcel>,
  pub readonly paused: List<PersonId>,  // Those who are owed issues, but sit this one out.
  pub readonly shops: List<Shop>,
  pub readonly spares: Int,
}
  claim are_in_order(@parcels) and every parcel in @parcels { parcel.issue == @issue }
  // An empty parcel, or one for an unknown bookshop, could be on no packing list.
  claim every parcel in @parcels { copies_in(parcel) > 0 and parcel.to.is_known(@shops.size) }

pub fn Mailing.new(
  issue: IssueId,
  date: Date,
  take parcels: List<Parcel>,
  take paused: List<PersonId>,
  take shops: List<Shop>,
  spares: Int,
) -> Mailing {
  proved require are_in_order(parcels) and every parcel in parcels { parcel.issue == issue }
  proved require every parcel in parcels {
    copies_in(parcel) > 0 and parcel.to.is_known(shops.size)
  }

  Mailing { issue, date, parcels, paused, shops, spares }
}

pub fn Mailing.parcel_for(self, reader: PersonId) -> read Parcel? {
  claim result == @parcels.first_where(p => p.reader == reader)

  parcel = try @parcels.get(@parcels.partition_point(p => p.reader < reader))
  if parcel.reader == reader { parcel } else { none }
}

pub data PrintRun { readers: Int, replacements: Int, for_sale: Int, spares: Int }

pub fn PrintRun.total(self) -> Int { @readers + @replacements + @for_sale + @spares }

spec fn for_sale_at(shop: Shop?) -> Int {
  if shop is some(it) and not it.is_retired { it.sale_copies } else { 0 }
}

// Every copy that leaves the office, in a parcel or for a bookshop's shelves.
spec fn copies_sent(mailing: Mailing) -> Int {
  mailing.parcels.sum(copies_in) + mailing.shops.sum(shop => for_sale_at(shop))
}

pub fn Mailing.print_run(self) -> PrintRun {
  claim result.readers + result.replacements + result.for_sale == copies_sent(self)
  claim result.readers == new_copies(@parcels)
    and result.replacements == replacement_copies(@parcels)
  claim result.spares == @spares

  PrintRun {
    readers: @parcels.count(parcel => parcel.has_new_issue()),
    replacements: @parcels.sum(parcel => parcel.replacements.size),
    for_sale: @shops.sum(shop => shop.copies_to_sell()),
    spares: @spares,
  }
}

// How many copies of each back issue the replacements need, oldest first.
pub fn Mailing.reprints(self) -> List<(IssueId, Int)> {
  var copies = Map<IssueId, Int>()
  for parcel in @parcels {
    for issue in parcel.replacements { copies.get_or_insert(issue, 0) += 1 }
  }

  copies.map((issue, count) => (issue, count)).sorted()
}

// Which packing list a parcel goes on. Only a pickup has a bookshop.
pub data Pile { method: Method, shop: ShopId? }

pub fn Pile.of(to: Destination) -> Pile {
  Pile { method: to.method(), shop: if to is :pickup(id) { id } else { none } }
}

// An issue's lists and a day's both come in this order: by way of delivery, and then by bookshop.
pub fn Pile.rank(self) -> (Int, Int) { (Int(@method), @shop else 0) }

pub data PackingList { method: Method, shop: Shop?, parcels: List<Parcel> }

spec fn copies_on(list: PackingList) -> Int { list.parcels.sum(copies_in) + for_sale_at(list.shop) }

pub fn PackingList.copies(self) -> Int {
  claim result == copies_on(self)

  @parcels.sum(parcel => parcel.copies()) + (@shop?.copies_to_sell() else 0)
}

// Whether it's the list for that way of delivering, or for that bookshop.
spec fn is_list_for(list: PackingList, to: Destination, shops: [Shop]) -> Bool {
  match to {
    :courier(_) => list.method == :courier and list.shop is none
    :post(_) => list.method == :post and list.shop is none
    :airmail(_, _) => list.method == :airmail and list.shop is none
    :pickup(id) => list.method == :pickup and id < shops.size and list.shop == shops[id]
  }
}

pub spec fn listed(lists: [PackingList]) -> [Parcel] { lists.flat_map(list => list.parcels) }

// There's a list for each way of delivering, and one for each bookshop, unless it would be empty.
pub fn Mailing.packing_lists(self) -> List<PackingList> {
  // Each parcel is on exactly one list, the right one, and no other parcel is on any.
  claim is_permutation(listed(result), @parcels)
  claim every list in result {
    every parcel in list.parcels { is_list_for(list, parcel.to, @shops) }
  }

  claim result.sum(copies_on) == copies_sent(self)

  // A bookshop gets its copies to sell, even if no reader picks up there.
  claim every shop in @shops {
    for_sale_at(shop) == 0 or result.any(list => list.shop == shop)
  }

  piles = @piles()
  lists = piles.map(pile => @list_for(pile))
  proof shared_out(lists, piles, @parcels)
  prove is_permutation(listed(lists), @parcels)
  proof empty_lists_hold_nothing(lists)
  proof lists_add_up(lists)
  prove lists.sum(list => for_sale_at(list.shop))
    == piles.sum(pile => for_sale_at(shop_of(pile, @shops)))
  prove every id, shop in @shops {
    piles.has(Pile { method: :pickup, shop: id }) and lists.any(list => list.shop == shop)
  }

  lists.filter(list => list.copies() > 0)
}

// Every pile that a parcel could go on, in order.
fn Mailing.piles(self) -> List<Pile> {
  claim are_distinct(result)
  claim every pile: Pile { result.has(pile) == pile.is_known(@shops.size) }
  claim result.sum(pile => for_sale_at(shop_of(pile, @shops))) == @shops.sum(it => for_sale_at(it))

  var piles = List.filled_by(@shops.size, id => Pile { method: :pickup, shop: id })
  for method in Method.all {
    if method != :pickup { piles.push(Pile { method, shop: none }) }
  }

  piles.sorted_by(pile => pile.rank())
}

fn Mailing.list_for(self, pile: Pile) -> PackingList {
  proved require pile.is_known(@shops.size)
  claim result.shop == shop_of(pile, @shops)
  claim is_permutation(result.parcels, @parcels.filter(parcel => Pile.of(parcel.to) == pile))
  claim every parcel in result.parcels { is_list_for(result, parcel.to, @shops) }

  parcels = @parcels.filter(parcel => Pile.of(parcel.to) == pile).sorted_by(it => route(it.to))
  PackingList { method: pile.method, shop: pile.shop.map(id => @shops[id]), parcels }
}

pub proof fn lists_and_spares_make_the_print_run(mailing: Mailing) {
  claim mailing.packing_lists().sum(copies_on) + mailing.spares == mailing.print_run().total()
}

// Keeps each country's parcels together, and each town's or district's.
pub fn route(destination: Destination) -> (Text, Text) {
  match destination {
    :courier(address) | :post(address) => ("", address.town)
    :airmail(address, country) => (country, address.town)
    :pickup(_) => ("", "")
  }
}

// One note covers all the subscriptions that its payer is asked to renew.
pub data RenewalNote { payer: PersonId, parcels: List<Parcel> }

pub spec fn are_notes_for(notes: [RenewalNote], parcels: [Parcel]) -> Bool {
  // Nobody gets two notes, an empty one, or one about a subscription that's another's to renew.
  has_one_each = every later in 0..notes.size {
    every earlier in 0..later { notes[earlier].payer != notes[later].payer }
  }

  has_only_theirs = every note in notes {
    note.parcels.size > 0 and note.parcels.all(parcel => parcel.renewal_payer == note.payer)
  }

  // A note names only these parcels, and no reader twice.
  has_no_others = every note in notes {
    are_in_order(note.parcels) and every parcel in note.parcels { parcels.has(parcel) }
  }

  // No subscription that's ending is left out.
  has_all = every parcel in parcels {
    parcel.renewal_payer is none or notes.any(note => note.parcels.has(parcel))
  }

  has_one_each and has_only_theirs and has_no_others and has_all
}

pub fn Mailing.renewal_notes(self) -> List<RenewalNote> {
  claim are_notes_for(result, @parcels)

  notes_for(@parcels)
}

pub fn notes_for(parcels: [Parcel]) -> List<RenewalNote> {
  proved require are_in_order(parcels)
  claim are_notes_for(result, parcels)

  var payers = List<PersonId>()
  for parcel in parcels {
    if parcel.renewal_payer is some(payer) and not payers.has(payer) { payers.push(payer) }
  }

  payers.map(payer => RenewalNote { payer, parcels: parcels.filter(p => p.renewal_payer == payer) })
}
