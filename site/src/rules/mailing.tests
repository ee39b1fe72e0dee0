import ./dates { day }
import ./whereabouts { Address }

fn parcel_to(reader: PersonId, to: Destination) -> Parcel {
  Parcel {
    reader,
    issue: 2,
    to,
    is_seasonal: false,
    is_gift: false,
    credits: 1,
    owed_after: 3,
    purchase_count: 1,
    replacements: [],
    gift_cards: [],
    renewal_payer: none,
  }
}

fn abroad(town: Str, country: Str) -> Destination {
  :airmail(Address { street: "", town }, country)
}

fn example() -> Mailing {
  Mailing {
    issue: 2,
    date: day("2027-02-01"),
    parcels: [
      Parcel { ..parcel_to(0, abroad("Berlin", "Germany")), renewal_payer: 3 },
      Parcel { ..parcel_to(1, abroad("Paris", "France")), credits: 0, replacements: [1] },
      Parcel { ..parcel_to(2, :pickup(1)), replacements: [0, 1], renewal_payer: 2 },
      Parcel { ..parcel_to(3, :pickup(1)), credits: 2, renewal_payer: 3 },
    ],
    paused: [],
    shops: [
      Shop { name: "Sells only", address: "", sale_copies: 20 },
      Shop { name: "Holds only", address: "" },
      Shop { name: "Shut", address: "", sale_copies: 7, is_retired: true },
    ],
    spares: 100,
  }
}

test "the print run counts copies, and not credits" {
  run = example().print_run()
  expect run == PrintRun { readers: 3, replacements: 3, for_sale: 20, spares: 100 }
  expect run.total() == 126
  expect example().reprints() == [(0, 1), (1, 2)]
}

test "packing lists go by method and by bookshop, with airmail in order of country" {
  lists = example().packing_lists()
  expect lists.map(list => "{list.shop?.name else list.method.label}")
    == ["Airmail", "Sells only", "Holds only"]
  expect lists.map(list => list.copies()) == [2, 20, 4]
  expect lists[0].parcels.map(parcel => parcel.reader) == [1, 0]
}

test "a payer gets one note for their gift and their own subscription" {
  notes = example().renewal_notes()
  expect notes.map(note => note.payer) == [3, 2]
  expect notes[0].parcels.map(parcel => parcel.reader) == [0, 3]
}
