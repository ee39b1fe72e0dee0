// A parcel in words, as the packing lists, the labels and the spreadsheet all give it.
import csv
import fields
import ../rules/mailing { Mailing, PackingList }
import ../rules/parcel { Parcel }
import ../rules/register { Register }
import ../wording

pub data Slip {
  reader: Int,
  name: Text,
  address: Text,
  phone: Text,
  contents: Text,
  cards: Text,
  owed_after: Int,
}

pub Slip is fields.Fields

pub fn slip_for(register: Register, mailing: Mailing, parcel: Parcel) -> Slip {
  var contents = parcel.replacements.map(issue => "replacement of {register.schedule.label(issue)}")
  if parcel.has_new_issue() { contents.insert(0, register.schedule.label(mailing.issue)) }

  cards = parcel.gift_cards.map(card => {
    message = if card.message.is_empty() { "" } else { " “{card.message}”" }
    "Gift card: {wording.issues(card.issues)} from {register.name_of(card.giver)}.{message}"
  })

  Slip {
    reader: parcel.reader,
    name: register.name_of(parcel.reader),
    address: wording.address(parcel.to, mailing.shops),
    phone: register.people[parcel.reader].contact.phone,
    contents: contents.join(" + "),
    cards: cards.join(" "),
    owed_after: parcel.owed_after,
  }
}

pub fn heading(list: PackingList) -> Text {
  if list.shop is some(shop) { "Pickup at {shop.name}" } else { list.method.label }
}

pub fn spreadsheet(register: Register, mailing: Mailing) -> Text {
  // A spreadsheet would take a phone number for a quantity, and drop its 0 or round it.
  var sheet =
    csv.Writer.for_people(',', columns: [:words, :words, :words, :codes, :general, :words, :words])
  sheet.write_row(["List", "Name", "Address", "Phone", "Copies", "Contents", "Enclose"])
  for list in mailing.packing_lists() {
    for parcel in list.parcels {
      Slip { name, address, phone, contents, cards, .. } = slip_for(register, mailing, parcel)
      sheet.write_row([heading(list), name, address, phone, "{parcel.copies()}", contents, cards])
    }

    if list.shop is some(shop) and shop.copies_to_sell() > 0 {
      contents = "{register.schedule.label(mailing.issue)} to sell"
      sheet.write_row([
        heading(list),
        shop.name,
        shop.address,
        "",
        "{shop.copies_to_sell()}",
        contents,
        "",
      ])
    }
  }

  // Without the byte-order mark, Excel garbles Arabic and accented names.
  "\u{FEFF}{sheet.take_text()}"
}
