// A parcel in words, as the packing lists, the labels and the spreadsheet all give it.
import csv
import fields
import ../rules/ids { IssueId }
import ../rules/mailing { PackingList }
import ../rules/parcel { Parcel }
import ../rules/register { Register }
import ../rules/shop { Shop }
import ../wording

pub data Slip {
  position: Int,  // Where it comes on its list.
  reader: Int,
  name: Text,
  address: Text,
  phone: Text,
  contents: Text,
  cards: Text,
  owed_after: Int,
}

pub Slip is fields.Fields

// `shop` is the one that heads the parcel's list, with the name and the address that it had then.
pub fn address_lines(register: Register, parcel: Parcel, shop: Shop?) -> List<Text> {
  if shop is some(pickup) { return wording.shop_lines(pickup) }
  wording.address_lines(parcel.to, register.shops)
}

pub fn slips_for(register: Register, list: PackingList) -> List<Slip> {
  List.filled_by(list.parcels.size, position => slip_for(register, list, position))
}

pub fn slip_for(register: Register, list: PackingList, position: Size) -> Slip {
  parcel = list.parcels[position]
  var contents = parcel.replacements.map(issue => "replacement of {register.schedule.label(issue)}")
  if parcel.has_new_issue() { contents.insert(0, register.schedule.label(parcel.issue)) }

  cards = parcel.gift_cards.map(card => {
    message = if card.message.is_empty() { "" } else { " “{card.message}”" }
    "Gift card: {wording.issues(card.issues)} from {register.name_of(card.giver)}.{message}"
  })

  Slip {
    position,
    reader: parcel.reader,
    name: register.name_of(parcel.reader),
    address: address_lines(register, parcel, list.shop).join(", "),
    phone: register.people[parcel.reader].contact.phone,
    contents: contents.join(" + "),
    cards: cards.join(" "),
    owed_after: parcel.owed_after,
  }
}

pub fn heading(list: PackingList) -> Text {
  if list.shop is some(shop) { "Pickup at {shop.name}" } else { list.method.label }
}

pub fn spreadsheet(register: Register, lists: [PackingList], boxed_issue: IssueId?) -> Text {
  // A spreadsheet would take a phone number for a quantity, and drop its 0 or round it.
  var sheet =
    csv.Writer.for_people(',', columns: [:words, :words, :words, :codes, :general, :words, :words])
  sheet.write_row(["List", "Name", "Address", "Phone", "Copies", "Contents", "Enclose"])
  for list in lists {
    for position, parcel in list.parcels {
      Slip { name, address, phone, contents, cards, .. } = slip_for(register, list, position)
      sheet.write_row([heading(list), name, address, phone, "{parcel.copies()}", contents, cards])
    }

    if boxed_issue is some(issue) and list.shop is some(shop) and shop.copies_to_sell() > 0 {
      contents = "{register.schedule.label(issue)} to sell"
      sheet.write_row([
        heading(list),
        shop.name,
        shop.address,
        "",
        "{shop.copies_to_sell()}",
        contents,
        "",
      ])
    }
  }

  // Without the byte-order mark, Excel garbles Arabic and accented names.
  "\u{FEFF}{sheet.take_text()}"
}
