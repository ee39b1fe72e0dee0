// The text of a renewal note.
import ../rules/ids { IssueId }
import ../rules/mailing { RenewalNote }
import ../rules/parcel { Parcel }
import ../rules/register { Register }

pub fn letter(register: Register, note: RenewalNote) -> Text {
  magazine = register.magazine.name
  var endings = Map<IssueId, List<Text>>()
  for parcel in note.parcels {
    endings.get_or_insert(parcel.issue, []).push(ending(register, parcel))
  }

  news = endings.map((issue, sentences) => {
    "{magazine} {register.schedule.label(issue)} is on its way. {sentences.join(" ")}"
  })

  """
    Dear {register.name_of(note.payer)},

    {news.join(" ")}

    Would you like to renew? We count in issues and not in months, so however long the next one takes, you'll get all that you pay for.

    With thanks from Beirut,
    {magazine}
    """
}

fn ending(register: Register, parcel: Parcel) -> Text {
  subject = if parcel.renewal_payer == parcel.reader {
    "Your subscription"
  } else {
    "Your gift to {register.name_of(parcel.reader)}"
  }

  if parcel.owed_after > 0 { return "{subject} has one issue left after it." }
  if parcel.is_on_the_house(register.schedule.issues[parcel.issue].span()) {
    return "{subject} ends with it, and the second half of this double number is on us."
  }

  "{subject} ends with it."
}
