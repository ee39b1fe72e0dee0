// The text of a renewal note.
import ../rules/ids { IssueId }
import ../rules/mailing { RenewalNote }
import ../rules/parcel { Parcel }
import ../rules/register { Register }

pub fn letter(register: Register, issue: IssueId, note: RenewalNote) -> Text {
  magazine = register.magazine.name
  endings = note.parcels.map(parcel => ending(register, issue, parcel))
  """
    Dear {register.name_of(note.payer)},

    {magazine} {register.schedule.label(issue)} is on its way. {endings.join(" ")}

    Would you like to renew? We count in issues and not in months, so however long the next one takes, you'll get all that you pay for.

    With thanks from Beirut,
    {magazine}
    """
}

fn ending(register: Register, issue: IssueId, parcel: Parcel) -> Text {
  subject = if parcel.renewal_payer == parcel.reader {
    "Your subscription"
  } else {
    "Your gift to {register.name_of(parcel.reader)}"
  }

  if parcel.owed_after > 0 { return "{subject} has one issue left after it." }
  if parcel.is_on_the_house(register.schedule.issues[issue].span()) {
    return "{subject} ends with it, and the second half of this double number is on us."
  }

  "{subject} ends with it."
}
