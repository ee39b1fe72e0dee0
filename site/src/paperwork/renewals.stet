// Renewal notes, ready to copy, email or print.
import icons { Icon }
import widgets/toasts
import ../rules/mailing { RenewalNote }
import ../store
import ./letters

pub view RenewalNotes(notes: [RenewalNote], if_none: Str) {
  if notes.is_empty() { <p class="empty">{if_none}</p> }
  <div class="notes">
    for note in notes key note.payer { <Note note={note}/> }
  </div>
}

view Note(note: RenewalNote) {
  live payer = store.register.people[note.payer].contact
  live text = letters.letter(store.register, note)
  live subject = "Renewing {store.register.magazine.name}"

  <article class="card stack">
    <hgroup>
      <h2 dir="auto">{@payer.name}</h2>
      <p>
        if @payer.email.is_empty() { "No email on file. {@payer.phone}" } else { {@payer.email} }
      </p>
    </hgroup>
    for parcel in note.parcels if store.register.has_renewed_since(parcel) key parcel.reader {
      <p class="alert success">
        "{store.register.name_of(parcel.reader)}'s subscription has been renewed since."
      </p>
    }
    <p class="letter">{@text}</p>
    <div class="row screen-only">
      <button class="small" aria-label="Copy the note to {@payer.name}" on.click={copy_note(@text)}>
        <Icon name={icons.clipboard}/>"Copy"
      </button>
      if not @payer.email.is_empty() {
        <a
          class="button small"
          aria-label="Email {@payer.name}"
          href="mailto:{@payer.email}?subject={@subject}&body={@text}"
        >
          <Icon name={icons.mail}/>"Email"
        </a>
      }
    </div>
  </article>
}

action copy_note(text: Text) {
  queue if running

  toasts.show(
    if await Clipboard.write(text) { "Copied." } else { "This browser wouldn't copy it." }
  )
}
