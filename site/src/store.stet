// The page's state: the daybook, which is saved in the browser, and today's date.
import json
import locale
import storage
import time { Date }
import widgets/toasts
import ./rules/change { Change }
import ./rules/daybook { Bookmark, Daybook }
import ./rules/forecast
import ./rules/ids { IssueId }
import ./rules/mailing { Mailing }
import ./rules/refusal { Refusal }
import ./sample/sample
import ./story

const storage_key = "daybook"

// This is for drawing, and can be behind. Code that acts on the date calls `check_the_date`.
pub var today = local_today()

// If the sample followed the date, it would be rewritten at midnight under any form that's open.
var opened_on = @today

// In the area `:unsent`, a save survives a browser that's killed, as it is by a power cut.
live saved =
  storage.slot(storage_key, sample.shurfa(@opened_on), area: :unsent, shows_notice: false)

pub live is_unreadable = @saved.is_unreadable
pub live has_save_failed = @saved.has_failed
pub live daybook = @saved.value
pub live register = @daybook.register
pub live upcoming = forecast.upcoming(@register, @today)

// The latest closed issues and the first planned ones, which is as many as a chart has room for.
pub live near_future = planned(5)
pub live nearby = @register.mailings[max(0, @register.mailings.size - 5)..] + @near_future

// The forecast for the first few planned issues.
pub fn planned(count: Size) -> List<Mailing> { @upcoming[..min(count, @upcoming.size)] }

// What went out with a closed issue, or is forecast for a planned one.
pub fn mailing_of(id: IssueId) -> Mailing? {
  closed = @register.mailings.size
  if id < closed { @register.mailings[id] } else { @upcoming.get(id - closed) }
}

fn local_today() -> Date { locale.local_date(Clock.now()) else time.date(Clock.now()) }

// Returns the computer's date, and brings the screen up to it.
pub fn check_the_date() -> ignorable Date {
  @today = local_today()
  @today
}

// A page that's left open overnight mustn't go on showing yesterday. Timers stand still while the
// computer sleeps, so this can be a minute late.
task follow_the_date {
  loop {
    await sleep(1m)
    check_the_date()
  }
}

// Saves a change and offers to undo it, or fails with the reason that it was refused.
pub fn record(change: Change) {
  if @is_unreadable { fail Refusal.unreadable }
  date = check_the_date()
  @saved.change(it => it.record(change, date))
  offer_undo(story.tell(@register, change), @daybook.bookmark())
}

// Records a change for a button, which has no form in which to show a refusal.
pub fn attempt(change: Change) {
  record(change) catch refusal { toasts.show(refusal.message, kind: :error) }
}

action offer_undo(text: Text, bookmark: Bookmark) {
  restart if running

  if await toasts.show_with_button(text, "Undo") { undo(bookmark, text) }
}

// `text` tells the entry at the bookmark.
pub fn undo(bookmark: Bookmark, text: Str) {
  if @is_unreadable { return toasts.show(Refusal.unreadable.message, kind: :error) }
  if @saved.change(it => it.undo(bookmark)) {
    toasts.show("Undone: {text}")
  } else {
    toasts.show(
      "That's no longer the last entry in the daybook, so it wasn't undone.",
      kind: :warning,
    )
  }
}

// The register as it stands. It takes both parts, since the text may be unreadable, and the daybook
// may have changes that couldn't be saved.
pub type Snapshot { text: Text?, daybook: Daybook? }

pub fn snapshot() -> Snapshot {
  @saved.read_again()  // A tab that was frozen hasn't heard of the others' saves.
  Snapshot { text: Storage.get(:unsent, storage_key), daybook: @saved.found }
}

// Returns false, and erases nothing, if the register is no longer the one that was `seen`.
pub fn replace_all(replacement: Daybook, seen: Snapshot) -> Bool {
  if snapshot() != seen { return false }
  offer_undo.stop()
  @saved.set(replacement)
  true
}

// If what's saved can't be read, this gives it untouched, since someone may be able to mend it.
pub fn saved_text() -> Text {
  if @is_unreadable and Storage.get(:unsent, storage_key) is some(text) { return text }
  json.encode(@daybook)
}
