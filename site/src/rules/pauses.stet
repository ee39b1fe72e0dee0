// The days on which a reader sits out whatever is mailed.
import json { Json }
import time { Date }
import ./refusal { Refusal }

// A pause includes both of its days. Without `until`, it lasts until the reader resumes.
pub data Pause { from: Date, until: Date? }
pub Pause is Json

pub fn Pause.is_over(self, date: Date) -> Bool { @until is some(last) and last < date }

pub fn Pause.covers(self, date: Date) -> Bool {
  claim result == (@from <= date <= (@until else date))

  @from <= date and not @is_over(date)
}

pub fn Pause.overlaps(self, other: Pause) -> Bool {
  claim result == any date: Date { @covers(date) and other.covers(date) }

  first = max(@from, other.from)
  @covers(first) and other.covers(first)
}

pub fn Pause.check(self) {
  if @is_over(@from) { fail Refusal.pause_backwards }
}

// A pause as it was entered. If it has been ended or replaced, it doesn't count from that day on.
data PauseNote { pause: Pause, ended_on: Date? = none }

fn PauseNote.covers(self, date: Date) -> Bool {
  @pause.covers(date) and not (@ended_on is some(day) and day <= date)
}

fn PauseNote.ended_by(self, date: Date) -> PauseNote {
  PauseNote { pause: @pause, ended_on: min(@ended_on else date, date) }
}

// All of a reader's pauses. Past ones are kept, since an issue can be closed after it went out.
pub type Pauses { notes: List<PauseNote> = [] }

pub fn Pauses.new() -> Pauses { Pauses {} }

pub fn Pauses.covers(self, date: Date) -> Bool { @notes.any(note => note.covers(date)) }

// The latest pause, if it's running on this date or is still to come.
pub fn Pauses.latest_from(self, date: Date) -> Pause? {
  latest = try @notes.last()
  if latest.ended_on is not none or latest.pause.is_over(date) { none } else { latest.pause }
}

// Whether a day is paused once this pause has been added. It's the only one from today on. The days
// that have passed stay as they were, unless it's dated back over them, or over an earlier day of
// the pause that they belong to.
pub spec fn Pauses.covers_with(self, pause: Pause, today: Date, date: Date) -> Bool {
  if pause.from <= date <= (pause.until else date) { return true }
  if date >= today { return false }
  if date < pause.from { return @covers(date) }
  @notes.any(note => note.covers(date) and not note.pause.overlaps(pause))
}

pub fn Pauses.add(edit self, pause: Pause, today: Date) {
  claim if fails { identical(self, old self) }
  claim if succeeds {
    every date: Date { @covers(date) == (old self).covers_with(pause, today, date) }
  }

  // No new pause reaches past a day on which the reader was back, to cancel their days away since.
  claim if succeeds and pause.until is some(last) {
    every back: Date {
      every away: Date {
        if last <= back < away < today and not (old self).covers(back) {
          @covers(away) == (old self).covers(away)
        }
      }
    }
  }

  pause.check()
  @notes = @notes.map(
    note => note.ended_by(if note.pause.overlaps(pause) { min(pause.from, today) } else { today })
  )
  @notes.push(PauseNote { pause })
}

// The reader is back on this day, and the days before it stay as they were.
pub fn Pauses.end(edit self, back: Date) {
  claim every date: Date { @covers(date) == (date < back and (old self).covers(date)) }

  @notes = @notes.map(note => note.ended_by(back))
}
