// What's saved is the list of changes, and the register is rebuilt from it. So a backup can't hold
// a register that breaks the rules, and any number of changes can be undone, even after a reload.
import json { Json }
import time { Date }
import ./change { Change }
import ./register { Register }

pub data Entry { date: Date, change: Change }
pub Entry is Json

pub type Daybook {
  pub readonly entries: List<Entry> = [],
  pub readonly register: Register = Register(),
  pub readonly is_sample: Bool,
}

pub fn Daybook.new(is_sample: Bool = false) -> Daybook { Daybook { is_sample } }

pub fn Daybook.record(edit self, change: Change, today: Date) {
  @register.apply(change, today)
  @entries.push(Entry { date: today, change })
}

// Remembers where a daybook ended, to tell later whether it has been added to or rewound.
pub type Bookmark { size: Size, last: Entry? }

pub fn Daybook.bookmark(self) -> Bookmark {
  Bookmark { size: @entries.size, last: @entries.last() }
}

pub fn Daybook.still_has(self, bookmark: Bookmark) -> Bool {
  bookmark.size <= @entries.size and @entries[..bookmark.size].last() == bookmark.last
}

// Undoes the entry at the bookmark. Returns false if that's no longer the last one.
pub fn Daybook.undo(edit self, bookmark: Bookmark) -> Bool {
  if @entries.is_empty() or bookmark != @bookmark() { return false }
  self = replay(@entries[..@entries.size - 1], @is_sample) else panic("these were accepted before")
  true
}

fn replay(entries: [Entry], is_sample: Bool) -> Daybook? {
  var daybook = Daybook(is_sample: is_sample)
  for entry in entries {
    daybook.record(entry.change, entry.date) catch _ { return none }
  }

  daybook
}

pub data SavedDaybook { entries: List<Entry>, is_sample: Bool }
pub SavedDaybook is Json

pub Daybook is StandIn {
  fn stand_in(self) -> SavedDaybook { SavedDaybook { entries: @entries, is_sample: @is_sample } }

  fn from_stand_in(take saved: SavedDaybook) -> Daybook? { replay(saved.entries, saved.is_sample) }
}
