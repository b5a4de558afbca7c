// The one day under way that the browser keeps. It's read only as the page opens, and is always
// replaced whole, so that no tab changes another's game or mixes their throws.
import json
import ./records { Record }
import ./rules/diary { Diary, Progress }

const storage_key = "wax-prints.day"

// The day that was under way as the page opened, if there was one.
pub var reopened = reopen()

// Whether this tab's latest throws or offers couldn't be saved.
pub var has_failed = false

fn reopen() -> Progress? {
  text = try Storage.get(:local, storage_key)
  (try json.try_decode<Diary>(text)).replay()
}

// Decides what's kept after any move. There's a result if the move has ended the day.
pub fn update(diary: Diary, result: Record?, had_throws_to_lose: Bool) {
  if result is some(record) {
    // If storage is full, the result needs the room that the day has been taking.
    forget()
    records.enter(diary.day, record)
  } else if not diary.throws.is_empty() {
    save(diary)
  } else if had_throws_to_lose {
    // Unless this tab had a day under way, what's kept is another tab's, and is left alone.
    forget()
  }
}

fn save(diary: Diary) {
  @has_failed = not Storage.set(:local, storage_key, json.encode(diary))

  // An older copy would reopen on a day that the player didn't leave, with bolts given back.
  if @has_failed { _ = Storage.set(:local, storage_key, none) }
}

fn forget() {
  _ = Storage.set(:local, storage_key, none)
  @has_failed = false
}
