// The one day under way that the browser keeps. It's read only as the page opens, and is always
// replaced whole, so that no tab changes another's game or mixes their throws.
import json
import ./rules/days { Day }
import ./rules/diary { Diary, Progress, Turn }
import ./rules/market { Offers }

const storage_key = "wax-prints.day"

// The day that was under way as the page opened, if there was one.
pub var reopened = reopen()

// Whether this tab's latest throws or offers couldn't be saved.
pub var has_failed = false

fn reopen() -> Progress? {
  text = try Storage.get(:local, storage_key)
  (try json.try_decode<Diary>(text)).replay()
}

pub fn save(day: Day, seed: Int, history: [Turn], offers: Offers) {
  if history.is_empty() { return forget() }
  @has_failed = not Storage.set(:local, storage_key, json.encode(Diary(day, seed, history, offers)))

  // An older copy would reopen on a day that the player didn't leave, with bolts given back.
  if @has_failed { _ = Storage.set(:local, storage_key, none) }
}

pub fn forget() {
  _ = Storage.set(:local, storage_key, none)
  @has_failed = false
}
