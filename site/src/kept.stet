// The one day under way that the browser keeps. It's read only as the page opens, and is always
// replaced whole, so that no tab changes another's game or mixes their throws.
import json
import ./records
import ./rules/days { Day }
import ./rules/diary { Diary, Progress, Turn }
import ./rules/market { Market }

const storage_key = "wax-prints.day"

// The day that was under way as the page opened, if there was one.
pub var reopened = reopen()

// Whether this tab's latest throws or offers couldn't be saved.
pub var has_failed = false

fn reopen() -> Progress? {
  text = try Storage.get(:local, storage_key)
  (try json.try_decode<Diary>(text)).replay()
}

// Decides what's kept after any move, given the day as that move has left it.
pub fn update(day: Day, seed: Int, history: [Turn], market: Market, had_throws_to_lose: Bool) {
  if market.is_over() {
    // If storage is full, the result needs the room that the day has been taking.
    forget()
    records.enter(day, market)
  } else if not history.is_empty() {
    save(Diary(day, seed, history, market.offers))
  } else if had_throws_to_lose {
    // Unless this tab had a day under way, what's kept is another tab's, and is left alone.
    forget()
  }
}

fn save(diary: Diary) {
  @has_failed = not Storage.set(:local, storage_key, json.encode(diary))

  // An older copy would reopen on a day that the player didn't leave, with bolts given back.
  if @has_failed { _ = Storage.set(:local, storage_key, none) }
}

fn forget() {
  _ = Storage.set(:local, storage_key, none)
  @has_failed = false
}
