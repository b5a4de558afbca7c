// The one day under way that the browser keeps. It's read only as the page opens, and is always
// replaced whole, so that no tab changes another's game or mixes their throws.
import json
import ./rules/days { Day }
import ./rules/diary { Diary, Progress, Turn }

const storage_key = "wax-prints.day"

pub fn reopen() -> Progress? {
  text = try Storage.get(:local, storage_key)
  (try json.try_decode<Diary>(text)).replay()
}

pub fn save(day: Day, seed: Int, history: [Turn]) {
  if history.is_empty() { return forget() }
  _ = Storage.set(:local, storage_key, json.encode(Diary(day, seed, history)))
}

pub fn forget() { _ = Storage.set(:local, storage_key, none) }
