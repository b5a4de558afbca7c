// The player's best result on each day, which the browser keeps.
import json { Json }
import storage
import ./rules/days { Day }
import ./rules/market { Market }

pub data Record { stars: Int, takings: Int }
pub Record is Json

data Records { by_day: Map<Text, Record> = Map() }
Records is Json

const storage_key = "wax-prints.records"

// Its value includes any results that couldn't be saved.
live saved = storage.slot(storage_key, Records {}, shows_notice: false)

// The names of the days whose best results those are.
var unsaved: List<Text> = []
pub live has_failed = not @unsaved.is_empty()

pub fn is_unsaved(day: Day) -> Bool { @unsaved.has(day.name) }
pub fn best(day: Day) -> Record? { @saved.value.by_day.get(day.name) }

// The day to greet a returning player with.
pub fn first_unfinished() -> Day {
  Day.all.first_where(day => (best(day)?.stars else 0) < 2) else :night
}

// Saves a day's result, along with any that couldn't be saved before.
pub fn enter(day: Day, market: Market) {
  stars = day.target.map(target => days.stars(market, target)) else 0

  // After a save has failed, the slot no longer follows what other tabs have stored.
  var all = read_stored()
  for name, record in @saved.value.by_day { all.add(name, record) }
  all.add(day.name, Record { stars, takings: market.takings() })
  @saved.set(all)

  stored = read_stored()
  @unsaved = all.by_day.keys().filter(name => stored.by_day.get(name) != all.by_day.get(name))
}

fn read_stored() -> Records {
  json.try_decode<Records>(Storage.get(:local, storage_key) else "") else Records {}
}

fn Records.add(edit self, day: Str, result: Record) {
  edit record = @by_day.get_or_insert(day, result)
  record.stars = max(record.stars, result.stars)
  record.takings = max(record.takings, result.takings)
}
