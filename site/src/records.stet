// The player's best result on each day, which the browser keeps.
import json { Json }
import storage
import ./rules/days { Day }
import ./rules/market { Market }

pub data Record { stars: Int, takings: Int }
pub Record is Json

data Records { by_day: Map<Text, Record> = Map() }
Records is Json

const storage_key = "wax-prints.records"

// Just what's in storage, whichever tab put it there.
live saved = storage.slot(storage_key, Records {})

// A slot whose save fails holds on to that value, and stops following storage. So `saved` is only
// read, and this is only written. Unlike `Storage.set`, it sets aside any text that it can't read.
live writer = storage.slot(storage_key, Records {}, shows_notice: false)

// The best results that couldn't be saved. They count until the page is closed.
var unsaved = Records {}

live bests = @saved.value.merged_with(@unsaved)
pub live has_failed = not @unsaved.by_day.is_empty()

pub fn is_unsaved(day: Day) -> Bool { @unsaved.by_day.has(day.name) }
pub fn best(day: Day) -> Record? { @bests.by_day.get(day.name) }

// The day to greet a returning player with.
pub fn first_unfinished() -> Day {
  Day.all.first_where(day => (best(day)?.stars else 0) < 2) else :night
}

// A day has a result once it's over.
pub fn result_of(day: Day, market: Market) -> Record? {
  if not market.is_over() { return none }
  stars = day.target.map(target => days.stars(market, target)) else 0
  Record { stars, takings: market.takings() }
}

// Saves a day's result, along with any that couldn't be saved before.
pub fn enter(day: Day, result: Record) {
  var results = copy @bests
  results.add(day.name, result)
  save(results)
}

fn save(results: Records) {
  all = read_saved().merged_with(results)
  @writer.set(all)

  // A failed write loses only those results that are better than the saved ones.
  @unsaved = all.missing_from(read_saved())
}

// The slot may not have heard of the very latest write yet.
fn read_saved() -> Records {
  @saved.read_again()
  @saved.value
}

// A day's best stars and its best takings may come from different games.
fn Records.add(edit self, day: Str, result: Record) {
  edit record = @by_day.get_or_insert(day, result)
  record.stars = max(record.stars, result.stars)
  record.takings = max(record.takings, result.takings)
}

fn Records.merged_with(self, other: Records) -> Records {
  var merged = copy self
  for day, record in other.by_day { merged.add(day, record) }
  merged
}

fn Records.missing_from(self, other: Records) -> Records {
  Records { by_day: @by_day.filter((day, record) => other.by_day.get(day) != record) }
}
