// The player's best result on each day, which the browser keeps.
import json { Json }
import storage
import ./rules/days { Day }
import ./rules/market { Market }

pub data Record { stars: Int, takings: Int }
pub Record is Json

data Records { by_day: Map<Text, Record> = Map() }
Records is Json

live saved = storage.slot("wax-prints.records", Records {})

pub fn best(day: Day) -> Record? { @saved.value.by_day.get(day.name) }

// The day to greet a returning player with.
pub fn first_unfinished() -> Day {
  Day.all.first_where(day => (best(day)?.stars else 0) < 2) else :night
}

pub fn enter(day: Day, market: Market) {
  stars = day.target.map(target => days.stars(market, target)) else 0
  takings = market.takings()
  @saved.change(it => {
    edit record = it.by_day.get_or_insert(day.name, Record { stars, takings })
    record.stars = max(record.stars, stars)
    record.takings = max(record.takings, takings)
  })
}
