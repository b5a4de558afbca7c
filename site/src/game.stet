// The day that's being played.
import ./prints/print
import ./rules/days { Day }

pub var day = Day.monday
pub var seed = @day.seed else 0
pub var market = @day.open(@seed)

pub live prints = print.generate(@seed)
