// Moving between the days of the market week, without losing one by accident.
import router
import widgets/dialog
import widgets/menus
import ../game
import ../kept
import ../records
import ../rules/days { Day }
import ../words { francs }
import ./stars { Stars }

pub view DayPicker() {
  <menus.Select class="day-picker" aria-label="Day">
    view label() { <span class="chosen">{game.day.title}</span> }
    for day in Day.all {
      <menus.Option selected={day == game.day} on.click={ask_to_open(day)}>
        <span class="title">{day.title}</span>
        <Best day={day}/>
      </menus.Option>
    }
  </menus.Select>
}

view Best(day: Day) {
  best = records.best(day)

  if day.target is not none {
    <Stars count={best?.stars else 0}/>
  } else if best is some(record) {
    <small>{francs(record.takings)}</small>
  }
}

action ask_to_open(day: Day) {
  skip if running

  if day != game.day and await may_clear_floor("Go to {day.title}") { game.open(day) }

  // Otherwise the arrow keys would open the list again, instead of aiming.
  await next_draw()
  Window.focus("stage")
}

pub action ask_to_start_over() {
  skip if running

  if await may_clear_floor("Start over") { game.start_over() }
}

task ask_before_leaving {
  run while kept.has_failed or records.has_failed

  await router.ask_before_leaving("Pack up the stall?")
}

fn may_clear_floor(take accept: Text) -> Bool {
  if not game.has_throws_to_lose { return true }
  await dialog.confirm(
    "Pack up the stall?",
    detail: "The throws that you've made today will be lost.",
    accept: accept,
    decline: "Keep playing",
  )
}
