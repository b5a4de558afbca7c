fn entries(throws: [(Int, Int, Int)]) -> List<Entry> {
  throws.map(((slot, stand, angle)) => Entry { slot, stand: F64(stand), angle: F64(angle) })
}

fn friday_with(entry: Entry) -> Diary {
  Diary { day: :friday, seed: 8, throws: entries([(0, 350, 48)]) + [entry] }
}

// Writes the day down as the page does, and reads it again.
fn read_back(progress: Progress) -> Progress? {
  text = json.encode(Diary(progress.day, progress.seed, progress.history))
  json.decode<Diary>(text).replay()
}

type Slot = Int where 0 <= it < 3
type Deal = Int where 0 <= it < 1_000_000

// A pointer can ask for any aim, and these go a little past each limit.
type Millimeters = Int where 0 <= it <= 8000
type TenthsOfDegree = Int where -900 <= it <= 900

test "after any throws, a day reads back as it was, until it ends" (
  day: Day,
  deal: Deal,
  throws: List<(Slot, Millimeters, TenthsOfDegree)>,
) {
  seed = day.seed else deal
  var progress = Progress { day, seed, history: [], market: day.open(seed) }
  for (wanted, stand, angle) in throws {
    if progress.market.is_over() { break }
    slot = min(wanted, progress.market.at_hand().size - 1)
    aim = Aim(F64(stand) / 10.0, F64(angle) / 10.0)
    progress.history.push(Turn { market: progress.market, slot, aim })
    progress.market.play(slot, aim)
  }

  is_under_way = not throws.is_empty() and not progress.market.is_over()
  expect read_back(progress) == if is_under_way { some(progress) } else { none }
}

test "every aim that she can take reads back, even one that rounds to minus zero" {
  for step in -1700..=1700 {
    aim = Aim(F64(step + 1700) / 4.0, F64(step) / 20.0)
    entry = Entry { slot: 0, stand: aim.stand, angle: aim.angle }
    read = json.decode<Entry>(json.encode(entry))
    expect Aim(read.stand, read.angle) == aim
  }

  (market, aim) = (Day.friday.open(8), Aim(400.0, -0.1))
  history: List<Turn> = [Turn { market, slot: 0, aim }]
  progress = Progress { day: :friday, seed: 8, history, market: market.after(0, aim) }
  expect read_back(progress) == progress
}

test "one throw that couldn't have been made spoils the whole day" {
  sound = Entry { slot: 2, stand: 750.0, angle: -79.5 }
  expect friday_with(sound).replay()?.history.size == 2
  spoiled = each(
    Entry { ..sound, slot: 3 },
    Entry { ..sound, slot: -1 },
    Entry { ..sound, stand: 751.0 },
    Entry { ..sound, stand: 49.0 },
    Entry { ..sound, stand: 400.5 },
    Entry { ..sound, stand: (-1.0).sqrt() },
    Entry { ..sound, angle: 80.5 },
    Entry { ..sound, angle: -80.5 },
    Entry { ..sound, angle: 10.25 },
  )
  expect friday_with(spoiled).replay() is none
}

test "a bolt can't be thrown from a place at hand that has emptied" {
  wasted = entries([(0, 715, 0); 5])
  (slot, is_at_hand) = each((1, true), (2, false))
  diary = Diary { day: :monday, seed: 9, throws: wasted + entries([(slot, 715, 0)]) }
  expect (diary.replay() is not none) == is_at_hand
}

test "a day that hasn't begun, has ended, or goes on past its end isn't under way" {
  // The fifth throw serves the last customer, and leaves two bolts.
  throws =
    entries([(1, 350, -60), (1, 450, 30), (2, 50, 18), (0, 350, 30), (0, 350, 12), (0, 400, 0)])
  made = each(0..=6)
  diary = Diary { day: :monday, seed: 9, throws: throws[..made] }
  expect (diary.replay() is not none) == (1 <= made <= 4)
}

test "a set day has only its own deal, and a night only one that could be dealt" {
  (day, seed, is_possible) = each(
    (Day.friday, 8, true),
    (Day.friday, 9, false),
    (Day.night, 0, true),
    (Day.night, 999_999, true),
    (Day.night, -1, false),
    (Day.night, 1_000_000, false),
  )
  expect (Diary { day, seed, throws: entries([(0, 400, 0)]) }.replay() is not none) == is_possible
}

test "whatever a diary holds, it's ignored or else read back exactly" (
  day: Day,
  throws: List<Entry>,
) {
  diary = Diary { day, seed: day.seed else 0, throws }
  progress = diary.replay()
  expect progress is none or progress.map(it => Diary(it.day, it.seed, it.history)) == diary
}
