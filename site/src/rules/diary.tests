import ./market { Lot }
import ./solutions { Throw, mondays_win }

fn entries(throws: [Throw]) -> List<Entry> {
  throws.map(((slot, stand, angle)) => Entry { slot, stand: F64(stand), angle: F64(angle) })
}

fn friday_with(entry: Entry) -> Diary {
  Diary { day: :friday, seed: 8, throws: entries([(0, 350, 48)]) + [entry] }
}

// Writes the day down as the page does, and reads it again.
fn read_back(progress: Progress) -> Progress? {
  text = json.encode(Diary(progress.day, progress.seed, progress.history, progress.market.offers))
  json.decode<Diary>(text).replay()
}

type Slot = Int where 0 <= it < 3
type Deal = Int where 0 <= it < 1_000_000

// A pointer can ask for any aim, and these go a little past each limit.
type Millimeters = Int where 0 <= it <= 8000
type TenthsOfDegree = Int where -900 <= it <= 900

// Offers or withdraws one of the strips or bolts that can be, if a number is given to choose it by.
fn toggle_any(edit market: Market, choice: u8?) {
  lots = market.pile.layers.map(layer => Lot.strip(layer.throw))
    + List.filled_by(market.at_hand().size, slot => Lot.bolt(slot))
  if choice is some(number) and not market.is_over() {
    market.toggle_offer(lots[Int(number) % lots.size])
  }
}

test "after any throws and offers, a day reads back as it was, until it ends" (
  day: Day,
  deal: Deal,
  throws: List<(Slot, Millimeters, TenthsOfDegree, u8?)>,
  first_offer: u8?,
) {
  seed = day.seed else deal
  var progress = Progress { day, seed, history: [], market: day.open(seed) }
  toggle_any(edit progress.market, first_offer)
  for (wanted, stand, angle, offer) in throws {
    if progress.market.is_over() { break }
    slot = min(wanted, progress.market.at_hand().size - 1)
    aim = Aim(F64(stand) / 10.0, F64(angle) / 10.0)
    progress.history.push(Turn { market: progress.market, slot, aim })
    progress.market.play(slot, aim)
    toggle_any(edit progress.market, offer)
  }

  is_under_way = not throws.is_empty() and not progress.market.is_over()
  expect read_back(progress) == if is_under_way { some(progress) } else { none }
}

test "every aim that she can take reads back, even one that rounds to minus zero" {
  for step in -1700..=1700 {
    aim = Aim(F64(step + 1700) / 4.0, F64(step) / 20.0)
    entry = Entry { slot: 0, stand: aim.stand, angle: aim.angle }
    read = json.decode<Entry>(json.encode(entry))
    expect Aim(read.stand, read.angle) == aim
  }

  (market, aim) = (Day.friday.open(8), Aim(400.0, -0.1))
  history: List<Turn> = [Turn { market, slot: 0, aim }]
  progress = Progress { day: :friday, seed: 8, history, market: market.after(0, aim) }
  expect read_back(progress) == progress
}

test "one throw that couldn't have been made spoils the whole day" {
  sound = Entry { slot: 2, stand: 750.0, angle: -79.5 }
  expect friday_with(sound).replay()?.history.size == 2
  spoiled = each(
    Entry { ..sound, slot: 3 },
    Entry { ..sound, slot: -1 },
    Entry { ..sound, stand: 751.0 },
    Entry { ..sound, stand: 49.0 },
    Entry { ..sound, stand: 400.5 },
    Entry { ..sound, stand: (-1.0).sqrt() },
    Entry { ..sound, angle: 80.5 },
    Entry { ..sound, angle: -80.5 },
    Entry { ..sound, angle: 10.25 },
  )
  expect friday_with(spoiled).replay() is none
}

test "one offer that couldn't have been made spoils the whole day, before a throw or after it" {
  // Friday's first throw has been sold. Prints 1, 2 and 3 are then at hand, and another 1 is next.
  (print, lot, is_possible_before, is_possible_after) = each(
    (1, Lot.bolt(0), true, false),
    (1, Lot.strip(1), false, true),
    (1, Lot.bolt(2), false, true),
    (1, Lot.bolt(3), false, false),
    (1, Lot.bolt(-1), false, false),
    (0, Lot.strip(0), false, false),
    (0, Lot.strip(1), false, false),
  )
  var offers = no_offers
  offers[print] = lot
  entry = Entry { slot: 0, stand: 350.0, angle: 48.0 }
  expect (friday_with(Entry { ..entry, offers }).replay() is not none) == is_possible_before
  expect (Diary { ..friday_with(entry), offers }.replay() is not none) == is_possible_after
}

test "a day that was written before there were offers has none" {
  text = `{"day":"friday","seed":8,"throws":[{"slot":0,"stand":350,"angle":48}]}`
  progress = json.decode<Diary>(text).replay() else panic("it could have been played")
  expect progress.market.offers == no_offers and progress.market.takings() == 32_000
}

test "a bolt can't be thrown from a place at hand that has emptied" {
  wasted = entries([(0, 715, 0); 5])
  (slot, is_at_hand) = each((1, true), (2, false))
  diary = Diary { day: :monday, seed: 9, throws: wasted + entries([(slot, 715, 0)]) }
  expect (diary.replay() is not none) == is_at_hand
}

test "a day that hasn't begun, has ended, or goes on past its end isn't under way" {
  // The fifth throw serves the last customer, and leaves two bolts.
  throws = entries(mondays_win + [(0, 400, 0)])
  made = each(0..=6)
  diary = Diary { day: :monday, seed: 9, throws: throws[..made] }
  expect (diary.replay() is not none) == (1 <= made <= 4)
}

test "a set day has only its own deal, and a night only one that could be dealt" {
  (day, seed, is_possible) = each(
    (Day.friday, 8, true),
    (Day.friday, 9, false),
    (Day.night, 0, true),
    (Day.night, 999_999, true),
    (Day.night, -1, false),
    (Day.night, 1_000_000, false),
  )
  expect (Diary { day, seed, throws: entries([(0, 400, 0)]) }.replay() is not none) == is_possible
}

test "whatever a diary holds, it's ignored or else read back exactly" (
  day: Day,
  throws: List<Entry>,
) {
  diary = Diary { day, seed: day.seed else 0, throws }
  progress = diary.replay()
  expect progress is none
    or progress.map(it => Diary(it.day, it.seed, it.history, it.market.offers)) == diary
}
