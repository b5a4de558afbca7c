# Unroll the Wax Prints

This is a puzzle game for the browser. You sell cloth in Lomé, and you bowl your bolts across the
market floor so that each customer sees enough of her favorite print. There are six set days, with
three stars to win on each, and a night market that lasts until your bolts run out.

## Start playing

You need Stet, and Node 22.15 or later. Run this in the project's folder, and open the address that
it prints:

    stet run --watch

A new game opens on Monday. Ama wants to see 4 m² of Saffron Diamonds, and you're holding a 6 m bolt
of it. Leave the aim as it is, and press **Bowl**. The bolt unrolls to the far wall, your takings
rise to 12,000 F, and the news under the floor says:

    Ama bought 6 m for 12,000 F.

For your next throw, pick a bolt, press the floor to aim, and let go. Drag the seller to move her.
The Walk and Aim sliders work too, and `?` lists the keys.

## The rules

### Cloth

- The floor is 8 by 6 m, with a wall on every side, and cloth is 90 cm wide.
- A bolt unrolls into a strip until it runs out or meets a basket. Each wall turns the cloth over.
- Later cloth covers earlier cloth, and customers count only what's uncovered and face up. A roll
  that's left at a basket neither counts nor hides anything.
- Area is counted in spots of 25 cm², and shown rounded down, so 5.4 m² may read 5.3. A throw that's
  within about 0.1 m² of enough can go either way, but a figure never looks like enough when it
  isn't.
- The pile lists the strips, top first. While cloth moves, it gives their areas as if each lay
  whole.

### Sales and stars

- Three customers stand at the stall, and the rest wait in line. Once the bolt has stopped, the
  first at the stall who sees at least what she wants buys. Too much cloth is never wrong.
- She buys one strip of her print: the lowest of which she can see even one spot, unless you've
  offered her another.
- The floor is judged again after each sale, which may uncover enough for the next customer, or
  leave her too little.
- Cloth sells at 2,000 F a meter, by the whole 10 cm that unrolled. The second sale on one throw
  earns 5,000 F more, the third 10,000 F, and so on.
- A day ends when the bolts run out or everybody is served. Each spare bolt then earns 5,000 F.
- Serving at least half of the customers wins one star, serving all wins two, and reaching the day's
  target as well wins three.
- The night market has no stars, and each sale there brings two more bolts. Starting a night over
  keeps its deal, but "Play again", or coming from another day, deals a new one.

### Offers

- You can offer any strip on the floor or any bolt at hand, by its Offer button, which doesn't pick
  a bolt up. `O` offers the bolt that you're holding. A bolt's offer passes to its strip.
- A buyer takes the offered strip of her print if she can see any of it at the moment of her sale.
  If she'd otherwise have taken another, she pays only 1,600 F a meter.
- An offer changes no figure, bonus or target, and makes no sale by itself.
- Each print has one offer at most, so a new one replaces it. It lasts until you withdraw it or its
  strip is sold, and a fresh day has none.
- Offers can't change while a throw plays out, or after the stall has closed.

### Aiming and throwing

- While you aim, a guide shows where the strip would lie, and each customer's forecast shows what
  she'd see before any sale.
- The plan is exactly what the throw then does. It lists each sale in order, outlines and numbers
  its strip, and gives the rise in takings. Just those who would buy get a ✓, at the stall or in
  line.
- After a throw, the guide comes back as soon as you pick up a bolt, walk, aim or press the floor. A
  mouse that only passes over the floor brings it back once the throw has played out.
- You needn't wait for a throw to play out. Aiming hurries nothing, but bowling finishes the earlier
  throw at once, with all its sales, and the day goes just as if you'd waited.
- So the guide, the plan and the forecasts are for the floor as the earlier throw will leave it, and
  skip anybody whom it's about to serve. If it ends the day, there's no guide and nothing bowls.
- A bolt can't be thrown until it's shown at hand, so at night you may have to wait for a sale.
- You can take back your throws one by one, at no cost. Each brings back the offers that it was made
  with.
- Between throws, Nana Benz gives a free hint, which takes over your aim when it arrives, even
  during a press. She advises for your offers as they stand, and changing one puts her advice away.

### Presses and keys

- One press throws one bolt at most. Holding a key down makes only one throw, take-back or offer.
- Nothing bowls in a throw's first 0.4 seconds, unless you take it back or start a day. Letting go
  is the moment that counts, and a refused press isn't saved up. The results go by when a press
  begins, and ignore any that begins in that time.
- The second half of a double press does nothing if, since the first, the results have opened, or a
  question, the results, the help or the list of days has closed. A second half is a click or tap
  within 30 pixels, or the same Enter or Space again, that begins within 0.4 seconds. No other press
  counts as one.
- Escape calls off a press on the floor. A second finger, a take-back or the help doesn't, so a
  pinch bowls.
- The arrow keys aim and bowl, unless the focus is on a slider or on something that scrolls. The
  pile's list keeps only the up arrow.

### What the browser keeps

- A day that's under way is kept, with its offers, from the moment that each throw is let go. The
  page reopens on it with every sale made, and the throws can still be taken back. The seller stands
  where she made the last of them.
- If no day is kept, the page opens on the first that has fewer than two stars. A kept day that
  can't be read, or couldn't have been played, is ignored whole.
- Nothing is kept before a day's first throw, not even an offer, or once it has ended, been packed
  up or had every throw taken back. Taking back its final throw keeps it again.
- Changing the day or starting over asks "Pack up the stall?" if that would lose throws. The
  question stays up until it's answered, even if the day ends.
- One day is kept for all tabs. The last tab to throw, take back, or change an offer on or pack up a
  day that's under way decides it, without warning. No open tab's game changes.
- Each day's best result is kept apart from that, from the moment of the throw that ends the day.
  The browser also remembers whether the sound is on.
- If a day can't be saved, its older copy is removed, since that would give bolts back. The next
  save that works keeps it whole.
- An ended day gives up its room to its result. If that still can't be saved, the results say so,
  unless it's no better than the saved best. It counts until the page is closed, and is tried again
  whenever a day ends. Earlier results stay as they were.
- The browser asks before you leave only while a day or a result is unsaved. A browser that's killed
  outright can lose its last minute of saves.

### The window

- Until the stall closes, nothing that happens in the game moves the floor, the bolts at hand or
  Bowl, in any window from 320 pixels wide up. News or a plan that's too long scrolls in its place.
- An upright window from 360 by 550 pixels up, or a sideways phone, shows all that a throw needs:
  the floor, at least 280 pixels wide, the customers' figures, the bolts at hand, Bowl and the
  plan's total.
- On a phone, that total is under the takings, and the pile and the plan's list are below Bowl. So
  are the news and the line, if it's upright and at most 752 pixels high.
- A window that's at least 560 pixels wide and at most 512 high counts as a sideways phone. It
  leaves out the title and the names of the customers' prints, and the floor stays in view as the
  stall scrolls.
- The day's name is whole from 360 pixels wide up. Below that, it may be cut short inside its
  picker.

## What's proved, and what's only tested

`stet prove` proves these for every input, so long as the code finishes without a panic:

- Cloth lies in the order it was thrown, and where a strip crosses itself, the part with the most
  folds shows. No strip exceeds its bolt, and one is shorter only if it ends at the nearest basket
  in its way.
- Customers count just the spots where their print is on top and face up, and the forecast is the
  count when the bolt stops.
- The right customer buys, and nobody who sees enough is left at the stall when a throw's sales are
  over. A sale removes exactly the right strip, and reveals what was beneath it.
- An offer stays with its cloth, changes nothing else by being made, and brings a discount just when
  the buyer passes over a lower strip for it.
- The plan has the same sales and the same rise in takings as its throw.
- Prices, bonuses, takings and stars are as the rules say, and no sale loses or reorders a bolt.
- If a kept day reopens, it's just what its saved throws and offers give, and it hasn't ended.

Everything else is only tested, by `stet test`:

- A throw and a sale are each proved, but not that a whole turn is made of just those, with your aim
  and your offers. Random days are compared with a plain model, rules/trade.tests. The plan, a kept
  day and a throw that you don't wait for all rely on this.
- Which spots a strip covers, how it folds and where it meets a basket are compared with another
  plain model, rules/model.tests, through four folds.
- The count of spots is within 0.05 m² of the true area for every flat strip that's alone. It's
  within 0.15 m² on a sample of folded strips and piles, though a deep pile can be further out.
- The page's tests read back the drawing, the plan and the figures, and play whole days with and
  without waiting. After each event, they check that a throw that's over has made every sale that's
  due, and that the bolts shown at hand are those that the next throw is made from.
- They also cover the hints, when offers can change, presses and keys, saving with two tabs or full
  storage, and the layouts in dozens of windows. Each set day has a game that wins three stars.

It isn't proved that nothing panics, and no test looks at pixels or listens to the sounds. Stet's
pages are experimental. The game has been tried only in Chromium, and touch has only been emulated.

## Working on the code

Some tests need Chromium, and the whole run takes about ten minutes. `stet release` writes the site
to site/dist. These are in site/src:

| File | What it does |
|-|-|
| rules/ | It has the geometry, the market, the days and the hint's search, with all the proofs. |
| game.stet | It holds the day, and makes each move on it at once. |
| playback.stet, motion.stet | They show a throw and its sales over time, a little behind the game. |
| aiming.stet, forecast.stet, hint.stet | They hold the next throw, what would come of it, and Nana Benz's advice. |
| kept.stet, records.stet | They save the day that's under way, and the best results. |
| prints/ | It generates each print from a seed. |
| stage/, stall/, frame/ | They draw the floor, the stall beside it, and the page round both. |
| ../layouts.css, app.css | The first names each layout and its windows, and the second sizes the page in each. |
| playing.tests, rules/solutions.tests | They have the steps and the winning games that other tests share. |

A kept day is only its deal, its throws and its offers. So if you change a day's stock, the night's
deal or the rules, change the key in kept.stet too.

The page uses Stet's look, icons, dialog, menus, tooltips and shortcuts. It leaves out these parts:

- Toasts would cover the controls after most throws.
- Tabs for the days would take the arrow keys, which are for aiming.
- extra/undo can't list its steps, and they are what's saved of a day.
- extra/data_table suits none of the lists, which are short and whose order is their meaning.
