# Unroll the Wax Prints

You sell cloth in Lomé. Bowl your bolts across the market floor so that each customer sees enough of
her favorite print. Later cloth covers earlier cloth, a wall folds it onto its back, and a basket
stops it. There are six set days, with three stars to win on each, and a night market that's dealt
afresh and lasts until your bolts run out. Every print is generated from a seed.

Pick a bolt, press the floor to aim, and let go to bowl. Drag the seller to move her. While you aim,
each customer's bar shows what the throw would change, and the plan shows what it would sell. Offer a
bolt, or a strip from the pile's list, to have a say in which strip goes. The sliders and the
keyboard work too: press `?` for the keys. You needn't wait for one throw to end before the next. You
can take back any throw, or ask Nana Benz for a hint.

It's written in Stet, whose pages are experimental, and it has been tried only in Chromium.

    stet run --watch    # serves the page, and prints its address (needs Node 22.15 or later)
    stet test           # some tests need Chromium
    stet prove
    stet release        # writes the site to site/dist

## Rules that the owner has settled

- **Too much cloth is never wrong.** "The right amount" means at least what she wants.
- **The first satisfied customer of the three at the stall buys first.** The floor is judged once the
  bolt has stopped, and again after each sale. So if two want the same print, the first may leave too
  little for the second, whose forecast then has a full bar but no ✓.
- **A repeated Enter or Space is the second half of a double press,** if it comes within 0.4 seconds
  of one that closed something. Any other key works at once.
- **The day's name is whole, and clear of the picker's arrow,** in any window from 360 pixels wide up.
  In a narrower one it may be cut short, inside the picker.
- **A sliver is enough to pick the strip that's sold.** It's the offered strip of her print if the
  customer can see any of it, face up, at the moment of her sale. Otherwise it's the lowest one that
  she can see any of, and the offer stays. One spot, 25 cm², will do, so she may buy a strip that
  the player had taken to be buried.
- **Any strip on the floor, or any bolt at hand, can be offered.** A bolt's offer passes to its strip.
  - Each print has one offer at most, so a new one replaces it. It lasts until it's withdrawn or its
    strip is sold. None can change while a throw plays out, or after closing.
  - A buyer who's talked into another strip pays 1,600 F a meter, by the whole 10 cm. If she'd have
    taken that strip anyway, she pays the full price.
  - An offer changes no figure, bonus or target, and makes no sale by itself.
  - Taking back a throw restores the offers as they were when it was let go. A fresh day has none.
  - Nana Benz advises for the offers as they stand, and never changes them.
  - An offer that's made before the day's first throw isn't kept. The day isn't under way yet, so a
    reload loses the offer, and another tab's kept day is left alone.
- **She needn't wait for a throw to play out.** Meanwhile she can pick up a bolt, walk, aim and bowl,
  and the new bolt leaves her hands at once. A player who waits sees all of the throw.
  - One press throws one bolt at most. Nothing bowls in a throw's first 0.4 seconds, and such a
    press isn't saved up. Nothing bowls with no bolt left.
  - Letting go is the moment that counts for those 0.4 seconds, on Bowl as on the floor. So a press
    that begins in them and ends after them bowls.
  - At night, a bolt can't be thrown until it's shown at hand. So after her last bolt, she waits for
    that throw's first sale.
  - The guide comes back as soon as she picks up a bolt, moves a slider, presses an aiming or walking
    key, or presses the floor. A mouse that only passes over the floor brings it back once the throw
    has played out. Aiming alone hurries and stops nothing.
  - Each throw is taken back by itself. Offers and Nana Benz wait until no throw is playing out.
- **The second half of a quick double press never throws a bolt or clears a day.**
  - A key, click or tap that begins in a throw's first 0.4 seconds chooses nothing in the results,
    and doesn't close them.
  - When a click or tap closes a question, the results, the help or the list of days, a second one
    does nothing if it begins within 0.4 seconds and 30 pixels. A key, or a press elsewhere, works
    at once.
- **Nana Benz's advice takes over the aim when it arrives,** even during a press.
- **A second finger, a take-back or the help doesn't call off a press.** So a pinch on the floor
  bowls.
- **"Pack up the stall?" stays up until it's answered,** even if the day ends.
- **The controls keep still.** Until the stall closes, no throw, sale, aim or news moves the floor,
  the row of bolts at hand or Bowl, in any window from 320 pixels wide up.
- **Any upright window from 360 by 550 pixels up shows all that a throw needs,** without scrolling:
  the floor, at least 280 pixels wide, the customers' figures, the bolts at hand, Bowl and the plan's
  total.
- **The plan is exactly what the throw then does.** Whenever the guide is drawn, it lists each sale
  in order, outlines and numbers its strip, and gives the rise in takings, spare bolts included.
  Just those who would buy get a ✓, at the stall or in line. The figures are from before any sale.
- **Area is counted by spots, and shown rounded down.** So a strip of 5.4 m² may read 5.3, and a
  throw that's within about 0.1 m² of what she wants can go either way, or a little more in a deep
  pile. The forecast shows which, and a figure never looks like enough when the count isn't.
- **A roll that's left at a basket neither counts nor hides cloth.** It's drawn over up to about
  0.2 m² of its own strip, which still counts.
- **A day that's under way is kept,** from the moment that each throw is let go. The page reopens on
  it, with every throw and sale finished, and the throws can still be taken back one by one.
  - One day is kept at most, with its offers. Only a throw, taking one back, or changing an offer on
    or packing up a day that's under way changes it. The last tab to do one of those decides it,
    whole and without warning, even by a take-back. No open tab's game changes.
  - If a save fails, the day's older copy is removed, since reopening on it would give bolts back.
    The next save that works keeps the whole day again.
  - A day that was kept before there were offers reopens with none.
  - Nothing is kept once the day ends, is packed up, or has every throw taken back. Taking back a
    day's last throw keeps it again. A day earns no star or best result until it ends.
  - Changing the day and starting over ask first. The browser asks before you leave only if the day
    or a result couldn't be saved.
  - A kept day that can't be read, or couldn't have been played, is ignored whole. The best results
    are saved apart from it.
  - The aim isn't kept: the seller stands where she made the last throw that's kept. A browser that
    is killed outright, unlike a tab that's closed, can lose its last minute of saves.
- **A result is either kept, or she's told that it wasn't.** The ended day gives up its room in
  storage first. If the result still can't be saved, the results say so, and the browser asks before
  she leaves. Earlier results stay as they were.

## The rules, and what's proved

The rules are in site/src/rules. A turn is one throw and all the sales that follow it. These are
proved, so long as the code finishes without a panic:

- **Cloth lies in the order it was thrown.** A throw uses up one bolt and puts its strip on top.
  Where a strip crosses itself, the part with the most folds shows, face up if that number is even.
- **No strip's length exceeds its bolt's.** It's shorter only if a basket is in its way, and then it
  ends at the nearest one.
- **Customers judge only uncovered, face-up area.** Area is a count of 19,200 spots on the floor,
  and a spot counts for a print exactly when the top cloth there has that print and is face up.
- **The forecast comes true.** Its area for each print is the one in view when the bolt stops,
  before any sale.
- **The first at the stall who sees enough buys,** and only she leaves. When a turn ends, nobody
  who sees enough is still waiting at the stall.
- **A sale removes exactly one strip,** which has her print and which she can see, whatever is on
  offer. It's the offered one if she can see that, and otherwise the lowest. The others lie as they
  did, and face-up cloth beneath it counts again wherever no other strip covers it.
- **She gets a discount just when she passes over a lower strip for the offered one.** So a throw
  that's made with no offers sells at the full price, and leaves none.
- **An offer stays with its cloth.** It's always a strip on the floor or a bolt at hand, one at most
  for each print. A throw passes a bolt's offer to its strip, and a sale ends only the sold strip's.
  Making or withdrawing one changes nothing in the market but that print's offer.
- **The plan has just the sales that its turn makes:** the same buyers, strips, order and money. Its
  total is the rise in takings, which is those sales and the bonus for any spare bolts.
- **The stock and the money add up.** A sale's price and bonus, the takings and the stars are as
  listed below. A sale brings two more bolts while the storeroom has them, and only the night market
  has a storeroom. No bolt is lost in a sale, or changes its place at hand.
- **If a kept day reopens, it's just what its saved turns give,** played in order from the day's
  opening, and it hasn't ended. Each throw has used a bolt that was at hand, there's one sale for
  each customer who has left, and nothing was offered that wasn't on the floor or at hand.

The proofs leave out how a turn is put together, the geometry and the page. These are only tested:

- **That a turn follows your aim and your offers.** A throw and a sale are each proved, but not that
  a turn is made of just those. Random days are compared with a plain model, rules/trade.tests. The
  plan, a kept day and a throw that you don't wait for all rely on this. The owner has settled that
  tests are enough here.
- **Where cloth goes:** which spots each part of a strip covers, how many folds it has, that the
  folded shape holds just as much cloth as unrolled, and where a roll touches a basket. Sides and
  baskets are compared with a plain model, rules/model.tests, through four folds.
- **How close a count of spots is to the true area.** A flat strip that's alone is within 0.05 m²,
  which is tried for every stand, angle and length. A folded one, and each print in a pile, is
  within 0.15 m² on the sample that's tested. That isn't a limit for piles, since each edge in view
  adds an error of its own. The count can be over as well as under.
- **That the page draws what customers count.** For a few throws, the cloth and the guide are read
  back and compared with the model at every spot. Chromium is asked what lies at some 60 points, on
  the floor and beyond a wall.
- **That the page shows the plan, and then does it.** It makes a turn's sales one at a time, and
  they're compared with the plan through two whole days of offers. Outlines are read back at every
  spot.
- **That bowling without waiting changes only what's shown.** Two whole days are played with and
  without waiting, and their plans, ends and take-backs are compared. A chain of sales is watched in
  two tabs, one of them aiming, and goes at the same pace in both.
- **That one press throws one bolt at most,** by the button, a tap or a key, just either side of 0.4
  seconds, and with a key held down.
- **That the second half of a double press does nothing.** Each way out of the results is tried
  either side of 0.4 seconds. A second click or tap is tried after a question, the list, the help or
  the results close, and a second key after the last two. Touch is emulated, and hasn't been tried
  on a real phone.
- **What brings the guide back during a throw,** and that a passing mouse doesn't.
- **That a ✓ means a sale.** It's tried at just enough, at one spot less, with two customers who
  want one print, with each bolt at hand, in line, and where her figure falls or stays.
- **When offers can change, and which come back** with a throw that's taken back, or a fresh day.
- **That the set days pay what they did before there were offers,** on one winning game of each.
- **That the day you left is the one that's kept:** writing it down, accepting every day that could
  be played and refusing impossible deals, when it's saved or forgotten, two tabs, and full storage.
- **That a result is kept or warned of,** with Chromium's storage filled to its limit, and with every
  write refused, whatever she does next and whether or not another tab saves.
- **That a phone shows all that a throw needs,** in six sideways windows from 568 by 320 up, and some
  50 upright ones from 360 by 550 up.
- **That the controls keep still,** in 33 windows with the longest takings and with no bolt at hand,
  and in six through a whole day, scrolled down with the pile open.
- **That the page makes every sale that's due,** and that the bolts shown at hand are those that the
  next throw is made from. Each is a `tested claim`, checked after each event in the page's tests.
- **The rest:** a bolt's thinning and speeding up, the areas shown while cloth is moving, that three
  stars can be won on each set day, when a day ends, the prints, the hints, the pile's list,
  the controls and the saved results.

No test looks at pixels or listens to the sounds. It isn't proved that nothing panics. An index, a
sum or a `require` that the compiler can't settle, such as that the bolt to throw is at hand, is
checked at run time.

## Other rules that a player will notice

- The floor is 8 by 6 m, with a wall on every side, and cloth is 90 cm wide.
- Cloth sells at 2,000 F a meter, by the whole 10 cm that unrolled. What a basket leaves on the bolt
  isn't paid for.
- The second sale on one throw earns 5,000 F more, the third 10,000 F, and so on. Once everybody is
  served, each spare bolt earns 5,000 F.
- Serving at least half of the customers wins one star, serving all wins two, and reaching the day's
  target as well wins three. Hints and throws that are taken back cost nothing.
- Bowling while a throw plays out finishes that throw at once: its strip lies whole, and its sales
  are made and paid. The day goes just as it would have if she'd waited.
- So a guide that's drawn during a throw, and its plan and forecasts, are for the floor as that throw
  will leave it. A customer whom it's about to serve gets no forecast or ✓. If it ends the day,
  there's no guide, and nothing bowls.
- Taking back a throw, or starting a day, ends the 0.4 seconds in which nothing bowls.
- If the results open between the halves of a double press, the second does nothing to them.
- `O` offers the bolt that's held, or withdraws it. A bolt's Offer button doesn't pick it up.
- Changing an offer puts away Nana Benz's advice, since it was for the offers as they stood.
- Holding a key down makes or takes back only one throw, or one offer.
- A slider, or a scrolling row, plan or news, that has the focus keeps the arrow keys, which
  otherwise aim and bowl. The pile's list keeps the up arrow.
- While cloth is moving, the pile's list gives the areas as they are with every strip laid whole.
- The browser keeps each day's best result, from the moment of its last throw, and whether sound is
  on. If no day is kept, the page opens on the first that has fewer than two stars.
- A result that couldn't be saved counts until the page is closed, and is tried again whenever a day
  ends. One that's no better than the day's saved best loses nothing, so it brings no warning.
- Starting a night over keeps its deal. "Play again", or coming from another day, deals a new one.
- News or a plan that's too long for its place scrolls there.
- On a phone, the plan's total is under the takings, and the pile and the plan's list are below Bowl.
  So are the news and the line, if it's upright and at most 752 pixels high.
- Held sideways, a phone shows all that a throw needs too. It leaves out the title and the names of
  the customers' prints, and the floor stays in view while the stall scrolls. That's in any window
  that's at least 560 pixels wide and at most 512 high.

## The code

| In site/src | |
|-|-|
| rules/ | Folding (course.stet), the pile, the market, a throw's plan, the days, replaying one (diary.stet) and the hint's search |
| prints/ | Motifs and colorways, and the SVG patterns that are made from them |
| game, motion, hint, kept, records, spotlight, balafon | The page's state, what it saves, animation and sound |
| stage/, stall/, frame/ | Views of the floor, of the customers, bolts, plan and pile, and of the page round them, with its keys and double presses |

A kept day is only its deal, its throws and its offers. So a change to a day's stock, to the night's
deal or to the rules also changes a day that somebody has kept. Change the key in kept.stet with it.
A build from before offers would replay a kept day without them.

It uses Stet's look, icons, dialog, menus, tooltips and shortcuts. It leaves out:

- toasts, which would cover the controls after most throws. A line under the floor has the news.
- tabs for the days, since their arrow keys would change the day when a player meant to aim.
- extra/undo, which can't list its steps, and they are what's saved of a day.
- extra/data_table, since the day's accounts are five labeled sums, with no rows to sort or search.
  The plan and the pile are short lists whose order is their meaning, and a sideways phone has no
  room for the pile's four columns.
