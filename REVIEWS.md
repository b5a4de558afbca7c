# Reviews

## 2027-01-08, of 37f2a48

Three small bugs, none of them in the cloth, the sales or the money. A throw is (bolt at hand,
counting from 1; Walk; Aim). Each case starts with nothing saved.

**What was tried,** on the released build in Chromium, by mouse, touch and keys:

- Eight sessions of random play on the set days, with hurried throws, offers, hints and take-backs.
  At 22 points, the takings and each strip's area matched a model that was written for this review,
  and a reload showed the same day. Through a night of hints, each plan's total was what was paid.
- Held Up, Enter and Space, double clicks (also on a processor slowed 20 times), two fingers, and a
  press that's held while its strip is sold or the results open.
- Two tabs that end different days, and damaged, blocked and full storage.
- A hurried Wednesday in six windows, from 320 by 568 to 1280 by 800.

### Bugs

1. **A double press on the day's last bolt can wipe the day.**
   - Input: on Saturday, throw (1, 700, 0) fifteen times. Aim the last bolt the same way, give Bowl
     the focus, and press Enter twice, 0.35 seconds apart.
   - Right: the second press does nothing, since it's in the throw's first 0.4 seconds, which are
     there to make a double press harmless. The results stay up, and the throws can be taken back.
   - Seen: the basket stops the bolt, the results open, and the second press is taken as "Play
     again". The floor is empty, all 16 bolts are back, and there's no throw to take back. The
     results were up for a moment at most. In a 1280 by 800 window, two separate clicks 0.36 seconds
     apart, on the floor just ahead of the seller, do the same. A mouse's true double click doesn't.
2. **With full storage, a day's stars are lost without warning, though there's room for them.**
   - Input: on Monday, throw (2, 350, -60), (2, 450, 30), (3, 50, 18) and (1, 350, 30). Fill the
     rest of the site's local storage. Throw (1, 350, 12), which wins three stars, and reload.
   - Right: the result is kept, as README.md says, or else she's told that it wasn't. The same throw
     frees the kept day's 377 characters, and the result needs about 50.
   - Seen: the results say "Your best 65,000 F", and the page doesn't ask before she leaves. After
     the reload Monday has no stars and no kept day. Writing the result by hand just before the
     reload worked.
3. **In a window about 880 to 900 pixels wide, a sale moves Bowl from under her press.**
   - Input: at 900 by 800, on Wednesday, throw (2, 450, -42). While it plays out, aim (3, 50, 60).
     Press the middle of Bowl just before the first sale is paid, and let go just after.
   - Right: the bolt is thrown, as it is at 1280 by 800. She may aim and bowl during a throw.
   - Seen: as the takings reach 14,000 F, the header takes a second line, and the floor and all the
     controls jump down 40 pixels. Nothing is thrown.

### For the owner to decide

- **A slow double click throws two bolts.** On Friday, aim (2, 60, 0) and click. Press again 0.31
  seconds later, and let go at 0.42: there are two strips. README.md asks about this for the floor,
  but Bowl does it too, though it's dimmed as it's pressed. Should a press that begins in the first
  0.4 seconds count? The extra throw can be taken back.
- **At night, she waits after her last bolt,** as README.md says. With seed 0, after four throws of
  (1, 50, -80), the throw (1, 150, 50) left Bowl dimmed for 3.6 seconds.
- **One take-back in an old tab erases another tab's kept day.** Make one throw on Monday. In a
  second tab, make three on Friday, and close it. Press Z in the first: nothing is kept, and Friday's
  throws are gone. That follows the settled rule that the last tab decides, but nothing warns her.
- **"Pack up the stall?" can outlast its day.** Press "Start the day over" while Monday's winning
  throw plays out. The results open over the question. Choose "On to Tuesday", and it's still
  there, warning of throws that Tuesday doesn't have.

### What's called proved

A throw and a sale are each proved, but not that a whole turn is made of just those. In a scratch
copy, `Market.play` dropped every offer and mirrored the angle, and all 78 claims were still proved.
The tests caught it. The plan, a kept day and a hurried throw all rest on that function, so
README.md now says that this part is only tested.

## 2027-01-08, a second look, of cfae65f

Three more small bugs, all in the controls or the layout. The program is the one that was reviewed
above, so those findings stand, and aren't repeated. Throws are written the same way, each case
starts with nothing saved, and the window is 1280 by 800 unless another is given.

**What was tried,** on the released build in Chromium, with touch emulated:

- Double clicks and taps on the dialogs' buttons and the list of days. A press that's held through
  the help, a take-back, a hint or the right button, and one that's let go off the floor. A pinch.
- Keys in the open list of days, with Caps Lock, on other layouts, and after the focused button has
  been disabled.
- Two whole nights of hints, with seeds 0 and 999,999 and up to 20 strips. No hint took a second.
  A night of 30 throws reopened in 1.4 seconds on a processor slowed 6 times, and every throw could
  be taken back.
- Three sessions of random play at night, with offers, take-backs and the widest aims. All 128 plans
  that were checked paid their total, 20 reloads showed the same night, and nothing panicked.
- A hint whose worker is missing or never loads, leaving and coming Back during a throw, an aim just
  left of 0 that's kept and reopened, forced colors, and 24 windows up to 3840 by 2000.

### Bugs

1. **A double click on a button that lies over the floor throws a bolt.**
   - Input: on Monday, throw (1, 715, 0) six times. Press "Start the day over", and double-click
     "Keep playing", with 0.12 seconds between the clicks.
   - Right: the question closes, and the day is as she left it, with one bolt to throw. She pressed
     only "Keep playing", and never aimed at the floor.
   - Seen: the second click throws the last bolt toward where the button was, as (1, 715, -15.5).
     The day closes with 0 of 4 served, and is no longer kept. The throw can be taken back, until
     she reloads.
   - "Start over" and a day in the list do it too, so the fresh day opens with a bolt thrown. So do
     double taps on all three at 390 by 800, and the results' "Take back a throw" at 2560 by 1300.
   - It can lose a day for good. Open two tabs, make three throws on Friday in one, and close it.
     In the other, double-click Tuesday in the list. The stray throw replaces the kept Friday,
     though choosing a day should leave that alone.
2. **On an upright phone, a tap meant for Bowl can make an offer.**
   - Input: at 390 by 800, on Wednesday, throw (2, 450, -42). While it plays out, aim (3, 50, 60),
     and note the point 10 pixels below the top of Bowl and 10 right of its middle. Tap there 0.1
     seconds after the last sale is paid.
   - Right: the bolt is thrown, as it is if the same tap comes earlier. She may aim and bowl at any
     time during a throw, so the controls should keep still.
   - Seen: as the news of the three sales appears, the bolts and Bowl drop 18 pixels, or 37 at 320
     by 568. Nothing is thrown, and the 8 m bolt goes on offer. Unlike bug 3 above, the header
     doesn't move.
3. **A short upright phone can't show Bowl and the plan's total together.**
   - Input: open Monday on a touch screen of 375 by 553, about what a small phone's browser leaves.
   - Right: README.md says that a phone shows the floor, the customers' figures, the bolts at hand,
     Bowl and the plan's total together. It gives no least size, though it tests only 390 by 800
     upright.
   - Seen: Bowl starts 103 pixels below the window, and no scroll shows any of it with the total
     that's under the takings. At 360 by 640 and 390 by 664, Bowl also starts out of view.

### For the owner to decide

- **A hint that arrives during a press changes the throw.** On Saturday, throw (1, 400, 0) and wait.
  Press H, at once press the floor's far left corner, and let go 0.6 seconds later. The aim was
  (1, 400, -33.5), but Nana Benz's (2, 225, 54) is thrown: another bolt, the other way. Her advice
  also replaces an aim that's set by the sliders while she thinks. Should aiming call it off?
- **A pinch on the floor throws a bolt.** At 390 by 800, spread two fingers on the floor to zoom in,
  and lift them. The first finger bowls. Should a second finger call the press off?
- **Taking back a throw, or opening the help, doesn't call off a press.** Hold the mouse down on the
  floor, press Z, and let go: the throw that was taken back is made again. With `?` in place of Z,
  a bolt is thrown behind the help.
