# Reviews

## 2027-01-08, of 37f2a48

Three small bugs, none of them in the cloth, the sales or the money. A throw is (bolt at hand,
counting from 1; Walk; Aim). Each case starts with nothing saved.

**What was tried,** on the released build in Chromium, by mouse, touch and keys:

- Eight sessions of random play on the set days, with hurried throws, offers, hints and take-backs.
  At 22 points, the takings and each strip's area matched a model that was written for this review,
  and a reload showed the same day. Through a night of hints, each plan's total was what was paid.
- Held Up, Enter and Space, double clicks (also on a processor slowed 20 times), two fingers, and a
  press that's held while its strip is sold or the results open.
- Two tabs that end different days, and damaged, blocked and full storage.
- A hurried Wednesday in six windows, from 320 by 568 to 1280 by 800.

### Bugs

1. **A double press on the day's last bolt can wipe the day.**
   - Input: on Saturday, throw (1, 700, 0) fifteen times. Aim the last bolt the same way, give Bowl
     the focus, and press Enter twice, 0.35 seconds apart.
   - Right: the second press does nothing, since it's in the throw's first 0.4 seconds, which are
     there to make a double press harmless. The results stay up, and the throws can be taken back.
   - Seen: the basket stops the bolt, the results open, and the second press is taken as "Play
     again". The floor is empty, all 16 bolts are back, and there's no throw to take back. The
     results were up for a moment at most. In a 1280 by 800 window, two separate clicks 0.36 seconds
     apart, on the floor just ahead of the seller, do the same. A mouse's true double click doesn't.
2. **With full storage, a day's stars are lost without warning, though there's room for them.**
   - Input: on Monday, throw (2, 350, -60), (2, 450, 30), (3, 50, 18) and (1, 350, 30). Fill the
     rest of the site's local storage. Throw (1, 350, 12), which wins three stars, and reload.
   - Right: the result is kept, as README.md says, or else she's told that it wasn't. The same throw
     frees the kept day's 377 characters, and the result needs about 50.
   - Seen: the results say "Your best 65,000 F", and the page doesn't ask before she leaves. After
     the reload Monday has no stars and no kept day. Writing the result by hand just before the
     reload worked.
3. **In a window about 880 to 900 pixels wide, a sale moves Bowl from under her press.**
   - Input: at 900 by 800, on Wednesday, throw (2, 450, -42). While it plays out, aim (3, 50, 60).
     Press the middle of Bowl just before the first sale is paid, and let go just after.
   - Right: the bolt is thrown, as it is at 1280 by 800. She may aim and bowl during a throw.
   - Seen: as the takings reach 14,000 F, the header takes a second line, and the floor and all the
     controls jump down 40 pixels. Nothing is thrown.

### For the owner to decide

- **A slow double click throws two bolts.** On Friday, aim (2, 60, 0) and click. Press again 0.31
  seconds later, and let go at 0.42: there are two strips. README.md asks about this for the floor,
  but Bowl does it too, though it's dimmed as it's pressed. Should a press that begins in the first
  0.4 seconds count? The extra throw can be taken back.
- **At night, she waits after her last bolt,** as README.md says. With seed 0, after four throws of
  (1, 50, -80), the throw (1, 150, 50) left Bowl dimmed for 3.6 seconds.
- **One take-back in an old tab erases another tab's kept day.** Make one throw on Monday. In a
  second tab, make three on Friday, and close it. Press Z in the first: nothing is kept, and Friday's
  throws are gone. That follows the settled rule that the last tab decides, but nothing warns her.
- **"Pack up the stall?" can outlast its day.** Press "Start the day over" while Monday's winning
  throw plays out. The results open over the question. Choose "On to Tuesday", and it's still
  there, warning of throws that Tuesday doesn't have.

### What's called proved

A throw and a sale are each proved, but not that a whole turn is made of just those. In a scratch
copy, `Market.play` dropped every offer and mirrored the angle, and all 78 claims were still proved.
The tests caught it. The plan, a kept day and a hurried throw all rest on that function, so
README.md now says that this part is only tested.
