/* Where the page's parts go, in each of the layouts that ../layouts.css sets out.

   The floor is as wide as it can be while all that a throw needs fits in the window's height. So each
   layout adds up the height of everything else, as --around-floor, and the floor gets the rest. The
   cards, the queues and the bolts take their heights from here, so the floor follows a change to one.

   The controls have to keep still, so only the window sets their places and the page's height. If
   the page got shorter, one that's scrolled to its end would move. What doesn't fit its box
   scrolls there. */
.page {
  /* The drawing's width over its height, which are 836 and 702 in stage/scenery.stet. */
  --floor-shape: 1.19;

  --bunting-height: 1.3rem;
  --card-height: 6rem;
  --queue-height: 3.1rem;
  --bolt-height: 4.25rem;
  --pile-height: min(13rem, 60dvh);
  --stall-width: 22.5rem;

  /* Two lines of news, and a plan of one row. */
  --news-and-plan: 6.6rem;
  --room-below: var(--news-and-plan);

  /* From the top of the page to the foot of the header's margin. It's measured, with a mouse here and
     with a touch screen's taller buttons on a phone. */
  --header-height: 4.4rem;

  /* The rest of each sum is the page's padding, and the gap between the columns. */
  --around-floor: calc(var(--header-height) + var(--news-and-plan) + 0.5rem);
  --beside-floor: calc(var(--stall-width) + 2rem + 1.5rem);

  --width-to-fit: calc((100dvh - var(--around-floor)) * var(--floor-shape));
  --floor-width: max(32rem, var(--width-to-fit));
  max-width: calc(var(--floor-width) + var(--beside-floor));
  margin: auto;
  padding: calc(var(--bunting-height) + 0.5rem) 1rem 0.5rem;
  overflow-anchor: none;
}

/* There's room for the longest takings from the start. */
header {
  display: grid;
  grid-template-columns: minmax(0, max-content) auto minmax(14rem, 1fr) auto;
  gap: 1rem;
  align-items: center;
  margin-bottom: 0.6rem;
}

.today { display: contents }
.money { margin-left: auto; font-size: 0.8rem; line-height: 1.1; text-align: right; white-space: nowrap }
.takings { margin: 0 }
.takings b { font-size: 1.3rem; font-variant-numeric: tabular-nums }

main {
  display: grid;
  grid-template: "floor customers" auto "floor bolts" auto "floor strips" 1fr / minmax(0, 1fr) var(--stall-width);
  gap: 0.4rem 1.5rem;
}

/* The floor stays in the window while the stall scrolls beside it. The news and the plan share the
   room under it, which grows up to 14rem if the window is too narrow for the whole floor width. */
.floor {
  display: flex;
  flex-direction: column;
  grid-area: floor;
  position: sticky;
  top: 0.5rem;
  align-self: start;
  height: min(
    var(--floor-width) / var(--floor-shape) + var(--room-below),
    (100vw - var(--beside-floor)) / var(--floor-shape) + 14rem
  );
}

.scene { display: contents; grid-area: floor }
.planned { display: flex; grid-area: planned; min-height: 0 }
.customers { grid-area: customers }
.bolts { grid-area: bolts }
.strips { grid-area: strips; padding-top: 0.2rem }

/* An open pile has room for its button and its longest list, however few strips it has. */
.strips:has(:global([aria-expanded="true"])) { height: calc(var(--pile-height) + 3rem) }

@variant short {
  .page { --card-height: 4.6rem }
}

/* This is room for one more line, which the floor doesn't shrink for. */
@variant low {
  .page { --room-below: calc(var(--news-and-plan) + 1.5rem) }
}

@variant small-title {
  h1 { font-size: 1.25rem }
}

/* The two sliders are as high as the browser makes them, so their height is measured too. */
@variant phone {
  .page { --bolt-height: 2.75rem; --sliders-height: 3rem }
}

@variant stacked {
  .page {
    --bunting-height: 0.7rem;
    --card-height: 5.6rem;
    max-width: max(26rem, 62dvh);
    padding: 0.8rem 0.6rem 0.5rem;
  }

  header { grid-template: ". toolbar" minmax(2.5rem, auto) / minmax(0, 1fr) auto; gap: 0.1rem 0.3rem }
  h1 { font-size: 1rem }
  .toolbar { grid-area: toolbar; justify-self: end }

  /* The day has a row of its own, since the toolbar leaves too little of the first column for its name.
     The takings' room is wider than the plan's total, so that aiming doesn't resize the picker. */
  .today { display: grid; grid-area: 2 / span 2; grid-template-columns: minmax(0, 1fr) minmax(10rem, auto); gap: inherit; align-items: center }

  main { grid-template: "customers" "floor" "bolts" "strips" "planned" / minmax(0, 1fr) }
  .floor { display: contents }
  .scene { display: block }
}

/* The floor has the height that's left by everything down to Bowl. The news is four lines and their
   margin. The gaps are 0.6, 0.4, 0.4 and 0.3rem between the parts, and 0.35rem under Bowl. */
@variant upright {
  .page {
    --header-height: 7rem;
    --news-height: 4.75rem;
    --gaps: 2.05rem;
    --around-floor: calc(
      var(--header-height) + var(--card-height) + var(--queue-height) + var(--news-height) +
        var(--bolt-height) + var(--sliders-height) + var(--gaps)
    );

    /* It goes by svh, so that the floor keeps still as the browser's bars come and go. */
    --floor-width: max(280px, (100svh - var(--around-floor)) * var(--floor-shape));
  }
}

/* Main is one column of all the views' parts. Those that a throw doesn't need go below Bowl, and
   each takes its own place from this list. */
@variant short-upright {
  .page {
    --news-order: 1;
    --queue-order: 2;
    --pile-order: 3;
    --plan-order: 4;

    --card-height: 4.4rem;
    --header-height: 6.7rem;
    --gap-between: 0.35rem;
    --around-floor: calc(
      var(--header-height) + var(--card-height) + var(--bolt-height) + var(--sliders-height) +
        4 * var(--gap-between)
    );
  }

  header { margin-bottom: 0.3rem }
  main { display: flex; flex-direction: column; gap: var(--gap-between) }
  .scene, .customers, .bolts { display: contents }
  .strips { order: var(--pile-order) }
  .planned { order: var(--plan-order) }
}

/* The floor fills the height, if that leaves the stall 15rem. The stall may grow to 26.5rem, and its
   three cards share the height that's left by everything else down to Bowl. */
@variant sideways {
  .page {
    --bunting-height: 0.5rem;
    --header-height: 3.6rem;
    --around-floor: calc(var(--header-height) + 0.4rem);

    /* This is the page's padding, and the gap between the columns. */
    --margins: 1.5rem;
    --floor-width: max(300px, min(var(--width-to-fit), 100vw - 15rem - var(--margins)));
    max-width: calc(var(--floor-width) + 26.5rem + var(--margins));
    padding: 0.6rem 0.5rem 0.5rem;

    /* The gaps are 1.3rem between the stall's parts, and 0.75rem under Bowl. */
    --gaps: 2.05rem;
    --around-cards: calc(
      var(--header-height) + var(--queue-height) + var(--bolt-height) + var(--sliders-height) + var(--gaps)
    );
    --card-height: clamp(2rem, (100dvh - var(--around-cards)) / 3, 3.2rem);
  }

  header { grid-template: ". . toolbar" / minmax(0, 1fr) auto auto; gap: 0.3rem; margin-bottom: 0.25rem }
  h1 { position: absolute; clip-path: inset(50%) }
  .today { display: contents }

  main {
    grid-template: "floor customers" auto "floor bolts" auto "floor strips" auto "floor planned" 1fr / var(--floor-width) minmax(0, 1fr);
    gap: 0.25rem 0.5rem;
  }

  .floor { display: contents }
  .scene { display: block; position: sticky; top: 0.25rem; align-self: start }
}
