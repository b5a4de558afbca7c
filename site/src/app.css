/* The floor is as wide as it can be while all of it fits in the window's height.

   The controls have to keep still, so only the window sets their places and the page's height. If
   the page got shorter, one that's scrolled to its end would move. What doesn't fit its box
   scrolls there. */
.page {
  --floor-width: max(32rem, (100dvh - 11.5rem) * 1.19);
  --bunting-height: 1.3rem;
  --room-below: 6.6rem;
  --pile-height: min(13rem, 60dvh);
  max-width: calc(var(--floor-width) + 26rem);
  margin: auto;
  padding: calc(var(--bunting-height) + 0.5rem) 1rem 0.5rem;
  overflow-anchor: none;
}

/* There's room for the longest takings from the start. */
header {
  display: grid;
  grid-template-columns: minmax(0, max-content) auto minmax(14rem, 1fr) auto;
  gap: 1rem;
  align-items: center;
  margin-bottom: 0.6rem;
}

.money { margin-left: auto; font-size: 0.8rem; line-height: 1.1; text-align: right; white-space: nowrap }
.takings { margin: 0 }
.takings b { font-size: 1.3rem; font-variant-numeric: tabular-nums }

main {
  display: grid;
  grid-template: "floor customers" auto "floor bolts" auto "floor strips" 1fr / minmax(0, 1fr) 22.5rem;
  gap: 0.4rem 1.5rem;
}

/* The floor stays in the window while the stall scrolls beside it. The news and the plan share the
   room under it, which is more if the window is too narrow for the whole floor width. */
.floor {
  display: flex;
  flex-direction: column;
  grid-area: floor;
  position: sticky;
  top: 0.5rem;
  align-self: start;
  height: min(var(--floor-width) / 1.19 + var(--room-below), (100vw - 26rem) / 1.19 + 14rem);
}

.scene { display: contents; grid-area: floor }
.planned { display: flex; grid-area: planned; min-height: 0 }
.customers { grid-area: customers }
.bolts { grid-area: bolts }
.strips { grid-area: strips; padding-top: 0.2rem }
.strips:has(:global([aria-expanded="true"])) { height: calc(var(--pile-height) + 3rem) }

@variant low {
  .page { --room-below: 8.1rem }
}

@variant small-title {
  h1 { font-size: 1.25rem }
}

@variant stacked {
  .page { --bunting-height: 0.7rem; max-width: max(26rem, 62dvh); padding: 0.8rem 0.6rem 0.5rem }
  header { grid-template: ". toolbar" minmax(2.5rem, auto) / minmax(0, 1fr) auto; gap: 0.1rem 0.3rem }
  h1 { font-size: 1rem }
  .toolbar { grid-area: toolbar; justify-self: end }
  main { grid-template: "customers" "floor" "bolts" "strips" "planned" / minmax(0, 1fr) }
  .floor { display: contents }
  .scene { display: block }
}

/* Upright, the floor has the height that's left by all that's above Bowl. */
@variant upright {
  .page { --floor-width: max(280px, (100svh - 28.25rem) * 1.19) }
}

/* If the phone is short, the news and the line go below Bowl. */
@variant short-upright {
  .page { --floor-width: max(280px, (100svh - 18.25rem) * 1.19) }
  header { margin-bottom: 0.3rem }
  main { display: flex; flex-direction: column; gap: 0.35rem }
  .scene, .customers, .bolts, :is(.customers, .bolts) > :global(section) { display: contents }
  main :global(:is(.commentary, .closed)) { order: 1 }
  main :global(.queue) { order: 2 }
  .strips { order: 3 }
  .planned { order: 4 }
}

/* A phone that's held sideways. The floor fills the height, if that leaves room for the stall. */
@variant sideways {
  .page {
    --floor-width: max(300px, min((100dvh - 4rem) * 1.19, 100vw - 16.5rem));
    --bunting-height: 0.5rem;
    max-width: calc(var(--floor-width) + 28rem);
    padding: 0.6rem 0.5rem 0.5rem;
  }

  header { grid-template: ". . toolbar" / minmax(0, 1fr) auto auto; gap: 0.3rem; margin-bottom: 0.25rem }
  h1 { position: absolute; clip-path: inset(50%) }

  main {
    grid-template: "floor customers" auto "floor bolts" auto "floor strips" auto "floor planned" 1fr / var(--floor-width) minmax(0, 1fr);
    gap: 0.25rem 0.5rem;
  }

  .floor { display: contents }
  .scene { display: block; position: sticky; top: 0.25rem; align-self: start }
}
