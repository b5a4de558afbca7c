section { display: grid; gap: 0.6rem; align-content: start }

.at-hand { display: grid; grid-template: var(--bolt-height) / repeat(3, minmax(0, 1fr)); gap: 0.6rem }
.at-hand p { grid-column: 1 / -1; place-self: center }
.slot { display: grid; grid-template-columns: minmax(0, 1fr) 2.1rem; gap: 0.2rem; font-size: 0.68rem }

/* Side by side, the tag and the word could just fill the button. */
.slot > :global(.offer) { flex-flow: column }

.bolt {
  display: grid;
  grid-template-columns: minmax(0, 1fr);
  gap: 0.15rem;
  padding: 0.3rem 0.3rem 0.15rem;
  justify-content: stretch;
  border-radius: var(--radius);
  background: var(--card);
  box-shadow: 0 0 0 1px var(--rule);
  font-size: var(--font-size);
  font-weight: 600;
  text-align: center;
  transition: translate 0.12s, box-shadow 0.12s;
}

.swatch { width: 100%; height: 2.4rem; border-radius: 6px }
.bolt:hover { translate: 0 -2px }
.bolt[aria-pressed="true"] { box-shadow: 0 0 0 3px var(--primary-text), 0 5px 10px rgb(0 0 0 / 0.25) }

.controls { display: grid; grid-template-columns: 1fr 6rem; gap: 0.3rem 0.9rem }
.controls label { display: grid; grid-template-columns: 2.4rem 1fr; align-items: center; margin: 0 }
.controls input { grid-column: 2; min-width: 0; width: 100% }
.controls button { grid-area: 1 / 2 / 3; height: auto; font-size: 1.15rem; font-weight: 700 }

/* On a phone, the bolts that are still to come go below Bowl. */
@variant phone {
  section { gap: 0.3rem }
  h2 { position: absolute; clip-path: inset(50%) }
  .at-hand { gap: 0.4rem }
  .slot { grid-template-columns: minmax(0, 1fr) max(1.8rem, 33%); font-size: 0.62rem }
  .bolt { gap: 0; padding: 0.2rem 0.2rem 0; font-size: 0.8rem; line-height: 1.25 }
  .swatch { height: 1.5rem }
  .controls { grid-row: 2; grid-template-columns: 1fr 4.5rem; gap: 0 0.5rem }
}

/* The bolts that are still to come are placed apart, in the page's own column. */
@variant short-upright {
  section { display: contents }
}
