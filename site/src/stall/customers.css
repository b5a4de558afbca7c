section { display: grid; gap: 0.6rem }

.at-stall { display: grid; grid-template-rows: repeat(3, var(--card-height)); gap: 0.5rem }
.nobody { grid-area: 1 / 1 / -1 / -1; place-self: center }

.customer {
  display: grid;
  grid-template: 1fr auto 1fr / 4.6rem minmax(0, 1fr);
  gap: 0.35rem 0.8rem;
  padding: 0 0.9rem 0 0.6rem;
  overflow: hidden;
  border-radius: var(--radius);
  background: var(--card);
  box-shadow: 0 0 0 1px var(--rule);
  animation: step-up 0.35s ease-out;
}

.buying { background: light-dark(#fff0b8, #4a3a20); box-shadow: 0 0 0 3px #f7b90f }

@keyframes step-up { from { opacity: 0; translate: 0 1.5rem } }

.portrait { display: grid; grid-row: 1 / -1; align-self: end }

h3 { align-self: end; margin: 0; font-size: 1.05rem }
small { margin-left: 0.2rem; color: var(--muted-foreground); font: 400 0.8rem var(--font-sans) }

.gauge { position: relative; height: 0.8rem; overflow: hidden; border-radius: 1rem; background: var(--track) }
.gauge div { position: absolute; height: 100%; transition: width 0.12s linear }
.steady { background: currentColor }
.changing { background: repeating-linear-gradient(-55deg, currentColor 0 3px, transparent 3px 7px) }

.figures { display: flex; justify-content: space-between; margin: 0; font-variant-numeric: tabular-nums }
.forecast, .tick { color: var(--gain); font-weight: 700 }
.forecast.loss { color: var(--loss) }

@variant short {
  .customer { grid-template-columns: 3.5rem minmax(0, 1fr); row-gap: 0.2rem }
}

@variant stacked {
  h2, small { position: absolute; clip-path: inset(50%); width: 1px; overflow: hidden }
  .at-stall { grid-template: var(--card-height) / repeat(3, minmax(0, 1fr)); gap: 0.35rem }
  .customer { grid-template: 3.2rem auto 1fr / 2.4rem minmax(0, 1fr); gap: 0 0.25rem; padding: 0 0.3rem }
  .portrait { grid-row: 1 }
  h3 { align-self: center; font-size: 0.78rem }
  .gauge, .figures { grid-column: 1 / -1 }
  .figures { flex-wrap: wrap; align-content: center; font-size: 0.66rem; line-height: 1.05; white-space: nowrap }
  .forecast { margin-left: auto }
}

/* The cards and the line are placed apart, in the page's own column. */
@variant short-upright {
  section { display: contents }
  .customer { grid-template: 2rem auto 1fr / 1.6rem minmax(0, 1fr) }
}

@variant sideways {
  section { gap: 0.25rem }
  h2, small { position: absolute; clip-path: inset(50%); width: 1px; overflow: hidden }
  .at-stall { grid-template: repeat(3, var(--card-height)) / minmax(0, 1fr); gap: 0.25rem }

  .customer {
    grid-template: 1fr 1fr / calc(var(--card-height) * 0.8) 3.6rem minmax(0, 1fr);
    gap: 0 0.4rem;
    padding: 0 0.5rem 0 0.3rem;
  }

  .portrait { grid-row: 1 / -1 }
  h3 { align-self: end; font-size: 0.85rem; line-height: 1.1 }
  .gauge { grid-column: 3; align-self: end; margin-bottom: 0.15rem; height: 0.65rem }
  .figures { grid-column: 2 / -1; font-size: 0.85rem; line-height: 1.05 }
}
