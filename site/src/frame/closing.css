.closed { min-height: 3rem; margin: 0.6rem 0 0; font-size: 1rem; text-align: center }

.closing { display: grid; gap: 0.7rem; text-align: center }
.closing h2 { margin: 0; font: 700 1.4rem var(--font-heading) }
.rating { display: grid; justify-content: center; font-size: 3.2rem }
.remark, .alert { margin: 0 }

.buyers { display: flex; flex-wrap: wrap; justify-content: center }
.buyers div { display: grid; flex: 1 0 2.6rem; max-width: 5.5rem }
.buyers:has(> :nth-child(7)) div { max-width: 2.9rem }

dl { display: grid; grid-template-columns: 1fr auto; gap: 0.3rem 0; margin: 0.3rem 0; font-size: 1rem }
dt { font-size: inherit; text-align: left }
dd { margin: 0; text-align: right; font-variant-numeric: tabular-nums }
.total { padding-top: 0.4rem; border-top: 2px solid var(--rule); color: inherit; font-size: 1.2rem; font-weight: 700 }

/* One of these takes the focus. If it were out of view, the browser would scroll past the stars. */
.results { padding-bottom: 0 }
.choices { position: sticky; bottom: 0; justify-content: center; padding: 0.4rem 0 1.2rem; background: var(--popover) }

/* It stands in for the news. */
@variant short-upright {
  .closed { order: var(--news-order) }
}

/* On a phone that's held sideways, the accounts go beside the verdict. */
@variant sideways {
  .results { width: 42rem; padding: 0.8rem 1rem 0 }
  .closing { grid-template-columns: 1fr 1fr; gap: 0.3rem 1.2rem }
  .closing > * { grid-column: 1 }
  .closing h2 { font-size: 1.05rem }
  .rating { font-size: 2.2rem }
  .buyers div { max-width: 3.2rem }
  .closing dl { grid-area: 1 / 2 / 5; align-self: start }
  .closing .choices { grid-column: 1 / -1; padding-bottom: 0.7rem }
}
