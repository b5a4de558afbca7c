/* It keeps its height while it's empty, so that nothing moves as the player aims. */
.plan {
  display: flex;
  flex: 1;
  gap: 0.6rem;
  align-items: center;
  min-height: 2.6rem;
  font-size: 0.8rem;
  font-variant-numeric: tabular-nums;
  line-height: 1.2;
}

.plan:not(:empty) { padding: 0.2rem 0.5rem; border-radius: var(--radius); background: var(--card); box-shadow: 0 0 0 1px var(--rule) }

ol {
  display: flex;
  flex: 1;
  flex-wrap: wrap;
  gap: 0.2rem 0.6rem;
  align-self: stretch;
  margin: 0;
  padding: 0;
  overflow-y: auto;
  scrollbar-width: thin;
}

li { display: flex; gap: 0.35rem; align-items: center; margin: 0 }
small { display: block; font-size: 0.75rem }
p { flex: 1; margin: 0 }

.order {
  flex: 0 0 1.35rem;
  border: 1px solid #1c1633;
  border-radius: 50%;
  color: #1c1633;
  font-weight: 700;
  line-height: calc(1.35rem - 2px);
  text-align: center;
}

.total { flex: none; text-align: right }
.total b { display: block; font-size: 1.05rem }

.rise { display: none; height: 1rem; line-height: 1rem }
.rise b { color: var(--gain); font-size: 0.9rem }

/* On a phone, each sale has a line of its own. */
@variant phone {
  .plan { flex-direction: column; gap: 0.3rem; align-items: stretch; height: 10rem }
  .plan:not(:empty) { padding-block: 0.5rem }
  ol { flex-flow: column }
  small { display: inline-block; white-space: pre }
  .total b { display: inline }
  .rise { display: block }
}
